import random
import ./inks { inks_of, scattered_items }
import ./scene { View }
import ./slivers { drawn_item, drawn_model, pick }

// Returns the cells where the frame has this word, which is three letters long.
fn cells_with(frame: Frame, word: Str) -> List<Rect> {
  var found = List<Rect>()
  for row, line in frame.text().lines() {
    (before, after) = line.cut_text(word)
    if after is not none { found.push(Rect.at(before.char_count(), row, 3, 1)) }
  }

  found
}

fn looking_at(take app: App, view: View) -> App {
  for _ in 0..view.stage { app.close_fold() }
  if view.is_turned { app.turn_over() }
  app
}

test "text is drawn upright in its own view, and in any other as the model's paper lies" (
  seed: u64,
) {
  var rng = random.new(seed)
  model = drawn_model(edit rng)

  // The margin keeps the text clear of the borders that are drawn around the leaves.
  placed = drawn_item(edit rng, model, "Jet", 80) else return
  item = Item { ..placed, kind: :text, is_centered: false }
  (app, paper) = (App(model.design([item])), model.paper())
  own = model.sights(item.view, paper).first_where(each => each.on_sheet().contains(item.area))
    else panic("it was placed where it shows")

  for view in model.views() {
    viewing = looking_at(app, view)
    var frame = Frame.new((130, 60))
    draw(edit frame, viewing)
    (upright, inverted) = (cells_with(frame, "Jet"), cells_with(frame, "ʇǝſ"))

    sights = model.sights(view, paper).filter(each => each.side == item.side)
    if not sights.any(each => each.on_sheet().overlaps(item.area)) {
      expect upright.is_empty() and inverted.is_empty()
    }

    // The flat sheet also has the lines to cut along, and letters keep inside those too.
    sight = sights.first_where(each => each.on_sheet().common(paper).inset(80).contains(item.area))
      else continue
    box = Zoom(viewing.scene().outline, 130, 60).cells(model.seen(view, item.area))
    if view == item.view or sight.is_upside_down == own.is_upside_down {
      expect upright == [Rect.at(box.x.start, box.y.start, 3, 1)] and inverted.is_empty()
    } else {
      expect inverted == [Rect.at(box.x.end - 4, box.y.end - 2, 3, 1)] and upright.is_empty()
    }
  }
}

test "the picture is the right way round, fits the frame, and fills it one way" {
  expect Zoom(Rect.at(-990, 0, 1980, 2100), 61, 22).cells(Rect.at(-990, 0, 1980, 2100))
    == Rect.at(10, 0, 41, 22)
  expect Zoom(Rect.at(0, 0, 3000, 1000), 61, 22).cells(Rect.at(500, 200, 1000, 300))
    == Rect.at(10, 7, 21, 4)
}

// Returns each character of an item's text that the frame has, with its cell.
fn marks_in(frame: Frame) -> List<(Char, Point)> {
  var marks = List<(Char, Point)>()
  for y, runs in frame.runs() {
    var x = 0
    for run in runs {
      is_item = Kind.all.any(kind => run.style.background == :numbered(tint(kind)))
      for char in run.text.chars {
        if is_item and not " \u{a0}╌╎┌┐└┘".contains("{char}") { marks.push((char, Point { x, y })) }
        x += 1
      }
    }
  }

  marks
}

// A letter that the reader meets, as it looks to them.
data Met { char: Char, face: Face? }

test "each letter is drawn on the panel where it prints and shows, or that panel has an ellipsis" (
  seed: u64,
) {
  var rng = random.new(seed)
  model = drawn_model(edit rng)
  items = scattered_items(edit rng, model)
  (app, paper) = (App(model.design(items)), model.paper())
  layout = app.leaflet.layout
  inks = items.flat_map(item => inks_of(item, layout))

  for view in model.views() {
    viewing = looking_at(app, view)
    size = pick(edit rng, [(48, 20), (128, 44), (2 + rng.below(130), 2 + rng.below(50))])
    var frame = Frame.new(size)
    draw(edit frame, viewing)
    marks = marks_in(frame)

    // A cell on the border between two panels belongs to both.
    (zoom, sights) = (Zoom(viewing.scene().outline, size.0, size.1), model.sights(view, paper))
    faces = marks.map(
      ((_, cell)) => sights
        .filter(sight => zoom.cells(sight.area).has(cell))
        .map(sight => layout.panels.face_at(sight.side, sight.corner))
    )

    met = inks.filter_map(ink => {
      sight = try sights.first_where(each => ink.shows_in(each, paper))
      is_turned = ink.is_upside_down != sight.is_upside_down
      char = if is_turned { glyphs.turned(ink.char) } else { ink.char }
      Met { char, face: layout.panels.face_at(ink.side, ink.place) }
    })

    var cut_short = List<Face?>()
    for position, (char, _) in marks {
      if char == '…' {
        expect met.any(letter => faces[position].has(letter.face))
        cut_short.extend(faces[position])
      } else {
        expect met.first_where(letter => letter.char == char) is some(letter)
          and faces[position].has(letter.face)
          and faces[position].all(face => face == letter.face)
        expect marks.count(((other, _)) => other == char) == 1
      }
    }

    for letter in met {
      expect marks.any(((char, _)) => char == letter.char) or cut_short.has(letter.face)
    }
  }
}

test "where there's room, no letter gives way to an ellipsis" (seed: u64) {
  var rng = random.new(seed)
  model = drawn_model(edit rng)
  item = scattered_items(edit rng, model)[0]
  (app, paper) = (looking_at(App(model.design([item])), item.view), model.paper())
  sights = model.sights(item.view, paper)
  under = inks_of(item, app.leaflet.layout)
    .filter_map(ink => sights.first_where(each => ink.shows_in(each, paper))?.area)
  if under.any(area => min(area.x.length(), area.y.length()) < 200) { return }

  // A cell is at most a millimetre wide.
  var frame = Frame.new((440, 220))
  draw(edit frame, app)
  expect marks_in(frame).size == under.size and not frame.text().contains("…")
}
