import random
import ./scene { View }
import ./slivers { drawn_item, drawn_model }

// Returns the cells where the frame has this word, which is three letters long.
fn cells_with(frame: Frame, word: Str) -> List<Rect> {
  var found = List<Rect>()
  for row, line in frame.text().lines() {
    (before, after) = line.cut_text(word)
    if after is not none { found.push(Rect.at(before.char_count(), row, 3, 1)) }
  }

  found
}

fn looking_at(take app: App, view: View) -> App {
  for _ in 0..view.stage { app.close_fold() }
  if view.is_turned { app.turn_over() }
  app
}

test "text is drawn upright in its own view, and in any other as the model's paper lies" (
  seed: u64,
) {
  var rng = random.new(seed)
  model = drawn_model(edit rng)

  // The margin keeps the text clear of the borders that are drawn around the leaves.
  placed = drawn_item(edit rng, model, "Jet", 80) else return
  item = Item { ..placed, kind: :text, is_centered: false }
  (app, paper) = (App(model.design([item])), model.paper())
  own = model.sights(item.view, paper).first_where(each => each.on_sheet().contains(item.area))
    else panic("it was placed where it shows")

  for view in model.views() {
    viewing = looking_at(app, view)
    var frame = Frame.new((130, 60))
    draw(edit frame, viewing)
    (upright, inverted) = (cells_with(frame, "Jet"), cells_with(frame, "ʇǝſ"))

    sights = model.sights(view, paper).filter(each => each.side == item.side)
    if not sights.any(each => each.on_sheet().overlaps(item.area)) {
      expect upright.is_empty() and inverted.is_empty()
    }

    sight = sights.first_where(each => each.on_sheet().inset(80).contains(item.area)) else continue
    box = Zoom(viewing.scene().outline, 130, 60).cells(model.seen(view, item.area))
    if view == item.view or sight.is_upside_down == own.is_upside_down {
      expect upright == [Rect.at(box.x.start, box.y.start, 3, 1)] and inverted.is_empty()
    } else {
      expect inverted == [Rect.at(box.x.end - 4, box.y.end - 2, 3, 1)] and upright.is_empty()
    }
  }
}

test "the picture is the right way round, fits the frame, and fills it one way" {
  expect Zoom(Rect.at(-990, 0, 1980, 2100), 61, 22).cells(Rect.at(-990, 0, 1980, 2100))
    == Rect.at(10, 0, 41, 22)
  expect Zoom(Rect.at(0, 0, 3000, 1000), 61, 22).cells(Rect.at(500, 200, 1000, 300))
    == Rect.at(10, 7, 21, 4)
}
