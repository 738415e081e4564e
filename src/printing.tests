import random
import ./flags { flags_for }
import ./geometry { Point, Pose, Track }
import ./samples { horizontal, item_at, letter_fold }
import ./scene { View }
import ./slivers { Model, drawn_item, drawn_model, pick }

// This is 1 inch from the left of the front, and 1 inch down.
const hello = item_at(Rect.at(254, 254, 508, 254), "Hello")

const hello_behind = item_at(hello.area, "Hello", side: :back)

// Starts with both pages for these items, even if one is blank, since another sheet needs both.
fn with_both_pages(items: [Item], layout: Layout) -> Text {
  pdf_of_sheets([copy items, [hello, hello_behind]], layout).contents
}

test "text prints on its own side only" {
  layout = Layout(Sheet {}, [])
  expect page(:front, [hello], layout)
    .contains("BT /Regular 11 Tf 1 0 0 1 74.83 509.95 Tm (Hello) Tj ET")
  expect not page(:back, [hello], layout).contains("Hello")
}

test "the back is mirrored in place, but its text isn't" {
  expect page(:back, [hello_behind], Layout(Sheet {}, [])).contains("1 0 0 1 628.72 509.95 Tm")
}

test "text on a flap that folds down is turned half round" {
  item = Item { ..hello, side: :back, view: View { stage: 1 }, lettering: :heading }
  layout = Layout(Sheet {}, [horizontal(1050, :first, :over)])
  expect page(:back, [item], layout).contains("/Bold 18 Tf -1 0 0 -1 767.06 471.40 Tm")
}

test "creases have ticks, a cut has a line, and a coupon has a border" {
  layout = Layout(Sheet {}, letter_fold())
  expect guides(layout).map(line => (line.x.start, line.y.length()))
    == [(990, 80), (990, 80), (1980, 80), (1980, 80), (2950, 2100)]
  expect page(:back, [], layout).contains("5.67 0.00 m 5.67 595.28 l S")
  expect page(:front, [Item { ..hello, kind: :coupon }], layout)
    .contains("72.00 451.28 144.00 72.00 re S")
}

test "no text can break out of its string" {
  expect escaped(`a) Tj \ (é€歯`) == `a\051 Tj \134 \050\351\200?`
}

test "the sheet flips on its upright edge" {
  items = [hello, hello_behind]
  expect pdf(items, Layout(Sheet {}, [])).contents.contains("FlipShortEdge")
  expect pdf(items, Layout(Sheet { orientation: :portrait }, [])).contents.contains("FlipLongEdge")
}

test "a side is blank unless some text or a coupon's border prints on it" {
  (item, is_kept) = each(
    (hello_behind, true),
    (Item { ..hello_behind, text: "\n." }, true),
    (Item { ..hello_behind, text: "", kind: :coupon }, true),
    (Item { ..hello_behind, text: "", kind: :address }, false),
    (Item { ..hello_behind, text: " \u{a0}\n\u{a0}" }, false),
    // The font lacks an em space, so it prints as a question mark.
    (Item { ..hello_behind, text: "\u{2003}" }, true),
    // Only the empty lines fit.
    (Item { ..hello_behind, text: "\n".repeat(9) + "Hello" }, false),
  )
  written = pdf([hello, item], Layout(Sheet {}, letter_fold()))
  expect written.is_two_sided == is_kept
  expect written.contents.contains(if is_kept { "/Count 2 " } else { "/Count 1 " })
}

test "the file's table points at its objects" (text: Text) {
  (other, count) = each((hello, 7), (hello_behind, 9))
  written = pdf([Item { ..hello, text }, hello, other], Layout(Sheet {}, letter_fold())).contents
  lines = written.lines()
  table_start = lines[lines.size - 2].to_int() else panic("there's no startxref")
  entries = written[table_start..].lines()
  expect entries[0] == "xref" and entries[1] == "0 {count}" and written.is_ascii()
  for number in 1..count {
    offset = entries[number + 2][..10].to_int() else panic("there's no offset")
    expect written[offset..].starts_with("{number} 0 obj\n")
  }
}

// One page of a print, read back from the file. Its size is in tenths of a millimetre.
data Page { side: Side, width: Int, height: Int, commands: List<List<Text>> }

// Returns the words between `after` and `until`, in the object with this number.
fn entry(written: Str, number: Str, after: Str, until: Str) -> Text {
  object = written.cut_text("\n{number} 0 obj\n").1 else panic("there's no object {number}")
  rest = object.cut_text("\nendobj").0.cut_text(after).1 else panic("{number} has no {after}")
  rest.cut_text(until).0
}

// The file has to be two-sided.
fn read_page(written: Str, side: Side, sheet: Int = 0) -> Page {
  read_page_at(written, 2 * sheet + if side is :front { 0 } else { 1 }, side)
}

fn read_page_at(written: Str, position: Int, side: Side) -> Page {
  number = entry(written, "2", "/Kids [", "]").words().list()[3 * position]
  size = entry(written, number, "/MediaBox [0 0 ", "]").words().list()
  contents = entry(written, entry(written, number, "/Contents ", " "), "stream\n", "endstream")
  commands = contents.lines().map(line => line.words().map(word => copy word))
  Page { side, width: tenths(size[0]), height: tenths(size[1]), commands }
}

fn tenths(word: Str) -> Int {
  in_points = word.to_float() else panic("{word} isn't a number")
  (in_points / 72.0 * 254.0).round().to_int() else panic("{word} is too large")
}

// Returns the paper between two points of the page, once the sheet is flipped from left to right.
fn Page.paper(self, one: Point, other: Point) -> Rect {
  (left, right) = (min(one.x, other.x), max(one.x, other.x))
  Rect {
    x: if @side is :front {
      Span { start: left, end: right }
    } else {
      Span { start: @width - right, end: @width - left }
    },
    y: Span { start: @height - max(one.y, other.y), end: @height - min(one.y, other.y) },
  }
}

fn point(x: Str, y: Str) -> Point { Point { x: tenths(x), y: tenths(y) } }

// Returns the paper that's `step` further along a line of text, and `step` above its baseline.
fn Page.ink(self, command: [Text], step: Int) -> Rect {
  [_, _, _, "Tf", a, b, c, d, x, y, "Tm", ..] = command else panic("{command} isn't text")
  matrix = [a, b, c, d].map(word => word.to_int() else panic("{word} isn't whole"))
  expect matrix[1] == 0 and matrix[2] == 0
  start = point(x, y)
  @paper(
    Point { x: start.x + matrix[0] * step, y: start.y + matrix[3] * step },
    Point { x: start.x + matrix[0] * (step + 1), y: start.y + matrix[3] * (step + 1) },
  )
}

test "folded by a model of slivers, the print reads upright where each item was placed" (
  seed: u64,
) {
  var rng = random.new(seed)
  model = drawn_model(edit rng)
  items = ["a\nbb", "c\nd\ne", "fff"].filter_map(text => drawn_item(edit rng, model, text, 0))
  written = with_both_pages(items, Layout(model.sheet, model.folds))
  for side in Side.all {
    read_back = read_page(written, side)
    expect (read_back.width, read_back.height) == (model.sheet.length(:x), model.sheet.length(:y))

    commands = read_back.commands.filter(command => command.has("Tj"))
    var done = 0
    for item in items.filter(each => each.side == side) {
      shown = model.seen(item.view, item.area)
      for line in typeset(item).lines {
        command = commands[done]
        done += 1
        expect command[11] == "({line.text})" and command[2] == "{item.lettering.points}"

        // The line starts at the left of its box, stands in the box's lower half, and runs right.
        start = model.seen(item.view, read_back.ink(command, 0))
        expect start.x.start == shown.x.start + line.box.x.start
        expect line.box.y.middle() < start.y.end - shown.y.start < line.box.y.end
        expect model.seen(item.view, read_back.ink(command, 5))
          == Rect.at(start.x.start + 5, start.y.start - 5, 1, 1)
      }
    }

    expect done == commands.size
  }
}

test "both pages mark the model's creases and cuts, and a coupon's border is on its own" (
  seed: u64,
) {
  var rng = random.new(seed)
  model = drawn_model(edit rng)
  items = ["", "", ""].filter_map(text => drawn_item(edit rng, model, text, 0))
  written = with_both_pages(items, Layout(model.sheet, model.folds))
  for side in Side.all {
    read_back = read_page(written, side)
    var lines = List<Rect>(), borders = List<Rect>()
    for command in read_back.commands {
      if command is [x, y, "m", to_x, to_y, "l", "S"] {
        lines.push(read_back.paper(point(x, y), point(to_x, to_y)))
      } else if command is [x, y, width, height, "re", "S"] {
        corner = point(x, y)
        far_corner = Point { x: corner.x + tenths(width), y: corner.y + tenths(height) }
        borders.push(read_back.paper(corner, far_corner))
      }
    }

    expect lines == marks(model, :x) + marks(model, :y)
    expect borders
      == items.filter(item => item.kind is :coupon and item.side == side).map(item => item.area)
  }
}

// Each crease has a tick of 8 mm at both ends, and each cut runs right across.
fn marks(model: Model, axis: Axis) -> List<Rect> {
  (across, kept) = (model.sheet.length(axis.other()), model.paper().along(axis))
  var lines = List<(Int, Int, Int)>()
  for flat in model.flats(model.folds.size, axis)[1..] {
    lines.append([(flat.start, 0, 80), (flat.start, across - 80, 80)])
  }

  if kept.start > 0 { lines.push((kept.start, 0, across)) }
  if kept.end < model.sheet.length(axis) { lines.push((kept.end, 0, across)) }
  lines.map(((at, from, length)) => {
    if axis is :x { Rect.at(at, from, 0, length) } else { Rect.at(from, at, length, 0) }
  })
}

// Returns the paper that a line of text takes up. Each digit is 0.556 of the font's size wide, and
// a line reaches 0.95 of that size above its baseline and is 1.25 of it high.
fn Page.digits_area(self, command: [Text]) -> Rect {
  size = command[2].to_int() else panic("{command} has no size")
  [width, ascent, height] = [556 * (command[11].size - 2), 950, 1250].map(
    thousandths => (thousandths * size * 254).ceil_div(72_000)
  ) else panic("there are three lengths")
  way = command[4].to_int() else panic("{command} has no direction")
  start = point(command[8], command[9])
  @paper(
    Point { x: start.x, y: start.y + way * ascent },
    Point { x: start.x + way * width, y: start.y + way * (ascent - height) },
  )
}

test "text is flagged just when the PDF has some of it within 4 mm of an edge" (seed: u64) {
  var rng = random.new(seed)
  model = drawn_model(edit rng)
  layout = Layout(model.sheet, model.folds)
  for text in ["1", "555\n0100", "\n12\n\n345", "0123456789".repeat(30)] {
    var item = drawn_item(edit rng, model, text, 0) else return
    item.kind = pick(edit rng, [item.kind, :text])

    // It's pushed to a corner, or nearly, in one direction or both.
    room = model.sheet.area().inset(pick(edit rng, [0, 10, 29, 30, 31]))
    shift = Point { x: pick(edit rng, [-5000, 0, 5000]), y: pick(edit rng, [-5000, 0, 5000]) }
    item.area = Pose { x: Track { offset: shift.x }, y: Track { offset: shift.y } }.apply(item.area)
      .fitted(room)

    read_back = read_page(with_both_pages([item], layout), item.side)
    is_in_margin = read_back.commands
      .filter(command => command.has("Tj") and not command.has("()"))
      .any(command => {
        area = read_back.digits_area(command)
        min(area.x.start, area.y.start) < 40
          or min(read_back.width - area.x.end, read_back.height - area.y.end) < 40
      })

    expect flags_for([item], layout).any(flag => flag.problem is :near_edge) == is_in_margin
  }
}

// Whether it has a border, or a line with anything but spaces. `\240` is a no-break space.
fn Page.has_something(self) -> Bool {
  @commands.any(command => {
    command.has("re")
      or (command.has("Tj") and command[11..].join("").replace(`\240`, "") != "()TjET")
  })
}

test "each sheet of many has its own pages, and only loses a blank one if they all can" (
  seed: u64,
) {
  var rng = random.new(seed)
  model = drawn_model(edit rng)
  layout = Layout(model.sheet, model.folds)
  sheets = List.filled_by(1 + rng.below(6), number => {
    texts = ["a{number}", "b{number}", "", " \u{a0}", "\u{2003}", "\n".repeat(200) + "c"]
    List
      .filled_by(rng.below(4), _ => pick(edit rng, texts))
      .filter_map(text => drawn_item(edit rng, model, text, 0))
  })

  // What's blank is judged from the pages themselves.
  whole = sheets.map(items => Side.all.map(side => read_page(with_both_pages(items, layout), side)))
  needs_two = whole.any(pages => pages.all(each => each.has_something()))
  expected = whole.flat_map(pages => {
    if needs_two { return copy pages }
    [pages.first_where(each => each.has_something()) else pages[0]]
  })

  Pdf { contents: written, is_two_sided } = pdf_of_sheets(sheets, layout)
  expect is_two_sided == needs_two and written.contains("/Duplex /Simplex ") == not needs_two
  expect entry(written, "2", "/Count ", " ") == "{expected.size}"
  expect entry(written, "2", "/Kids [", "]").count("R") == expected.size
  for position, kept in expected { expect read_page_at(written, position, kept.side) == kept }

  last = "{2 + expected.size}"
  expect entry(written, entry(written, last, "/Regular ", " "), "/BaseFont ", " ") == "/Helvetica"
  expect entry(written, entry(written, last, "/Bold ", " "), "/BaseFont ", " ") == "/Helvetica-Bold"
}
