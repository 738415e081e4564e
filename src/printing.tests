import random
import ./flags { flags_for }
import ./geometry { Point, Pose, Track }
import ./pdf_reader { Page, TextLine, duplex_of, pages_of }
import ./samples { horizontal, item_at, letter_fold }
import ./scene { View }
import ./slivers { Model, drawn_item, drawn_model, pick }

// This is 1 inch from the left of the front, and 1 inch down.
const hello = item_at(Rect.at(254, 254, 508, 254), "Hello")

const hello_behind = item_at(hello.area, "Hello", side: :back)

// Returns this side's page even if it's blank, by printing another sheet that needs both.
fn printed_page(side: Side, items: [Item], layout: Layout) -> Page {
  pages = pages_of(pdf_of_sheets([copy items, [hello, hello_behind]], layout).contents)
  pages[if side is :front { 0 } else { 1 }]
}

test "text prints on its own side only" {
  layout = Layout(Sheet {}, [])
  expect page(:front, [hello], layout)
    .contains("BT /Regular 11 Tf 1 0 0 1 74.83 509.95 Tm (Hello) Tj ET")
  expect not page(:back, [hello], layout).contains("Hello")
}

test "the back is mirrored in place, but its text isn't" {
  expect page(:back, [hello_behind], Layout(Sheet {}, [])).contains("1 0 0 1 628.72 509.95 Tm")
}

test "text on a flap that folds down is turned half round" {
  item = Item { ..hello, side: :back, view: View { stage: 1 }, lettering: :heading }
  layout = Layout(Sheet {}, [horizontal(1050, :first, :over)])
  expect page(:back, [item], layout).contains("/Bold 18 Tf -1 0 0 -1 767.06 471.40 Tm")
}

test "creases have ticks, a cut has a line, and a coupon has a border" {
  layout = Layout(Sheet {}, letter_fold())
  expect guides(layout).map(line => (line.x.start, line.y.length()))
    == [(990, 80), (990, 80), (1980, 80), (1980, 80), (2950, 2100)]
  expect page(:back, [], layout).contains("5.67 0.00 m 5.67 595.28 l S")
  expect page(:front, [Item { ..hello, kind: :coupon }], layout)
    .contains("72.00 451.28 144.00 72.00 re S")
}

test "no text can break out of its string" {
  expect escaped(`a) Tj \ (é€歯`) == `a\051 Tj \134 \050\351\200?`
}

test "the sheet flips on its upright edge" {
  items = [hello, hello_behind]
  expect pdf(items, Layout(Sheet {}, [])).contents.contains("FlipShortEdge")
  expect pdf(items, Layout(Sheet { orientation: :portrait }, [])).contents.contains("FlipLongEdge")
}

test "a side is blank unless some text or a coupon's border prints on it" {
  (item, is_kept) = each(
    (hello_behind, true),
    (Item { ..hello_behind, text: "\n." }, true),
    (Item { ..hello_behind, text: "", kind: :coupon }, true),
    (Item { ..hello_behind, text: "", kind: :address }, false),
    (Item { ..hello_behind, text: " \u{a0}\n\u{a0}" }, false),
    // The font lacks an em space, so it prints as a question mark.
    (Item { ..hello_behind, text: "\u{2003}" }, true),
    // Only the empty lines fit.
    (Item { ..hello_behind, text: "\n".repeat(9) + "Hello" }, false),
  )
  written = pdf([hello, item], Layout(Sheet {}, letter_fold()))
  expect written.is_two_sided == is_kept
  expect written.contents.contains(if is_kept { "/Count 2 " } else { "/Count 1 " })
}

test "the file's table points at its objects" (text: Text) {
  (other, count) = each((hello, 7), (hello_behind, 9))
  written = pdf([Item { ..hello, text }, hello, other], Layout(Sheet {}, letter_fold())).contents
  lines = written.lines()
  table_start = lines[lines.size - 2].to_int() else panic("there's no startxref")
  entries = written[table_start..].lines()
  expect entries[0] == "xref" and entries[1] == "0 {count}" and written.is_ascii()
  for number in 1..count {
    offset = entries[number + 2][..10].to_int() else panic("there's no offset")
    expect written[offset..].starts_with("{number} 0 obj\n")
  }
}

test "folded by a model of slivers, the print reads upright where each item was placed" (
  seed: u64,
) {
  var rng = random.new(seed)
  model = drawn_model(edit rng)
  items = ["a\nbb", "c\nd\ne", "fff"].filter_map(text => drawn_item(edit rng, model, text, 0))
  layout = Layout(model.sheet, model.folds)
  for side in Side.all {
    read_back = printed_page(side, items, layout)
    expect (read_back.width, read_back.height) == (model.sheet.length(:x), model.sheet.length(:y))

    printed = read_back.lines()
    var done = 0
    for item in items.filter(each => each.side == side) {
      shown = model.seen(item.view, item.area)
      for line in typeset(item).lines {
        found = printed[done]
        done += 1
        expect found.text == line.text and found.points == item.lettering.points

        // The line starts at the left of its box, stands in the box's lower half, and runs right.
        start = model.seen(item.view, read_back.speck(side, found, 0, 0))
        expect start.x.start == shown.x.start + line.box.x.start
        expect line.box.y.middle() < start.y.end - shown.y.start < line.box.y.end
        expect model.seen(item.view, read_back.speck(side, found, 5, 5))
          == Rect.at(start.x.start + 5, start.y.start - 5, 1, 1)
      }
    }

    expect done == printed.size
  }
}

test "both pages mark the model's creases and cuts, and a coupon's border is on its own" (
  seed: u64,
) {
  var rng = random.new(seed)
  model = drawn_model(edit rng)
  items = ["", "", ""].filter_map(text => drawn_item(edit rng, model, text, 0))
  layout = Layout(model.sheet, model.folds)
  for side in Side.all {
    read_back = printed_page(side, items, layout)
    expect read_back.marks(side) == marks(model, :x) + marks(model, :y)
    expect read_back.borders(side)
      == items.filter(item => item.kind is :coupon and item.side == side).map(item => item.area)
  }
}

// Each crease has a tick of 8 mm at both ends, and each cut runs right across.
fn marks(model: Model, axis: Axis) -> List<Rect> {
  (across, kept) = (model.sheet.length(axis.other()), model.paper().along(axis))
  var lines = List<(Int, Int, Int)>()
  for flat in model.flats(model.folds.size, axis)[1..] {
    lines.append([(flat.start, 0, 80), (flat.start, across - 80, 80)])
  }

  if kept.start > 0 { lines.push((kept.start, 0, across)) }
  if kept.end < model.sheet.length(axis) { lines.push((kept.end, 0, across)) }
  lines.map(((at, from, length)) => {
    if axis is :x { Rect.at(at, from, 0, length) } else { Rect.at(from, at, length, 0) }
  })
}

// Returns the paper that a line of text takes up. Each digit is 0.556 of the font's size wide, and
// a line reaches 0.95 of that size above its baseline and is 1.25 of it high.
fn digits_area(read_back: Page, side: Side, line: TextLine) -> Rect {
  [width, ascent, height] = [556 * line.text.size, 950, 1250].map(
    thousandths => (thousandths * line.points * 254).ceil_div(72_000)
  ) else panic("there are three lengths")
  read_back.paper(side, line.point_at(0, ascent), line.point_at(width, ascent - height))
}

test "text is flagged just when the PDF has some of it within 4 mm of an edge" (seed: u64) {
  var rng = random.new(seed)
  model = drawn_model(edit rng)
  layout = Layout(model.sheet, model.folds)
  for text in ["1", "555\n0100", "\n12\n\n345", "0123456789".repeat(30)] {
    var item = drawn_item(edit rng, model, text, 0) else return
    item.kind = pick(edit rng, [item.kind, :text])

    // It's pushed to a corner, or nearly, in one direction or both.
    room = model.sheet.area().inset(pick(edit rng, [0, 10, 29, 30, 31]))
    shift = Point { x: pick(edit rng, [-5000, 0, 5000]), y: pick(edit rng, [-5000, 0, 5000]) }
    item.area = Pose { x: Track { offset: shift.x }, y: Track { offset: shift.y } }.apply(item.area)
      .fitted(room)

    read_back = printed_page(item.side, [item], layout)
    is_in_margin = read_back.lines().filter(line => not line.text.is_empty()).any(line => {
      area = digits_area(read_back, item.side, line)
      min(area.x.start, area.y.start) < 40
        or min(read_back.width - area.x.end, read_back.height - area.y.end) < 40
    })

    expect flags_for([item], layout).any(flag => flag.problem is :near_edge) == is_in_margin
  }
}

// Whether it has a border, or a line with anything but spaces.
fn has_something(read_back: Page) -> Bool {
  not read_back.borders(:front).is_empty()
    or read_back.texts().any(text => text.chars.any(char => char is not ' ' | '\u{a0}'))
}

test "each sheet of many has its own pages, and only loses a blank one if they all can" (
  seed: u64,
) {
  var rng = random.new(seed)
  model = drawn_model(edit rng)
  layout = Layout(model.sheet, model.folds)
  sheets = List.filled_by(1 + rng.below(6), number => {
    texts = ["a{number}", "b{number}", "", " \u{a0}", "\u{2003}", "\n".repeat(200) + "c"]
    List
      .filled_by(rng.below(4), _ => pick(edit rng, texts))
      .filter_map(text => drawn_item(edit rng, model, text, 0))
  })

  // What's blank is judged from the pages themselves.
  whole = sheets.map(items => Side.all.map(side => printed_page(side, items, layout)))
  needs_two = whole.any(pages => pages.all(each => has_something(each)))
  expected = whole.flat_map(pages => {
    if needs_two { return copy pages }
    [pages.first_where(each => has_something(each)) else pages[0]]
  })

  Pdf { contents: written, is_two_sided } = pdf_of_sheets(sheets, layout)
  expect is_two_sided == needs_two and (duplex_of(written) == "Simplex") == not needs_two
  expect pages_of(written) == expected
  expect expected.all(
    each => each.regular_font == "Helvetica" and each.bold_font == "Helvetica-Bold"
  )
}
