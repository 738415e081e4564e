import ./samples { horizontal, letter_fold }
import ./scene { View }

// This is 1 inch from the left of the front, and 1 inch down.
const hello = Item {
  kind: :text,
  text: "Hello",
  side: :front,
  area: Rect.at(254, 254, 508, 254),
  view: View {},
}

test "text prints on its own side only" {
  layout = Layout(Sheet {}, [])
  expect page(:front, [hello], layout)
    .contains("BT /Regular 11 Tf 1 0 0 1 74.83 509.95 Tm (Hello) Tj ET")
  expect not page(:back, [hello], layout).contains("Hello")
}

test "the back is mirrored in place, but its text isn't" {
  item = Item { ..hello, side: :back, view: View { is_turned: true } }
  expect page(:back, [item], Layout(Sheet {}, [])).contains("1 0 0 1 628.72 509.95 Tm")
}

test "text on a flap that folds down is turned half round" {
  item = Item { ..hello, side: :back, view: View { stage: 1 }, lettering: :heading }
  layout = Layout(Sheet {}, [horizontal(1050, :first, :over)])
  expect page(:back, [item], layout).contains("/Bold 18 Tf -1 0 0 -1 767.06 471.40 Tm")
}

test "creases have ticks, a cut has a line, and a coupon has a border" {
  layout = Layout(Sheet {}, letter_fold())
  expect guides(layout).map(line => (line.x.start, line.y.length()))
    == [(990, 80), (990, 80), (1980, 80), (1980, 80), (2950, 2100)]
  expect page(:back, [], layout).contains("5.67 0.00 m 5.67 595.28 l S")
  expect page(:front, [Item { ..hello, kind: :coupon }], layout)
    .contains("72.00 451.28 144.00 72.00 re S")
}

test "no text can break out of its string" {
  expect escaped(`a) Tj \ (é€歯`) == `a\051 Tj \134 \050\351\200?`
}

test "the sheet flips on its upright edge" {
  expect pdf([], Layout(Sheet {}, [])).contains("FlipShortEdge")
  expect pdf([], Layout(Sheet { orientation: :portrait }, [])).contains("FlipLongEdge")
}

test "the file's table points at its objects" (text: Text) {
  written = pdf([Item { ..hello, text }], Layout(Sheet {}, letter_fold()))
  lines = written.lines()
  table_start = lines[lines.size - 2].to_int() else panic("there's no startxref")
  entries = written[table_start..].lines()
  expect entries[0] == "xref" and entries[1] == "0 9" and written.is_ascii()
  for number in 1..9 {
    offset = entries[number + 2][..10].to_int() else panic("there's no offset")
    expect written[offset..].starts_with("{number} 0 obj\n")
  }
}
