test "creases in any order divide the sheet" {
  panels = Panels(Sheet {}, [1980, 0, 990, 990, 2970], [])
  expect panels.columns.map(column => column.length()) == [990, 990, 990]
  expect panels.rows == [Span { start: 0, end: 2100 }]
  expect panels.faces().map(face => panels.name(face)).join(" ") == "F1 F2 F3 B1 B2 B3"
}

test "the reverse of the left panel prints on the right of the back" {
  panels = Panels(Sheet {}, [1000], [700])
  reverse_face = Face { side: :front, column: 0, row: 1 }.reverse()
  expect panels.name(reverse_face) == "B3"
  expect panels.sheet.to_page(:back).apply(panels.area(reverse_face))
    == Rect.at(1970, 700, 1000, 1400)
}

test "a point on a crease belongs to the panel after it" {
  panels = Panels(Sheet {}, [1000], [])
  expect panels.face_at(:back, Point { x: 1000, y: 0 }) == Face { side: :back, column: 1, row: 0 }
  expect panels.face_at(:back, Point { x: 2970, y: 0 }) is none
}
