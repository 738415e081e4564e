// Returns each row's column, its number and its text.
fn laid_out(
  text: Str,
  width: Size,
  height: Size,
  is_centered: Bool = false,
  is_upside_down: Bool = false,
) -> List<(Int, Int, Text)> {
  rows(text, Rect.at(0, 0, width, height), is_centered, is_upside_down).map(row => {
    expect row.cells.x.length() == row.text.char_count() and row.cells.y.length() == 1
    (row.cells.x.start, row.cells.y.start, copy row.text)
  })
}

test "text wraps, and ends in an ellipsis if there's more" {
  expect laid_out("Call us today", 8, 2) == [(0, 0, "Call us"), (0, 1, "today")]
  expect laid_out("Call us today", 8, 1) == [(0, 0, "Call us…")]
  expect laid_out("?", 3, 1, is_centered: true) == [(1, 0, "?")]
}

test "blank lines give way to words" {
  expect laid_out("a\n\nb", 2, 3) == [(0, 0, "a"), (0, 2, "b")]
  expect laid_out("a\n\nb", 2, 2) == [(0, 0, "a"), (0, 1, "b")]
}

test "upside-down text starts at the bottom right" {
  expect upright.char_count() == inverted.char_count()
  expect laid_out("hello\nup", 6, 2, is_upside_down: true) == [(4, 0, "dn"), (1, 1, "ollǝɥ")]
}
