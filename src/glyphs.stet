// Lays out an item's text in the terminal's cells, upright or upside down. It's given only
// characters that print, each of which is one cell wide.
import extra/tui

// Each character here looks like the one below it, turned half round.
const upright = "abcdefghijkmnpqrtuvwyACEFGJLMPTUVWY369.,!?()[]<>'_"
const inverted = "ɐqɔpǝɟƃɥᴉɾʞɯudbɹʇnʌʍʎ∀ƆƎℲ⅁ſ⅂WԀ⊥∩ΛM⅄Ɛ96˙'¡¿)(][><,‾"

fn turned(char: Char) -> Char {
  if upright.char_list().find(char) is some(position) {
    inverted.char_list()[position]
  } else {
    char
  }
}

pub fn wrapped(text: Str, width: Size) -> List<Text> {
  tui.wrap([tui.Run { text }], width)
    .map(runs => copy runs.map(run => copy run.text).join("").trim_end())
}

// Returns `height` rows of `width` characters. Text that doesn't fit loses its blank lines, and
// then ends in an ellipsis.
pub fn rows(
  text: Str,
  width: Size,
  height: Size,
  is_centered: Bool,
  is_upside_down: Bool,
) -> List<List<Char>> {
  var grid = List.filled(height, List.filled(width, Char(' ')))
  if width == 0 or height == 0 { return grid }

  var lines = wrapped(text, width)
  if lines.size > height { lines.retain(line => not line.is_empty()) }
  for row, line in lines.first_items(height) {
    chars = line.char_list()
    shown = chars.first_items(width)
    indent = if is_centered { (width - shown.size) / 2 } else { 0 }
    for column, char in shown { grid[row][indent + column] = char }
  }

  if lines.size > height { grid[height - 1][width - 1] = '…' }
  if is_upside_down {
    grid.reversed().map(row => row.reversed().map(char => turned(char)))
  } else {
    grid
  }
}

fn shown(grid: [List<Char>]) -> List<Text> { grid.map(row => row.map(char => "{char}").join("")) }

test "text wraps, and ends in an ellipsis if there's more" {
  expect shown(rows("Call us today", 8, 2, false, false)) == ["Call us ", "today   "]
  expect shown(rows("Call us today", 8, 1, false, false)) == ["Call us…"]
  expect shown(rows("?", 3, 1, true, false)) == [" ? "]
}

test "blank lines give way to words" {
  expect shown(rows("a\n\nb", 2, 3, false, false)) == ["a ", "  ", "b "]
  expect shown(rows("a\n\nb", 2, 2, false, false)) == ["a ", "b "]
}

test "upside-down text starts at the bottom right" {
  expect upright.char_count() == inverted.char_count()
  expect shown(rows("hello\nup", 6, 2, false, true)) == ["    dn", " ollǝɥ"]
}
