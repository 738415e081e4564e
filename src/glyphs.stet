// Lays out an item's text in the terminal's cells, upright or upside down. It's given only
// characters that print, each of which is one cell wide.
import extra/tui
import ./geometry { Rect }

// Each character here looks like the one below it, turned half round.
const upright = "abcdefghijkmnpqrtuvwyACEFGJLMPTUVWY369.,!?()[]<>'_"
const inverted = "ɐqɔpǝɟƃɥᴉɾʞɯudbɹʇnʌʍʎ∀ƆƎℲ⅁ſ⅂WԀ⊥∩ΛM⅄Ɛ96˙'¡¿)(][><,‾"

pub fn turned(char: Char) -> Char {
  if upright.char_list().find(char) is some(position) {
    inverted.char_list()[position]
  } else {
    char
  }
}

pub fn wrapped(text: Str, width: Size) -> List<Text> {
  tui.wrap([tui.Run { text }], width)
    .map(runs => copy runs.map(run => copy run.text).join("").trim_end())
}

// One line, without the spaces at its ends, and the cells that it takes.
pub data Row { cells: Rect, text: Text }

// Returns the lines that aren't blank, as they lie in these cells. Text that doesn't fit loses its
// blank lines, and then ends in an ellipsis.
pub fn rows(text: Str, cells: Rect, is_centered: Bool, is_upside_down: Bool) -> List<Row> {
  var grid = upright_grid(text, cells.x.length(), cells.y.length(), is_centered)
  if is_upside_down {
    grid = grid.reversed().map(row => row.reversed().map(char => turned(char)))
  }

  var found = List<Row>()
  for row, chars in grid {
    indent = chars.find_where(char => char != ' ') else continue
    line = copy chars.map(char => "{char}").join("").trim()
    taken = Rect.at(cells.x.start + indent, cells.y.start + row, line.char_count(), 1)
    found.push(Row { cells: taken, text: line })
  }

  found
}

// Returns `height` rows of `width` characters.
fn upright_grid(text: Str, width: Size, height: Size, is_centered: Bool) -> List<List<Char>> {
  var grid = List.filled(height, List.filled(width, Char(' ')))
  if width == 0 or height == 0 { return grid }

  var lines = wrapped(text, width)
  if lines.size > height { lines.retain(line => not line.is_empty()) }
  for row, line in lines.first_items(height) {
    chars = line.char_list()
    shown = chars.first_items(width)
    indent = if is_centered { (width - shown.size) / 2 } else { 0 }
    for column, char in shown { grid[row][indent + column] = char }
  }

  if lines.size > height { grid[height - 1][width - 1] = '…' }
  grid
}
