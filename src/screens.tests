// Finds the parts of a screen of 80 by 24, for the tests to share.
import ./view { mailing_dialog_width, sidebar_width }

pub const columns = 80
pub const rows = 24

// The title bar is above the picture and the sidebar. The status line and two lines of hints are
// below them.
const rows_above = 1
const rows_below = 3

pub fn status_line(screen: Str) -> Text { screen.lines()[rows - rows_below].trim_end() }

// The sidebar is at the right edge.
pub fn sidebar_lines(screen: Str) -> List<Text> {
  beside_picture = screen.lines()[rows_above..rows - rows_below]
  beside_picture.map(line => between(line, columns - sidebar_width, columns))
}

// Returns the sidebar's words, however they're wrapped.
pub fn sidebar_text(screen: Str) -> Text { words_in(sidebar_lines(screen)) }

// Returns the words in the mailing's dialog, however they're wrapped. It's centered, and has a
// border at each side.
pub fn mailing_dialog_text(screen: Str) -> Text {
  border = (columns - mailing_dialog_width) / 2
  inside = screen.lines().filter(line => between(line, border, border + 1) == "│")
  words_in(inside.map(line => between(line, border + 1, columns - border - 1)))
}

fn between(line: Str, start: Size, end: Size) -> Text {
  line.pad_end(columns).char_list()[start..end].map(char => "{char}").join("")
}

fn words_in(lines: [Text]) -> Text { lines.join(" ").words().list().join(" ") }
