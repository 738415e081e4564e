// Takes a saved PDF apart, as a PDF reader would, for the tests to share. It calls none of the code
// that writes one.
//
// Lengths are in tenths of a millimetre. A point on a page is measured from its bottom left corner.
import ./geometry { Point, Rect, Span }
import ./sheet { Side }

pub data Page { width: Int, height: Int, regular_font: Text, bold_font: Text, commands: Text }

pub fn pages_of(pdf: Str) -> List<Page> {
  numbers = entry(pdf, "2", "/Kids [", "]").split_text(" 0 R").list()
  pages = numbers[..numbers.size - 1].map(number => read_page(pdf, number.trim()))
  expect entry(pdf, "2", "/Count ", " ") == "{pages.size}" and pdf.count("\nstream\n") == pages.size
  pages
}

fn read_page(pdf: Str, number: Str) -> Page {
  size = entry(pdf, number, "/MediaBox [0 0 ", "]").words().list()
  Page {
    width: tenths(size[0]),
    height: tenths(size[1]),
    regular_font: entry(pdf, entry(pdf, number, "/Regular ", " "), "/BaseFont /", " "),
    bold_font: entry(pdf, entry(pdf, number, "/Bold ", " "), "/BaseFont /", " "),
    commands: entry(pdf, entry(pdf, number, "/Contents ", " "), "stream\n", "\nendstream"),
  }
}

// Returns how the file asks the print dialog to use the two sides of the paper.
pub fn duplex_of(pdf: Str) -> Text { entry(pdf, "1", "/Duplex /", " ") }

// Returns the words between `after` and `until`, in the object with this number.
fn entry(pdf: Str, number: Str, after: Str, until: Str) -> Text {
  object = pdf.cut_text("\n{number} 0 obj\n").1 else panic("there's no object {number}")
  rest = object.cut_text("\nendobj").0.cut_text(after).1 else panic("{number} has no {after}")
  rest.cut_text(until).0
}

// `start` is where its baseline begins.
pub data TextLine { text: Text, start: Point, points: Int, is_bold: Bool, is_upside_down: Bool }

pub fn Page.lines(self) -> List<TextLine> {
  @commands.lines().filter(command => command.contains("Tj")).map(command => text_line(command))
}

fn text_line(command: Str) -> TextLine {
  (setup, some(rest)) = command.cut_text(" Tm (") else panic("{command} has no text")
  ["BT", font, size, "Tf", across, "0", "0", up, x, y] =
    setup.words().list() else panic("{setup} is odd")
  expect font is "/Regular" | "/Bold"

  // Anything else would be mirrored or stretched.
  expect across is "1" | "-1" and up == across

  TextLine {
    text: unescaped(rest.strip_suffix(") Tj ET") else panic("{command} doesn't end")),
    start: point(x, y),
    points: size.to_int() else panic("{size} isn't a size"),
    is_bold: font == "/Bold",
    is_upside_down: across == "-1",
  }
}

pub fn Page.texts(self) -> List<Text> { @lines().map(line => copy line.text) }

// Returns each page's lines of text, with slashes between them.
pub fn texts_of(pdf: Str) -> List<Text> { pages_of(pdf).map(page => page.texts().join("/")) }

// The font's codes are Latin-1's, apart from those from 128 to 159.
fn unescaped(text: Str) -> Text {
  (plain, some(rest)) = text.cut('\\') else return text
  char = match rest[..3].parse_digits(8) else panic("{rest} has no code") {
    0x92 => Char('’')
    0x95 => Char('•')
    128..=159 => panic("no test uses the code {rest[..3]}")
    code => Char(u8(code))
  }

  "{plain}{char}{unescaped(rest[3..])}"
}

// Returns the paper that each straight line is on, if the page is printed on this side.
pub fn Page.marks(self, side: Side) -> List<Rect> {
  @commands.lines().filter_map(command => {
    [x, y, "m", to_x, to_y, "l", "S"] = command.words().list() else return none
    @paper(side, point(x, y), point(to_x, to_y))
  })
}

// Returns the paper inside each rectangle, if the page is printed on this side.
pub fn Page.borders(self, side: Side) -> List<Rect> {
  @commands.lines().filter_map(command => {
    [x, y, width, height, "re", "S"] = command.words().list() else return none
    corner = point(x, y)
    @paper(side, corner, Point { x: corner.x + tenths(width), y: corner.y + tenths(height) })
  })
}

// Returns the paper between two points of the page, once the sheet is flipped from left to right.
pub fn Page.paper(self, side: Side, one: Point, other: Point) -> Rect {
  (left, right) = (min(one.x, other.x), max(one.x, other.x))
  Rect {
    x: if side is :front {
      Span { start: left, end: right }
    } else {
      Span { start: @width - right, end: @width - left }
    },
    y: Span { start: @height - max(one.y, other.y), end: @height - min(one.y, other.y) },
  }
}

// Returns the point that's this far along the line and above its baseline, as it's read.
pub fn TextLine.point_at(self, along: Int, above: Int) -> Point {
  way = if @is_upside_down { -1 } else { 1 }
  Point { x: @start.x + way * along, y: @start.y + way * above }
}

// Returns the smallest square of paper that starts at that point of the line.
pub fn Page.speck(self, side: Side, line: TextLine, along: Int, above: Int) -> Rect {
  @paper(side, line.point_at(along, above), line.point_at(along + 1, above + 1))
}

fn point(x: Str, y: Str) -> Point { Point { x: tenths(x), y: tenths(y) } }

fn tenths(word: Str) -> Int {
  in_points = word.to_float() else panic("{word} isn't a number")
  (in_points / 72.0 * 254.0).round().to_int() else panic("{word} is too large")
}
