// Breaks an item's text into lines, and places them in the item.
import ./font
import ./geometry { Rect }
import ./items { Item, Lettering }

// `box` is measured from the item's top left corner, as it's read.
pub data Line { text: Text, box: Rect }

// The font has just these two kinds of space. Any other prints as a question mark.
pub fn is_space(char: Char) -> Bool { char is ' ' | '\u{a0}' }

pub fn Line.has_ink(self) -> Bool { @text.chars.any(char => not is_space(char)) }

pub data Typeset {
  // Only the lines that fit, since one that ran out of its item might land on a coupon unnoticed.
  lines: List<Line>,
  is_complete: Bool,
  // The height that the item needs for all of its text.
  full_height: Int,
}

// Converts thousandths of the lettering's size to a length, rounding up. A point is 1/72 of an
// inch.
pub fn scaled(thousandths: Int, lettering: Lettering) -> Int {
  (thousandths * lettering.points * 254).ceil_div(72_000)
}

// Like `scaled`, but rounds down.
pub fn scaled_down(thousandths: Int, lettering: Lettering) -> Int {
  thousandths * lettering.points * 254 / 72_000
}

pub fn typeset(item: Item) -> Typeset {
  padding = item.kind.padding
  width = item.text_area().x.length()
  line_height = scaled(1250, item.lettering)
  room = Rect.at(padding, padding, width, item.text_area().y.length())

  texts = wrapped(item.text, item.lettering, width)
  var lines = List<Line>()
  for number, text in texts {
    line_width = scaled(em_width(text, item.lettering), item.lettering)
    indent = if item.is_centered { (width - line_width) / 2 } else { 0 }
    box = Rect.at(padding + indent, padding + number * line_height, line_width, line_height)
    if not room.contains(box) { break }
    lines.push(Line { text, box })
  }

  Typeset {
    lines,
    is_complete: lines.size == texts.size,
    full_height: texts.size * line_height + 2 * padding,
  }
}

fn em_width(text: Str, lettering: Lettering) -> Int {
  var width = 0
  for char in text.chars { width += font.width_of(char, lettering.is_bold) }
  width
}

// Breaks at spaces, and inside a word only if it's too long for a line of its own.
fn wrapped(text: Str, lettering: Lettering, width: Int) -> List<Text> {
  var lines = List<Text>()
  if text.trim_end().is_empty() { return lines }

  // `lines()` would drop a byte-order mark, which is flagged as a character that prints wrongly.
  for paragraph in text.trim_end().split('\n') {
    var line = "", used = 0
    for word in paragraph.split(' ') {
      if not line.is_blank()
          and not word.is_empty()
          and scaled(used + em_width(word, lettering), lettering) > width {
        lines.push(line.trim_end())
        (line, used) = ("", 0)
      }

      for char in word.chars {
        char_width = font.width_of(char, lettering.is_bold)
        if not line.is_empty() and scaled(used + char_width, lettering) > width {
          lines.push(line.trim_end())
          (line, used) = ("", 0)
        }

        line.push_char(char)
        used += char_width
      }

      line.push(' ')
      used += font.width_of(' ', lettering.is_bold)
    }

    lines.push(line.trim_end())
  }

  lines
}
