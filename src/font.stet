// Helvetica, which every PDF reader has, so a print needs no font file.
import unicode

// The characters that have the codes 128 to 159 in PDF's WinAnsiEncoding. A space marks a gap.
const extra_characters = "€ ‚ƒ„…†‡ˆ‰Š‹Œ Ž  ‘’“”•–—˜™š›œ žŸ".char_list()

// Returns the character's code in the font, or none if the font doesn't have it.
pub fn code_for(char: Char) -> u8? {
  // A soft hyphen is meant to be invisible, but its code prints a hyphen.
  if char == '\u{ad}' { return none }
  if char is ' '..='~' | '\u{a0}'..='ÿ' { return u8(Int(char)) }
  position = try extra_characters.find(char)
  u8(128 + position)
}

// A character that the font has, with its code.
pub data Printed { char: Char, code: u8 }

// A character that the font lacks prints as a question mark.
pub fn printed_as(typed: Char) -> Printed {
  code = code_for(typed) else return Printed { char: '?', code: '?' }
  Printed { char: typed, code }
}

// The widths of the characters from the space to the tilde, in thousandths of the font's size.
const regular_widths = [
  278, 278, 355, 556, 556, 889, 667, 191, 333, 333, 389, 584, 278, 333, 278, 278,
  556, 556, 556, 556, 556, 556, 556, 556, 556, 556, 278, 278, 584, 584, 584, 556,
  1015, 667, 667, 722, 722, 667, 611, 778, 722, 278, 500, 667, 556, 833, 722, 778,
  667, 778, 722, 667, 611, 722, 667, 944, 667, 667, 611, 278, 278, 278, 469, 556,
  333, 556, 556, 500, 556, 556, 278, 556, 556, 222, 222, 500, 222, 833, 556, 556,
  556, 556, 333, 500, 278, 556, 500, 722, 500, 500, 500, 334, 260, 334, 584,
]

const bold_widths = [
  278, 333, 474, 556, 556, 889, 722, 238, 333, 333, 389, 584, 278, 333, 278, 278,
  556, 556, 556, 556, 556, 556, 556, 556, 556, 556, 333, 333, 584, 584, 584, 611,
  975, 722, 722, 722, 722, 667, 611, 778, 722, 278, 556, 722, 611, 833, 722, 778,
  667, 778, 722, 667, 611, 722, 667, 944, 667, 667, 611, 333, 278, 333, 584, 556,
  333, 556, 611, 556, 611, 556, 333, 611, 611, 278, 278, 556, 278, 889, 611, 611,
  611, 611, 389, 556, 333, 611, 556, 778, 556, 556, 500, 389, 280, 389, 584,
]

// In thousandths of the font's size. It's exact for ASCII, and errs on the wide side for the rest.
pub fn width_of(char: Char, is_bold: Bool) -> Int {
  match char {
    ' '..='~' => if is_bold { bold_widths[Int(char) - 32] } else { regular_widths[Int(char) - 32] }
    '\u{a0}' | '‘' | '’' | '‚' | '·' | 'ì'..='ï' => 278
    '•' | '°' | '“' | '”' | '„' | '¡' => 500
    '–' | '€' | '£' | '¥' | '«' | '»' => 556
    'ß' | 'ø' | '×' | '¿' => 611
    else => {
      // An accent doesn't widen its letter.
      letter = unicode.nfd("{char}").char_list()[0]
      if letter is 'A'..='Z' | 'a'..='z' { width_of(letter, is_bold) } else { 1000 }
    }
  }
}

// How far a PDF reader really moves along for a character that the font has. Lines are broken and
// centered by `width_of`, so making that one exact would change what prints.
pub fn printed_width_of(char: Char, is_bold: Bool) -> Int {
  match char {
    '‘' | '’' | '‚' => if is_bold { 278 } else { 222 }
    '¦' => if is_bold { 280 } else { 260 }
    '“' | '”' | '„' => if is_bold { 500 } else { 333 }
    '¶' => if is_bold { 556 } else { 537 }
    'µ' | 'ð' | 'þ' => if is_bold { 611 } else { 556 }
    '¡' | '‹' | '›' | '¹' | '²' | '³' | 'ˆ' | '˜' | '¨' | '¯' | '´' | '¸' => 333
    '•' => 350
    'º' => 365
    'ª' => 370
    '°' => 400
    'ƒ' | '†' | '‡' | '¢' | '¤' | '§' => 556
    '¬' | '±' | '×' | '÷' => 584
    'Þ' => 667
    'Ð' => 722
    '©' | '®' => 737
    'Ø' => 778
    '¼' | '½' | '¾' => 834
    'æ' => 889
    'œ' => 944
    else => width_of(char, is_bold)
  }
}

test "Western European letters have codes, and others don't" {
  expect code_for('A') == 65 and code_for('é') == 0xe9 and code_for(' ') == 32
  expect code_for('€') == 0x80 and code_for('’') == 0x92 and code_for('Ÿ') == 0x9f
  expect code_for('Ł') is none and code_for('歯') is none and code_for('\t') is none
}

test "a character that the font lacks prints as a question mark" {
  expect printed_as('€') == Printed { char: '€', code: 0x80 }
  expect printed_as('歯') == Printed { char: '?', code: 63 }
}

// Every code but a space's puts ink on the paper, and only a character with no code is flagged.
test "no invisible character has a code" {
  for number in 0..=0x10ffff {
    char = Char.of(u32(number)) else continue
    if char.is_unsafe_to_print() or unicode.is_default_ignorable(char) {
      expect code_for(char) is none
    }
  }
}

test "widths" {
  expect regular_widths.size == 95 and bold_widths.size == 95
  expect width_of('W', false) == 944 and width_of('i', false) == 222 and width_of('m', true) == 889
  expect width_of('É', true) == width_of('E', true)
}

test "no character that the font has prints wider than it's measured" {
  is_bold = each(false, true)
  for number in 0..0x2200 {
    char = Char.of(u32(number)) else continue
    if code_for(char) is not none {
      expect printed_width_of(char, is_bold) <= width_of(char, is_bold)
    }
  }
}
