// Where each letter lands on the paper, as a PDF reader would work it out from the print, and
// random items whose letters can all be told apart. It calls none of the code that finds letters
// for the screen.
import random { Rng }
import ./font
import ./geometry { Axis, Point, Rect, Span }
import ./items { Item, Kind, Lettering }
import ./layout { Layout }
import ./pdf_reader { pages_of }
import ./printing
import ./sheet { Side }
import ./slivers { Model, Sight, pick }

// `place` is where the letter's middle is on the sheet.
pub data Ink { char: Char, side: Side, place: Point, is_upside_down: Bool }

// What's on the strip that's trimmed off never reaches the reader.
pub fn Ink.shows_in(self, sight: Sight, paper: Rect) -> Bool {
  sight.side == @side and sight.on_sheet().has(@place) and paper.has(@place)
}

// Spaces are left out.
pub fn inks_of(item: Item, layout: Layout) -> List<Ink> {
  [page] = pages_of(printing.pdf([item], layout).contents) else panic("one item has one page")
  var inks = List<Ink>()
  for line in page.lines() {
    // A line is 1.25 times as tall as its letters, and stands 0.95 of their size below its top.
    points = line.points
    above = (950 * points * 254).ceil_div(72_000) - (1250 * points * 254).ceil_div(72_000) / 2

    var used = 0
    for char in line.text.chars {
      width = advance(char, line.is_bold)
      along = (2 * used + width) * points * 254 / 144_000
      used += width
      if char is ' ' | '\u{a0}' { continue }

      // A point stands for the speck that's after it and below it, as the line is read.
      speck = page.speck(item.side, line, along, above - 1)
      place = Point { x: speck.x.start, y: speck.y.start }
      inks.push(Ink { char, side: item.side, place, is_upside_down: line.is_upside_down })
    }
  }

  inks
}

// The typesetter's widths are only exact for ASCII.
fn advance(char: Char, is_bold: Bool) -> Int {
  match char {
    '\u{a0}' => 278
    '’' => if is_bold { 278 } else { 222 }
    '•' => 350
    '½' => 834
    '©' => 737
    'é' => 556
    else => font.width_of(char, is_bold)
  }
}

// None of these is drawn like another, either way up. The font lacks the Ł.
const alphabet = "acefghijkmorstvwxyzABCDEFGHIJKLNOPQRSTUVXYZ01234578’•½©éŁ"

// Draws up to three items, which have no letter twice. Most of them cross a crease, a cut or the
// edge of a flap, or are close to each other.
pub fn scattered_items(edit rng: Rng, model: Model) -> List<Item> {
  var unused = alphabet.char_list(), items = List<Item>()
  rng.shuffle(edit unused)
  for _ in 0..1 + rng.below(3) {
    view = pick(edit rng, model.views())
    sight = pick(edit rng, model.sights(view, model.paper()))
    var side = sight.side, near = sight.on_sheet()
    if items.last() is some(last) and rng.chance(0.5) { (side, near) = (last.side, last.area) }

    items.push(Item {
      kind: pick(edit rng, Kind.all),
      text: drawn_text(edit rng, unused.split_off(unused.size - 1 - rng.below(19))),
      side,
      area: Rect {
        x: span_near(edit rng, model, near, :x),
        y: span_near(edit rng, model, near, :y),
      },
      view,
      lettering: pick(edit rng, Lettering.all),
      is_centered: rng.chance(0.3),
    })
  }

  items
}

fn drawn_text(edit rng: Rng, letters: [Char]) -> Text {
  gaps: List<Text> = [" ", " ", "\u{a0}", " ".repeat(12), "\n", "\n", "\n\n"]
  letters.map(char => "{if rng.chance(0.3) { pick(edit rng, gaps) } else { "" }}{char}").join("")
}

fn span_near(edit rng: Rng, model: Model, near: Rect, axis: Axis) -> Span {
  length = 100 + rng.below(if axis is :x { 1200 } else { 600 })
  start = pick(edit rng, [near.along(axis).start, near.along(axis).end]) - rng.below(length)
  Span { start, end: start + length }.fitted(model.sheet.area().along(axis))
}
