// Where each letter of an item prints on the sheet, and which of them the reader can see in a view.
// A letter counts as lying at its middle, on the line where it prints.
import ./folding { Leaf }
import ./font
import ./geometry { Point, Rect }
import ./items { Item }
import ./layout { Layout }
import ./scene { View }
import ./typeset { is_space, scaled_down, typeset }

// Only the lines that fit are here, since the others don't print.
pub type Letters { lines: List<PlacedLine> }

// `y` and each `x` are places on the sheet. The characters are in the order that they're read.
data PlacedLine { y: Int, chars: List<PlacedChar> }

// `char` is what prints, which may not be what was typed.
data PlacedChar { char: Char, x: Int }

pub fn Letters.new(item: Item, layout: Layout) -> Letters {
  (to_page, to_sheet) = (item.to_page(layout), layout.panels.sheet.to_page(item.side).inverse())
  var lines = List<PlacedLine>()
  for line in typeset(item).lines {
    start = Point { x: line.box.x.start, y: line.box.y.middle() }
    var chars = List<PlacedChar>(), used = 0
    for typed in line.text.chars {
      char = font.printed_as(typed).char
      width = font.printed_width_of(char, item.lettering.is_bold)
      middle = Point { ..start, x: start.x + scaled_down(2 * used + width, item.lettering) / 2 }
      chars.push(PlacedChar { char, x: to_sheet.apply_to_point(to_page.apply_to_point(middle)).x })
      used += width
    }

    lines.push(PlacedLine { y: to_sheet.apply_to_point(to_page.apply_to_point(start)).y, chars })
  }

  Letters { lines }
}

// The item prints nothing but spaces, if anything.
pub fn Letters.is_blank(self) -> Bool {
  @lines.all(line => line.chars.all(each => is_space(each.char)))
}

// Spaces don't count.
pub fn Letters.has_any_in(self, area: Rect) -> Bool {
  @lines.any(line => {
    area.y.has(line.y) and line.chars.any(each => area.x.has(each.x) and not is_space(each.char))
  })
}

// Returns what lies in this area of the sheet, in the lines that it prints in.
pub fn Letters.text_in(self, area: Rect) -> Text {
  var text = ""
  for line in @lines {
    if not area.y.has(line.y) { continue }
    for each in line.chars {
      if area.x.has(each.x) { text.push_char(each.char) }
    }

    text.push('\n')
  }

  text.trim_end()
}

// Returns the rectangles of paper on which the reader sees some of the item in this view. Each is
// within one panel, and leaves out the strip that's trimmed off, even on the flat sheet.
pub fn windows_on(item: Item, layout: Layout, view: View) -> List<Leaf> {
  patches = layout.scene(view).patches
    .filter(patch => patch.side_up() == item.side and patch.area.overlaps(item.area))
  if patches.is_empty() { return [] }

  layout.panels.areas_under(item.area).flat_map(panel => {
    kept = panel.common(layout.paper)
    pieces = patches.map(patch => Leaf { ..patch, area: patch.area.common(kept) })
    joined(pieces.filter(piece => piece.area.overlaps(item.area)))
  })
}

// A scene may divide a rectangle of one panel where there's no edge to see.
fn joined(take pieces: List<Leaf>) -> List<Leaf> {
  var whole = pieces.first() else return pieces
  for piece in pieces { whole.area = whole.area.around(piece.area) }
  if whole.area.surface() == pieces.sum(piece => piece.area.surface()) { [whole] } else { pieces }
}
