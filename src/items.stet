// The things that are placed on the sheet, and which way up they print.
import unicode
import ./folding { Leaf }
import ./geometry { Pose, Rect, Track, mm }
import ./layout { Layout }
import ./scene { View }
import ./sheet { Side }

// `padding` is the space between an item's edge and its text.
pub table Kind | title: Str | padding: Int {
  text         | "Text"     | 1 * mm
  address      | "Address"  | 4 * mm
  coupon       | "Coupon"   | 6 * mm
}

pub table Lettering | points: Int | is_bold: Bool {
  small             | 8           | false
  body              | 11          | false
  heading           | 18          | true
  title             | 30          | true
}

// An item doesn't store which way up it prints. That follows from `view`, the view where it was
// placed, so it stays right when the folds change.
pub data Item {
  kind: Kind,
  text: Text = "",
  side: Side,
  area: Rect,
  view: View,
  lettering: Lettering = :body,
  is_centered: Bool = false,
  is_essential: Bool = false,
}

// Pasted text may have a byte-order mark, soft hyphens, tabs, carriage returns, and accents that
// are apart from their letters.
pub fn tidied(typed: Str) -> Text {
  lines = typed.replace("\r\n", "\n").replace("\r", "\n")
  visible = lines.replace("\u{feff}", "").replace("\u{ad}", "")
  unicode.nfc(visible.replace("\t", " ").trim_end())
}

// The part of the area that text may fill. It's empty if the item is very small.
pub fn Item.text_area(self) -> Rect { @area.inset(@kind.padding) }

// In the view where it was placed, all of it is on one flat piece of paper, and faces the reader.
pub spec fn Item.lies_flat(self, layout: Layout) -> Bool {
  layout.faces_reader(@view, @side, @area)
}

pub fn Item.prints_upside_down(self, layout: Layout) -> Bool {
  layout.leaf_with(@area.middle(), @view).is_upside_down()
}

// Takes a place in the item, measured from the top left corner as it's read, to its place on the
// printed page.
pub fn Item.to_page(self, layout: Layout) -> Pose {
  printed = layout.panels.sheet.to_page(@side).apply(@area)
  if @prints_upside_down(layout) {
    Pose {
      x: Track { offset: printed.x.end, is_reversed: true },
      y: Track { offset: printed.y.end, is_reversed: true },
    }
  } else {
    Pose { x: Track { offset: printed.x.start }, y: Track { offset: printed.y.start } }
  }
}

// Print any letter of an item, fold the sheet, and look at it in the item's view. The letter is as
// far right of the item's top left corner, and as far down, as it was written. So the text is
// neither upside down nor mirrored.
pub proof fn reads_upright(item: Item, layout: Layout, letter: Rect) {
  claim if item.to_page(layout) returns to_page {
    leaf = layout.leaf_with(item.area.middle(), item.view)
    printed = to_page.apply(letter)
    seen = leaf.pose.apply(layout.panels.sheet.to_page(item.side).inverse().apply(printed))
    box = leaf.pose.apply(item.area)
    if leaf.side_up() == item.side {
      seen.x.start == box.x.start + letter.x.start
        and seen.x.end == box.x.start + letter.x.end
        and seen.y.start == box.y.start + letter.y.start
        and seen.y.end == box.y.start + letter.y.end
    }
  }
}

// An item that lies flat meets that condition, whichever piece of paper a part of it is seen on.
pub proof fn flat_item_reads_upright(item: Item, layout: Layout, piece: Leaf, letter: Rect) {
  require item.lies_flat(layout)
  require layout.has_flat_part(item.view, piece), piece.area.overlaps(item.area)

  claim piece.side_up() == item.side
  claim if item.to_page(layout) returns to_page {
    printed = to_page.apply(letter)
    seen = piece.pose.apply(layout.panels.sheet.to_page(item.side).inverse().apply(printed))
    box = piece.pose.apply(item.area)
    seen.x.start == box.x.start + letter.x.start
      and seen.x.end == box.x.start + letter.x.end
      and seen.y.start == box.y.start + letter.y.start
      and seen.y.end == box.y.start + letter.y.end
  }
}
