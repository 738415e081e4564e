// Finds what would spoil the printed leaflet.
import ./addresses { Recipient }
import ./fields { filled }
import ./font
import ./geometry { Point, Rect, mm }
import ./items { Item }
import ./layout { Layout }
import ./scene { View }
import ./sheet { Sheet }
import ./typeset { typeset }

// Most office printers leave this much blank at each edge of the sheet.
const blank_margin = 4 * mm

// The worst come first.
pub table Problem | message: Str {
  unknown_field   | "has a field that the list lacks"
  blank_address   | "comes out blank"
  behind_coupon   | "is essential, but on the back of a coupon"
  on_coupon       | "is essential, but tears off with a coupon"
  not_outside     | "isn't on the outside when the leaflet is closed"
  cut_off         | "runs into the strip that's trimmed off"
  near_edge       | "is too near the edge for most printers"
  hidden          | "no longer shows in full in the view where it was placed"
  inverted        | "is upside down when the reader first meets it"
  too_long        | "has more text than fits"
  unprintable     | "has a character that the print's font lacks"
  collides        | "prints over another item"
  not_at_edge     | "can't be torn off, since it doesn't reach an edge"
}

// `item` is a position in the design's items.
pub data Flag { item: Size, problem: Problem }

// Tearing off some coupon takes this place on the sheet with it.
spec fn is_torn_off(items: [Item], place: Point) -> Bool {
  any coupon in items { coupon.kind is :coupon and covers(coupon.area, place) }
}

spec fn covers(area: Rect, place: Point) -> Bool {
  area.x.start <= place.x < area.x.end and area.y.start <= place.y < area.y.end
}

// If two areas have any place in common, they have this one.
pub spec fn share_paper(one: Rect, other: Rect) -> Bool {
  place = Point { x: max(one.x.start, other.x.start), y: max(one.y.start, other.y.start) }
  covers(one, place) and covers(other, place)
}

// The flags that only a list can raise. The items have their text as it was typed.
pub fn field_flags(items: [Item], recipient: Recipient?) -> List<Flag> {
  claim every flag in result { flag.problem is :unknown_field | :blank_address }

  some(someone) = recipient else return []
  var unknown = List<Flag>(), blank = List<Flag>()
  for position, item in items {
    text = filled(item.text, someone)
    if text.lacks_column {
      unknown.push(Flag { item: position, problem: :unknown_field })
    }

    if item.kind is :address and text.uses_column and text.is_blank() {
      blank.push(Flag { item: position, problem: :blank_address })
    }
  }

  unknown + blank
}

// All the other flags. The items have their text as it prints.
pub fn flags_for(items: [Item], layout: Layout) -> List<Flag> {
  // An essential item is flagged if any of it is on the back of a coupon.
  claim every position, item in items {
    every coupon in items {
      every place: Point {
        if item.is_essential
            and coupon.kind is :coupon
            and coupon.side != item.side
            and covers(coupon.area, place)
            and covers(item.area, place) {
          result.has(Flag { item: position, problem: :behind_coupon })
        }
      }
    }
  }

  // Nothing else gets that flag.
  claim every flag in result {
    if flag.problem is :behind_coupon {
      flag.item < items.size and items[flag.item].is_essential and any coupon in items {
        coupon.kind is :coupon
          and coupon.side != items[flag.item].side
          and share_paper(coupon.area, items[flag.item].area)
      }
    }
  }

  // Whichever side it's on, no essential text or address leaves with a coupon and no warning.
  claim every position, item in items {
    every place: Point {
      if item.is_essential
          and item.kind is not :coupon
          and covers(item.area, place)
          and is_torn_off(items, place) {
        result.has(Flag { item: position, problem: :behind_coupon })
          or result.has(Flag { item: position, problem: :on_coupon })
      }
    }
  }

  // Each item that's near the edge gets that flag, and no other does.
  claim every position, item in items {
    result.has(Flag { item: position, problem: :near_edge }) == is_near_edge(item, layout)
  }

  occupied = items.map(item => occupied_area(item, layout))
  var flags = List<Flag>()
  for position, item in items {
    invariant every done in 0..position {
      if is_near_edge(items[done], layout) { flags.has(Flag { item: done, problem: :near_edge }) }
    }

    invariant every flag in flags {
      if flag.problem is :near_edge {
        flag.item < position and is_near_edge(items[flag.item], layout)
      }
    }

    if is_behind_coupon(item, items) {
      flags.push(Flag { item: position, problem: :behind_coupon })
    }

    if is_on_coupon(item, items) { flags.push(Flag { item: position, problem: :on_coupon }) }
    if collides(position, items, occupied) {
      flags.push(Flag { item: position, problem: :collides })
    }

    for problem in own_problems(item, layout) { flags.push(Flag { item: position, problem }) }
  }

  flags.sorted_by(flag => Int(flag.problem))
}

fn is_behind_coupon(item: Item, items: [Item]) -> Bool {
  item.is_essential
    and items.any(
      other => other.kind is :coupon and other.side != item.side and other.area.overlaps(item.area)
    )
}

fn is_on_coupon(item: Item, items: [Item]) -> Bool {
  item.is_essential
    and item.kind is not :coupon
    and items.any(
      other => other.kind is :coupon and other.side == item.side and other.area.overlaps(item.area)
    )
}

// Only the upper of two items is flagged.
fn collides(position: Size, items: [Item], occupied: [Rect]) -> Bool {
  for under in 0..position {
    if items[under].side == items[position].side and occupied[under].overlaps(occupied[position]) {
      return true
    }
  }

  false
}

// Returns the part of the page that the item's text takes up, including its blank lines. An address
// area has to stay clear even if it's empty, since a label may go there.
fn occupied_area(item: Item, layout: Layout) -> Rect {
  if item.kind is :address {
    return layout.panels.sheet.to_page(item.side).apply(item.area)
  }

  lines = typeset(item).lines
  var occupied = lines.first()?.box else return Rect.at(0, 0, 0, 0)
  for line in lines { occupied = occupied.around(line.box) }
  item.to_page(layout).apply(occupied)
}

// Returns the problems that an item would have even if it were the only one.
fn own_problems(item: Item, layout: Layout) -> List<Problem> {
  claim not result.has(:behind_coupon)
  claim result.has(:near_edge) == is_near_edge(item, layout)

  var problems = List<Problem>()
  kept = item.text_area().common(layout.paper)
  if item.kind is :address and not is_outside(item, kept, layout) { problems.push(:not_outside) }
  if kept.surface() < item.text_area().surface() { problems.push(:cut_off) }
  if is_near_edge(item, layout) { problems.push(:near_edge) }

  if not layout.scene(item.view).shows_all_of(item.side, kept) {
    problems.push(:hidden)
  } else if is_inverted(item, layout) {
    problems.push(:inverted)
  }

  if not typeset(item).is_complete { problems.push(:too_long) }
  if item.text.chars.any(char => char != '\n' and font.code_for(char) is none) {
    problems.push(:unprintable)
  }

  if item.kind is :coupon and not reaches_edge(item.area, layout.paper) {
    problems.push(:not_at_edge)
  }

  problems
}

// Some of this part of a page is less than 4 mm from an edge.
spec fn is_in_margin(box: Rect, sheet: Sheet) -> Bool {
  box.x.start < 40
    or box.y.start < 40
    or sheet.length(:x) - box.x.end < 40
    or sheet.length(:y) - box.y.end < 40
}

// The sheet is printed before it's trimmed.
fn is_near_edge(item: Item, layout: Layout) -> Bool {
  claim result == any box in lines_with_ink(item, layout) { is_in_margin(box, layout.panels.sheet) }

  printable = layout.panels.sheet.area().inset(blank_margin)
  lines_with_ink(item, layout).any(box => not printable.contains(box))
}

// Returns where each line that isn't blank lands on the page.
fn lines_with_ink(item: Item, layout: Layout) -> List<Rect> {
  to_page = item.to_page(layout)
  typeset(item).lines.filter(line => line.has_ink()).map(line => to_page.apply(line.box))
}

// An item may cross creases, and then the reader may meet each panel's part of it in another view.
fn is_inverted(item: Item, layout: Layout) -> Bool {
  prints_upside_down = item.prints_upside_down(layout)
  layout.panels.areas_under(item.text_area()).any(panel => {
    layout.is_first_seen_inverted(item.side, panel.common(item.area)) != prints_upside_down
  })
}

fn is_outside(item: Item, area: Rect, layout: Layout) -> Bool {
  [false, true].any(is_turned => {
    layout.scene(View { stage: layout.closed_stage(), is_turned }).shows_all_of(item.side, area)
  })
}

fn reaches_edge(area: Rect, paper: Rect) -> Bool {
  area.x.start <= paper.x.start
    or area.x.end >= paper.x.end
    or area.y.start <= paper.y.start
    or area.y.end >= paper.y.end
}
