// Placing items, and typing their text.
part of app

const margin = 5 * mm

// The least width or height that the user can give an item.
const least_length = 10 * mm

const cramped_notice = "Too little of this panel shows to put anything on it."

fn is_cramped(room: Rect) -> Bool { min(room.x.length(), room.y.length()) < least_length }

// Selects the item, and moves to a view that shows it if this one doesn't.
fn App.select(edit self, position: Size) {
  item = @leaflet.design.items[position]
  for view in [@view, item.view, View { stage: 0, is_turned: item.side is :back }] {
    patches = @leaflet.layout.scene(view).patches
    patch = patches.first_where(
      each => each.side_up() == item.side and each.area.overlaps(item.area)
    ) else continue
    @view = view
    @cursor = patch.pose.apply(patch.area.common(item.area)).middle()
    @selected = position
    return
  }

  panic("the flat sheet shows every item")
}

pub fn App.select_next(edit self) {
  count = @leaflet.design.items.size
  if count == 0 { return @say("Nothing is placed yet. Press t, a or c.") }
  @select(if @selected is some(position) { (position + 1) % count } else { 0 })
}

// Returns the part of the view that shows the panel under the cursor.
fn App.panel_room(self) -> Rect {
  patch = @patch_at_cursor()
  patch.pose.apply(patch.area.common(@leaflet.layout.panels.area(@face())))
}

// There's one more item. It was placed in this view, and lies flat there.
spec fn has_gained(before: App, after: App, view: View) -> Bool {
  after.leaflet.design.items.last() is some(item)
    and after.leaflet.design.items == before.leaflet.design.items + [item]
    and item.view == view
    and item.lies_flat(after.leaflet.layout)
}

// Returns the item as it would be if it were placed at `shown`, which is a part of this view.
fn App.placed(self, item: Item, shown: Rect) -> Item {
  proved require shown.is_part_of(@patch_at_cursor().on_table())
  claim result.lies_flat(@leaflet.layout) and result.view == @view
  claim result == Item { ..item, side: result.side, area: result.area, view: @view }

  patch = @patch_at_cursor()
  Item { ..item, side: patch.side_up(), area: patch.pose.inverse().apply(shown), view: @view }
}

// Asks for the text of a new item, which goes in the panel under the cursor.
pub fn App.begin_item(edit self, kind: Kind) {
  claim @mode == old @mode or @mode is :typing(none, item) and item.view == old @view

  room = @panel_room()
  within_margins = room.inset(margin)
  if is_cramped(within_margins) { return @say(cramped_notice) }

  shown = match kind {
    :text => Rect.centered(@cursor, room.x.length(), 20 * mm).fitted(within_margins)
    :address => Rect.centered(@cursor, 85 * mm, 40 * mm).fitted(within_margins)
    :coupon => {
      // It takes the nearer end of the panel, where it can be torn off.
      end = if @cursor.y < room.y.middle() { room.y.start } else { room.y.end }
      Rect.centered(Point { x: @cursor.x, y: end }, room.x.length(), 60 * mm).fitted(room)
    }
  }

  blank = Item { kind, side: :front, area: shown, view: @view, is_essential: kind is :address }
  @draft = ""
  @mode = :typing(none, @placed(blank, shown))
}

fn App.chosen(edit self) -> Size? {
  if @selected is none { @say("Point at an item first, or press Tab.") }
  @selected
}

pub fn App.begin_retyping(edit self) {
  position = @chosen() else return
  item = @leaflet.design.items[position]
  @draft = item.text
  @mode = :typing(position, item)
}

// An address area or a coupon may be blank, but a text with nothing in it goes away.
pub fn App.accept_draft(edit self) {
  claim if old @mode is :typing(none, item) {
    @leaflet.design == old @leaflet.design or has_gained(old self, self, item.view)
  }

  :typing(position, item) = @mode else return
  typed = Item { ..item, text: tidied(@draft) }
  is_wanted = typed.kind is not :text or not typed.text.is_empty()
  @finish()

  match position {
    some(known) => if is_wanted { @set_item(known, @grown(typed)) } else { @remove_item(known) }
    none => if is_wanted { @add_item(@grown(typed)) }
  }
}

// The user hasn't confirmed the draft, so an empty one changes nothing.
pub fn App.rescue_draft(edit self) {
  if not tidied(@draft).is_empty() { @accept_draft() }
}

// An item stays on the paper that's flat in its own view, so that all of it reads upright there.
fn App.bounds(self, item: Item) -> Rect {
  @leaflet.layout.leaf_with(item.area.middle(), item.view).area.around(item.area)
}

// Returns the item, made taller if its text needs that.
fn App.grown(self, item: Item) -> Item {
  claim result == Item { ..item, area: result.area }
  claim if item.lies_flat(@leaflet.layout) { result.lies_flat(@leaflet.layout) }

  height = typeset(item).full_height
  if height <= item.area.y.length() { return item }

  start = if item.prints_upside_down(@leaflet.layout) {
    item.area.y.end - height
  } else {
    item.area.y.start
  }

  taller = item.area.with_span(:y, Span { start, end: start + height })

  // It stays out from under other flaps, and off the strip that's trimmed, if it can.
  bounds = @bounds(item)
  showing = @leaflet.layout.scene(item.view).patches.first_where(patch => {
    patch.area.contains(item.area) and patch.area.y.length() >= height
  })

  Item { ..item, area: taller.fitted(bounds.common(showing?.area else bounds)) }
}

fn App.add_item(edit self, take item: Item) {
  // An item that has just been placed or pasted lies flat, and so reads upright.
  proved require item.lies_flat(@leaflet.layout)
  claim @leaflet.design.items == old @leaflet.design.items + [item]
  claim @leaflet.layout == old @leaflet.layout

  var changed = @leaflet.design
  changed.add_item(item)
  @change(changed)
  @select(@leaflet.design.items.size - 1)
}

fn App.set_item(edit self, position: Size, take item: Item) {
  // No edit takes an item out of its view, or off the paper that's flat there.
  proved require if @leaflet.design.items.get(position) is some(was) {
    item.view == was.view
      and (item.lies_flat(@leaflet.layout) or not was.lies_flat(@leaflet.layout))
  }

  claim @leaflet.design.items == (old @leaflet.design.items).with_item_at(position, item)
  claim @leaflet.layout == old @leaflet.layout

  var changed = @leaflet.design
  changed.set_item(position, item)
  @change(changed)
  @select(position)
}

fn App.remove_item(edit self, position: Size) {
  var changed = @leaflet.design
  _ = changed.remove_item(position)
  @change(changed)
}
