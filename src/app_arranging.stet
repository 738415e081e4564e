// Changing the items that are already placed.
part of app

pub fn App.begin_moving(edit self) { @mode = :moving(@chosen() else return) }

pub fn App.begin_resizing(edit self) { @mode = :resizing(@chosen() else return) }

// The item keeps its own view, so nudging it on the flat sheet doesn't turn it over.
pub fn App.move_item(edit self, position: Size, by: Point) {
  @reshape(position, (shown, room) => {
    Rect.at(shown.x.start + by.x, shown.y.start + by.y, shown.x.length(), shown.y.length())
      .fitted(room)
  })
}

// Moves the item's bottom right corner.
pub fn App.resize_item(edit self, position: Size, by: Point) {
  @reshape(position, (shown, room) => Rect {
    x: resized(shown.x, by.x, room.x),
    y: resized(shown.y, by.y, room.y),
  })
}

fn resized(span: Span, by: Int, room: Span) -> Span {
  shortest = min(least_length, span.length())
  Span { start: span.start, end: (span.end + by).clamp(span.start + shortest, room.end) }
}

// `change` gets the item's area and its bounds as they're seen in this view, and returns a new
// area.
inline fn App.reshape(edit self, position: Size, change: fn(Rect, Rect) -> Rect) {
  item = @leaflet.design.items[position]
  pose = @patch_at_cursor().pose
  area = pose.inverse().apply(change(pose.apply(item.area), pose.apply(@bounds(item))))
  if area == item.area {
    return @say("It can't go any further. To put it on another panel, cut and paste it.")
  }

  @set_item(position, Item { ..item, area })
}

pub fn App.toggle_essential(edit self) {
  position = @chosen() else return
  item = @leaflet.design.items[position]
  @set_item(position, Item { ..item, is_essential: not item.is_essential })
}

pub fn App.toggle_centered(edit self) {
  position = @chosen() else return
  item = @leaflet.design.items[position]
  @set_item(position, Item { ..item, is_centered: not item.is_centered })
}

pub fn App.next_lettering(edit self) {
  position = @chosen() else return
  item = @leaflet.design.items[position]
  lettering = Lettering.all[(Int(item.lettering) + 1) % Lettering.all.size]
  @set_item(position, @grown(Item { ..item, lettering }))
}

pub fn App.cut(edit self) {
  position = @chosen() else return
  @clipboard = @leaflet.design.items[position]
  @remove_item(position)
  @say("It's cut. Press y to paste it at the cursor, in any view.")
}

// The pasted item is placed afresh, so it's upright in this view.
pub fn App.paste(edit self) {
  claim @leaflet.design == old @leaflet.design or has_gained(old self, self, old @view)

  item = @clipboard else return @say("Nothing has been cut yet.")
  shown = Rect.centered(@cursor, item.area.x.length(), item.area.y.length())

  // It stays off the creases if it's small enough to.
  panel = @panel_room()
  fits_panel = shown.fitted(panel).surface() == shown.surface()
  room = if fits_panel { panel } else { @patch_at_cursor().on_table() }
  if is_cramped(room) { return @say(cramped_notice) }
  @add_item(@grown(@placed(item, shown.fitted(room))))
}
