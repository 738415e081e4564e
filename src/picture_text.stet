// Draws each letter on the panel where it prints. A cell is seldom the size of a letter, so within
// a panel the letters aren't to scale.
part of picture

// The letters of one item that show in one window.
data Passage {
  position: Size,
  text: Text,
  is_upside_down: Bool,
  // The cells inside the window's edges, of which there may be none.
  room: Rect,
  // The cells of the item's box that are for text. They may run out of the room.
  box: Rect,
  // Some of the item is outside the window.
  is_part: Bool,
  // Where an ellipsis goes if no cell is free. It may be on the window's edge.
  middle: Point,
}

fn draw_text(edit frame: Frame, zoom: Zoom, app: App) {
  // A part may need more cells than its box, so it only gets those that whole items leave.
  in_order = passages(zoom, app).sorted_by(passage => (passage.is_part, passage.box.y.start))
  var taken = List<Rect>()
  for passage in in_order {
    item = app.leaflet.items[passage.position]
    style = item_style(app, passage.position)
    cells = passage.free_cells(taken) else {
      frame.put(passage.middle.x, passage.middle.y, "…", style)
      taken.push(Rect.at(passage.middle.x, passage.middle.y, 1, 1))
      continue
    }

    for row in glyphs.rows(passage.text, cells, item.is_centered, passage.is_upside_down) {
      frame.put(row.cells.x.start, row.cells.y.start, row.text, style)
      taken.push(row.cells)
    }
  }
}

fn passages(zoom: Zoom, app: App) -> List<Passage> {
  layout = app.leaflet.layout
  var found = List<Passage>()
  for position, item in app.leaflet.items {
    windows = windows_on(item, layout, app.view)
    if windows.is_empty() { continue }

    letters = Letters(item, layout)
    for window in windows.filter(each => letters.has_any_in(each.area)) {
      room = zoom.cells(window.on_table()).inset(1)
      found.push(Passage {
        position,
        text: letters.text_in(window.area),
        is_upside_down: is_upside_down_on(window, item, app),
        room,
        box: inside_border(item, scaled_box(zoom, window, item)),
        is_part: not window.area.contains(item.area.common(layout.paper)),
        middle: zoom.cell(window.pose.apply(window.area.common(item.area)).middle()),
      })
    }
  }

  found
}

// Returns the cells that it would take if it had the room to itself.
fn Passage.wanted_cells(self) -> Rect {
  if @is_part { @cells_as_part() } else { @cells_as_whole() }
}

// A whole item keeps to the size of its box, and takes only the rows that it needs.
fn Passage.cells_as_whole(self) -> Rect {
  box = @box.fitted(@room)
  needed = glyphs.wrapped(@text, box.x.length()).size
  box.with_span(:y, @starting_in(box.y, min(needed, box.y.length())))
}

// A part grows to hold its letters, since its share of the box may be less than a cell.
fn Passage.cells_as_part(self) -> Rect {
  share = @box.common(@room)
  longest = @text.lines().map(line => line.char_count()).max() else 0
  x = @starting_in(share.x, max(share.x.length(), longest)).fitted(@room.x)
  y = @starting_in(share.y, glyphs.wrapped(@text, x.length()).size).fitted(@room.y)
  Rect { x, y }
}

// Upside-down text starts at the bottom right.
fn Passage.starting_in(self, span: Span, length: Int) -> Span {
  start = if @is_upside_down { span.end - length } else { span.start }
  Span { start, end: start + length }
}

// Returns the cells that it wants, moved to the nearest rows where they cover no other letters.
fn Passage.free_cells(self, taken: [Rect]) -> Rect? {
  if @room.is_empty() { return none }

  wanted = @wanted_cells()
  var gaps: List<Rect> = [wanted.with_span(:y, @room.y)]
  for other in taken {
    if other.x.overlaps(wanted.x) {
      gaps = gaps.flat_map(gap => gap.without(other.with_span(:x, wanted.x)))
    }
  }

  // What it has in common with a gap that's out of reach is a negative length.
  wanted.fitted(try gaps.max_by(gap => (gap.y.common(wanted.y).length(), gap.y.start)))
}
