// Why the leaves of a packet are the same as the panels between its creases.
part of layout

spec fn starts_alike(packet: Packet, panels: Panels, axis: Axis) -> Bool {
  (every strip in panels.strips(axis) { packet.has_crease(axis, strip.start) })
    and every leaf in packet.leaves {
      any strip in panels.strips(axis) { strip.start == leaf.area.along(axis).start }
    }
}

// A leaf can't end before its strip does, since the leaf that covers the rest would start a strip.
proof fn ends_alike(packet: Packet, panels: Panels, axis: Axis, leaf: Leaf, strip: Span) {
  require panels.sheet == packet.sheet, starts_alike(packet, panels, axis)
  require packet.leaves.has(leaf), panels.strips(axis).has(strip)
  require leaf.area.along(axis).has(strip.start)
  claim leaf.area.along(axis) == strip

  spec strips = panels.strips(axis)
  spec span = leaf.area.along(axis)
  prove packet.has_crease(axis, strip.start)
  prove span.start == strip.start
  if strips.find(strip) is some(index) and index + 1 < strips.size {
    prove strips[index + 1].start == strip.end
    prove packet.has_crease(axis, strip.end)
  }

  if span.end < packet.sheet.length(axis) {
    spec place = if axis is :x { Point { x: span.end, y: 0 } } else { Point { x: 0, y: span.end } }
    prove any next in packet.leaves { next.area.has(place) }
    prove packet.has_crease(axis, span.end)
  }
}

proof fn panel_is_a_leaf(packet: Packet, panels: Panels, column: Span, row: Span) {
  require panels.sheet == packet.sheet, panels.columns.has(column), panels.rows.has(row)
  require starts_alike(packet, panels, :x), starts_alike(packet, panels, :y)
  claim any leaf in packet.leaves { leaf.area.x == column and leaf.area.y == row }

  spec corner = Point { x: column.start, y: row.start }
  if packet.leaves.first_where(leaf => leaf.area.has(corner)) is some(found) {
    ends_alike(packet, panels, :x, found, column)
    ends_alike(packet, panels, :y, found, row)
  }
}

proof fn leaf_is_a_strip(packet: Packet, panels: Panels, axis: Axis, leaf: Leaf) {
  require panels.sheet == packet.sheet, starts_alike(packet, panels, axis), packet.leaves.has(leaf)
  claim panels.strips(axis).has(leaf.area.along(axis))

  spec start = leaf.area.along(axis).start
  if panels.strips(axis).first_where(strip => strip.start == start) is some(found) {
    ends_alike(packet, panels, axis, leaf, found)
  }
}

proof fn leaves_are_panels(packet: Packet, panels: Panels) {
  require panels.sheet == packet.sheet
  require starts_alike(packet, panels, :x), starts_alike(packet, panels, :y)
  claim are_panels(packet.leaves, panels)

  prove every leaf in packet.leaves {
    panels.columns.has(leaf.area.x) and panels.rows.has(leaf.area.y)
  } by {
    leaf_is_a_strip(packet, panels, :x, leaf)

    // The same goes for its row.
    leaf_is_a_strip(packet, panels, :y, leaf)
  }

  prove every column in panels.columns {
    every row in panels.rows {
      any leaf in packet.leaves { leaf.area.x == column and leaf.area.y == row }
    }
  } by {
    panel_is_a_leaf(packet, panels, column, row)
  }
}
