// Finds the leaves that are too wide to tuck inside a fold.
import ./folding { Fold, Leaf, Packet }
import ./geometry { Axis, Rect, Span, mm }
import ./sheet { Sheet }

// Paper that's inside a fold has to stop this far short of the crease, or it buckles.
pub const clearance = 2 * mm

// The leaf at `area` on the sheet has to lose `excess` from its edge at `edge`, along `axis`.
pub data Tuck { area: Rect, axis: Axis, edge: Int, excess: Int }

// An edge of the sheet can be cut. Any other edge is a crease, which has to be moved instead.
pub fn Tuck.can_be_cut(self, sheet: Sheet) -> Bool { @edge == 0 or @edge == sheet.length(@axis) }

// Fails if the fold can't be made.
pub fn tucks_for(packet: Packet, fold: Fold) -> List<Tuck> {
  hinge = packet.hinge(fold)
  across = fold.axis.other()
  outermost_first = if fold.way is :over { copy packet.leaves } else { packet.leaves.reversed() }

  // A leaf is inside the fold if one that's further out bends around it.
  var wrapped = List<Span>(), tucks = List<Tuck>()
  for leaf in outermost_first {
    extent = leaf.on_table().along(across)
    if leaf.bends_at(fold.axis, hinge) {
      wrapped.push_unique(extent)
    } else if wrapped.any(span => span.overlaps(extent))
        and tuck(leaf, fold.axis, hinge) is some(found) {
      tucks.push(found)
    }
  }

  tucks
}

fn tuck(leaf: Leaf, axis: Axis, hinge: Int) -> Tuck? {
  span = leaf.on_table().along(axis)
  ends_at_hinge = leaf.flap(axis, hinge) is :first
  gap = if ends_at_hinge { hinge - span.end } else { span.start - hinge }
  if gap >= clearance { return none }

  on_sheet = leaf.area.along(axis)
  edge = if ends_at_hinge == leaf.pose.along(axis).is_reversed {
    on_sheet.start
  } else {
    on_sheet.end
  }

  Tuck { area: leaf.area, axis, edge, excess: clearance - gap }
}

// Returns what's left of the sheet once its edges are cut back as far as the tucks need.
pub fn trimmed(sheet: Sheet, tucks: [Tuck]) -> Rect {
  Rect { x: trimmed_span(sheet, :x, tucks), y: trimmed_span(sheet, :y, tucks) }
}

fn trimmed_span(sheet: Sheet, axis: Axis, tucks: [Tuck]) -> Span {
  length = sheet.length(axis)
  var start = 0, end = length
  for each_tuck in tucks {
    if each_tuck.axis != axis { continue }
    if each_tuck.edge == 0 { start = max(start, each_tuck.excess) }
    if each_tuck.edge == length { end = min(end, length - each_tuck.excess) }
  }

  Span { start, end }
}
