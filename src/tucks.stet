// Finds the leaves that are too wide to tuck inside a fold.
import ./folding { Fold, Leaf, Packet }
import ./geometry { Axis, Rect, Span, mm }
import ./sheet { Sheet }

// Paper that's inside a fold has to stop this far short of the crease, or it buckles.
pub const clearance = 2 * mm

// A leaf has to lose `excess` from its edge that's at `edge` on the sheet, along `axis`.
pub data Tuck { axis: Axis, edge: Int, excess: Int }

// An edge of the sheet can be cut. Any other edge is a crease, which has to be moved instead.
pub fn Tuck.can_be_cut(self, sheet: Sheet) -> Bool { @edge == 0 or @edge == sheet.length(@axis) }

// How far the leaf stops short of the hinge. It's negative if the leaf overhangs.
spec fn gap_to(leaf: Leaf, axis: Axis, hinge: Int) -> Int {
  span = leaf.area.along(axis)
  (one, other) = (leaf.line(axis, span.start) - hinge, leaf.line(axis, span.end) - hinge)
  if one + other < 0 { -max(one, other) } else { min(one, other) }
}

// Fails if the fold can't be made.
pub fn tucks_for(packet: Packet, fold: Fold) -> List<Tuck> {
  claim succeeds == packet.can_fold(fold)

  // No cut takes more than an overhang of 10 mm and the 2 mm of clearance.
  claim if succeeds {
    every found in result { found.axis == fold.axis and 0 < found.excess <= 120 }
  }

  hinge = packet.hinge(fold)
  across = fold.axis.other()
  outermost_first = if fold.way is :over { copy packet.leaves } else { packet.leaves.reversed() }

  // A leaf is inside the fold if one that's further out bends around it.
  var wrapped = List<Span>(), tucks = List<Tuck>()
  for leaf in outermost_first {
    extent = leaf.on_table().along(across)
    if leaf.bends_at(fold.axis, hinge) {
      wrapped.push_unique(extent)
    } else if wrapped.any(span => span.overlaps(extent))
        and tuck(leaf, fold.axis, hinge) is some(found) {
      tucks.push(found)
    }
  }

  tucks
}

fn tuck(leaf: Leaf, axis: Axis, hinge: Int) -> Tuck? {
  proved require leaf.area.along(axis).start < leaf.area.along(axis).end
  claim (result is none) == (gap_to(leaf, axis, hinge) >= 20)

  // Cutting the excess off the edge leaves exactly 2 mm between the leaf and the hinge.
  claim if result is some(found) {
    span = leaf.area.along(axis)
    cut = if found.edge == span.start { span.start + found.excess } else { span.end - found.excess }
    lies_first = leaf.line(axis, span.start) + leaf.line(axis, span.end) < 2 * hinge
    found.axis == axis
      and (found.edge == span.start or found.edge == span.end)
      and found.excess > 0
      and leaf.line(axis, cut) == if lies_first { hinge - 20 } else { hinge + 20 }
  }

  span = leaf.on_table().along(axis)
  ends_at_hinge = leaf.flap(axis, hinge) is :first
  gap = if ends_at_hinge { hinge - span.end } else { span.start - hinge }
  if gap >= clearance { return none }

  on_sheet = leaf.area.along(axis)
  edge = if ends_at_hinge == leaf.pose.along(axis).is_reversed {
    on_sheet.start
  } else {
    on_sheet.end
  }

  Tuck { axis, edge, excess: clearance - gap }
}

// The span keeps clear of every tuck at the sheet's edges, and each of its ends is cut no further
// than some tuck needs.
pub spec fn is_trimmed_for(kept: Span, sheet: Sheet, axis: Axis, tucks: [Tuck]) -> Bool {
  length = sheet.length(axis)
  kept.start >= 0
    and kept.end <= length
    and (every each in tucks {
      if each.axis == axis {
        (each.edge != 0 or kept.start >= each.excess)
          and (each.edge != length or kept.end <= length - each.excess)
      }
    })
    and (kept.start == 0 or any each in tucks {
      each.axis == axis and each.edge == 0 and kept.start == each.excess
    })
    and (kept.end == length or any each in tucks {
      each.axis == axis and each.edge == length and kept.end == length - each.excess
    })
}

// Returns what's left of the sheet once its edges are cut back as far as the tucks need.
pub fn trimmed(sheet: Sheet, tucks: [Tuck]) -> Rect {
  Rect { x: trimmed_span(sheet, :x, tucks), y: trimmed_span(sheet, :y, tucks) }
}

fn trimmed_span(sheet: Sheet, axis: Axis, tucks: [Tuck]) -> Span {
  claim is_trimmed_for(result, sheet, axis, tucks)

  length = sheet.length(axis)
  var start = 0, end = length
  for each_tuck in tucks {
    if each_tuck.axis != axis { continue }
    if each_tuck.edge == 0 { start = max(start, each_tuck.excess) }
    if each_tuck.edge == length { end = min(end, length - each_tuck.excess) }
  }

  Span { start, end }
}
