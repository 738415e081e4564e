// Folds the sheet, as if on a table. It starts flat, front side up, and each fold swings one part
// of the packet over or under the rest.
part folding_proofs

import ./geometry { Axis, Point, Pose, Rect, Span, mm }
import ./sheet { Sheet, Side }

// A fold creases every layer that it crosses. But paper that passes the crease by no more than this
// is too short to bend, so it stays flat.
pub const reach = 10 * mm

// The part of the packet that swings: the left or top one, or the right or bottom one.
pub type Flap = first | last

pub type Way = over | under

// A line across the whole sheet, which crosses `axis` at `at`. So a fold on :x is a vertical line.
pub data Fold { axis: Axis, at: Int, flap: Flap, way: Way }

// A piece of the sheet that's still flat. `pose` takes places on the sheet to places on the table.
pub data Leaf { area: Rect, pose: Pose = Pose {} }

pub fn Leaf.on_table(self) -> Rect { @pose.apply(@area) }

pub fn Leaf.side_up(self) -> Side {
  if @pose.x.is_reversed == @pose.y.is_reversed { :front } else { :back }
}

// Whether what's printed upright on either side of the sheet now stands on its head.
pub fn Leaf.is_upside_down(self) -> Bool { @pose.y.is_reversed }

// Where the line that crosses `axis` at `at` on the sheet lies on the table, if it's on this leaf.
pub spec fn Leaf.line(self, axis: Axis, at: Int) -> Int {
  track = @pose.along(axis)
  if track.is_reversed { track.offset - at } else { track.offset + at }
}

// The leaf has more than 10 mm of paper on both sides of that line. The claims write out their
// lengths, so that they don't follow a slip in `reach`.
pub spec fn Leaf.has_room_at(self, axis: Axis, at: Int) -> Bool {
  @area.along(axis).start + 100 < at < @area.along(axis).end - 100
}

// The leaves are in order from the table upward.
pub type Packet { pub readonly sheet: Sheet, pub readonly leaves: List<Leaf> }
  // Together they cover the sheet, and nothing else.
  claim every leaf in @leaves {
    is_on_sheet(leaf, @sheet, :x) and is_on_sheet(leaf, @sheet, :y)
  }
  claim every place: Point {
    if @sheet.area().has(place) {
      any leaf in @leaves { leaf.area.has(place) }
    }
  }

  // Every crease runs right across the sheet, and the paper is never torn or stretched.
  claim every one in @leaves {
    every other in @leaves { agree(one, other, :x) and agree(one, other, :y) }
  }

// It's also more than 10 mm long.
pub spec fn is_on_sheet(leaf: Leaf, sheet: Sheet, axis: Axis) -> Bool {
  span = leaf.area.along(axis)
  0 <= span.start and span.start + 100 < span.end and span.end <= sheet.length(axis)
}

// Leaves in neighboring strips still meet on the table, and are folded back against each other.
// Leaves that overlap along the axis are in the same strip, and have moved together.
pub spec fn agree(one: Leaf, other: Leaf, axis: Axis) -> Bool {
  (span, other_span) = (one.area.along(axis), other.area.along(axis))
  if span.end == other_span.start {
    one.line(axis, span.end) == other.line(axis, span.end)
      and one.pose.along(axis).is_reversed != other.pose.along(axis).is_reversed
  } else if span.start < other_span.end and other_span.start < span.end {
    span == other_span and one.pose.along(axis) == other.pose.along(axis)
  } else {
    true
  }
}

// The fold would bend a strip that's too narrow to bend, next to another crease or an edge.
pub data TooClose {}

pub fn Packet.flat(sheet: Sheet) -> Packet {
  Packet { sheet, leaves: [Leaf { area: sheet.area() }] }
}

// Returns the places on the sheet where it has been creased, and its edges.
pub fn Packet.creases(self, axis: Axis) -> List<Int> {
  @leaves.map(leaf => leaf.area.along(axis).start)
}

// The sheet's left and top edges count as creases.
pub spec fn Packet.has_crease(self, axis: Axis, at: Int) -> Bool {
  any leaf in @leaves { leaf.area.along(axis).start == at }
}

// The fold's line has room on its own leaf, and no leaf lies wholly within 10 mm of it.
pub spec fn Packet.can_fold(self, fold: Fold) -> Bool {
  any marked in @leaves {
    marked.has_room_at(fold.axis, fold.at) and every leaf in @leaves {
      is_clear_of(leaf, fold.axis, marked.line(fold.axis, fold.at))
    }
  }
}

pub spec fn is_clear_of(leaf: Leaf, axis: Axis, hinge: Int) -> Bool {
  span = leaf.area.along(axis)
  (leaf.line(axis, span.start) - hinge).abs() > 100
    or (leaf.line(axis, span.end) - hinge).abs() > 100
}

// The line at `at` on the sheet lies right on, over or under the fold's, and has room to bend.
pub spec fn Packet.is_creased_by(self, fold: Fold, axis: Axis, at: Int) -> Bool {
  axis == fold.axis and any marked in @leaves {
    marked.has_room_at(axis, fold.at) and any leaf in @leaves {
      leaf.has_room_at(axis, at) and leaf.line(axis, at) == marked.line(axis, fold.at)
    }
  }
}

// `piece` is the leaf, or one of the two parts that the hinge bends it into, where it lies once the
// fold is made.
spec fn is_piece_of(piece: Leaf, leaf: Leaf, fold: Fold, hinge: Int) -> Bool {
  (axis, across) = (fold.axis, fold.axis.other())
  (whole, track) = (leaf.area.along(axis), leaf.pose.along(axis))
  (span, moved) = (piece.area.along(axis), piece.pose.along(axis))
  at = if track.is_reversed { track.offset - hinge } else { hinge - track.offset }
  is_cut_right = if leaf.has_room_at(axis, at) {
    (span.start == whole.start and span.end == at) or (span.start == at and span.end == whole.end)
  } else {
    span == whole
  }

  is_first = leaf.line(axis, span.start) + leaf.line(axis, span.end) < 2 * hinge
  is_moved_right = if is_first == (fold.flap is :first) {
    moved.offset == 2 * hinge - track.offset and moved.is_reversed != track.is_reversed
  } else {
    moved == track
  }

  is_cut_right
    and is_moved_right
    and piece.area.along(across) == leaf.area.along(across)
    and piece.pose.along(across) == leaf.pose.along(across)
}

spec fn are_pieces(pieces: [Leaf], packet: Packet, fold: Fold, hinge: Int) -> Bool {
  every piece in pieces {
    any leaf in packet.leaves { is_piece_of(piece, leaf, fold, hinge) }
  }
}

// This says where each leaf lies on the table, but not what order they're stacked in.
pub spec fn Packet.is_folded_from(self, before: Packet, fold: Fold) -> Bool {
  opaque

  any marked in before.leaves {
    marked.has_room_at(fold.axis, fold.at)
      and are_pieces(@leaves, before, fold, marked.line(fold.axis, fold.at))
  }
}

pub fn Packet.folded(self, fold: Fold) -> Packet {
  claim succeeds == @can_fold(fold)
  claim if succeeds {
    result.sheet == @sheet and result.has_crease(fold.axis, fold.at)
  }

  claim if succeeds { result.is_folded_from(self, fold) }

  // It keeps the old creases, and creases every layer that it crosses, and nothing else.
  claim if succeeds {
    every axis: Axis {
      every at: Int {
        result.has_crease(axis, at) == (@has_crease(axis, at) or @is_creased_by(fold, axis, at))
      }
    }
  }

  hinge = @hinge(fold)
  var staying = List<Leaf>(), swinging = List<Leaf>()
  for done, leaf in @leaves {
    invariant are_pieces(staying, self, fold, hinge) and are_pieces(swinging, self, fold, hinge)
    invariant every earlier in @leaves[..done] {
      has_creases_of(staying, swinging, earlier, fold, hinge)
    }

    invariant every earlier in @leaves[..done] { has_paper_of(staying, swinging, earlier) }

    for piece in leaf.creased(fold.axis, hinge) {
      if piece.flap(fold.axis, hinge) == fold.flap {
        swinging.push(Leaf { area: piece.area, pose: piece.pose.swung(fold.axis, hinge) })
      } else {
        staying.push(piece)
      }
    }
  }

  swinging.reverse()
  leaves = if fold.way is :over { staying + swinging } else { swinging + staying }
  proof pieces_agree(leaves, self, fold, hinge)
  Packet { sheet: @sheet, leaves }
}

// Returns where the fold's line now lies on the table.
pub fn Packet.hinge(self, fold: Fold) -> Int {
  claim succeeds == @can_fold(fold)
  claim if succeeds {
    any leaf in @leaves {
      leaf.has_room_at(fold.axis, fold.at) and leaf.line(fold.axis, fold.at) == result
    }
  }

  claim if succeeds {
    every leaf in @leaves { is_clear_of(leaf, fold.axis, result) }
  }

  leaf = @leaves.first_where(each => each.area.along(fold.axis).has(fold.at)) else fail TooClose {}
  hinge = leaf.pose.along(fold.axis).apply(Span { start: fold.at, end: fold.at }).start
  if not leaf.bends_at(fold.axis, hinge) { fail TooClose {} }

  // A narrow leaf that lay right across the hinge could go with neither part.
  near = Span { start: hinge - reach, end: hinge + reach }
  if @leaves.any(each => near.contains(each.on_table().along(fold.axis))) { fail TooClose {} }
  hinge
}

pub fn Leaf.bends_at(self, axis: Axis, hinge: Int) -> Bool {
  span = @on_table().along(axis)
  span.start + reach < hinge < span.end - reach
}

// Returns the leaf's two parts if it bends at the hinge, or else just the leaf.
fn Leaf.creased(self, axis: Axis, hinge: Int) -> List<Leaf> {
  if not @bends_at(axis, hinge) { return [self] }

  at = @pose.along(axis).inverse().apply(Span { start: hinge, end: hinge }).start
  whole = @area.along(axis)
  [
    Leaf { area: @area.with_span(axis, Span { start: whole.start, end: at }), pose: @pose },
    Leaf { area: @area.with_span(axis, Span { start: at, end: whole.end }), pose: @pose },
  ]
}

// A leaf that doesn't bend goes with the part that most of it lies in.
pub fn Leaf.flap(self, axis: Axis, hinge: Int) -> Flap {
  span = @on_table().along(axis)
  if hinge - span.start > span.end - hinge { :first } else { :last }
}
