// All that follows from a sheet and its folds: the panels, the trimming, and what a reader meets at
// each stage of opening it.
part layout_proofs

import ./folding { Fold, Leaf, Packet }
import ./geometry { Axis, Point, Rect, Span }
import ./panels { Face, Panels }
import ./scene { Scene, View }
import ./sheet { Sheet, Side }
import ./tucks { Tuck, is_trimmed_for, trimmed, tucks_for }

// A leaf that doesn't fit inside the fold at this position in the order.
pub data TightFit { fold: Size, tuck: Tuck }

pub type Layout {
  pub readonly panels: Panels,
  // The positions of the folds that can't be made. Each leaves the packet as it was.
  pub readonly unmade_folds: List<Size>,
  pub readonly tight_fits: List<TightFit>,
  // What's left of the sheet after trimming.
  pub readonly paper: Rect,
  stages: List<Stage>,
}
  claim @stages.size > 0 and every stage in @stages { stage.packet.sheet == @panels.sheet }

  // The panels are the pieces that lie flat in the closed leaflet.
  claim are_panels(@stages[@stages.size - 1].packet.leaves, @panels)

  // The sheet is cut back as far as its tight fits need, and no further.
  claim every axis: Axis {
    is_trimmed_for(@paper.along(axis), @panels.sheet, axis, @tight_fits.map(fit => fit.tuck))
  }

  claim every fit in @tight_fits { 0 < fit.tuck.excess <= 120 }

spec fn are_panels(leaves: [Leaf], panels: Panels) -> Bool {
  (every leaf in leaves {
    panels.columns.has(leaf.area.x) and panels.rows.has(leaf.area.y)
  })
    and every column in panels.columns {
      every row in panels.rows {
        any leaf in leaves { leaf.area.x == column and leaf.area.y == row }
      }
    }
}

spec fn is_next(before: Packet, fold: Fold, after: Packet) -> Bool {
  opaque

  if before.can_fold(fold) { after.is_folded_from(before, fold) } else { after == before }
}

type Stage { packet: Packet, front: Scene, back: Scene }
  claim View {}.has_parts(@packet, @front.patches)
  claim View { is_turned: true }.has_parts(@packet, @back.patches)

pub fn Layout.new(sheet: Sheet, folds: [Fold]) -> Layout {
  claim result.panels.sheet == sheet and result.stages.size == folds.size + 1
  claim result.stages[0].packet == Packet.flat(sheet)

  // The folds are made in order, and one is left out only if it can't be made.
  claim every position, fold in folds {
    before = result.stages[position].packet
    result.unmade_folds.has(position) == not before.can_fold(fold)
      and is_next(before, fold, result.stages[position + 1].packet)
  }

  // The panels meet along the line of each fold that's made, and in each layer that it crosses.
  // They meet nowhere else.
  claim every axis: Axis {
    every at: Int {
      (any strip in result.panels.strips(axis) { strip.start == at })
        == (at == 0 or any position, fold in folds {
          not result.unmade_folds.has(position)
            and result.stages[position].packet.is_creased_by(fold, axis, at)
        })
    }
  }

  var packet = Packet.flat(sheet), packets = List<Packet>()
  var unmade_folds = List<Size>(), tight_fits = List<TightFit>()
  for position, fold in folds {
    invariant packets.size == position and packet.sheet == sheet
    invariant every each in packets { each.sheet == sheet }
    invariant every unmade in unmade_folds { unmade < position }
    invariant every done in 0..position {
      unmade_folds.has(done) == not packets[done].can_fold(folds[done])
    }

    invariant every done in 1..position {
      is_next(packets[done - 1], folds[done - 1], packets[done])
    }

    invariant position == 0 or is_next(packets[position - 1], folds[position - 1], packet)

    invariant every axis: Axis {
      every at: Int {
        packet.has_crease(axis, at)
          == (at == 0 or any done in 0..position {
            packets[done].can_fold(folds[done])
              and packets[done].is_creased_by(folds[done], axis, at)
          })
      }
    }

    packets.push(packet)
    (tucks, folded) = (tucks_for(packet, fold), packet.folded(fold)) catch _ {
      unmade_folds.push(position)
      continue
    }

    for tuck in tucks { tight_fits.push(TightFit { fold: position, tuck }) }
    packet = folded
  }

  packets.push(packet)
  paper = trimmed(sheet, tight_fits.map(fit => fit.tuck))

  var stages = List<Stage>()
  for stage, each_packet in packets {
    invariant stages.size == stage
      and every done in 0..stage { stages[done].packet == packets[done] }

    // The flat sheet is shown as it's printed, before it's trimmed.
    shown = if stage == 0 { sheet.area() } else { paper }
    stages.push(Stage {
      packet: each_packet,
      front: Scene(each_packet, View { stage }, shown),
      back: Scene(each_packet, View { stage, is_turned: true }, shown),
    })
  }

  panels = panels_of(packet)
  Layout { panels, unmade_folds, tight_fits, paper, stages }
}

fn panels_of(packet: Packet) -> Panels {
  claim result.sheet == packet.sheet and are_panels(packet.leaves, result)
  claim every axis: Axis {
    every at: Int {
      (any strip in result.strips(axis) { strip.start == at }) == packet.has_crease(axis, at)
    }
  }

  panels = Panels(packet.sheet, packet.creases(:x), packet.creases(:y))
  prove every strip in panels.columns { packet.has_crease(:x, strip.start) } by {
    prove packet.sheet.area().has(Point { x: 0, y: 0 })
  }

  prove every strip in panels.rows { packet.has_crease(:y, strip.start) } by {
    prove packet.sheet.area().has(Point { x: 0, y: 0 })
  }

  prove every leaf in packet.leaves {
    any strip in panels.columns { strip.start == leaf.area.x.start }
  }

  prove every leaf in packet.leaves {
    any strip in panels.rows { strip.start == leaf.area.y.start }
  }

  proof leaves_are_panels(packet, panels)
  panels
}

pub fn Layout.closed_stage(self) -> Size { @stages.size - 1 }

// Whether this fold could be made after all the others.
pub fn Layout.can_add(self, fold: Fold) -> Bool {
  _ = @stages[@closed_stage()].packet.hinge(fold) catch _ { return false }
  true
}

// Returns the places along this axis where the sheet has to be cut.
pub fn Layout.cuts(self, axis: Axis) -> List<Int> {
  kept = @paper.along(axis)
  [kept.start, kept.end].filter(at => 0 < at < @panels.sheet.length(axis))
}

// `part` is all on one piece of paper that's flat in this view, and lies as that piece does.
pub spec fn Layout.has_flat_part(self, view: View, part: Leaf) -> Bool {
  view.stage < @stages.size
    and any leaf in @stages[view.stage].packet.leaves { view.has_part(leaf, part) }
}

// The area is all on one piece of paper that's flat in this view, with this side to the reader.
// Another piece may lie over it.
pub spec fn Layout.faces_reader(self, view: View, side: Side, area: Rect) -> Bool {
  view.stage < @stages.size and any leaf in @stages[view.stage].packet.leaves {
    area.is_part_of(leaf.area) and (leaf.side_up() == side) != view.is_turned
  }
}

pub fn Layout.scene(self, view: View) -> read Scene {
  claim every patch in result.patches { @has_flat_part(view, patch) }

  if view.is_turned { @stages[view.stage].back } else { @stages[view.stage].front }
}

// Returns the leaf that has this place on the sheet, as it lies in the view, even if it's hidden.
pub fn Layout.leaf_with(self, place: Point, view: View) -> Leaf {
  claim result.area.has(place) and @has_flat_part(view, result)

  // No other leaf has any of the same paper.
  claim every part: Leaf {
    if @has_flat_part(view, part) and part.area.overlaps(result.area) {
      part.area.is_part_of(result.area) and part.pose == result.pose
    }
  }

  claim every side: Side {
    every area: Rect {
      if area.has(place) {
        @faces_reader(view, side, area)
          == (area.is_part_of(result.area) and result.side_up() == side)
      }
    }
  }

  leaves = @stages[view.stage].packet.leaves
  view.pose(
    leaves.first_where(leaf => leaf.area.has(place)) else panic("the place is off the sheet")
  )
}

// Returns the first view in which a reader, who starts with it closed, sees this area.
pub fn Layout.first_sight(self, side: Side, area: Rect) -> View {
  for stage in reverse 1..@stages.size {
    for is_turned in [false, true] {
      view = View { stage, is_turned }
      if @scene(view).shows(side, area) { return view }
    }
  }

  View { stage: 0, is_turned: side is :back }
}

pub fn Layout.faces_in(self, view: View) -> List<Face> {
  @panels.faces().filter(face => @scene(view).shows(face.side, @panels.area(face)))
}

pub fn Layout.outward_faces(self) -> List<Face> {
  stage = @closed_stage()
  @faces_in(View { stage }) + @faces_in(View { stage, is_turned: true })
}

// Whether this area of one panel has to print upside down, to be upright when the reader first sees
// it.
pub fn Layout.is_first_seen_inverted(self, side: Side, area: Rect) -> Bool {
  @leaf_with(area.middle(), @first_sight(side, area)).is_upside_down()
}

pub fn Layout.upside_down_faces(self) -> List<Face> {
  @panels.faces().filter(face => @is_first_seen_inverted(face.side, @panels.area(face)))
}
