// All that follows from a sheet and its folds: the panels, the trimming, and what a reader meets at
// each stage of opening it.
import ./folding { Fold, Leaf, Packet }
import ./geometry { Axis, Point, Rect }
import ./panels { Face, Panels }
import ./scene { Scene, View }
import ./sheet { Sheet, Side }
import ./tucks { Tuck, trimmed, tucks_for }

// A leaf that doesn't fit inside the fold at this position in the order.
pub data TightFit { fold: Size, tuck: Tuck }

pub type Layout {
  pub readonly panels: Panels,
  // The positions of the folds that can't be made. Each leaves the packet as it was.
  pub readonly unmade_folds: List<Size>,
  pub readonly tight_fits: List<TightFit>,
  // What's left of the sheet after trimming.
  pub readonly paper: Rect,
  stages: List<Stage>,
}

data Stage { packet: Packet, front: Scene, back: Scene }

pub fn Layout.new(sheet: Sheet, folds: [Fold]) -> Layout {
  var packet = Packet.flat(sheet), packets = List<Packet>()
  var unmade_folds = List<Size>(), tight_fits = List<TightFit>()
  for position, fold in folds {
    packets.push(packet)
    (tucks, folded) = (tucks_for(packet, fold), packet.folded(fold)) catch _ {
      unmade_folds.push(position)
      continue
    }

    for tuck in tucks { tight_fits.push(TightFit { fold: position, tuck }) }
    packet = folded
  }

  packets.push(packet)
  paper = trimmed(sheet, tight_fits.map(fit => fit.tuck))

  var stages = List<Stage>()
  for stage, each_packet in packets {
    // The flat sheet is shown as it's printed, before it's trimmed.
    shown = if stage == 0 { sheet.area() } else { paper }
    stages.push(Stage {
      packet: each_packet,
      front: Scene(each_packet, View { stage }, shown),
      back: Scene(each_packet, View { stage, is_turned: true }, shown),
    })
  }

  panels = Panels(sheet, packet.creases(:x), packet.creases(:y))
  Layout { panels, unmade_folds, tight_fits, paper, stages }
}

pub fn Layout.closed_stage(self) -> Size { @stages.size - 1 }

// Whether this fold could be made after all the others.
pub fn Layout.can_add(self, fold: Fold) -> Bool {
  _ = @stages[@closed_stage()].packet.hinge(fold) catch _ { return false }
  true
}

// Returns the places along this axis where the sheet has to be cut.
pub fn Layout.cuts(self, axis: Axis) -> List<Int> {
  kept = @paper.along(axis)
  [kept.start, kept.end].filter(at => 0 < at < @panels.sheet.length(axis))
}

pub fn Layout.scene(self, view: View) -> read Scene {
  if view.is_turned { @stages[view.stage].back } else { @stages[view.stage].front }
}

// Returns the leaf that has this place on the sheet, as it lies in the view, even if it's hidden.
pub fn Layout.leaf_with(self, place: Point, view: View) -> Leaf {
  leaves = @stages[view.stage].packet.leaves
  view.pose(
    leaves.first_where(leaf => leaf.area.has(place)) else panic("the place is off the sheet")
  )
}

// Returns the first view in which a reader, who starts with it closed, sees this area.
pub fn Layout.first_sight(self, side: Side, area: Rect) -> View {
  for stage in reverse 1..@stages.size {
    for is_turned in [false, true] {
      view = View { stage, is_turned }
      if @scene(view).shows(side, area) { return view }
    }
  }

  View { stage: 0, is_turned: side is :back }
}

pub fn Layout.faces_in(self, view: View) -> List<Face> {
  @panels.faces().filter(face => @scene(view).shows(face.side, @panels.area(face)))
}

pub fn Layout.outward_faces(self) -> List<Face> {
  stage = @closed_stage()
  @faces_in(View { stage }) + @faces_in(View { stage, is_turned: true })
}

// Whether this area has to print upside down, to be upright when the reader first sees it.
pub fn Layout.is_first_seen_inverted(self, side: Side, area: Rect) -> Bool {
  @leaf_with(area.middle(), @first_sight(side, area)).is_upside_down()
}

pub fn Layout.upside_down_faces(self) -> List<Face> {
  @panels.faces().filter(face => @is_first_seen_inverted(face.side, @panels.area(face)))
}
