// Folds the sheet, as if on a table. It starts flat, front side up, and each fold swings one part
// of the packet over or under the rest.
import ./geometry { Axis, Pose, Rect, Span, mm }
import ./sheet { Sheet, Side }

// A fold creases every layer that it crosses. But paper that passes the crease by no more than this
// is too short to bend, so it stays flat.
pub const reach = 10 * mm

// The part of the packet that swings: the left or top one, or the right or bottom one.
pub type Flap = first | last

pub type Way = over | under

// A line across the whole sheet, which crosses `axis` at `at`. So a fold on :x is a vertical line.
pub data Fold { axis: Axis, at: Int, flap: Flap, way: Way }

// A piece of the sheet that's still flat. `pose` takes places on the sheet to places on the table.
pub data Leaf { area: Rect, pose: Pose = Pose {} }

pub fn Leaf.on_table(self) -> Rect { @pose.apply(@area) }

pub fn Leaf.side_up(self) -> Side {
  if @pose.x.is_reversed == @pose.y.is_reversed { :front } else { :back }
}

// Whether what's printed upright on either side of the sheet now stands on its head.
pub fn Leaf.is_upside_down(self) -> Bool { @pose.y.is_reversed }

// The leaves are in order from the table upward. Together they're the whole sheet.
pub type Packet { pub readonly leaves: List<Leaf> }

// The fold would bend a strip that's too narrow to bend, next to another crease or an edge.
pub data TooClose {}

pub fn Packet.flat(sheet: Sheet) -> Packet { Packet { leaves: [Leaf { area: sheet.area() }] } }

// Returns the places on the sheet where it has been creased, and its edges.
pub fn Packet.creases(self, axis: Axis) -> List<Int> {
  @leaves.map(leaf => leaf.area.along(axis).start)
}

pub fn Packet.folded(self, fold: Fold) -> Packet {
  hinge = @hinge(fold)
  var staying = List<Leaf>(), swinging = List<Leaf>()
  for leaf in @leaves {
    for piece in leaf.creased(fold.axis, hinge) {
      if piece.flap(fold.axis, hinge) == fold.flap {
        swinging.push(Leaf { area: piece.area, pose: piece.pose.swung(fold.axis, hinge) })
      } else {
        staying.push(piece)
      }
    }
  }

  swinging.reverse()
  Packet { leaves: if fold.way is :over { staying + swinging } else { swinging + staying } }
}

// Returns where the fold's line now lies on the table.
pub fn Packet.hinge(self, fold: Fold) -> Int {
  leaf = @leaves.first_where(each => each.area.along(fold.axis).has(fold.at)) else fail TooClose {}
  hinge = leaf.pose.along(fold.axis).apply(Span { start: fold.at, end: fold.at }).start
  if not leaf.bends_at(fold.axis, hinge) { fail TooClose {} }

  // A narrow leaf that lay right across the hinge could go with neither part.
  near = Span { start: hinge - reach, end: hinge + reach }
  if @leaves.any(each => near.contains(each.on_table().along(fold.axis))) { fail TooClose {} }
  hinge
}

pub fn Leaf.bends_at(self, axis: Axis, hinge: Int) -> Bool {
  span = @on_table().along(axis)
  span.start + reach < hinge < span.end - reach
}

// Returns the leaf's two parts if it bends at the hinge, or else just the leaf.
fn Leaf.creased(self, axis: Axis, hinge: Int) -> List<Leaf> {
  if not @bends_at(axis, hinge) { return [self] }

  at = @pose.along(axis).inverse().apply(Span { start: hinge, end: hinge }).start
  whole = @area.along(axis)
  [
    Leaf { area: @area.with_span(axis, Span { start: whole.start, end: at }), pose: @pose },
    Leaf { area: @area.with_span(axis, Span { start: at, end: whole.end }), pose: @pose },
  ]
}

// A leaf that doesn't bend goes with the part that most of it lies in.
pub fn Leaf.flap(self, axis: Axis, hinge: Int) -> Flap {
  span = @on_table().along(axis)
  if hinge - span.start > span.end - hinge { :first } else { :last }
}
