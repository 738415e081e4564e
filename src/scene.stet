// What someone sees when they look at a packet.
import ./folding { Leaf, Packet }
import ./geometry { Point, Rect }
import ./sheet { Side }

// `stage` is the number of folds that have been made, so 0 is the flat sheet. A packet that
// `is_turned` has been turned over from left to right.
pub data View { stage: Size = 0, is_turned: Bool = false }

// Returns the leaf as it lies in this view.
pub fn View.pose(self, leaf: Leaf) -> Leaf {
  if @is_turned { Leaf { area: leaf.area, pose: leaf.pose.swung(:x, 0) } } else { leaf }
}

// `part` is some of `leaf`, and lies just as that does in this view.
pub spec fn View.has_part(self, leaf: Leaf, part: Leaf) -> Bool {
  (x, seen_x) = (leaf.pose.x, part.pose.x)
  part.area.is_part_of(leaf.area)
    and part.pose.y == leaf.pose.y
    and seen_x.offset == (if @is_turned { -x.offset } else { x.offset })
    and seen_x.is_reversed == (x.is_reversed != @is_turned)
}

pub spec fn View.has_parts(self, packet: Packet, parts: [Leaf]) -> Bool {
  every part in parts {
    any leaf in packet.leaves { @has_part(leaf, part) }
  }
}

pub type Scene {
  pub readonly outline: Rect,
  // The leaves of which something shows, the furthest first.
  pub readonly leaves: List<Leaf>,
  // The parts of those leaves that show. They fill the outline, and don't overlap.
  pub readonly patches: List<Leaf>,
}

// `paper` is the part of the sheet that hasn't been cut off.
pub fn Scene.new(packet: Packet, view: View, paper: Rect) -> Scene {
  claim view.has_parts(packet, result.patches)

  var nearest_first =
    packet.leaves.map(leaf => view.pose(Leaf { ..leaf, area: leaf.area.common(paper) }))
  if not view.is_turned { nearest_first.reverse() }

  var outline = nearest_first[0].on_table()
  for leaf in nearest_first { outline = outline.around(leaf.on_table()) }

  var uncovered: List<Rect> = [outline], leaves = List<Leaf>(), patches = List<Leaf>()
  for leaf in nearest_first {
    place = leaf.on_table()
    if not uncovered.any(gap => gap.overlaps(place)) { continue }

    leaves.push(leaf)
    for gap in uncovered.filter(each => each.overlaps(place)) {
      patches.push(Leaf { area: leaf.pose.inverse().apply(gap.common(place)), pose: leaf.pose })
    }

    uncovered = uncovered.flat_map(gap => gap.without(place))
  }

  Scene { outline, leaves: leaves.reversed(), patches }
}

pub fn Scene.patch_at(self, point: Point) -> Leaf? {
  claim if result is some(patch) { @patches.has(patch) }

  for patch in @patches {
    if patch.on_table().has(point) { return patch }
  }

  none
}

// Returns how much shows of this area on one side of the sheet.
pub fn Scene.surface_shown(self, side: Side, area: Rect) -> Int {
  @patches.sum(patch => if patch.side_up() == side { patch.area.common(area).surface() } else { 0 })
}

pub fn Scene.shows_all_of(self, side: Side, area: Rect) -> Bool {
  @surface_shown(side, area) == area.surface()
}

// A sliver that peeks out from under a shorter panel doesn't count.
pub fn Scene.shows(self, side: Side, area: Rect) -> Bool {
  @surface_shown(side, area) * 10 > area.surface()
}
