import random
import ./samples { AnyFold, french_fold, horizontal, letter_fold, parallel_fold, vertical, z_fold }
import ./slivers { drawn_model }

// Returns the edge and the excess of each tuck.
fn tucks_of(folds: [Fold]) -> List<(Int, Int)> {
  var packet = Packet.flat(Sheet {}), found = List<(Int, Int)>()
  for fold in folds {
    found.append(tucks_for(packet, fold).map(each => (each.edge, each.excess)))
    packet = packet.folded(fold)
  }

  found
}

test "the inner third of a letter fold is 2 mm too wide" {
  expect tucks_of(letter_fold()) == [(2970, 20)]
  expect tucks_of([vertical(990, :first, :under), vertical(1980, :last, :under)]) == [(0, 20)]
  expect tucks_of([horizontal(1400, :last, :over), horizontal(700, :first, :over)]) == [(2100, 20)]
}

test "moving the fold a millimetre makes room" {
  expect tucks_of([vertical(1989, :last, :over), vertical(990, :first, :over)]) == [(2970, 2)]
  expect tucks_of([vertical(1990, :last, :over), vertical(990, :first, :over)]) == []
}

test "a flap that passes the crease loses its overhang too" {
  expect tucks_of([vertical(1950, :last, :over), vertical(990, :first, :over)]) == [(2970, 80)]
}

test "nothing is tucked in a Z fold, a parallel fold or a French fold" {
  expect tucks_of(z_fold()) == []
    and tucks_of(parallel_fold()) == []
    and tucks_of(french_fold()) == []
}

test "both doors of a gate fold are trimmed, but only if it's closed" {
  doors = [vertical(743, :first, :over), vertical(2228, :last, :over)]
  expect tucks_of(doors) == []
  expect tucks_of(doors + [vertical(1486, :first, :over)]) == [(0, 20), (2970, 20)]
}

test "a roll of four has a crease that's in the way, which can't be cut" {
  roll = [vertical(2228, :last, :over), vertical(1486, :last, :over), vertical(744, :first, :over)]
  expect tucks_of(roll) == [(2970, 20), (2228, 20), (2228, 20)]
  expect not Tuck { axis: :x, edge: 2228, excess: 20 }.can_be_cut(Sheet {})
}

test "once trimmed, all that lies inside a crease is clear of it" (folds: List<AnyFold>) {
  check_trimming(Sheet {}, folds.first_items(5).map(each => each.fold()))
}

test "it's clear when the folds are aimed at edges and creases too" (seed: u64) {
  var rng = random.new(seed)
  model = drawn_model(edit rng)
  check_trimming(model.sheet, model.folds)
}

// This looks only at how the paper lies, and knows nothing of how it was folded.
fn check_trimming(sheet: Sheet, folds: [Fold]) {
  var packet = Packet.flat(sheet), packets = List<Packet>(), tucks = List<Tuck>()
  for fold in folds {
    tucks.append(tucks_for(packet, fold) catch _ { continue })
    packet = packet.folded(fold)
    packets.push(packet)
  }

  // In the closed packet, all that's still too near a crease was reported, and can't be cut.
  kept = trimmed(sheet, tucks)
  blocked = tucks.filter(each => not each.can_be_cut(sheet))
  for (axis, pinched) in pinched_paper(packet, kept) {
    expect blocked.any(each => {
      near = Span { start: each.edge - each.excess, end: each.edge + each.excess }
      each.axis == axis and near.contains(pinched.along(axis))
    })
  }

  // No cut could be a tenth of a millimetre smaller.
  for axis in Axis.all {
    span = kept.along(axis)
    for last_cut in [span.start - 1, span.end].filter(at => sheet.area().along(axis).has(at)) {
      sliver = sheet.area().with_span(axis, Span { start: last_cut, end: last_cut + 1 })
      expect packets.any(each => pinched_paper(each, sliver).any(((across, _)) => across == axis))
    }
  }

  // Nobody is told to cut off a whole panel of a leaflet that can be made.
  expect not blocked.is_empty() or packet.leaves.all(leaf => leaf.area.overlaps(kept))
}

// The last fold has a crease in its way, and forcing it would pull the trimmed flap out again.
test "a cut is needed at its own fold, even if a later fold can't be made to fit" {
  check_trimming(Sheet {}, [
    horizontal(525, :last, :over),
    horizontal(1225, :last, :under),
    horizontal(975, :first, :over),
    horizontal(175, :last, :under),
  ])
}

// Returns the parts of `kept` that lie inside a crease and within 2 mm of it.
fn pinched_paper(packet: Packet, kept: Rect) -> List<(Axis, Rect)> {
  var pinched = List<(Axis, Rect)>()
  for low, lower in packet.leaves {
    for high in low + 1..packet.leaves.size {
      for axis in Axis.all {
        crease = shared_edge(lower, packet.leaves[high], axis) else continue
        at = crease.along(axis).start
        too_near = crease.with_span(axis, Span { start: at - 20, end: at + 20 })
        for inner in packet.leaves[low + 1..high] {
          // A leaf that turns the same corner nests inside the crease.
          if turns_at(packet, inner, axis, at, low, high) { continue }
          part = inner.pose.inverse().apply(too_near).common(inner.area).common(kept)
          if not part.is_empty() { pinched.push((axis, part)) }
        }
      }
    }
  }

  pinched
}

// Returns where the crease that joins the leaves lies on the table, if there is one.
fn shared_edge(one: Leaf, other: Leaf, axis: Axis) -> Rect? {
  meeting = one.area.common(other.area)
  if meeting.along(axis).length() != 0 or meeting.along(axis.other()).length() <= 0 { return none }
  one.pose.apply(meeting)
}

fn turns_at(packet: Packet, leaf: Leaf, axis: Axis, at: Int, low: Size, high: Size) -> Bool {
  packet.leaves[low + 1..high].any(other => {
    shared_edge(leaf, other, axis) is some(crease) and crease.along(axis).start == at
  })
}
