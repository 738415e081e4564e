import ./samples { AnyFold, french_fold, horizontal, letter_fold, parallel_fold, vertical, z_fold }

// Returns the edge and the excess of each tuck.
fn tucks_of(folds: [Fold]) -> List<(Int, Int)> {
  var packet = Packet.flat(Sheet {}), found = List<(Int, Int)>()
  for fold in folds {
    found.append(tucks_for(packet, fold).map(each => (each.edge, each.excess)))
    packet = packet.folded(fold)
  }

  found
}

test "the inner third of a letter fold is 2 mm too wide" {
  expect tucks_of(letter_fold()) == [(2970, 20)]
  expect tucks_of([vertical(990, :first, :under), vertical(1980, :last, :under)]) == [(0, 20)]
  expect tucks_of([horizontal(1400, :last, :over), horizontal(700, :first, :over)]) == [(2100, 20)]
}

test "moving the fold a millimetre makes room" {
  expect tucks_of([vertical(1989, :last, :over), vertical(990, :first, :over)]) == [(2970, 2)]
  expect tucks_of([vertical(1990, :last, :over), vertical(990, :first, :over)]) == []
}

test "a flap that passes the crease loses its overhang too" {
  expect tucks_of([vertical(1950, :last, :over), vertical(990, :first, :over)]) == [(2970, 80)]
}

test "nothing is tucked in a Z fold, a parallel fold or a French fold" {
  expect tucks_of(z_fold()) == []
    and tucks_of(parallel_fold()) == []
    and tucks_of(french_fold()) == []
}

test "both doors of a gate fold are trimmed, but only if it's closed" {
  doors = [vertical(743, :first, :over), vertical(2228, :last, :over)]
  expect tucks_of(doors) == []
  expect tucks_of(doors + [vertical(1486, :first, :over)]) == [(0, 20), (2970, 20)]
}

test "a roll of four has a crease that's in the way, which can't be cut" {
  roll = [vertical(2228, :last, :over), vertical(1486, :last, :over), vertical(744, :first, :over)]
  expect tucks_of(roll) == [(2970, 20), (2228, 20), (2228, 20)]
  expect not Tuck { area: Sheet {}.area(), axis: :x, edge: 2228, excess: 20 }.can_be_cut(Sheet {})
}

// This looks only at the closed packet, and knows nothing of how it was folded.
test "once trimmed, all that lies inside a crease is clear of it" (folds: List<AnyFold>) {
  var packet = Packet.flat(Sheet {}), tucks = List<Tuck>()
  for any_fold in folds.first_items(5) {
    tucks.append(tucks_for(packet, any_fold.fold()) catch _ { continue })
    packet = packet.folded(any_fold.fold())
  }

  if not tucks.all(each => each.can_be_cut(Sheet {})) { return }
  kept = trimmed(Sheet {}, tucks)
  for low, lower in packet.leaves {
    for high in low + 1..packet.leaves.size {
      for axis in Axis.all {
        crease = shared_edge(lower, packet.leaves[high], axis) else continue
        at = crease.along(axis).start
        too_near = crease.with_span(axis, Span { start: at - 20, end: at + 20 })
        for inner in packet.leaves[low + 1..high] {
          // A leaf that turns the same corner nests inside the crease.
          if turns_at(packet, inner, axis, at, low, high) { continue }
          expect not inner.pose.apply(inner.area.common(kept)).overlaps(too_near)
        }
      }
    }
  }
}

// Returns where the crease that joins the leaves lies on the table, if there is one.
fn shared_edge(one: Leaf, other: Leaf, axis: Axis) -> Rect? {
  meeting = one.area.common(other.area)
  if meeting.along(axis).length() != 0 or meeting.along(axis.other()).length() <= 0 { return none }
  one.pose.apply(meeting)
}

fn turns_at(packet: Packet, leaf: Leaf, axis: Axis, at: Int, low: Size, high: Size) -> Bool {
  packet.leaves[low + 1..high].any(other => {
    shared_edge(leaf, other, axis) is some(crease) and crease.along(axis).start == at
  })
}
