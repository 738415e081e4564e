import ./panels { Panels }
import ./samples { AnyFold, french_fold, letter_fold, parallel_fold, vertical, z_fold }

fn packet_after(folds: [Fold]) -> Packet {
  var packet = Packet.flat(Sheet {})
  for fold in folds { packet = packet.folded(fold) }
  packet
}

fn panels_of(packet: Packet) -> Panels { Panels(Sheet {}, packet.creases(:x), packet.creases(:y)) }

// Names the face that's up on each leaf, from the top of the packet down.
fn faces_up(folds: [Fold]) -> Text {
  packet = packet_after(folds)
  panels = panels_of(packet)
  names = packet.leaves.reversed().map(leaf => {
    panels.name(panels.face_at(leaf.side_up(), leaf.area.middle()) else panic("it's on the sheet"))
  })

  names.join(" ")
}

test "the well-known folds stack as real paper does" {
  expect faces_up([]) == "F1"
  expect faces_up(letter_fold()) == "B1 B3 F2"
  expect faces_up(z_fold()) == "B1 F2 B3"
  expect faces_up(french_fold()) == "B3 F1 B2 F4"
}

test "a fold creases every layer that it crosses" {
  expect faces_up(parallel_fold()) == "B3 F2 B1 F4"
  columns = panels_of(packet_after(parallel_fold())).columns
  expect columns.map(column => column.length()) == [743, 742, 742, 743]
}

test "paper that only just passes the crease isn't bent" {
  expect faces_up([vertical(1900, :last, :under), vertical(930, :first, :over)]) == "B1 F2 B3"
  expect faces_up([vertical(1900, :last, :under), vertical(931, :first, :over)]) == "F4 B1 F2 B3"
}

test "a fold can't be made on a crease, beside an edge or off the sheet" {
  expect packet_after(parallel_fold() + [vertical(743, :first, :over)]) fails TooClose {}
  expect packet_after([vertical(each(-5, 0, 100, 2870, 2970), :first, :over)]) fails TooClose {}
  expect faces_up([vertical(101, :first, :over)]) == "B1 F2"
}

test "a fold can't be made across a narrow leaf" {
  // These leave a hem that lies from 170 mm to 185 mm.
  hemmed = [vertical(150, :first, :over), vertical(1000, :first, :over)]
  expect packet_after(hemmed + [vertical(1775, :first, :over)]) fails TooClose {}
  expect packet_after(hemmed + [vertical(1950, :first, :over)]).leaves.size == 4
}

test "folding never loses, tears or doubles any paper" (folds: List<AnyFold>) {
  var packet = Packet.flat(Sheet {})
  for fold in folds.first_items(7) {
    packet = packet.folded(fold.fold()) catch _ { continue }
  }

  panels = panels_of(packet)
  expect packet.leaves.size == panels.columns.size * panels.rows.size
  for face in panels.faces() {
    expect packet.leaves.count(leaf => leaf.area == panels.area(face)) == 1
  }

  // Leaves that share an edge on the sheet share it on the table too, and face opposite ways.
  for leaf in packet.leaves {
    for next in packet.leaves {
      for axis in Axis.all {
        at = leaf.area.along(axis).end
        edge = leaf.area.with_span(axis, Span { start: at, end: at })
        if edge.along(axis.other()) == next.area.along(axis.other())
            and at == next.area.along(axis).start {
          expect leaf.pose.apply(edge) == next.pose.apply(edge)
          expect leaf.side_up() != next.side_up()
        }
      }
    }
  }
}
