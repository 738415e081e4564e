// What the proof of `Packet.folded` keeps track of.
part of folding

// A piece starts where the leaf does, and another where the hinge bends it.
spec fn has_creases_of(
  staying: [Leaf],
  swinging: [Leaf],
  leaf: Leaf,
  fold: Fold,
  hinge: Int,
) -> Bool {
  every axis: Axis {
    every at: Int {
      if at == leaf.area.along(axis).start
          or (axis == fold.axis and leaf.has_room_at(axis, at) and leaf.line(axis, at) == hinge) {
        (any piece in staying { piece.area.along(axis).start == at })
          or (any piece in swinging { piece.area.along(axis).start == at })
      }
    }
  }
}

spec fn has_paper_of(staying: [Leaf], swinging: [Leaf], leaf: Leaf) -> Bool {
  every place: Point {
    if leaf.area.has(place) {
      (any piece in staying { piece.area.has(place) })
        or (any piece in swinging { piece.area.has(place) })
    }
  }
}

// Two leaves that are joined reach the same way from their crease. As neither lies wholly beside
// the hinge, the pieces at that crease both swing or both stay.
proof fn pieces_agree(pieces: [Leaf], packet: Packet, fold: Fold, hinge: Int) {
  require every leaf in packet.leaves { is_clear_of(leaf, fold.axis, hinge) }
  require are_pieces(pieces, packet, fold, hinge)
  claim every one in pieces {
    every other in pieces { agree(one, other, :x) and agree(one, other, :y) }
  } by {
    if packet.leaves.first_where(leaf => is_piece_of(one, leaf, fold, hinge)) is some(first)
        and packet.leaves.first_where(leaf => is_piece_of(other, leaf, fold, hinge))
          is some(second) {
      prove agree(first, second, :x) and agree(first, second, :y)
      prove agree(second, first, :x) and agree(second, first, :y)
      prove agree(one, other, fold.axis)
    }
  }
}
