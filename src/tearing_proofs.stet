// Why paper that's been reached from one part can't come apart.
part of tearing

spec fn is_in(place: Point, areas: [Rect]) -> Bool {
  any area in areas { area.has(place) }
}

spec fn is_clear(area: Rect, paper: Rect, coupons: [Rect]) -> Bool {
  area.is_part_of(paper) and every coupon in coupons { not coupon.overlaps(area) }
}

spec fn is_all_left(area: Rect, paper: Rect, items: [Item]) -> Bool {
  area.is_part_of(paper)
    and every item in items { not (item.kind is :coupon and item.area.overlaps(area)) }
}

spec fn is_top_down(coupons: [Rect]) -> Bool {
  every later in 0..coupons.size {
    every earlier in 0..later { coupons[earlier].y.start <= coupons[later].y.start }
  }
}

// Neither end of the span is between `start` and `end`.
spec fn is_across_or_apart(span: Span, start: Int, end: Int) -> Bool {
  not (start < span.start < end) and not (start < span.end < end)
}

// Each part but the first is joined to an earlier one.
spec fn is_chain(piece: [Part]) -> Bool {
  every later in 1..piece.size {
    any earlier in 0..later { are_joined(piece[earlier].area, piece[later].area) }
  }
}

// No part has been lost or made up.
spec fn is_taken_from(before: [List<Rect>], piece: [Part], after: [List<Rect>]) -> Bool {
  after.size == before.size
    and (every part in piece {
      part.column < before.size and before[part.column].has(part.area)
    })
    and (every column in 0..before.size {
      every area in after[column] { before[column].has(area) }
    })
    and every column in 0..before.size {
      every area in before[column] {
        after[column].has(area) or any part in piece { part.area == area }
      }
    }
}

proof fn piece_holds_together(piece: [Part], paper: Rect, items: [Item]) {
  require is_chain(piece), every part in piece { is_all_left(part.area, paper, items) }
  claim every scrap: Set<Point> {
    every position in 0..piece.size {
      every place: Point {
        if is_loose(scrap, paper, items) and piece[position].area.has(place) {
          scrap.has(place) == scrap.has(corner(piece[0].area))
        }
      }
    }
  } by {
    goes_with_first(scrap, piece, position, place, paper, items)
  }
}

spec fn corner(area: Rect) -> Point { Point { x: area.x.start, y: area.y.start } }

// It crosses from each part to an earlier one, along the edge that they share.
proof fn goes_with_first(
  scrap: Set<Point>,
  piece: [Part],
  position: Int,
  place: Point,
  paper: Rect,
  items: [Item],
) {
  require is_chain(piece), every part in piece { is_all_left(part.area, paper, items) }
  require is_loose(scrap, paper, items), 0 <= position < piece.size, piece[position].area.has(place)
  claim scrap.has(place) == scrap.has(corner(piece[0].area))
  decreases position

  area = piece[position].area
  if position == 0 {
    goes_together(scrap, area, place, corner(area), paper, items)
    return
  }

  earlier = piece[..position].find_where(part => are_joined(part.area, area)) else return
  other = piece[earlier].area
  y = max(area.y.start, other.y.start)
  is_on_left = area.x.end == other.x.start
  near = Point { x: if is_on_left { area.x.end - 1 } else { area.x.start }, y }
  far = Point { x: if is_on_left { other.x.start } else { other.x.end - 1 }, y }
  goes_together(scrap, area, place, near, paper, items)
  goes_with_first(scrap, piece, earlier, far, paper, items)
}

// It walks from one place in the area to the other.
proof fn goes_together(
  scrap: Set<Point>,
  area: Rect,
  from: Point,
  to: Point,
  paper: Rect,
  items: [Item],
) {
  require is_loose(scrap, paper, items),
    is_all_left(area, paper, items),
    area.has(from),
    area.has(to)
  claim scrap.has(from) == scrap.has(to)
  decreases distance(from, to)

  if from == to { return }
  next = if from.x != to.x {
    Point { x: if from.x < to.x { from.x + 1 } else { from.x - 1 }, y: from.y }
  } else {
    Point { x: from.x, y: if from.y < to.y { from.y + 1 } else { from.y - 1 } }
  }

  goes_together(scrap, area, next, to, paper, items)
}
