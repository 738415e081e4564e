// Works out what's left of the paper when the coupons are torn off.
part tearing_proofs

import ./geometry { Point, Rect, Span }
import ./items { Item }

// Some of the paper that's left, as wide as the column that it's in.
data Part { column: Size, area: Rect }

spec fn is_left(place: Point, paper: Rect, items: [Item]) -> Bool {
  paper.has(place) and not any item in items { item.kind is :coupon and item.area.has(place) }
}

// The scrap could be lifted away from the rest of what's left, with no more tearing.
spec fn is_loose(scrap: Set<Point>, paper: Rect, items: [Item]) -> Bool {
  every one: Point {
    every other: Point {
      if is_left(one, paper, items) and is_left(other, paper, items) and distance(one, other) == 1 {
        scrap.has(one) == scrap.has(other)
      }
    }
  }
}

spec fn distance(one: Point, other: Point) -> Int {
  max(one.x - other.x, other.x - one.x) + max(one.y - other.y, other.y - one.y)
}

// Whether what's left is in two or more pieces.
pub fn is_split(paper: Rect, items: [Item]) -> Bool {
  // If any scrap would come away and leave some paper behind, it's split.
  claim every scrap: Set<Point> {
    every lifted: Point {
      every behind: Point {
        if is_loose(scrap, paper, items)
            and is_left(lifted, paper, items)
            and is_left(behind, paper, items)
            and scrap.has(lifted)
            and not scrap.has(behind) {
          result
        }
      }
    }
  }

  coupons = items
    .filter(item => item.kind is :coupon)
    .map(item => item.area)
    .sorted_by(coupon => coupon.y.start)

  var columns = columns_left(paper, coupons)
  piece = take_piece(edit columns)

  proof piece_holds_together(piece, paper, items)
  columns.any(parts => not parts.is_empty())
}

// Divides the paper wherever a coupon starts or ends, and returns what's left of each column.
fn columns_left(paper: Rect, coupons: [Rect]) -> List<List<Rect>> {
  proved require is_top_down(coupons)
  claim every parts in result {
    every part in parts { is_clear(part, paper, coupons) }
  }

  claim every place: Point {
    if paper.has(place) {
      is_in(place, coupons) or any parts in result { is_in(place, parts) }
    }
  }

  var columns = List<List<Rect>>(), start = paper.x.start
  while start < paper.x.end {
    var end = paper.x.end
    for coupon in coupons {
      invariant start < end <= paper.x.end

      if coupon.x.start > start { end = min(end, coupon.x.start) }
      if coupon.x.end > start { end = min(end, coupon.x.end) }
    }

    columns.push(parts_left(Rect { x: Span { start, end }, y: paper.y }, coupons))
    start = end
  }

  columns
}

// The coupons go from the top down, and each crosses the whole column or none of it.
fn parts_left(column: Rect, coupons: [Rect]) -> List<Rect> {
  proved require is_top_down(coupons), column.x.start < column.x.end
  proved require every coupon in coupons {
    is_across_or_apart(coupon.x, column.x.start, column.x.end)
  }

  claim every part in result { is_clear(part, column, coupons) }
  claim every place: Point {
    if column.has(place) { is_in(place, coupons) or is_in(place, result) }
  }

  var parts = List<Rect>(), start = column.y.start
  for position, coupon in coupons {
    invariant start >= column.y.start
    invariant every done in 0..position {
      if coupons[done].overlaps(column) { coupons[done].y.end <= start }
    }

    if not coupon.overlaps(column) { continue }
    if start < coupon.y.start {
      parts.push(Rect { x: column.x, y: Span { start, end: coupon.y.start } })
    }

    start = max(start, coupon.y.end)
  }

  if start < column.y.end {
    parts.push(Rect { x: column.x, y: Span { start, end: column.y.end } })
  }

  parts
}

// Takes one part out of the columns, with all that hangs together with it.
fn take_piece(edit columns: List<List<Rect>>) -> List<Part> {
  claim is_chain(result) and is_taken_from(old columns, result, columns)

  first = columns.find_where(parts => not parts.is_empty()) else return []
  var piece: List<Part> = [Part { column: first, area: columns[first].remove(0) }], done = 0
  while done < piece.size {
    invariant is_chain(piece) and is_taken_from(old columns, piece, columns)

    Part { column, area } = piece[done]
    for next in max(column - 1, 0)..min(column + 2, columns.size) {
      invariant is_chain(piece) and is_taken_from(old columns, piece, columns)
      invariant done < piece.size and piece[done].area == area

      joined = columns[next].filter(other => are_joined(area, other))
      piece.append(joined.map(other => Part { column: next, area: other }))
      columns[next].retain(other => not are_joined(area, other))
    }

    done += 1
  }

  piece
}

// They're side by side, and have more than a corner in common.
fn are_joined(one: Rect, other: Rect) -> Bool {
  one.y.overlaps(other.y) and (one.x.end == other.x.start or other.x.end == one.x.start)
}
