// Works out what's left of the paper when the coupons are torn off.
import ./geometry { Rect, Span }
import ./items { Item }

// Some of the paper that's left, as wide as the column that it's in.
data Part { column: Size, area: Rect }

// Whether what's left is in two or more pieces.
pub fn is_split(paper: Rect, items: [Item]) -> Bool {
  coupons = items.filter(item => item.kind is :coupon).map(item => item.area)
  var columns = columns_left(paper, coupons.sorted_by(coupon => coupon.y.start))
  _ = take_piece(edit columns)
  columns.any(parts => not parts.is_empty())
}

// Divides the paper wherever a coupon starts or ends, and returns what's left of each column.
fn columns_left(paper: Rect, coupons: [Rect]) -> List<List<Rect>> {
  var columns = List<List<Rect>>(), start = paper.x.start
  while start < paper.x.end {
    var end = paper.x.end
    for coupon in coupons {
      if coupon.x.start > start { end = min(end, coupon.x.start) }
      if coupon.x.end > start { end = min(end, coupon.x.end) }
    }

    columns.push(parts_left(Rect { x: Span { start, end }, y: paper.y }, coupons))
    start = end
  }

  columns
}

// The coupons go from the top down, and each crosses the whole column or none of it.
fn parts_left(column: Rect, coupons: [Rect]) -> List<Rect> {
  var parts = List<Rect>(), start = column.y.start
  for coupon in coupons {
    if not coupon.overlaps(column) { continue }
    if start < coupon.y.start {
      parts.push(Rect { x: column.x, y: Span { start, end: coupon.y.start } })
    }

    start = max(start, coupon.y.end)
  }

  if start < column.y.end {
    parts.push(Rect { x: column.x, y: Span { start, end: column.y.end } })
  }

  parts
}

// Takes one part out of the columns, with all that hangs together with it.
fn take_piece(edit columns: List<List<Rect>>) -> List<Part> {
  first = columns.find_where(parts => not parts.is_empty()) else return []
  var piece: List<Part> = [Part { column: first, area: columns[first].remove(0) }], done = 0
  while done < piece.size {
    Part { column, area } = piece[done]
    for next in max(column - 1, 0)..min(column + 2, columns.size) {
      for other in columns[next] {
        if are_joined(area, other) { piece.push(Part { column: next, area: other }) }
      }

      columns[next].retain(other => not are_joined(area, other))
    }

    done += 1
  }

  piece
}

// They're side by side, and have more than a corner in common.
fn are_joined(one: Rect, other: Rect) -> Bool {
  one.y.overlaps(other.y) and (one.x.end == other.x.start or other.x.end == one.x.start)
}
