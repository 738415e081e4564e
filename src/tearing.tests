import random { Rng }
import ./samples { coupon_at }
import ./sheet { Side }

const a4 = Rect.at(0, 0, 2970, 2100)

test "two coupons across the foot leave one piece, unless there's a strip between them" {
  foot = coupon_at(Rect.at(0, 1500, 2970, 600))
  expect not is_split(a4, [foot, coupon_at(Rect.at(0, 900, 2970, 600))])
  expect is_split(a4, [foot, coupon_at(Rect.at(0, 890, 2970, 600))])
}

test "pieces that meet only at a corner are separate, whichever sides the coupons are on" {
  left = coupon_at(Rect.at(0, 400, 1500, 600))
  expect is_split(a4, [left, coupon_at(Rect.at(1500, 1000, 1470, 600), :back)])
  expect not is_split(a4, [left, coupon_at(Rect.at(1500, 1010, 1470, 600), :back)])
}

test "it isn't split if no paper remains, or if none is torn off" {
  expect not is_split(a4, [coupon_at(a4)]) and not is_split(a4, [])
  expect not is_split(a4, [Item { ..coupon_at(Rect.at(0, 900, 2970, 600)), kind: :address }])
}

// Counts the pieces by filling them one square at a time.
fn piece_count(paper: Rect, items: [Item]) -> Int {
  var left = Set<(Int, Int)>(), count = 0
  for x in paper.x.start..paper.x.end {
    for y in paper.y.start..paper.y.end {
      is_torn =
        items.any(item => item.kind is :coupon and item.area.x.has(x) and item.area.y.has(y))
      if not is_torn { left.add((x, y)) }
    }
  }

  while left.keys().first() is some(start) {
    count += 1
    var to_fill: List<(Int, Int)> = [start]
    while to_fill.pop() is some((x, y)) {
      if not left.has((x, y)) { continue }
      _ = left.swap_remove((x, y))
      to_fill.append([(x - 1, y), (x + 1, y), (x, y - 1), (x, y + 1)])
    }
  }

  count
}

// The sheet is so small that edges and corners often meet.
fn drawn_area(edit rng: Rng) -> Rect {
  (left, top) = (rng.below(7), rng.below(7))
  Rect.at(left, top, 1 + rng.below(7 - left), 1 + rng.below(7 - top))
}

test "it's split just when filling its squares finds more than one piece" (seed: u64) {
  var rng = random.new(seed), items = List<Item>()
  paper = Rect.at(rng.below(2), rng.below(2), 5 + rng.below(2), 5 + rng.below(2))
  for _ in 0..12 {
    side: Side = if rng.chance(0.5) { :front } else { :back }
    item = coupon_at(drawn_area(edit rng), side)
    items.push(if rng.chance(0.8) { item } else { Item { ..item, kind: :text } })
    expect is_split(paper, items) == (piece_count(paper, items) > 1)
  }
}
