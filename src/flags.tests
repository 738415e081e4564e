import random
import ./folding { Fold }
import ./geometry { Axis }
import ./samples { coupon_at, horizontal, item_at, letter_fold, vertical }
import ./sheet { Sheet, Side }
import ./slivers { Model, drawn_item, drawn_model, pick }

// The foot of the right panel, inside.
const coupon = coupon_at(Rect.at(1980, 1500, 990, 600))

fn phone_at(left: Int, top: Int) -> Item {
  phone = item_at(Rect.at(left, top, 500, 100), "Call 555 0100", side: :back)
  Item { ..phone, is_essential: true }
}

fn problems(items: [Item], folds: [Fold] = letter_fold()) -> List<(Size, Problem)> {
  flags_for(items, Layout(Sheet {}, folds)).map(flag => (flag.item, flag.problem))
}

test "an essential item is flagged if even a corner of it is behind the coupon" {
  expect problems([coupon, phone_at(2100, 1700)]) == [(1, :behind_coupon)]
  expect problems([phone_at(1481, 1401), coupon]) == [(0, :behind_coupon)]
  expect problems([coupon, phone_at(1480, 1401), phone_at(2100, 1400)]) == []
}

test "what's behind the coupon is on the same paper, and not at the same place on the other page" {
  expect problems([coupon, phone_at(100, 1700)]) == []
}

test "an item that isn't essential may be behind the coupon, or on it" {
  offer = Item { ..phone_at(2100, 1700), is_essential: false }
  expect problems([coupon, offer, Item { ..offer, side: :front, view: View {} }]) == []
}

test "an essential item on the coupon's own side is flagged too, but the coupon isn't" {
  phone = Item { ..phone_at(2100, 1700), side: :front, view: View {} }
  expect problems([Item { ..coupon, is_essential: true }, phone]) == [(1, :on_coupon)]
}

test "an address has to be on the outside" {
  address = item_at(Rect.at(1050, 800, 850, 400), kind: :address, side: :back)
  expect problems([address]) == []
  expect problems([Item { ..address, area: Rect.at(2050, 800, 850, 400) }]) == [(0, :not_outside)]
  expect problems([address], []) == []
}

test "text in the trimmed strip is flagged, but a coupon's margin may be trimmed" {
  expect problems([phone_at(2470, 100), coupon]) == [(0, :cut_off), (0, :near_edge)]
}

test "text that the folds now hide is flagged" {
  cover = Item { ..phone_at(100, 100), view: View { stage: 2 } }
  expect problems([cover]) == []
  expect problems([cover], letter_fold().reversed()) == [(0, :hidden)]
  expect problems([cover], [vertical(1980, :last, :over), vertical(400, :first, :over)])
    == [(0, :hidden)]
}

test "text that's placed flat on a flap that folds down is flagged" {
  expect problems([phone_at(100, 100)], [horizontal(1050, :first, :over)]) == [(0, :inverted)]
}

test "text that prints upside down is flagged if a later fold turns it over again" {
  half_open = Item { ..phone_at(100, 600), view: View { stage: 1 } }
  folds = [horizontal(1050, :first, :over), horizontal(1575, :first, :under)]
  expect problems([half_open], folds[..1]) == []
  expect problems([half_open], folds) == [(0, :inverted)]
}

test "text is flagged if just its first line is on a flap that folds down" {
  across_crease = Item { ..phone_at(100, 0), area: Rect.at(100, 980, 500, 200) }
  expect problems([across_crease], [horizontal(1050, :first, :over)]) == [(0, :inverted)]

  // Only its margin is on the flap.
  expect problems([phone_at(100, 1040)], [horizontal(1050, :first, :over)]) == []
}

test "text that can't be printed as it's written is flagged" {
  expect problems([Item { ..phone_at(100, 100), text: "one\ntwo" }]) == [(0, :too_long)]
  expect problems([Item { ..phone_at(100, 100), text: "Łódź" }]) == [(0, :unprintable)]
  expect problems([phone_at(100, 100), phone_at(150, 120)]) == [(1, :collides)]
}

test "a coupon in the middle of the sheet is flagged, and the worst flag comes first" {
  island = Item { ..coupon, area: Rect.at(500, 500, 600, 600) }
  expect problems([island, phone_at(600, 600)]) == [(1, :behind_coupon), (0, :not_at_edge)]
}

fn is_in_sight(model: Model, view: View, item: Item, area: Rect) -> Bool {
  model.surface_shown(view, item.side, area) == area.surface()
}

// The item is nudged and may change its view, which is what changing the folds does to it.
test "an item is flagged just when a model of slivers hides it or cuts it" (seed: u64) {
  var rng = random.new(seed)
  model = drawn_model(edit rng)
  var item = drawn_item(edit rng, model, "", 0) else return
  item.area = item.area.inset(-pick(edit rng, [0, 10, 11, 41, 150])).common(model.sheet.area())
  if rng.chance(0.3) { item.view = pick(edit rng, model.views()) }

  found = flags_for([item], Layout(model.sheet, model.folds)).map(flag => flag.problem)
  kept = item.text_area().common(model.paper())
  is_outward = model.views()[..2].any(view => is_in_sight(model, view, item, kept))
  expect found.has(:hidden) == not is_in_sight(model, item.view, item, kept)
  expect found.has(:cut_off) == (kept != item.text_area())
  expect found.has(:not_outside) == (item.kind is :address and not is_outward)
}

// `part` is some of the item, all on one panel.
fn is_met_upside_down(model: Model, item: Item, part: Rect) -> Bool {
  first_view = model.views().first_where(view => {
    model.surface_shown(view, item.side, part) * 10 > part.surface()
  }) else panic("the flat sheet shows everything")

  // The top of the sheet is above its foot, unless the paper hangs upside down.
  [as_placed, as_met] = [item.view, first_view].map(view => {
    model.position(view, :y, part.y.start) < model.position(view, :y, part.y.end - 1)
  }) else panic("there are two views")

  as_placed != as_met
}

test "text is flagged just when the model's reader first meets it upside down" (seed: u64) {
  var rng = random.new(seed)
  model = drawn_model(edit rng)
  item = drawn_item(edit rng, model, "", 0) else return
  found = flags_for([item], Layout(model.sheet, model.folds)).map(flag => flag.problem)
  expect found.has(:inverted) == is_met_upside_down(model, item, item.area)
}

test "text across creases is flagged just when some of it is first met upside down" (seed: u64) {
  var rng = random.new(seed)
  model = drawn_model(edit rng)
  var item = drawn_item(edit rng, model, "", 0) else return

  // It spreads over the piece of paper that's flat in its view.
  for axis in Axis.all {
    flat = model.flats(item.view.stage, axis)
        .first_where(each => each.contains(item.area.along(axis)))
      else panic("it was placed on flat paper")
    spread = item.area.inset(-pick(edit rng, [10, 11, 150, 600])).along(axis)
    item.area = item.area.with_span(axis, spread.common(flat))
  }

  // An item that's hidden in its own view gets that flag instead.
  shows = is_in_sight(model, item.view, item, item.text_area().common(model.paper()))
  (columns, rows) = (model.flats(model.folds.size, :x), model.flats(model.folds.size, :y))
  is_inverted = columns.flat_map(x => rows.map(y => Rect { x, y })).any(panel => {
    panel.overlaps(item.text_area()) and is_met_upside_down(model, item, panel.common(item.area))
  })

  found = flags_for([item], Layout(model.sheet, model.folds)).map(flag => flag.problem)
  expect found.has(:inverted) == (shows and is_inverted)
}

test "a coupon may reach any edge, even one that's trimmed, but not stop short of it" {
  // The right edge is trimmed to 295 mm.
  expect problems([Item { ..coupon, area: Rect.at(2370, 700, 600, 600) }]) == []

  (left, top, gap_x, gap_y) =
    each((0, 700, 1, 0), (1200, 0, 0, 1), (2350, 700, -1, 0), (1200, 1500, 0, -1))
  expect problems([Item { ..coupon, area: Rect.at(left, top, 600, 600) }]) == []
  expect problems([Item { ..coupon, area: Rect.at(left + gap_x, top + gap_y, 600, 600) }])
    == [(0, :not_at_edge)]
}

fn is_clipped(item: Item, folds: [Fold] = []) -> Bool {
  problems([item], folds).has((0, :near_edge))
}

test "a line may come within 4 mm of each edge, but no nearer" {
  // The line is 24 mm by 4.9 mm, and its item has 1 mm more all round.
  (left, top, nudge_x, nudge_y) =
    each((30, 700, -1, 0), (700, 30, 0, -1), (2680, 700, 1, 0), (700, 2001, 0, 1))
  clear = Item { ..phone_at(0, 0), area: Rect.at(left, top, 260, 69), side: each(Side.all) }
  expect typeset(clear).lines.map(line => line.box) == [Rect.at(10, 10, 240, 49)]
  expect not is_clipped(clear)
  expect is_clipped(Item { ..clear, area: Rect.at(left + nudge_x, top + nudge_y, 260, 69) })
}

test "a line is measured where it lands, on the back and upside down" {
  // Its item reaches the edge at the left of the front, which is the right of the back.
  wide = phone_at(0, 700)
  expect not is_clipped(wide) and is_clipped(Item { ..wide, side: :front, view: View {} })

  flap = [horizontal(1050, :first, :over)]
  tall = Item { ..wide, area: Rect.at(700, 0, 500, 300) }
  expect is_clipped(tall, flap) and not is_clipped(Item { ..tall, view: View { stage: 1 } }, flap)
}

test "the margin is the untrimmed sheet's" {
  // The line starts 4 mm from the edge of the sheet, and so 2 mm from the cut.
  expect problems([phone_at(2440, 700)]) == []
}

test "only lines that put ink on the paper count, and their item is flagged once" {
  top = Item { ..phone_at(0, 0), area: Rect.at(700, 0, 500, 200) }
  expect problems([Item { ..top, text: each("", "\nCall", "  \nCall", "\u{a0}\nCall") }]) == []
  expect is_clipped(Item { ..top, text: "\u{2003}\nCall" })
  expect problems([Item { ..top, area: Rect.at(2470, 0, 500, 200), text: "a\nb\nc" }], [])
    == [(0, :near_edge)]

  // The second line would be in the margin, but it doesn't fit.
  expect problems([Item { ..phone_at(700, 2000), text: "one\ntwo" }]) == [(0, :too_long)]
  expect problems([Item { ..coupon, text: "10% off" }]) == []
}
