import random
import ./addresses
import ./design { Design }
import ./inks { inks_of, scattered_items }
import ./items { Kind }
import ./samples { coupon_at, french_fold, item_at, letter_fold, parallel_fold, vertical }
import ./slivers { Model, drawn_model, pick }

fn leaflet_with(folds: [Fold], items: [Item] = []) -> Leaflet {
  var design = Design()
  for fold in folds { design.add_fold(fold) }
  for item in items { design.add_item(item) }
  Leaflet(design)
}

test "the facts of a letter fold" {
  expect panel_facts(leaflet_with(letter_fold()).layout) == [
    "Widths: 99 + 99 + 99 = 297 mm",
    "Facing outward: B1 B2",
    "Print upside down: none",
    "Trim 2 mm off F3 to tuck inside fold 2, or move its fold line.",
  ]
}

test "the facts of a French fold" {
  expect panel_facts(leaflet_with(french_fold()).layout) == [
    "Widths: 148.5 + 148.5 = 297 mm",
    "Heights: 105 + 105 = 210 mm",
    "Facing outward: B3 B4",
    "Print upside down: B1 B2",
    "To trim: none",
  ]
}

test "folds that don't work are warned of, once each" {
  roll = [vertical(2228, :last, :over), vertical(1486, :last, :over), vertical(744, :first, :over)]
  expect warnings(leaflet_with(roll))
    == ["The crease joining F3 F4 is 2 mm too far out to tuck inside fold 3. Move a fold line."]
  expect warnings(leaflet_with(parallel_fold() + [vertical(743, :first, :over)]))
    == ["Fold 3 is too near an edge or another crease, so it isn't made."]
}

test "a split is flagged once, however many pieces there are" {
  bands = [400, 1200].map(top => coupon_at(Rect.at(0, top, 2970, 300)))
  expect warnings(leaflet_with([], bands)) == ["Tearing off the coupons splits the leaflet."]
}

test "the strip that's trimmed off neither holds a leaflet together nor counts as a piece" {
  // The right edge is trimmed to 295 mm.
  across = coupon_at(Rect.at(0, 700, 2950, 600))
  expect leaflet_with(letter_fold(), [across]).is_split and not leaflet_with([], [across]).is_split

  down = coupon_at(Rect.at(2350, 0, 600, 2100))
  expect not leaflet_with(letter_fold(), [down]).is_split and leaflet_with([], [down]).is_split
}

test "the walk-through lists an item in each view that shows it" {
  area = Rect.at(2050, 100, 800, 200)
  flap = Item {
    kind: :text,
    text: "Your first\ncheck-up is free",
    side: :back,
    area,
    view: View { stage: 1 },
  }

  expect walk_through(leaflet_with(letter_fold(), [flap])) == [
    "Closed, front: B1",
    "Closed, back: B2",
    "Opened 1 of 2, front: F1 B3",
    "  Text \"Your first check-u…\"",
    "Opened 1 of 2, back: B1 B2",
    "Flat, front: F1 F2 F3",
    "Flat, back: B1 B2 B3",
    "  Text \"Your first check-u…\"",
  ]
}

test "an item is listed in just the views that show one of its printed letters" (seed: u64) {
  var rng = random.new(seed)
  model = drawn_model(edit rng)
  items = scattered_items(edit rng, model).map(item => {
    if rng.chance(0.2) { Item { ..item, text: pick(edit rng, ["", " \u{a0}"][..]) } } else { item }
  })

  (leaflet, paper) = (Leaflet(model.design(items)), model.paper())
  var expected = List<Text>()
  for view in model.views() {
    expected.push(view_name(view, leaflet.layout))
    sights = model.sights(view, paper)
    for item in items {
      // One that prints no letters is listed where more than a tenth of its area shows.
      inks = inks_of(item, leaflet.layout)
      is_met = if inks.is_empty() {
        model.surface_shown(view, item.side, item.area) * 10 > item.area.surface()
      } else {
        inks.any(ink => sights.any(sight => ink.shows_in(sight, paper)))
      }

      if is_met { expected.push("  {item_name(item)}") }
    }
  }

  expect walk_through(leaflet).map(line => copy line.cut(':').0) == expected
}

// Names the front of each panel that starts or ends at `edge`.
fn names_at(model: Model, axis: Axis, edge: Int) -> Text {
  (columns, rows) = (model.flats(model.folds.size, :x), model.flats(model.folds.size, :y))
  var names = List<Text>()
  for row, y in rows {
    for column, x in columns {
      span = Rect { x, y }.along(axis)
      if span.start == edge or span.end == edge { names.push("F{row * columns.size + column + 1}") }
    }
  }

  names.join(" ")
}

test "the user is told of each edge and crease that's in the way, and of no other" (seed: u64) {
  var rng = random.new(seed)
  model = drawn_model(edit rng)
  var cuts = List<Text>(), creases = List<Text>()
  for (axis, edge), excess in model.overruns() {
    names = names_at(model, axis, edge)
    if edge == 0 or edge == model.sheet.length(axis) {
      cuts.push("Trim {in_mm(excess)} mm off {names}")
    } else {
      creases.push("The crease joining {names} is {in_mm(excess)} mm too far out")
    }
  }

  leaflet = Leaflet(model.design())
  expect tucking_advice(panel_facts(leaflet.layout)) == cuts.sorted()
  expect tucking_advice(warnings(leaflet)) == creases.sorted()
}

fn tucking_advice(lines: [Text]) -> List<Text> {
  advice = lines.filter(line => line.contains(" to tuck inside"))
  advice.map(line => copy line.cut_text(" to tuck inside").0).sorted()
}

// One item with this text, for the first recipient of a list with a Name and a blank Flat.
fn addressed(kind: Kind, text: Str, name: Str = "Ann Lee") -> Leaflet {
  var design = Design()
  design.add_item(item_at(Rect.at(500, 500, 850, 400), text, kind))
  Leaflet(design, addresses.parse("Name,Flat,Imię\n\"{name}\",,Jo").recipients[0])
}

test "the report and the flags are about the text as it's filled in" {
  expect walk_through(addressed(:text, `Dear {Name},`)).has(`  Text "Dear Ann Lee,"`)
  expect warnings(addressed(:text, `{Imię}`)) == []
  expect warnings(addressed(:text, `{Name}`, "Łukasz"))
    == [`Text "Łukasz" has a character that the print's font lacks.`]
  expect warnings(addressed(:address, `{Name}`, "a\n".repeat(7)))
    == [`Address "a a a a a a a" has more text than fits.`]
}

test "a field that the list lacks is flagged once, but not in a cell, or with no list" {
  leaflet = addressed(:text, `{Twon} {x} {Name}`, "Al")
  expect warnings(leaflet) == [`Text "{Twon} {x} Al" has a field that the list lacks.`]
  expect warnings(addressed(:text, `{Name}`, `{Twon}`)) == []

  unlisted = Leaflet(leaflet.design)
  expect warnings(unlisted) == [] and unlisted.items == leaflet.design.items
}

test "only an address with a field is flagged for coming out blank" {
  expect warnings(addressed(:address, "\{Name} \{Flat}\n\n\{Flat}", ""))
    == ["Address comes out blank."]
  expect warnings(addressed(:address, each("", "\{Flat}\nLeeds"))) == []
  expect warnings(addressed(:text, `{Flat}`)) == []
}
