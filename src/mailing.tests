import random
import ./addresses { parse }
import ./design { Design }
import ./geometry { Rect }
import ./items { Item }
import ./report { mailing_warnings }
import ./samples { item_at }
import ./slivers { drawn_item, drawn_model, pick }

// Each is large enough for an address, and they don't overlap.
const upper = Rect.at(500, 100, 850, 400)
const lower = Rect.at(500, 600, 850, 400)

fn mailing_of(items: [Item], contents: Str) -> Mailing {
  var design = Design()
  for item in items { design.add_item(item) }
  Mailing(Frozen.of(Leaflet(design)), Frozen.of(parse(contents)))
}

fn Mailing.rows(self, choice: Choice) -> List<Int> { @chosen(choice).map(each => each.row) }

test "each flag is given once, with its rows, and a long list of rows comes last" {
  items = [item_at(upper, `{Name}`, :address), item_at(lower, `{Twon}`)]
  mailing = mailing_of(items, "Name,Id\n,1\nAnn\n\n,2\nŁukasz\n,3")
  expect mailing_warnings(mailing) == [
    `Text "{Twon}" has a field that the list lacks. For everyone.`,
    `Address "{Name}" has a character that the print's font lacks. For row 6.`,
    `Address "{Name}" comes out blank. For rows 2, 5, 7.`,
  ]
  expect mailing.rows(:everybody) == [2, 3, 5, 6, 7] and mailing.rows(:all_but_named_rows) == [3]
}

test "two items with the same text each have their own flag" {
  items = [item_at(upper, `{Name}`), item_at(lower, `{Name}`)]
  expect mailing_warnings(mailing_of(items, "Name\nŁukasz\nAnn")).size == 2
}

test "a split is a flag for everyone, and names no rows" {
  band = item_at(Rect.at(0, 700, 2970, 600), `{Name}`, :coupon)
  mailing = mailing_of([band], "Name\nAnn\nAnn")
  expect mailing_warnings(mailing) == ["Tearing off the coupons splits the leaflet. For everyone."]
  expect not mailing.names_rows() and mailing.rows(:all_but_named_rows) == [2, 3]
}

test "a field that the list lacks doesn't count as using a column" {
  (text, expected) = each((`{name}`, true), (`{Twon}`, false), ("Name", false))
  mailing = mailing_of([item_at(upper, text, :coupon)], "Name,Id\n,1")
  expect uses_column(mailing.leaflet.value, mailing.list.value) == expected
}

test "a mailing agrees with looking at each recipient's own leaflet" (seed: u64) {
  var rng = random.new(seed)
  model = drawn_model(edit rng)
  texts = List.filled_by(3, _ => pick(edit rng, [`{A}`, `{A}`, "\{B}\n\{A}", `{C}`, "x"]))
  design = model.design(texts.filter_map(text => drawn_item(edit rng, model, text, 0)))

  var contents = "Id,A,B"
  for id in 0..=rng.below(5) {
    cells = List.filled_by(2, _ => pick(edit rng, ["", "a", "a", "Ł", "long ".repeat(400)]))
    contents.add("{pick(edit rng, ["\n", "\n\n"])}{id},{cells.join(",")}")
  }

  // Whoever is showing makes no difference.
  list = parse(contents)
  mailing = Mailing(Frozen.of(Leaflet(design, pick(edit rng, list.recipients))), Frozen.of(list))

  own = list.recipients.map(recipient => (recipient.row, Leaflet(design, recipient)))
  flags = Set.of(own.flat_map(((_, leaflet)) => copy leaflet.flags))
  expect Set.of(mailing.flagged.keys()) == flags
  for flag in flags {
    expect mailing.flagged[flag]
      == own.filter(((_, leaflet)) => leaflet.flags.has(flag)).map(((row, _)) => row)
  }

  // Those who stay have only the flags that everyone has.
  staying = own.filter(((_, leaflet)) => {
    leaflet.flags.all(flag => own.all(((_, other)) => other.flags.has(flag)))
  })

  expect mailing.rows(:all_but_named_rows) == staying.map(((row, _)) => row)
  expect mailing.names_rows() == (staying.size < own.size)
  expect mailing.pdf(mailing.chosen(:all_but_named_rows))
    == printing.pdf_of_sheets(staying.map(((_, leaflet)) => copy leaflet.items), own[0].1.layout)
  expect mailing_warnings(mailing).size
    == flags.size + report.warnings(own[0].1).size - own[0].1.flags.size
}
