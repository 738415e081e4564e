import random
import ./addresses { parse }
import ./samples { households }
import ./slivers { pick }

fn ann() -> Recipient { parse("A,B,Empty,Fee \{£}\nAnn,\"1\n\n2\",,5").recipients[0] }

fn for_ann(text: Str) -> Text { filled(text, ann()).text }

test "an address is filled in for each recipient" {
  typed = "\{Title} \{Name}\n\{Flat}\n\{Street}\n\{Town}"
  expect parse(households).recipients.map(recipient => filled(typed, recipient)) == [
    Filled { text: "Ms Ann Lee\n12 High Street\nLeeds", uses_column: true },
    Filled { text: "Bob \"Sam\" Roe\nFlat 2, rear\n3 Mill Lane\nYork", uses_column: true },
    Filled { text: "Dr \{Town}\n9 Park Row", uses_column: true },
  ]
}

test "a field ignores case, and its name may have braces" {
  expect for_ann(`Dear {a}, {A}{b}`) == "Dear Ann, Ann1\n\n2"
  expect filled(`{fee {£}}!`, ann()) == Filled { text: "5!", uses_column: true }
}

test "a blank field takes away one space, and only one that's straight after it" {
  expect for_ann(`x {Empty}  y`) == "x  y" and for_ann(`x {Empty}, y`) == "x , y"
  expect for_ann(`{Empty} {Empty} {A} y`) == "Ann y" and for_ann(`{Empty}{A} y`) == "Ann y"
}

test "a blank line is left out only if it has a field" {
  expect for_ann("\{Empty}\nx\n\n \{Empty}  \u{a0}\n \ny\n\{Empty}") == "x\n\n \ny"
  expect for_ann("\{Empty},") == "," and for_ann("\{Empty}") == ""
}

test "any other pair of braces on a line stays as it's typed, and is noticed" {
  typed = each(`{Twon}`, `{}`, `{ A }`, `a {b c} d`, `{{x}`)
  expect filled(typed, ann()) == Filled { text: typed, lacks_column: true }
  expect filled(`{{A}}`, ann()) == Filled { text: `{Ann}`, uses_column: true, lacks_column: true }
}

test "a brace with no partner on its line is ordinary text" {
  typed = each("\{A", "A}", "} \{", "\{A\n}")
  expect filled(typed, ann()) == Filled { text: typed }
  expect filled(`{ {A}`, ann()) == Filled { text: `{ Ann`, uses_column: true }
}

test "text with no braces is never changed" (text: Text) {
  plain = text.replace("\{", "")
  expect filled(plain, ann()) == Filled { text: plain }
}

// The model never looks for a field. It knows where it put each one.
test "text that's built from known pieces has each field filled in, and each blank one closed up" (
  seed: u64,
) {
  var rng = random.new(seed)
  cells = List.filled_by(2, _ => copy pick(edit rng, ["", "", "x y", `{B}`, `{C}`, "}", "p\nq"]))
  recipient = parse("A,B,Id\n\"{cells[0]}\",\"{cells[1]}\",1").recipients[0]

  var typed_lines = List<Text>(), lines = List<Text>(), expected = Filled {}
  for _ in 0..=rng.below(4) {
    var typed = "", line = "", has_field = false, is_after_blank = false
    for _ in 0..rng.below(6) {
      piece = pick(edit rng, [`{a}`, `{B}`, " ", " ", "é,", `{C}`])
      cell = [`{a}`, `{B}`].find(piece).map(column => copy cells[column])
      typed.add(piece)
      if not (piece == " " and is_after_blank) { line.add(cell else copy piece) }
      (has_field, is_after_blank) = (has_field or cell is not none, cell == "")
      if piece == `{C}` { expected.lacks_column = true }
    }

    if has_field { expected.uses_column = true }
    if not (has_field and line.is_blank()) { lines.push(line) }
    typed_lines.push(typed)
  }

  expect filled(typed_lines.join("\n"), recipient) == Filled { ..expected, text: lines.join("\n") }
}
