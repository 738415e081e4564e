import random
import ./samples { households }
import ./slivers { pick }

// Returns each recipient's row, and the cells of the named columns.
fn rows_of(contents: [u8]) -> List<(Int, List<Text>)> {
  list = parse(contents)
  list.recipients.map(recipient => {
    (recipient.row, list.names.map(name => copy (recipient.cell(name) else panic("no {name}"))))
  })
}

fn refusal_of(contents: [u8]) -> Text {
  _ = parse(contents) catch refusal { return refusal.reason() }
  panic("it wasn't refused")
}

test "a list is read with or without a byte-order mark, and with either line ending" {
  contents = each("", "\u{feff}") + households.replace("\n", each("\n", "\r\n"))
  expect parse(contents).names == ["Title", "Name", "Flat", "Street", "Town"]
  expect rows_of(contents) == [
    (2, ["Ms", "Ann Lee", "", "12 High Street", "Leeds"]),
    (4, ["", `Bob "Sam" Roe`, "Flat 2, rear", "3 Mill Lane", "York"]),
    (5, ["Dr", "\{Town}", "", "9 Park Row", ""]),
  ]
}

test "an empty line counts as a row, and a line break in a cell doesn't" {
  expect rows_of("\u{feff}\"Name\"\n\n\"Ann\r\nLee\"\n \u{a0}\nBob")
    == [(3, ["Ann\nLee"]), (5, ["Bob"])]
}

test "names and cells are trimmed, and cleaned as typed text is" {
  contents = " Cafe\u{301} ,\"Post\ncode\"\n\u{a0}Zoe\u{308}\tLee ,\"\n\u{feff} LS\u{ad}1\n\""
  expect parse(contents).names == ["Café", "Post code"]
  expect rows_of(contents) == [(2, ["Zoë Lee", "LS1"])]
}

test "a column is found whatever its case, and an unnamed one is ignored" {
  list = parse(",Straße, ,École\nx,a,y,b\nonly a note\n")
  [recipient] = list.recipients else panic("there's one recipient")
  expect list.names == ["Straße", "École"]
  expect recipient.cell("STRASSE") == "a" and recipient.cell("éCOLE") == "b"
  expect recipient.cell(each("", " ", "Ecole", " École")) is none
}

test "a refusal says why, with the row if there is one" {
  expect refusal_of("Name,name\na,b") == `row 1 repeats the name "name"`
  expect refusal_of("Name,Town\nAnn,Flat 2,Leeds") == "row 2 has more cells than row 1"
  expect refusal_of("Name\n\"A\nnn\"\n\nBob,") == "row 4 has more cells than row 1"
  expect refusal_of("\nName,Town\nAnn,Leeds") == "row 2 has more cells than row 1"
  expect refusal_of("Name\nAnn\n" + each("\"Bob", "\"Bob\nCy\n", "B\"ob", "\"Bob\" Roe"))
    == "row 3 has broken quoting"
  expect refusal_of("\"Name") == "row 1 has broken quoting"
  expect refusal_of("Name\nAnn\rBob") == "row 2 has a stray carriage return"
  expect refusal_of(each("", "\u{feff}", "Name", "Name\n\n \n", ",\na,b")) == "it has no recipients"
  expect refusal_of(concat(["Name\nRen", [0xe9]])) == "it isn't UTF-8"
}

test "there may be 5,000 recipients, not counting blank rows" {
  expect parse("Name\n" + "Ann\n\n".repeat(5000)).recipients.size == 5000
  expect refusal_of("Name\n" + "Ann\n".repeat(5001)) == "it has over 5,000 recipients"
}

test "whatever a spreadsheet saves is read back, row for row" (seed: u64) {
  var rng = random.new(seed)
  ending = pick(edit rng, ["\n", "\r\n"])
  var contents = "A,B,C{ending}first", expected: List<(Int, List<Text>)> = [(2, ["first", "", ""])]
  for row in 3..20 {
    cells =
      List.filled_by(rng.below(4), _ => pick(edit rng, ["", "a", "b, c", "\"", "d\n\ne", "é"]))
    contents.add(
      ending
        + cells
          .map(cell => {
            is_quoted =
              cell.contains(",") or cell.contains("\"") or cell.contains("\n") or rng.chance(0.2)
            if is_quoted { "\"{cell.replace("\"", "\"\"")}\"" } else { copy cell }
          })
          .join(",")
    )

    if cells.any(cell => not cell.is_empty()) {
      expected.push((row, List.filled_by(3, column => copy (cells.get(column) else ""))))
    }
  }

  expect rows_of(contents) == expected
}
