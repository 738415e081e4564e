import ./samples { item_at }

fn lines_of(item: Item) -> List<Text> { typeset(item).lines.map(line => copy line.text) }

test "text breaks at spaces and keeps its own line breaks" {
  item = item_at(Rect.at(0, 0, 320, 400), "Gentle care for all the family\n\nCall us")
  expect lines_of(item) == ["Gentle care for", "all the family", "", "Call us"]
  expect typeset(item).is_complete
}

test "a word that's longer than a line is split" {
  expect lines_of(item_at(Rect.at(0, 0, 130, 400), "a 0123456789")) == ["a", "01234", "56789"]
}

test "lines that don't fit are left out, and the height that they need is known" {
  item = item_at(Rect.at(0, 0, 500, 120), "one\ntwo\nthree")
  expect lines_of(item) == ["one", "two"] and not typeset(item).is_complete
  expect typeset(item_at(Rect.at(0, 0, 500, typeset(item).full_height), item.text)).is_complete
}

test "an item that's narrower than a letter prints nothing" {
  item = item_at(Rect.at(0, 0, 30, 400), "W")
  expect lines_of(item) == [] and not typeset(item).is_complete
  expect typeset(item_at(Rect.at(0, 0, 1, 1), "")).is_complete
}

test "centered text has equal margins" {
  box = typeset(Item { ..item_at(Rect.at(0, 0, 500, 100), "00"), is_centered: true }).lines[0].box
  expect box.x.start == 228 and box.x.end == 272
}

test "no word is lost or changed" (text: Text, width: u8, lettering: Lettering) {
  unbroken = wrapped(text, lettering, Int(width) * 4).join("")
  expect unbroken.words().list().join("") == text.words().list().join("")
}

test "a byte-order mark is set like any other character" {
  expect wrapped("\u{feff}", :body, 0) == ["\u{feff}"]
}
