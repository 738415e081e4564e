// A Session runs the view with no terminal.
import ./addresses { Listing }
import ./design { Design }
import ./geometry { Rect, Span }
import ./items { Item }
import ./keystrokes {
  down, escape, flagged_mailer_keys, left, letter_fold, mailer_keys, page_down, pasting, right,
  shift_left, shift_right, up,
}
import ./samples { coupon_at, households, item_at }
import ./scene { View }
import ./screens { sidebar_lines }

fn render(edit session: ui.Session, edit app: App) -> tui.Frame {
  session.render((edit provider) => with ui.View = edit provider { show(edit app) })
}

// Returns the state and the screen after these keys are typed.
fn typing(keys: Str, listing: Listing = :missing) -> (App, Text) {
  var app = App(Design()), session = ui.Session.new((80, 24))
  app.use_list(listing)
  session.send_keys(keys)
  screen = render(edit session, edit app).text()
  (app, screen)
}

fn screen_after(keys: Str) -> Text { typing(keys).1 }

fn app_after(keys: Str) -> App { typing(keys).0 }

test "a new leaflet is one flat panel" {
  screen = screen_after("")
  expect screen.contains("Flat, front") and screen.contains("F1 297 mm")
  expect screen.contains("F1, with B1 behind it. 148.5 mm across, 105 mm down")
}

test "new lines snap to thirds, and fold inward" {
  folds = app_after(letter_fold).leaflet.design.folds
  expect folds.map(fold => (fold.at, fold.flap, fold.way))
    == [(1980, :last, :over), (990, :first, :over)]
}

test "the reader's stages can be stepped through" {
  expect screen_after(letter_fold + "ff").contains("Closed, front  The reader sees B1 ")
  expect screen_after(letter_fold + "ff ").contains("Closed, back  The reader sees B2 ")
  expect screen_after(letter_fold + "ffo").contains("Opened 1 of 2, front  The reader sees F1 B3 ")
  expect screen_after(letter_fold + "fff").contains("It's already closed.")
}

test "the back is drawn with its panels the other way round" {
  top_edge = screen_after(letter_fold + " ").lines().first_where(line => line.contains("┌")) else ""
  expect top_edge.words().filter(word => word.starts_with("B")) == ["B3", "B2", "B1"]
}

test "a line that's added in a folded view creases every layer" {
  app = app_after("vfv")
  expect app.leaflet.layout.panels.columns.size == 2
  expect app_after("vf" + right.repeat(7) + "v").leaflet.layout.panels.columns.size == 4
}

test "a line can't be added on a crease or at the edge" {
  expect screen_after("vv").contains("too near")
    and screen_after(up.repeat(20) + "h").contains("too near")
  expect app_after(down.repeat(20) + "h").leaflet.design.folds.is_empty()
}

fn folds_after(keys: Str) -> Text {
  var summaries = List<Text>()
  for position, fold in app_after(keys).leaflet.design.folds {
    summaries.push(report.fold_summary(position, fold))
  }

  summaries.join("; ")
}

test "a line moves by 10 mm, or by 1 mm with Shift, and stops at the edge" {
  expect folds_after("vl" + right + shift_right + up) == "1. left over, at 159.5 mm"
  expect folds_after("hl" + up.repeat(20)) == "1. top over, at 5 mm"
}

test "a line moves the way that the arrow points on the back too" {
  expect folds_after("v l" + right) == "1. left over, at 138.5 mm"
}

test "a crease that's folded moves the way that the arrow points" {
  expect folds_after(right.repeat(5) + "vfl" + right) == "1. right over, at 208 mm"
  expect folds_after(left.repeat(5) + "vfl" + right) == "1. left over, at 109 mm"
}

test "a fold has four directions" {
  directions = [1, 2, 3, 4].map(presses => folds_after("vl" + "d".repeat(presses)).cut(',').0 + "")
  expect directions == ["1. left under", "1. right over", "1. right under", "1. left over"]
}

test "the order of the folds decides which panel is the cover" {
  expect folds_after(letter_fold + "l-") == "1. left over, at 99 mm; 2. right over, at 198 mm"
  expect screen_after(letter_fold + "l-ff").contains("The reader sees B3 ")
  expect folds_after(letter_fold + "l-++") == folds_after(letter_fold)
}

test "lines can be spaced evenly" {
  expect folds_after("vh" + left.repeat(9) + "vls")
    == "1. left over, at 198 mm; 2. top over, at 105 mm; 3. right over, at 99 mm"
}

test "lines can be removed while the leaflet is closed" {
  expect folds_after(letter_fold + "l\tx") == "1. left over, at 99 mm"
  app = app_after(letter_fold + "fflxx")
  expect app.mode is :browsing and app.view.stage == 0
}

test "the sidebar follows the folds" {
  expect screen_after(letter_fold).contains("Trim 2 mm off F3")
  expect screen_after(letter_fold + "l\t" + shift_right).contains("To trim: none")
}

test "the report opens and closes" {
  expect screen_after(letter_fold + "i").contains("Opened 1 of 2, front: F1 B3")
  expect app_after("i\r").mode is :browsing
}

fn items_after(keys: Str) -> List<Item> { app_after(keys).leaflet.design.items }

test "text on a cover that folds down is upright there, and upside down on the flat sheet" {
  expect screen_after("hfthello\r").contains("hello")
  expect screen_after("hfthello\r").contains("prints upside down")
  flat_back = screen_after("hfthello\ro ")
  expect flat_back.contains("ollǝɥ")
  expect not screen_after("hfthello\ro").contains("ollǝɥ")
}

test "an address goes on the panel that shows, and starts out essential" {
  [address] = items_after(letter_fold + "ff aJo Smith\nHigh St\r") else panic("there's one item")
  expect address.side is :back and address.view == View { stage: 2, is_turned: true }
  expect Rect.at(990, 0, 990, 2100).contains(address.area) and address.is_essential
  expect address.text == "Jo Smith\nHigh St"
}

test "an address on the back of the coupon is flagged" {
  keys = down.repeat(8) + "c10% off\r a\r"
  expect screen_after(keys).contains("! Address is essential, but on")
  expect not screen_after(down.repeat(8) + "c10% off\r " + up.repeat(8) + "a\r").contains("Flagged")
}

test "an item grows to hold its text" {
  app = app_after("t" + "line\n".repeat(12) + "\r")
  expect app.leaflet.design.items[0].area.y.length() == 608 and app.leaflet.flags.is_empty()
}

test "text that's pasted on a narrower panel grows too" {
  app = app_after("t" + "Open on Saturdays. ".repeat(20) + "\rx" + letter_fold + "ffy")
  expect app.leaflet.design.items.size == 1 and app.leaflet.flags.is_empty()
}

test "text doesn't grow under a flap if there's room above it" {
  short_flap = "hl" + down.repeat(4) + "dd\rf"
  app = app_after(short_flap + up.repeat(3) + "t" + "line\n".repeat(10) + "\r")
  expect app.leaflet.design.items.size == 1 and app.leaflet.flags.is_empty()
}

test "text can be retyped, canceled or emptied" {
  expect items_after("tone\r\r two\r")[0].text == "one two"
  expect items_after("tone\r\r two" + escape)[0].text == "one"
  expect items_after("tone\r\r\x15\r").is_empty() and items_after("t\r").is_empty()
}

test "pasted text is tidied" {
  expect items_after("t" + pasting("\u{feff}cafe\u{301}\tau\rlait") + "\r")[0].text
    == "café au\nlait"
}

test "Tab goes to a view that shows the next item" {
  app = app_after(letter_fold + "tinside\rfftcover\r\t")
  expect app.selected == 0 and app.view == View {}
}

test "an item moves the way that the arrow points, on any face" {
  before = items_after("hfa\r")[0].area
  after = items_after("hfa\rm" + right + down + "\r")[0].area

  // This face is the back, and it hangs upside down, so only y runs against the sheet's.
  expect (after.x.start - before.x.start, after.y.start - before.y.start) == (100, -100)
}

test "moving an item on the flat sheet keeps it on its own leaf, and the same way up" {
  app = app_after("hfthello\ro \tm" + down.repeat(20))
  item = app.leaflet.design.items[0]
  expect item.area.y.end == 1050 and item.prints_upside_down(app.leaflet.layout)
}

test "resizing stops at 10 mm and at the edge" {
  area = items_after("a\rr" + left.repeat(20) + down.repeat(20))[0].area
  expect area.x.length() == 100 and area.y.end == 2100
}

test "marking text as essential flags it behind a coupon, and moving it clears the flag" {
  keys = down.repeat(8) + "c\r tCall us\r"
  expect app_after(keys).leaflet.flags.is_empty()
  expect app_after(keys + "e").leaflet.flags.map(flag => flag.problem) == [:behind_coupon]
  expect app_after(keys + "em" + up.repeat(5)).leaflet.flags.is_empty()
}

test "text can be larger and centered" {
  item = items_after("tHello\rzj")[0]
  expect item.lettering is :heading and item.is_centered
}

test "a pasted item is upright in the view where it's pasted" {
  app = app_after("h" + up + "thello\rxfy")
  [item] = app.leaflet.design.items else panic("there's one item")
  expect item.view == View { stage: 1 } and item.prints_upside_down(app.leaflet.layout)
  expect app.leaflet.flags.is_empty()
}

test "a pasted item crosses a crease only if it's too large for the panel" {
  wide = items_after("twide\rx" + letter_fold + "y")[0].area
  expect wide.x.length() == 2870
  small = items_after("a\rx" + letter_fold + "y")[0].area
  expect small.x == Span { start: 140, end: 990 }
}

test "the keys for an item say so if there isn't one" {
  expect screen_after(each("m", "r", "z", "j", "e", "x", "\r")).contains("Point at an item first")
}

test "nothing can be placed on a sliver that peeks out" {
  on_sliver = "tone\rx" + "vl" + left + "\rf" + right.repeat(20)
  expect items_after(on_sliver + "y").size == 1
  narrower = "tone\rx" + "vl" + left + shift_right.repeat(8) + "\rf" + right.repeat(20)
  expect screen_after(narrower + each("y", "t")).contains("Too little of this panel")
}

test "a whole move is undone at once, and can be redone" {
  keys = "a\rm" + right.repeat(3) + "\r"
  expect items_after(keys + "u") == items_after("a\r")
  expect items_after(keys + "uuUU") == items_after(keys)
  expect screen_after(keys + "uuu").contains("nothing to undo")
  expect screen_after(keys + "ueU").contains("nothing to redo")
}

// Each is a few keys that get somewhere, since keys that are wholly random rarely do.
const gestures: List<Text> = [
  "v",
  "h",
  "f",
  "f",
  "o",
  " ",
  "l",
  "d",
  "-",
  "+",
  "s",
  "x",
  "y",
  "m",
  "r",
  "z",
  "j",
  "e",
  "u",
  "U",
  "i",
  "?",
  "p",
  "n",
  "\t",
  "\r",
  "\r",
  "\rq",
  "tsome words\r",
  "aJo\nHigh St\r",
  "c\r",
  shift_right,
  up,
  down,
  left,
  right,
  up.repeat(5),
  down.repeat(5),
  left.repeat(5),
  right.repeat(5),
]

type Extent = Int where 1 <= it <= 120

test "whatever is typed, it draws, keeps text upright, and can undo it all" (
  choices: List<u8>,
  columns: Extent,
  rows: Extent,
) {
  var app = App(Design()), session = ui.Session.new((columns, rows / 3 + 1))
  for choice in choices.first_items(40) {
    session.send_keys(gestures[Int(choice) % gestures.size])
    _ = render(edit session, edit app)

    // Unless it's flagged as hidden, all of an item's text is the same way up in its own view.
    (items, layout) = (app.leaflet.design.items, app.leaflet.layout)
    for position, item in items {
      if app.leaflet.flags.any(flag => flag.item == position and flag.problem is :hidden) {
        continue
      }

      for patch in layout.scene(item.view).patches {
        if patch.side_up() == item.side and patch.area.overlaps(item.text_area()) {
          expect patch.is_upside_down() == item.prints_upside_down(layout)
        }
      }
    }
  }

  app.finish()
  for _ in 0..1000 { app.undo() }
  expect app.leaflet.design == Design()
}

test "the paper can be changed, and the folds stretch with it" {
  keys = letter_fold + "n" + down.repeat(4)
  expect screen_after(keys + "\r").contains("Letter landscape")
  expect folds_after(keys + "\r") == "1. right over, at 186.2 mm; 2. left over, at 93.1 mm"
  expect app_after(keys + escape).leaflet.design == app_after(letter_fold).leaflet.design
}

test "all of the help fits a small terminal" {
  expect screen_after("?").contains("Move the cursor") and screen_after("?").contains("Enter close")
}

test "the back of a coupon is shaded" {
  expect screen_after("c\r ").contains("░░░") and not screen_after("c\r").contains("░")
}

test "the sidebar has all of the selected text, where the picture has no room for it" {
  screen = screen_after(letter_fold + "tGentle care for all the family, even on Saturdays\r")
  expect screen.contains("Saturdays")
}

test "a long text in the sidebar doesn't crowd out its own flag" {
  keys = letter_fold + down.repeat(8) + "c\r t" + "Call us on 555 0100. ".repeat(40) + "\re"
  expect screen_after(keys).contains("back of a")
}

test "however long the selected text is, the sidebar says all that it does without it" (words: u8) {
  pasted = pasting("word ".repeat(1 + Int(words)))
  keys = letter_fold + down.repeat(8) + "c\r t" + pasted + "\re"
  unselected =
    sidebar_lines(screen_after(keys + right.repeat(30))).filter(line => not line.is_blank())
  expect unselected[0].starts_with("Folds") and not unselected.any(line => line.starts_with("Text"))
  expect sidebar_lines(screen_after(keys)).first_items(unselected.size) == unselected
}

// Each of these numbered items is essential, and behind the same coupon.
fn with_flags(count: Int) -> App {
  var design = Design()
  design.add_item(coupon_at(design.sheet.area()))
  for number in 0..count {
    area = Rect.at(number / 20 * 500, number % 20 * 100, 500, 100)
    design.add_item(Item { ..item_at(area, "Phone {number}", side: :back), is_essential: true })
  }

  App(design)
}

test "every flag can be read before printing, even if there are more than fit" {
  count = each(1, 21, 22, 60)
  var app = with_flags(count), session = ui.Session.new((80, 24)), seen = ""
  for keys in ["p", page_down, page_down, page_down] {
    session.send_keys(keys)
    seen.add(render(edit session, edit app).text())
    expect app.take_print_request() is none
  }

  for number in 0..count {
    expect seen.contains("! Text \"Phone {number}\" is essential, but on the back of a coupon.")
  }

  expect seen.contains("PgDn scroll")
  session.send_keys("y")
  _ = render(edit session, edit app)
  expect app.take_print_request() == app.leaflet and app.take_print_request() is none
}

test "a fold that can't be made holds up a print too, and only y lets it go" {
  keys = "hl" + up.repeat(20) + "\rp"
  expect screen_after(keys).contains("! Fold 1 is too near an edge or another crease, so it isn't")
  var refused = app_after(keys + each("", "p", "\r", "n", " ", escape))
  expect refused.take_print_request() is none

  var confirmed = app_after(keys + "y")
  expect confirmed.take_print_request() is not none
}

fn warnings_after(keys: Str) -> List<Text> { report.warnings(app_after(keys).leaflet.value) }

const split = "Tearing off the coupons splits the leaflet."

test "a coupon across the middle is flagged, and holds up a print, until it's narrower" {
  expect warnings_after("c10% off\r") == []

  across = "c10% off\rm" + up.repeat(5) + "\r"
  expect items_after(across)[0].area == Rect.at(0, 1000, 2970, 600)
  expect warnings_after(across) == [split]
  expect screen_after(across).contains("! Tearing off the coupons")
  expect screen_after(across + each("i", "p")).contains("! {split}")

  var asking = app_after(across + "p"), confirmed = app_after(across + "py")
  expect asking.take_print_request() is none and confirmed.take_print_request() is not none

  var app = App(Design()), session = ui.Session.new((80, 24))
  for keys in [across + "p", escape, "r" + left + "\r"] {
    session.send_keys(keys)
    _ = render(edit session, edit app)
  }

  expect app.leaflet.design.items[0].area.x.length() == 2870
  expect report.warnings(app.leaflet.value) == []
}

test "a line that's less than 4 mm from the edge is flagged, and holds up a print" {
  at_edge = "tCall 555 0100\rm" + left
  warning = "Text \"Call 555 0100\" is too near the edge for most printers."
  expect warnings_after(at_edge) == [warning]
  expect warnings_after(at_edge + shift_right.repeat(2)) == [warning]
  expect warnings_after(at_edge + shift_right.repeat(3)) == []

  centered = at_edge + shift_right.repeat(3) + left + "\rj"
  expect items_after(centered)[0].area.x.start == 0 and warnings_after(centered) == []

  expect screen_after(at_edge).contains("near the edge for most")
  expect screen_after(at_edge + "\r" + each("i", "p")).contains("! {warning}")
  var asking = app_after(at_edge + "\rp"), confirmed = app_after(at_edge + "\rpy")
  expect asking.take_print_request() is none and confirmed.take_print_request() is not none
}

test "blank lines among an item's text, and an empty address area, count as printed over" {
  expect warnings_after("tOne\n\nThree\rt\nTwo\r") == [`Text "Two" prints over another item.`]
  expect warnings_after("a\rtHello\r") == []
  expect warnings_after("a\rtHello\rj") == [`Text "Hello" prints over another item.`]
}

test "the README's first mailer ends with no flags" {
  address = "Jo Smith\nHigh St"
  flagged = app_after(flagged_mailer_keys(address))
  expect flagged.leaflet.flags.map(flag => flag.problem) == [:behind_coupon]
  expect warnings_after(mailer_keys(address)) == []
}

fn with_households(keys: Str) -> (App, Text) { typing(keys, Listing.of(households)) }

test "one recipient shows at a time, and the steps wrap round" {
  (keys, name, address) = each(
    ("", "Recipient 1 of 3, row 2", "Ms Ann Lee\n12 High Street\nLeeds"),
    (">", "Recipient 2 of 3, row 4", "Bob \"Sam\" Roe\nFlat 2, rear\n3 Mill Lane\nYork"),
    (">>", "Recipient 3 of 3, row 5", "Dr \{Town}\n9 Park Row"),
    (">>>", "Recipient 1 of 3, row 2", "Ms Ann Lee\n12 High Street\nLeeds"),
    ("<", "Recipient 3 of 3, row 5", "Dr \{Town}\n9 Park Row"),
  )
  (app, screen) = with_households(mailer_keys() + keys)
  expect screen.contains(name) and app.leaflet.items[1].text == address
  expect report.warnings(app.leaflet.value) == []

  // It's in the picture, the sidebar and the status line.
  expect screen.count(address[..5]) == 3 and not screen.contains(`{Name}`)
}

test "stepping isn't an edit, and an undo keeps the recipient" {
  keys = "t\{Name}\rj"
  expect with_households(keys + ">u").0.leaflet.design == app_after(keys + "u").leaflet.design
  expect with_households(keys + "u>U").0.leaflet.design == app_after(keys).leaflet.design
  expect with_households(keys + ">uz").0.leaflet.items[0].text == `Bob "Sam" Roe`
}

test "the report is for the recipient who's showing" {
  screen = with_households("t\{Town}\r>i").1
  expect screen.contains("│ Recipient 2 of 3, row 4")
  expect screen.contains(`  Text "York"`)
}

test "typing shows the columns, and retyping shows the fields" {
  expect with_households("t").1.contains(`Fields: {Title} {Name} {Flat} {Street} {Town}`)
  expect not screen_after("t").contains("Fields")
  expect with_households("tDear \{name},\r>\r").0.draft == `Dear {name},`
}

test "an item grows for its text as typed, and never for a recipient" {
  tall = Listing.of("Name\n\"{"a\n".repeat(30)}\"")
  keys = "t" + "\{Name}\n".repeat(8) + "\r" + each("", "z", "xy", "\r\r")
  expect typing(keys, tall).0.leaflet.items[0].area == items_after(keys)[0].area
}

test "the sidebar says why a list is refused, and braces are then ordinary text" {
  (app, screen) = typing("t\{Name}\r", Listing.of("Name,Town\nAnn,Flat 2,Leeds"))
  expect screen.contains("addresses.csv is refused") and screen.contains("row 2 has more cells")
  expect app.leaflet.items[0].text == `{Name}` and app.leaflet.flags.is_empty()
  expect screen_after(each("<", ">")).contains("There's no list.")
}

test "the longest name of a recipient fits" {
  screen = typing("<", Listing.of("Name\n" + "Ann\n\n".repeat(5000))).1
  expect screen.contains("Recipient 5000 of 5000, row 10000")
}

test "however many columns there are, what's being typed can be seen" {
  names = List.filled_by(300, number => "Column {number}").join(",")
  (paging, name) = each(("", `{Column 0}`), (page_down.repeat(20), "299}"))
  screen = typing("tfirst\nsecond\nthird" + paging, Listing.of("{names}\nAnn")).1
  expect ["first", "second", "third", name].all(text => screen.contains(text))
}

test "every flag and row of a mailing can be read, even if there are more than fit" {
  var app = app_after("t\{Name}\ra\{Town}\{Twon}\r"), session = ui.Session.new((80, 24)), seen = ""
  app.use_list(Listing.of("Name,Town\nAnn\n" + "Łukasz\n".repeat(600)))
  app.ask_to_mail()
  first = render(edit session, edit app).text()
  expect first.contains("despite 2 flags?") and first.contains("has a field that the list lacks.")
  expect first.contains("s leave out the rows") and first.contains("PgDn scroll")

  for keys in ["", page_down, page_down, page_down] {
    session.send_keys(keys)
    seen.add(render(edit session, edit app).text())
    expect app.take_mailing_request() is none
  }

  expect seen.contains(" 602.")
  for row in 3..602 { expect seen.contains(" {row},") }
}

fn frame_after(keys: Str, size: (Int, Int) = (80, 24)) -> tui.Frame {
  var app = App(Design()), session = ui.Session.new(size)
  session.send_keys(keys)
  render(edit session, edit app)
}

// Returns the words that the picture has in these columns, which it draws on a text's gray.
fn words_drawn(frame: tui.Frame, columns: Span = Span { start: 0, end: 1000 }) -> Text {
  var drawn = ""
  for runs in frame.runs() {
    var column = 0
    for run in runs {
      for char in run.text.chars {
        is_wanted = run.style.background == :numbered(254) and columns.has(column)
        drawn.push_char(if is_wanted { char } else { ' ' })
        column += 1
      }
    }
  }

  drawn.words().list().join(" ")
}

test "a heading that crosses a new crease is split where it prints" {
  keys = " tWelcome to Smile Dental, now open\rzzvf"
  expect words_drawn(frame_after(keys, (160, 48))) == "Welcome to Smile Dental, no"
  expect words_drawn(frame_after(keys + " ", (160, 48))) == "w open"

  flat = frame_after(keys + " o ", (160, 48))
  crease = flat.text().lines()[10].char_list().find('┆') else panic("there's no crease")
  expect flat.text().contains("Flat, back")
  expect words_drawn(flat, Span { start: 0, end: crease }) == "Welcome to Smile Dental, no"
  expect words_drawn(flat, Span { start: crease + 1, end: 160 }) == "w open"
}

const opening_hours = " tOpening hours are Monday to Friday, 9 to 5\rvf"

test "small text doesn't reach a cover that prints blank" {
  expect words_drawn(frame_after(opening_hours + " ")) == ""
  expect words_drawn(frame_after(opening_hours)) == "Opening hours are Monday to Friday, 9 to 5"
}

test "each line is on the side of a crease where its middle is" {
  keys = " tOne\nTwo\nThree\rhf"
  expect words_drawn(frame_after(keys)) == "Three"
  expect words_drawn(frame_after(keys + " ")) == "oʍ⊥ ǝuO"

  flat = frame_after(keys + "o").text().lines()
  crease = flat.find_where(line => line.contains("B2 297 mm ┄┄")) else panic("the box hides it")
  expect flat[crease - 1].starts_with("│Two ") and flat[crease + 1].starts_with("│Three ")
}

test "a line that doesn't fit isn't drawn, since it doesn't print" {
  keys = "tOne\nTwo\nThree\rr" + up + "\r"
  expect words_drawn(frame_after(keys, (160, 96))) == "One"
}

test "an item's box doesn't hide the words of another" {
  expect words_drawn(frame_after("tOne\rtTwo\rj")) == "One Two"
}

test "an empty address is labeled, the same way up as its text would be" {
  closed = screen_after("hfa\r")
  expect closed.contains("The reader sees B1 ") and closed.contains("(address)")

  // B1 is above B2 on the flat sheet.
  flat = screen_after("hfa\ro ")
  (on_b1, some(_)) = flat.cut_text("B2 297 mm") else panic("there's no B2")
  expect on_b1.contains("(ssǝɹppɐ)") and not flat.contains("(address)")
}

test "an empty coupon is labeled inside a dashed border" {
  lines = screen_after("c\r").lines()
  row = lines.find_where(line => line.starts_with("│╎(coupon) ")) else panic("there's no label")
  expect lines[row - 1].starts_with("│┌╌╌") and lines[row].contains(" ╎│")
  expect lines[row + 2].starts_with("│└╌╌") and lines[row + 2].contains("╌╌┘│")
}

// Returns the text of each run of cells that has this background, in the row that has the label.
fn label_row_in(keys: Str, label: Str, background: tui.Color) -> List<Text> {
  frame = frame_after(keys)
  row = frame.text().lines().find_where(line => line.contains(label)) else panic("there's no label")
  frame.runs()[row].filter(run => run.style.background == background).map(run => copy run.text)
}

test "a box with no border is only tinted as far as its label's end, but a coupon is all tinted" {
  expect label_row_in("a\r", "(address)", :numbered(153)) == ["(address)"]
  expect label_row_in("a\rj", "(address)", :numbered(153)) == ["  (address)"]
  expect label_row_in("a\r", "(address)", :usual)[0] == "    "
  expect label_row_in("c\r", "(coupon)", :numbered(222)) == ["╎{"(coupon)".pad_end(43)}╎"]
}

test "a letter on the strip that's trimmed off isn't drawn, even on the flat sheet" {
  keys = "{letter_fold}{right.repeat(20)} till\rm{left}{left}\r"
  frame = frame_after(keys, (160, 48))

  // B3 is at the left of the back.
  crease = frame.text().lines()[10].char_list().find('┆') else panic("there's no crease")
  expect words_drawn(frame) == "ll" and words_drawn(frame, Span { start: 0, end: crease }) == "ll"
  expect warnings_after(keys) == [
    `Text "ill" runs into the strip that's trimmed off.`,
    `Text "ill" is too near the edge for most printers.`,
  ]
}

// Returns the views under which the report lists an item.
fn views_listed(keys: Str) -> Text {
  var views = List<Text>(), view = ""
  for line in report.walk_through(app_after(keys).leaflet.value) {
    if line.starts_with("  ") { views.push(view) } else { view = line.cut(':').0 }
  }

  views.join("; ")
}

test "the report doesn't list text on a panel that only its box reaches" {
  expect views_listed(opening_hours) == "Closed, back; Flat, back"
}

test "the report doesn't list a word that a flap covers" {
  expect views_listed("{left}{left}v{right.repeat(6)}tSurprise!\rf") == "Flat, front"
}

test "the report lists a word on a strip that a flap leaves bare" {
  expect views_listed("{right}vl{shift_left}\r{left}tSALE\r") == "Closed, front; Flat, front"
}
