// These tests run the real main on a simulated machine.
import sim
import tasks
import extra/tui
import server/scenarios {
  HostProcess, becomes_true, main_host, read_file, read_file_bytes, run_command, start_command,
  write_file,
}
import ./items { Item }
import ./keystrokes { down, escape, left, letter_fold, mailer_keys, pasting, right, up }
import ./pdf_reader { Page, duplex_of, pages_of, texts_of }
import ./samples { households }
import ./screens { mailing_dialog_text, sidebar_text }

fn screen(editor: HostProcess) -> Text {
  var pane = tui.Pane.new(screens.columns, screens.rows, 0)
  _ = pane.push(editor.terminal_output().bytes)
  pane.frame(0).text()
}

// Types the keys, and waits for the screen to show the text.
fn press(editor: HostProcess, keys: Str, expected: Str) {
  editor.type_text(keys)
  expect becomes_true(2s, () => screen(editor).contains(expected))
}

fn open_editor() -> HostProcess {
  editor = start_command("mailer", has_terminal: true)
  press(editor, "", "Flat, front")
  editor
}

// Types the keys, and waits until whatever they changed has been saved.
fn type_and_wait(editor: HostProcess, keys: Str) {
  editor.type_text(keys)
  _ = tasks.sleep(1s)
}

// Opens the editor on a new folder, with this text placed, selected and saved.
fn editor_with(text: Str) -> HostProcess {
  editor = open_editor()
  type_and_wait(editor, "t{text}\r")
  expect saved_items()[0].text == text
  editor
}

type Stop = quit | ctrl_c | term | hangup | interrupt | end_of_input

// Returns the exit code, or none if the program doesn't end in time. A key has to end it promptly.
fn stop(editor: HostProcess, how: Stop) -> Int? {
  match how {
    :quit => editor.type_text("q")
    :ctrl_c => editor.type_text("\x03")
    :term => editor.signal(:term)
    :hangup => editor.signal(:hup)
    :interrupt => editor.signal(:int)
    :end_of_input => editor.close_input()
  }

  editor.wait_for_exit(if how is :quit | :ctrl_c { 2s } else { 6s })
}

fn saved_fold_count() -> Int? {
  json.decode_saved<Design>(try read_file("mailer/design.json")).folds.size catch _ {
    panic("it's damaged")
  }
}

test "the design is saved on quitting, and is there the next time" with scenarios {
  scenarios.run(main, autostart: false, () => {
    first = open_editor()
    first.type_text("vtHello\r")
    expect stop(first, :quit) == 0

    second = open_editor()
    press(second, "\t", "Text \"Hello\"")
    expect screen(second).contains("1. left over, at 148.5 mm")
  })
}

test "it's saved after Ctrl-C or SIGTERM too" with scenarios {
  scenarios.run(main, autostart: false, () => {
    first = open_editor()
    first.type_text("v")
    expect stop(first, :ctrl_c) == 130 and saved_fold_count() == 1

    second = open_editor()
    press(second, "h", "Fold 2 is added")
    expect stop(second, :term) is not none and saved_fold_count() == 2
  })
}

test "a power cut loses no more than the last moment's work" with scenarios {
  scenarios.run(main, autostart: false, () => {
    editor = open_editor()
    type_and_wait(editor, "v")
    editor.type_text("h")
    _ = tasks.sleep(each(0ms, 250ms, 251ms, 260ms))
    scenarios.power_loss()
    expect saved_fold_count() is some(1 | 2)
  })
}

test "a second copy can't open the same leaflet" with scenarios {
  scenarios.run(main, autostart: false, () => {
    first = open_editor()
    second = start_command("mailer", has_terminal: true)
    press(second, "", "open in another window")
    expect second.wait_for_exit(2s) == 1
    press(first, "v", "Fold 1 is added")
  })
}

test "a file that isn't a valid design is left alone" with scenarios {
  scenarios.run(main, autostart: false, () => {
    item = `"kind":"text","side":"front","area":{"x":{"start":0,"end":10},"y":{"start":0,"end":10}}`
    damaged = each(
      "",
      "shopping list",
      `{"folds":[`,
      `{"name":"another program's file"}`,
      `{"folds":[{"axis":"x","at":9999,"flap":"first","way":"over"}]}`,
      `{"items":[{` + item + `,"view":{"stage":1}}]}`,
      `{"items":[{` + item.replace("10", "9223372036854775807") + `,"view":{}}]}`,
    )
    write_file("mailer/design.json", damaged)
    editor = start_command("mailer", has_terminal: true)
    press(editor, "vq", "isn't a valid design")
    expect editor.wait_for_exit(2s) == 1 and read_file("mailer/design.json") == damaged
  })
}

test "a design that can't be read is left alone" with scenarios {
  scenarios.run(main, autostart: false, () => {
    write_file("mailer/design.json", "\{}")
    main_host().edit_disk(disk => disk.denied = ["mailer/design.json"])
    editor = start_command("mailer", has_terminal: true)
    press(editor, "vq", "can't read the design")
    expect editor.wait_for_exit(2s) == 1

    main_host().edit_disk(disk => disk.denied = [])
    expect read_file("mailer/design.json") == "\{}"
  })
}

test "a file that's named as the folder is left alone" with scenarios {
  scenarios.run(main, autostart: false, () => {
    write_file("mailer", "shopping list")
    editor = start_command("mailer", has_terminal: true)
    press(editor, "vq", "can't make the folder")
    expect editor.wait_for_exit(2s) == 1 and read_file("mailer") == "shopping list"
  })
}

fn disk_changes() -> Int {
  var count = 0
  main_host().edit_disk(disk => count = disk.changes_tried)
  count
}

// Saves a design with one fold, and returns how many changes to the disk it takes to replace it.
fn save_first_fold(editor: HostProcess) -> Int {
  type_and_wait(editor, "v")
  before = disk_changes()
  type_and_wait(editor, "ld\r")
  steps = disk_changes() - before
  expect steps > 0
  steps
}

test "whichever step of a save fails, the file stays whole and the work is saved" with scenarios {
  scenarios.run(main, autostart: false, () => {
    editor = open_editor()
    step = each(0..save_first_fold(editor))
    main_host().edit_disk(disk => disk.failing_changes = [step])
    editor.type_text("h")

    // One step only copies the old file's permissions, and a save goes on without that.
    expect becomes_true(
      400ms,
      () => screen(editor).contains("Not saved") or saved_fold_count() == 2,
    )
    expect saved_fold_count() is some(1 | 2)
    _ = tasks.sleep(1s)
    expect not screen(editor).contains("Not saved")
    scenarios.power_loss()
    expect saved_fold_count() == 2
  })
}

test "an undo is saved, whichever step of the save before it failed" with scenarios {
  scenarios.run(main, autostart: false, () => {
    editor = open_editor()
    step = each(0..save_first_fold(editor))
    main_host().edit_disk(disk => disk.failing_changes = [step])
    editor.type_text("lx")
    _ = tasks.sleep(300ms)
    editor.type_text("u")
    expect stop(editor, :quit) == 0 and saved_fold_count() == 1

    // The file is the program's own, whether or not the save that failed had replaced it.
    expect kept_copy(1) is none
  })
}

test "on a full disk it says so, and tries again" with scenarios {
  scenarios.run(main, autostart: false, () => {
    editor = open_editor()
    main_host().edit_disk(disk => disk.free_bytes = 0)
    press(editor, "v", "Not saved")
    main_host().edit_disk(disk => disk.free_bytes = 1_000_000)
    press(editor, "", "Saved.")
    expect saved_fold_count() == 1
  })
}

test "a design that can't be saved is printed at the end" with scenarios {
  scenarios.run(main, autostart: false, () => {
    editor = open_editor()
    main_host().edit_disk(disk => disk.free_bytes = 0)
    editor.type_text("v")
    expect stop(editor, :quit) == 1 and editor.terminal_output().contains(`"at":1485`)
  })
}

test "it says so if there's no terminal" with scenarios {
  scenarios.run(main, autostart: false, () => {
    result = run_command("mailer")
    expect result.exit_code == 1 and result.stderr.contains("can't use the terminal")
  })
}

test "p saves the print, but asks first if anything is flagged" with scenarios {
  scenarios.run(main, autostart: false, () => {
    editor = open_editor()
    press(editor, "tHello\rp", "Print it at actual size, one-sided.")
    first = read_file("mailer/print.pdf") else panic("there's no print")
    expect first.starts_with("%PDF") and first.contains("(Hello)")

    press(editor, "tAgain\rp", "prints over another item")
    press(editor, "n", "Text \"Again\": ")
    expect read_file("mailer/print.pdf") == first

    press(editor, "py", "Saved print.pdf")
    expect read_file("mailer/print.pdf") is some(second) and second.contains("(Again)")
  })
}

test "soft hyphens that are pasted from a web page don't print" with scenarios {
  scenarios.run(main, autostart: false, () => {
    editor = open_editor()
    press(editor, "t" + pasting("Ortho\u{ad}don\u{ad}tics") + "\rp", "Saved print.pdf")
    expect read_file("mailer/print.pdf") is some(print) and print.contains("(Orthodontics)")
  })
}

test "it says so if the print can't be saved" with scenarios {
  scenarios.run(main, autostart: false, () => {
    editor = open_editor()
    main_host().edit_disk(disk => disk.free_bytes = 0)
    press(editor, "p", "The print isn't saved")
  })
}

test "half-typed text is kept when the terminal is closed" with scenarios {
  scenarios.run(main, autostart: false, () => {
    editor = open_editor()
    press(editor, "tA long paragraph", "A long paragraph")
    expect stop(editor, :hangup) is not none
    expect read_file("mailer/design.json") is some(saved) and saved.contains("A long paragraph")
  })
}

test "Alt-Backspace doesn't throw away what's being typed" with scenarios {
  scenarios.run(main, autostart: false, () => {
    editor = open_editor()
    press(editor, "tOpen on Saturdays too", "Open on Saturdays too")
    press(editor, "\x1b\x7f\r", "Text \"Open on Saturdays")
  })
}

// Every ASCII key but Enter, Esc, Ctrl-C and Ctrl-Z, and then those and Enter with Alt.
fn keys_for_typing() -> List<Text> {
  keys = List.filled_by(128, code => "{Char(u8(code))}")
  plain = keys.filter(key => not "\r\x1b\x03\x1a".contains(key))
  plain + plain.map(key => "\x1b{key}") + ["\x1b\r"]
}

test "no key but Enter or Esc ends the typing, with Alt or without" with scenarios {
  scenarios.run(main, autostart: false, () => {
    editor = open_editor()
    press(editor, "tKeep this\n", "Keep this")
    for key in keys_for_typing() {
      editor.type_text(key)
      _ = tasks.sleep(100ms)
      expect screen(editor).contains("Esc cancel")
    }

    press(editor, escape, "t text")
  })
}

test "Ctrl-C doesn't delete an item that's been cleared for retyping" with scenarios {
  scenarios.run(main, autostart: false, () => {
    editor = open_editor()
    editor.type_text("tOpening hours\r\r\x15")
    expect stop(editor, :ctrl_c) == 130
    expect read_file("mailer/design.json") is some(saved) and saved.contains("Opening hours")
  })
}

fn saved_design() -> Text {
  read_file("mailer/design.json") else panic("there's no design")
}

fn saved_items() -> List<Item> {
  json.decode_saved<Design>(saved_design()).items catch _ { panic("it's damaged") }
}

fn kept_copy(number: Int) -> Text? { read_file("mailer/design.other-{number}.json") }

test "a backup that's restored while the leaflet is open is kept, and so is any other file"
    with scenarios {
  scenarios.run(main, autostart: false, () => {
    editor = editor_with("Old offer")
    backup = saved_design().replace("Old offer", "Restored")
    write_file("mailer/design.json", backup)
    type_and_wait(editor, "j")
    expect kept_copy(1) == backup and screen(editor).contains("design.other-1.json")
    expect saved_items() is [offer] and offer.text == "Old offer" and offer.is_centered

    type_and_wait(editor, "j")
    expect kept_copy(2) is none and not saved_items()[0].is_centered

    write_file("mailer/design.json", "not json")
    editor.type_text("tHi")
    expect stop(editor, :ctrl_c) == 130
    expect kept_copy(1) == backup and kept_copy(2) == "not json"
    expect screen(editor).contains("design.other-2.json")
    expect saved_items().map(item => copy item.text) == ["Old offer", "Hi"]
  })
}

fn kept_copies() -> List<List<u8>> {
  var copies = List<List<u8>>()
  while read_file_bytes("mailer/design.other-{copies.size + 1}.json") is some(contents) {
    copies.push(contents)
  }

  copies
}

// What the user, another program or the disk does next.
type Event = edit_design | replace_file(Stranger) | delete_file | fail_call(Delay) | wait

type Delay = Int where 0 <= it <= 60

table Stranger | contents: [u8] {
  valid        | `{"folds":[]}`
  not_json     | "not json"
  not_text     | [0xff, 0, '\r', '\n']
  empty        | ""
}

// `put` is what another program last put in design.json, unless it has deleted that since.
data Watcher { put: List<u8>? = none, is_kept: Bool = false, copies: List<List<u8>> = [] }

fn Watcher.check(edit self) {
  // No copy changes. A new one is of what was put there, and that's only copied once.
  copies = kept_copies()
  if copies != @copies {
    expect @put is some(contents) and not @is_kept and copies == @copies + [contents]
    (@copies, @is_kept) = (copies, true)
  }

  if @put is some(contents) and read_file_bytes("mailer/design.json") != contents {
    expect @copies.has(contents)
  }
}

fn delete_design() {
  main_host().edit_disk(disk => _ = disk.files.swap_remove("mailer/design.json"))
}

test "whatever is put in design.json, and whenever the disk fails, it's never lost" (
  events: List<Event>,
) with scenarios {
  // A save takes no time here. For changes that come during one, see the test "a file that comes
  // during a save is kept too".
  sim.set_max_delay(0ms)
  scenarios.run(main, autostart: false, () => {
    editor = open_editor()
    var watcher = Watcher {}
    for event in events.first_items(20) {
      match event {
        :edit_design => editor.type_text("tHi\r")
        :replace_file(stranger) => {
          write_file("mailer/design.json", stranger.contents)
          (watcher.put, watcher.is_kept) = (copy stranger.contents, false)
        }
        :delete_file => {
          delete_design()
          watcher.put = none
        }
        :fail_call(delay) => main_host().edit_disk(disk => disk.failing_calls.push(delay))
        :wait => {}
      }

      _ = tasks.sleep(170ms)
      watcher.check()
    }

    main_host().edit_disk(disk => disk.failing_calls = [])
    editor.type_text("tBye")
    expect stop(editor, :ctrl_c) == 130
    watcher.check()
    expect saved_items().size == events.first_items(20).count(event => event is :edit_design) + 1
  })
}

test "a deleted file needs no copy, and with nothing to save, nothing is written" with scenarios {
  scenarios.run(main, autostart: false, () => {
    editor = editor_with("Old offer")
    delete_design()
    expect read_file("mailer/design.json") is none
    type_and_wait(editor, "j")
    expect saved_items()[0].is_centered

    write_file("mailer/design.json", "\{}")
    before = disk_changes()
    expect stop(editor, :quit) == 0 and disk_changes() == before
    expect saved_design() == "\{}" and kept_copy(1) is none
  })
}

test "the file that was read needs no copy, until it comes back after a save" with scenarios {
  scenarios.run(main, autostart: false, () => {
    write_file("mailer/design.json", "\{ }")
    editor = open_editor()
    type_and_wait(editor, "v")
    expect saved_fold_count() == 1 and kept_copy(1) is none

    write_file("mailer/design.json", "\{ }")
    press(editor, "h", "design.other-1.json")
    expect saved_fold_count() == 2 and kept_copy(1) == "\{ }"
  })
}

test "each copy takes the lowest free number, even if it's like an earlier one" with scenarios {
  scenarios.run(main, autostart: false, () => {
    write_file("mailer/design.other-1.json", "backup")
    write_file("mailer/design.other-3.json/notes", "in a folder")
    editor = editor_with("Old offer")
    for number in [2, 4] {
      write_file("mailer/design.json", "backup")
      press(editor, "j", "kept as design.other-{number}.json.")
      expect kept_copy(number) == "backup"
    }

    // The next key takes the name off the status line, so it's given again at the end.
    expect stop(editor, :quit) == 0
    expect screen(editor).contains("other-2.json") and screen(editor).contains("other-4.json")
  })
}

test "if the file can't be read or copied, it's left alone, and the save has failed"
    with scenarios {
  scenarios.run(main, autostart: false, () => {
    editor = editor_with("Old offer")
    write_file("mailer/design.json", "backup")
    denied = each("mailer/design.json", "mailer/design.other-1.json")
    main_host().edit_disk(disk => disk.denied = [denied])
    press(editor, "j", "Not saved")
    if each(false, true) {
      expect stop(editor, :quit) == 1 and editor.terminal_output().contains(`"Old offer"`)
      main_host().edit_disk(disk => disk.denied = [])
      expect saved_design() == "backup" and kept_copy(1) is none
    } else {
      main_host().edit_disk(disk => disk.denied = [])
      press(editor, "", "kept as design.other-1.json")
      expect saved_items()[0].is_centered and kept_copies() == [copy "backup".bytes]
    }
  })
}

test "a copy is named even if there's then no room for the design" with scenarios {
  scenarios.run(main, autostart: false, () => {
    editor = editor_with("Old offer")
    write_file("mailer/design.json", "backup")
    main_host().edit_disk(disk => disk.free_bytes = 20)
    press(editor, "j", "Not saved, but kept design.other-1.json")
    _ = tasks.sleep(1s)
    expect stop(editor, :quit) == 1 and screen(editor).contains("kept as design.other-1.json")
    expect saved_design() == "backup" and kept_copies() == [copy "backup".bytes]
  })
}

// Makes a first copy, and returns how many changes to the disk a save takes if it makes one.
fn save_first_copy(editor: HostProcess) -> Int {
  write_file("mailer/design.json", "first")
  before = disk_changes()
  press(editor, "j", "design.other-1.json")
  disk_changes() - before
}

test "whichever step fails, and fails again, there's one copy and it's named" with scenarios {
  scenarios.run(main, autostart: false, () => {
    editor = editor_with("Old offer")
    step = each(0..save_first_copy(editor))
    write_file("mailer/design.json", "second")
    main_host().edit_disk(disk => disk.failing_changes = [step, step, step])
    press(editor, "j", "kept as design.other-2.json.")
    scenarios.power_loss()
    expect kept_copies() == [copy "first".bytes, copy "second".bytes]
    expect not saved_items()[0].is_centered
  })
}

test "whenever the power fails, the other file is still there" with scenarios {
  scenarios.run(main, autostart: false, () => {
    editor = editor_with("Old offer")
    write_file("mailer/design.json", "backup")
    operation = each(1..=last_operation)
    _ = sim.pause_at_file_operation(
      operation,
      1m,
      () => type_and_wait(editor, "j"),
      _ => scenarios.power_loss(),
    )
    expect saved_design() == "backup" or kept_copy(1) == "backup"
  })
}

test "whenever SIGTERM comes, one copy is made and named, and the design is saved" with scenarios {
  scenarios.run(main, autostart: false, () => {
    editor = editor_with("Old offer")
    write_file("mailer/design.json", "backup")
    operation = each(1..=last_operation)
    (_, signaled) = sim.pause_at_file_operation(
      operation,
      1m,
      () => type_and_wait(editor, "j"),
      _ => editor.signal(:term),
    )
    if signaled is none { editor.signal(:term) }
    expect editor.wait_for_exit(6s) is not none and screen(editor).contains("design.other-1.json")
    expect kept_copies() == [copy "backup".bytes] and saved_items()[0].is_centered
  })
}

// A save that makes a copy has fewer file operations than this.
const last_operation = 80

test "a copy never replaces a file that takes its name at the last moment" with scenarios {
  scenarios.run(main, autostart: false, () => {
    editor = editor_with("Old offer")
    write_file("mailer/design.json", "backup")
    operation = each(1..=last_operation)
    (_, was_free) = sim.pause_at_file_operation(
      operation,
      1m,
      () => type_and_wait(editor, "j"),
      _ => {
        is_free = kept_copy(1) is none
        if is_free { write_file("mailer/design.other-1.json", "synced") }
        is_free
      },
    )

    if operation == last_operation { expect was_free is none }
    expected = if was_free == true { "synced backup" } else { "backup" }
    expect kept_copies() == expected.words().map(word => copy word.bytes)
    expect saved_items()[0].is_centered
  })
}

// Whether the program has written all of the centered design, and has only to put it in place.
fn is_about_to_replace() -> Bool {
  var is_written = false
  main_host().edit_disk(disk => is_written = disk.files.any((name, contents) => {
    name != "mailer/design.json" and contents.contains(`"is_centered": true`)
  }))

  is_written
}

test "a file that comes during a save is kept too, until the instant before it's replaced"
    with scenarios {
  scenarios.run(main, autostart: false, () => {
    editor = editor_with("Old offer")
    write_file("mailer/design.json", "first")
    (_, is_late) = sim.pause_at_file_operation(
      each(1..=last_operation),
      1m,
      () => type_and_wait(editor, "j"),
      _ => {
        write_file("mailer/design.json", "second")
        is_about_to_replace()
      },
    )

    if is_late is none { return }
    expect is_late == true or saved_design() == "second" or kept_copies().has("second".bytes)
  })
}

const list_path = "mailer/addresses.csv"

fn open_with_list(contents: [u8] = households) -> HostProcess {
  write_file(list_path, contents)
  open_editor()
}

fn saved_print() -> Text { read_file("mailer/print.pdf") else panic("there's no print") }

test "p prints the recipient who's showing, and the design keeps the fields" with scenarios {
  scenarios.run(main, autostart: false, () => {
    editor = open_with_list()
    press(editor, mailer_keys() + ">p", "Saved print.pdf")
    expect saved_print().contains(`(Bob "Sam" Roe)`) and not saved_print().contains("Ann")

    _ = tasks.sleep(1s)
    expect saved_design().contains(`{Title} {Name}`) and not saved_design().contains("Bob")
    before = disk_changes()
    press(editor, "><L", "The list has 3 recipients.")
    expect stop(editor, :quit) == 0 and disk_changes() == before
  })
}

test "L reads the list again, and goes back to the first recipient" with scenarios {
  scenarios.run(main, autostart: false, () => {
    editor = open_editor()
    press(editor, "t\{Name}\rL", "There's no list.")
    write_file(list_path, households)
    press(editor, "L<", "Recipient 3 of 3, row 5")

    write_file(list_path, "Name\n\nCy")
    press(editor, "<", "Recipient 2 of 3, row 4")
    press(editor, "L", "Recipient 1 of 1, row 3")

    main_host().edit_disk(disk => disk.denied = [list_path])
    press(editor, "L", "it can't be read")
    press(editor, "p", "Saved print.pdf")
    expect saved_print().contains(`({Name})`) and not screen(editor).contains("Recipient")
  })
}

fn saved_mailing() -> Text? { read_file("mailer/mailing.pdf") }

fn mailing_pages() -> List<Page> { pages_of(saved_mailing() else panic("there's no mailing")) }

// Esc by itself is only told from the start of another key after a pause.
fn press_escape(editor: HostProcess) { press(editor, escape, "? help") }

test "P saves two pages for each recipient, just as p would print them" with scenarios {
  scenarios.run(main, autostart: false, () => {
    contents = each(copy households, "\u{feff}" + households.replace("\n", "\r\n"))
    editor = open_with_list(contents)
    press(editor, mailer_keys() + ">P", "3 saved, 0 left out. Flip it on the short edge.")
    expect mailing_pages().size == 6 and read_file("mailer/print.pdf") is none
    expect screen(editor).contains("Recipient 1 of 3, row 2")

    press(editor, "oo {up}{left.repeat(30)}tDear \{name},\rP", "Dear Ann Lee,")
    _ = tasks.sleep(1s)
    pages = mailing_pages()
    expect pages[0].texts().has("Dear Ann Lee,") and pages.size == 6
    expect saved_design().contains(`Dear {name},`) and not saved_design().contains("Ann")

    for position, name in ["Ann", "Bob", `{Town}`] {
      press(editor, "p", "Saved print.pdf")
      expect pages_of(saved_print()) == pages[2 * position..2 * position + 2]
      expect pages.count(page => page.commands.contains(name)) == 2
        and saved_print().count(name) == 2
      press(editor, ">", "Recipient {(position + 1) % 3 + 1}")
    }

    expect mailing_pages() == pages and read_file(list_path) == contents
  })
}

test "a dialog gives the flagged rows, and what's saved is what was checked" with scenarios {
  scenarios.run(main, autostart: false, () => {
    editor = open_with_list()
    press(editor, mailer_keys(), "Address \"Ms Ann Lee")
    more = "\n,Łukasz Nowak,,1 Elm Road,Hull\n,Cy Day,,\"a\nb\nc\nd\ne\",Bath\n"
    write_file(list_path, households + more)
    press(editor, "P", "despite 2 flags")
    expect mailing_dialog_text(screen(editor)).contains(
      `! Address "{Title} {Name} {Fl…" has more text than fits. For row 7. `
        + `! Address "{Title} {Name} {Fl…" has a character that the print's font lacks. For row 6.`
    )
    press_escape(editor)
    expect saved_mailing() is none

    press(editor, "P", "s leave out the rows")
    press(editor, "s", "3 saved, 2 left out")
    expect mailing_pages().size == 6
      and not mailing_pages().any(page => page.commands.contains("Nowak"))

    press(editor, "P", "despite 2 flags")
    if each(false, true) {
      write_file(list_path, "Name\nSomebody else")
    } else {
      main_host().edit_disk(disk => _ = disk.files.swap_remove(list_path))
    }

    press(editor, "y", "5 saved, 0 left out")
    expect mailing_pages().size == 10 and mailing_pages()[7].texts().has("?ukasz Nowak")
    press(editor, "<", "85 × 40 mm")
  })
}

test "P flags a row that isn't showing" with scenarios {
  scenarios.run(main, autostart: false, () => {
    editor = open_with_list("Name\nAnn Lee\nChristopher Wood\n")
    press(editor, "t\{Name}\rjm{left}\rr{left.repeat(25)}\r", "37 × 20 mm")
    expect not screen(editor).contains("Flagged")
    press(editor, "P", "despite 1 flag?")
    expect mailing_dialog_text(screen(editor))
      .contains("is too near the edge for most printers. For row 3.")
    expect screen(editor).contains("Recipient 1 of 2, row 2")
    _ = tasks.sleep(1s)
    expect saved_items()[0].area.x.start == 0
  })
}

test "a flag that everyone has can't be left out" with scenarios {
  scenarios.run(main, autostart: false, () => {
    editor = open_with_list()
    press(editor, mailer_keys() + "\r\x7f\x7f\x7f\x7fwon}\rP", "despite 1 flag?")
    expect mailing_dialog_text(screen(editor))
      .contains("has a field that the list lacks. For everyone.")
    expect not screen(editor).contains("s leave")

    type_and_wait(editor, "sP\r ")
    expect saved_mailing() is none
    press(editor, "y", "3 saved, 0 left out")
  })
}

test "s leaves out a blank address, and saves nothing if nobody is left" with scenarios {
  scenarios.run(main, autostart: false, () => {
    editor = open_with_list("Name,Phone\nAnn Lee,555 0101\n,555 0102\n")
    press(editor, "a\{Name}\rP", `Address "{Name}" comes out blank. For row 3.`)
    press(editor, "s", "1 saved, 1 left out")
    earlier = mailing_pages()
    expect earlier.size == 1

    write_file(list_path, "Name,Phone\nŁukasz\n,555 0102\n")
    press(editor, "Ps", "That leaves nobody")
    expect mailing_pages() == earlier
  })
}

test "a field on a cover that folds down prints upside down for everybody" with scenarios {
  scenarios.run(main, autostart: false, () => {
    editor = open_with_list()
    press(editor, "hftFor \{Name}\rP", "3 saved")
    expect mailing_pages().size == 3
    for position, name in ["Ann Lee", `Bob "Sam" Roe`, `{Town}`] {
      press(editor, "", "For {name}")
      expect mailing_pages()[position].lines() is [line]
        and line.is_upside_down
        and line.text == "For {name}"
      editor.type_text(">")
    }
  })
}

test "a refused list leaves an earlier mailing alone, and the editor still works" with scenarios {
  scenarios.run(main, autostart: false, () => {
    (contents, reason) = each(
      (concat(["Name,name\na,b"]), "row 1 repeats"),
      (concat(["Name,Town\nAnn,Flat 2,Leeds"]), "row 2 has more cells"),
      (concat(["Name\nAnn\n\"Bob"]), "row 3 has broken quoting"),
      (concat(["Name"]), "no recipients"),
      (concat(["Name\nRen", [0xe9]]), "isn't UTF-8"),
      (concat(["Name\n", "Ann\n".repeat(5001)]), "over 5,000"),
    )
    write_file("mailer/mailing.pdf", "earlier")
    editor = open_with_list(contents)
    expect screen(editor).contains(reason)
    press(editor, "t\{Name}\rP", "There's no list.")
    expect saved_mailing() == "earlier" and read_file_bytes(list_path) == contents
  })
}

test "P saves nothing with no list, or if no item uses a column" with scenarios {
  scenarios.run(main, autostart: false, () => {
    editor = open_editor()
    press(editor, "t\{Name}\rp", "Saved print.pdf")
    expect saved_print().contains(`({Name})`)
    press(editor, "P", "There's no list.")

    write_file(list_path, households)
    press(editor, "u" + mailer_keys("Jo Smith\nHigh St") + "P", "No item uses a column")
    expect saved_mailing() is none
  })
}

// Saves a mailing for the households, and then leaves another list for the next one. Returns how
// many changes to the disk it takes to replace a mailing.
fn save_first_mailing(editor: HostProcess) -> Int {
  press(editor, "t\{Name}\rP", "3 saved")
  _ = tasks.sleep(1s)
  before = disk_changes()
  type_and_wait(editor, "P")
  steps = disk_changes() - before
  write_file(list_path, "Name\nCy Day")
  steps
}

test "whichever step fails, a mailing that isn't saved leaves the earlier one" with scenarios {
  scenarios.run(main, autostart: false, () => {
    editor = open_with_list()
    step = each(0..save_first_mailing(editor))
    earlier = saved_mailing()
    main_host().edit_disk(disk => disk.failing_changes = [step])
    press(editor, "P", "Recipient 1 of 1")
    _ = tasks.sleep(1s)
    if screen(editor).contains("The mailing isn't saved") {
      expect saved_mailing() == earlier
    } else {
      expect mailing_pages().size == 1 and saved_mailing()?.ends_with("%%EOF\n") == true
      if screen(editor).contains("1 saved") {
        scenarios.power_loss()
      } else {
        expect screen(editor).contains("The new mailing.pdf is in place, but the disk then failed.")
      }

      expect mailing_pages()[0].texts() == ["Cy Day"]
    }
  })
}

test "whenever the power fails, there's a whole mailing and the list is as it was" with scenarios {
  scenarios.run(main, autostart: false, () => {
    editor = open_with_list()
    _ = save_first_mailing(editor)
    earlier = saved_mailing()
    operation = each(1..=last_operation)
    (_, was_cut) = sim.pause_at_file_operation(
      operation,
      1m,
      () => type_and_wait(editor, "P"),
      _ => scenarios.power_loss(),
    )

    if operation == last_operation { expect was_cut is none }
    expect saved_mailing() == earlier or mailing_pages().size == 1
    expect saved_mailing()?.ends_with("%%EOF\n") == true and read_file(list_path) == "Name\nCy Day"
  })
}

const one_sided = "Saved print.pdf. Print it at actual size, one-sided."

const two_sided = "Saved print.pdf. Print it at actual size, two-sided, flipped on the short edge."

fn mailing_texts() -> List<Text> { texts_of(saved_mailing() else panic("there's no mailing")) }

test "a card that's folded in four prints just its back" with scenarios {
  scenarios.run(main, autostart: false, () => {
    editor = open_editor()
    press(editor, "hvfftHappy birthday\rotFrom us all\rp", one_sided)
    expect pages_of(saved_print()).map(page => page.commands.lines().map(line => copy line)) == [
      [
        "0.6 G 0.3 w",
        "420.94 572.60 m 420.94 595.28 l S",
        "420.94 0.00 m 420.94 22.68 l S",
        "819.21 297.64 m 841.89 297.64 l S",
        "0.00 297.64 m 22.68 297.64 l S",
        "0 G 0.8 w [4 3] 0 d",
        "BT /Regular 11 Tf 1 0 0 1 437.95 270.14 Tm (Happy birthday) Tj ET",
        "BT /Regular 11 Tf -1 0 0 -1 403.94 325.13 Tm (From us all) Tj ET",
      ],
    ]
  })
}

test "the back only has a page while there's text on it" with scenarios {
  scenarios.run(main, autostart: false, () => {
    editor = open_editor()
    press(editor, "tHello\rp", one_sided)
    first = saved_print()
    expect texts_of(first) == ["Hello"]

    press(editor, " tWorld\rp", two_sided)
    expect texts_of(saved_print()) == ["Hello", "World"]
    expect pages_of(saved_print())[0] == pages_of(first)[0]

    press(editor, "up", one_sided)
    expect saved_print() == first
  })
}

test "if both sides are blank, the front is kept with its crease marks" with scenarios {
  scenarios.run(main, autostart: false, () => {
    // A fold that's off center is in another place on the back.
    (keys, crease) = each(("vp", "420.94"), (right.repeat(5) + "vp", "561.26"))
    press(open_editor(), keys, one_sided)
    [front] = pages_of(saved_print()) else panic("there's one page")
    expect front.marks(:front).size == 2 and front.commands.count("\n{crease} ") == 2
  })
}

test "an empty address needs no page, but an empty coupon does" with scenarios {
  scenarios.run(main, autostart: false, () => {
    (key, status, texts) = each(("a", one_sided, "Hello"), ("c", two_sided, "Hello|"))
    press(open_editor(), "tHello\r {key}\rp", status)
    expect texts_of(saved_print()).join("|") == texts
  })
}

const no_notes = "Name,Note\nAnn Lee,\nBob Roe,\nCy Poe,\n"

const three_one_sided = "Saved mailing.pdf: 3 saved, 0 left out. Print it one-sided."

const for_each_name: List<Text> = ["For Ann Lee", "For Bob Roe", "For Cy Poe"]

test "a mailing with blank fronts has just each recipient's back" with scenarios {
  scenarios.run(main, autostart: false, () => {
    press(open_with_list(no_notes), "hftFor \{Name}\rP", three_one_sided)
    expect mailing_texts() == for_each_name
    expect mailing_pages().all(page => page.lines()[0].is_upside_down)
  })
}

test "a side is blank if its fields come out blank" with scenarios {
  scenarios.run(main, autostart: false, () => {
    editor = open_with_list(no_notes)
    press(editor, "tFor \{Name}\r t\{Note}\rp", one_sided)
    expect texts_of(saved_print()) == ["For Ann Lee"]
    press(editor, "P", three_one_sided)
    expect mailing_texts() == for_each_name
  })
}

test "a one-sided mailing still counts recipients, and not pages" with scenarios {
  scenarios.run(main, autostart: false, () => {
    editor = open_with_list(no_notes + "Łukasz Nowak,\n")
    press(editor, "tFor \{Name}\rP", "despite 1 flag?")
    expect mailing_dialog_text(screen(editor)).contains("For row 5.")
    press(editor, "s", "Saved mailing.pdf: 3 saved, 1 left out. Print it one-sided.")
    expect mailing_texts() == for_each_name
  })
}

test "if one recipient needs both sides, nobody's page prints behind another's" with scenarios {
  scenarios.run(main, autostart: false, () => {
    editor = open_with_list("Name,Note\nAnn Lee,\nBob Roe,Hi\nCy Poe,\n")
    press(editor, "tFor \{Name}\r t\{Note}\rP", "3 saved, 0 left out. Flip it on the short edge.")
    expect mailing_texts() == ["For Ann Lee", "", "For Bob Roe", "Hi", "For Cy Poe", ""]

    press(editor, "p", one_sided)
    expect texts_of(saved_print()) == ["For Ann Lee"]
  })
}

test "a recipient who's left out doesn't keep the others' blank pages in" with scenarios {
  scenarios.run(main, autostart: false, () => {
    editor = open_with_list(no_notes + "Łukasz Nowak,Hi\n")
    press(editor, "tFor \{Name}\r t\{Note}\rPy", "4 saved, 0 left out. Flip it on the short edge.")
    expect mailing_pages().size == 8
    press(editor, "Ps", "3 saved, 1 left out. Print it one-sided.")
    expect mailing_texts() == for_each_name
  })
}

test "recipients whose blank sides differ still get one page each" with scenarios {
  scenarios.run(main, autostart: false, () => {
    editor = open_with_list("Name,Front,Back\nAnn,a,\nBob,,b\nCy,,\n")
    press(editor, "t\{Front}\r t\{Back}\rP", three_one_sided)
    expect mailing_texts() == ["a", "b", ""]
  })
}

// Replaces whatever has this name in the folder with a symbolic link.
fn link(name: Str, target: Path) {
  io.remove("mailer/{name}")
  file_details.make_symlink(target, "mailer/{name}")
}

test "a print isn't saved over the design through a link" with scenarios {
  scenarios.run(main, autostart: false, () => {
    editor = editor_with("One")
    link("print.pdf", "design.json")
    press(editor, "p", "The print isn't saved: it's the same file as design.json")
    expect stop(editor, :quit) == 0
    press(open_editor(), "\t", "Text \"One\"")
  })
}

test "a mailing isn't saved over the design through a link" with scenarios {
  scenarios.run(main, autostart: false, () => {
    editor = open_with_list()
    type_and_wait(editor, "t\{Name}\r")
    link("mailing.pdf", "design.json")
    press(editor, "P", "The mailing isn't saved: it's the same file as design.json")
    expect saved_items()[0].text == `{Name}`
  })
}

test "a print isn't saved over a kept copy through a link" with scenarios {
  scenarios.run(main, autostart: false, () => {
    editor = editor_with("One")
    write_file("mailer/design.other-1.json", "backup")
    link("print.pdf", "design.other-1.json")
    press(editor, "p", "The print isn't saved: it's the same file as design.other-1.json")
    expect kept_copy(1) == "backup"
  })
}

test "an edit isn't saved over a kept copy that design.json is a link to" with scenarios {
  scenarios.run(main, autostart: false, () => {
    first = editor_with("One")
    expect stop(first, :quit) == 0
    before = saved_design()
    io.rename("mailer/design.json", "mailer/design.other-1.json")
    link("design.json", "design.other-1.json")

    second = open_editor()
    press(second, " tTwo\r", "Not saved: it's the same file as design.other-1.json")
    expect stop(second, :quit) == 1 and second.terminal_output().contains(`"text":"Two"`)
    expect kept_copy(1) == before and kept_copy(2) is none
  })
}

const leaflet_names: List<Text> = [
  "design.json",
  "design.other-1.json",
  "design.other-12.json",
  "print.pdf",
  "mailing.pdf",
  "addresses.csv",
]

// The ways for two names to be one file.
type Join = relative | absolute | out_and_back | by_another_link | to_a_third | hard

fn spelled(target: Str) -> Path { system.any_path(target) }

// Makes `name` the same file as `target`, which has a list in it unless it's to be missing.
fn join(name: Str, target: Str, how: Join, is_missing: Bool) {
  for each_name in [name, target] { io.remove("mailer/{each_name}") }
  if not is_missing {
    write_file("mailer/{if how is :to_a_third { "third" } else { target }}", households)
  }

  match how {
    :relative => link(name, spelled(target))
    :absolute => link(name, spelled("{io.real_path("mailer")}/{target}"))
    :out_and_back => link(name, spelled("../mailer/{target}"))
    :by_another_link => {
      io.make_folders("mailer/links")
      file_details.make_symlink(spelled("../{target}"), "mailer/links/between")
      link(name, "links/between")
    }
    :to_a_third => for each_name in [name, target] { link(each_name, "third") }
    :hard => file_details.make_hard_link("mailer/{target}", "mailer/{name}")
  }
}

fn folder_entries() -> List<(Text, io.Stat)> {
  io.list("mailer").map(entry => (copy entry.name, entry.stat))
}

test "however two of the leaflet's files are joined, saving one fails and names the other"
    with scenarios {
  set_time_limit(120s)
  scenarios.run(main, autostart: false, () => {
    (saved, key, failure) = each(
      ("design.json", "j", "Not saved"),
      ("print.pdf", "p", "The print isn't saved"),
      ("mailing.pdf", "P", "The mailing isn't saved"),
    )
    other = each(leaflet_names.filter(name => name != saved))
    (how, is_missing) = (each(Join.all), each(false, true))

    // A hard link needs a file, and P needs a list.
    if is_missing and (how is :hard or (key == "P" and other == "addresses.csv")) { return }

    editor = open_with_list()
    type_and_wait(editor, "t\{Name}\r")
    if each(false, true) {
      join(saved, other, how, is_missing)
    } else {
      join(other, saved, how, is_missing)
    }

    before = (folder_entries(), disk_changes())
    press(editor, key, "{failure}: it's the same file as {other}")
    expect (folder_entries(), disk_changes()) == before
  })
}

test "a link to any other file is still saved through, even if it has a leaflet's name"
    with scenarios {
  scenarios.run(main, autostart: false, () => {
    editor = editor_with("One")
    io.make_folders("mailer/out")
    write_file("backups/print.pdf", "backup")
    link("design.other-1.json", "../backups/print.pdf")
    link("mailing.pdf", "mailing.pdf")
    target = each("out/print.pdf", "out/design.json", "design.other-x.json")
    link("print.pdf", spelled(target))
    for text in ["One", "Two"] {
      press(editor, "\r\x15{text}\rp", "Saved print.pdf")
      _ = tasks.sleep(1s)
      expect read_file("mailer/{target}") is some(print) and texts_of(print) == [text]
      expect saved_items()[0].text == text
    }
  })
}

test "quitting saves the design on the screen if its file has been deleted or emptied"
    with scenarios {
  scenarios.run(main, autostart: false, () => {
    editor = editor_with("One")
    is_emptied = each(false, true)
    if is_emptied { write_file("mailer/design.json", "") } else { delete_design() }
    expect stop(editor, :quit) == 0
    expect kept_copies().size == (if is_emptied { 1 } else { 0 })
    if is_emptied {
      expect kept_copy(1) == "" and screen(editor).contains("kept as design.other-1.json")
    }

    press(open_editor(), "\t", "Text \"One\"")
  })
}

test "quitting with no edit leaves a valid design that something else put there" with scenarios {
  scenarios.run(main, autostart: false, () => {
    editor = editor_with("One")
    write_file("mailer/design.json", saved_design().replace("One", "Old"))
    before = disk_changes()
    expect stop(editor, :quit) == 0 and disk_changes() == before
    press(open_editor(), "\t", "Text \"Old\"")
  })
}

// What has become of design.json by the time the program stops.
type Fate = untouched | deleted | folder_deleted | cut_short | replaced(Stranger) | unusable

test "however it's stopped, and whatever became of design.json, a design is left" with scenarios {
  scenarios.run(main, autostart: false, () => {
    var editor = editor_with("One")
    own = saved_design()

    // The design may only have been read in this run, and never saved.
    if each(false, true) {
      expect stop(editor, :quit) == 0
      editor = open_editor()
    }

    fates: List<Fate> = [:untouched, :deleted, :folder_deleted, :cut_short, :unusable]
    fate = each(fates + Stranger.all.map(stranger => Fate.replaced(stranger)))
    match fate {
      :untouched => {}
      :deleted => delete_design()
      :folder_deleted => io.remove_tree("mailer")
      :cut_short => write_file("mailer/design.json", own[..own.size / 2])
      :replaced(stranger) => write_file("mailer/design.json", stranger.contents)
      :unusable => {
        delete_design()
        write_file("mailer/design.json/notes", "in a folder")
      }
    }

    (remains, before) = (read_file_bytes("mailer/design.json"), disk_changes())
    expect stop(editor, each(Stop.all)) is not none
    match fate {
      :untouched | :replaced(:valid) => expect disk_changes() == before
      :deleted | :folder_deleted => expect saved_design() == own and kept_copies().is_empty()
      :cut_short | :replaced(_) => {
        expect saved_design() == own and remains is some(contents) and kept_copies() == [contents]
        expect screen(editor).contains("kept as design.other-1.json")
      }
      :unusable => {
        expect editor.terminal_output().contains(`"text":"One"`)
        expect read_file("mailer/design.json/notes") == "in a folder"
      }
    }
  })
}

test "a new folder only gets a file if it's been edited, even if that's undone" with scenarios {
  scenarios.run(main, autostart: false, () => {
    editor = open_editor()
    is_edited = each(false, true)
    press(editor, if is_edited { "vu " } else { "u " }, "Flat, back")
    expect stop(editor, each(Stop.all)) is not none
    expect io.list_names("mailer").size == (if is_edited { 1 } else { 0 })
  })
}

test "a design that's a link to a kept copy can be read and quit without a failure" with scenarios {
  scenarios.run(main, autostart: false, () => {
    write_file("mailer/design.other-1.json", "\{}")
    link("design.json", "design.other-1.json")
    expect stop(open_editor(), :quit) == 0 and kept_copy(1) == "\{}"
  })
}

test "a valid design that comes while it's stopping is left, until the instant before the save"
    with scenarios {
  scenarios.run(main, autostart: false, () => {
    editor = editor_with("Old offer")
    type_and_wait(editor, "j")
    write_file("mailer/design.json", "")
    operation = each(1..=last_operation)
    (_, is_late) = sim.pause_at_file_operation(
      operation,
      1m,
      () => _ = stop(editor, :quit),
      _ => {
        is_written = is_about_to_replace()
        write_file("mailer/design.json", "\{}")
        is_written
      },
    )

    if operation == last_operation { expect is_late is none }
    if is_late == false { expect saved_design() == "\{}" }
  })
}

fn expect_unreadable_list(editor: HostProcess, why: Str) {
  press(editor, "L", "There's no list. addresses.csv is refused: it can't be read: {why}.")
  expect sidebar_text(screen(editor))
    .contains("addresses.csv is refused Why: it can't be read: {why}. Folds")
}

test "a list that's a folder is said to be one" with scenarios {
  scenarios.run(main, autostart: false, () => {
    io.make_folders(list_path)
    expect_unreadable_list(open_editor(), "it's a folder")
  })
}

test "whyever the list can't be read, all of the reason shows, without the path" with scenarios {
  scenarios.run(main, autostart: false, () => {
    editor = open_with_list()
    why = each("access is denied", "it's a link loop", "a system error")
    match why {
      "access is denied" => main_host().edit_disk(disk => disk.denied = [list_path])
      "it's a link loop" => link("addresses.csv", "addresses.csv")
      else => main_host().edit_disk(disk => disk.failing_calls = [0])
    }

    expect_unreadable_list(editor, why)
  })
}

test "a portrait sheet flips on its long edge, in a print and in a mailing" with scenarios {
  scenarios.run(main, autostart: false, () => {
    editor = open_with_list("Name\nAnn\nBob\n")
    press(editor, "n{down}\rtFor \{Name}\r tHello\r", "A4 portrait")
    press(
      editor,
      "p",
      "Saved print.pdf. Print it at actual size, two-sided, flipped on the long edge.",
    )
    press(editor, "P", "Saved mailing.pdf: 2 saved, 0 left out. Flip it on the long edge.")
    expect mailing_texts() == ["For Ann", "Hello", "For Bob", "Hello"]
    expect duplex_of(saved_print()) == "DuplexFlipLongEdge"
    expect saved_mailing() is some(pdf) and duplex_of(pdf) == "DuplexFlipLongEdge"
  })
}

test "a folder in place of the print or the mailing is left alone" with scenarios {
  scenarios.run(main, autostart: false, () => {
    io.make_folders("mailer/print.pdf")
    io.make_folders("mailer/mailing.pdf")
    editor = open_with_list("Name\nAnn\nBob\n")
    editor.type_text("t\{Name}\r")
    for (key, failure) in [("p", "The print isn't saved:"), ("P", "The mailing isn't saved:")] {
      press(editor, key, failure)
      status = screens.status_line(screen(editor))
      expect status.starts_with(failure) and status.ends_with("it's a folder")
    }

    expect stop(editor, :quit) == 0 and saved_items()[0].text == `{Name}`
    expect io.list_names("mailer/print.pdf") == [] and io.list_names("mailer/mailing.pdf") == []
  })
}

test "a word that's too long for its line prints broken, with no flag" with scenarios {
  scenarios.run(main, autostart: false, () => {
    press(open_editor(), "{letter_fold}fftwww.smiledental-leeds.co.uk/newpatients\rzp", one_sided)
    expect pages_of(saved_print()) is [page]
      and page.texts() == ["www.smiledental-leeds.co.u", "k/newpatients"]
  })
}

test "a letter on the strip that's trimmed off still prints" with scenarios {
  scenarios.run(main, autostart: false, () => {
    keys = "{letter_fold}{right.repeat(20)} till\rm{left}{left}\r"
    press(open_editor(), keys + "py", "Saved print.pdf")
    expect texts_of(saved_print()) == ["ill"]
  })
}

test "a character that the font lacks is a question mark, and everyone's flag hides a row's"
    with scenarios {
  scenarios.run(main, autostart: false, () => {
    editor = open_with_list("Name\nAnn\nŁukasz\n")
    press(editor, "tDear \{Name}, ☎ 555\r", "│Dear Ann, ? 555")
    expect screens.sidebar_lines(screen(editor)).any(line => line.trim() == "Dear Ann, ☎ 555")

    press(editor, "P", "despite 1 flag?")
    expect mailing_dialog_text(screen(editor))
      == "y save for everybody Esc go back PgDn scroll "
        + `! Text "Dear {Name}, ☎ 555" has a character that the print's font lacks. For everyone.`

    press(editor, "y", "2 saved")
    expect mailing_texts() == ["Dear Ann, ? 555", "Dear ?ukasz, ? 555"]
  })
}
