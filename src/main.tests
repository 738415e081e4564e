// These tests run the real main on a simulated machine. Each part of main has its own file of them,
// and the helpers that several of those use are here.
import tasks
import extra/tui
import server/scenarios {
  HostProcess, becomes_true, main_host, read_file, read_file_bytes, run_command, start_command,
  write_file,
}
import ./items { Item }
import ./keystrokes { escape, pasting }
import ./pdf_reader { Page, pages_of, texts_of }
import ./samples { households }
import ./screens

// Driving the editor.

fn screen(editor: HostProcess) -> Text {
  var pane = tui.Pane.new(screens.columns, screens.rows, 0)
  _ = pane.push(editor.terminal_output().bytes)
  pane.frame(0).text()
}

// Types the keys, and waits for the screen to show the text.
fn press(editor: HostProcess, keys: Str, expected: Str) {
  editor.type_text(keys)
  expect becomes_true(2s, () => screen(editor).contains(expected))
}

// Types the keys, and waits until whatever they changed has been saved.
fn type_and_wait(editor: HostProcess, keys: Str) {
  editor.type_text(keys)
  _ = tasks.sleep(1s)
}

fn open_editor() -> HostProcess {
  editor = start_command("mailer", has_terminal: true)
  press(editor, "", "Flat, front")
  editor
}

// Opens the editor on a new folder, with this text placed, selected and saved.
fn editor_with(text: Str) -> HostProcess {
  editor = open_editor()
  type_and_wait(editor, "t{text}\r")
  expect saved_items()[0].text == text
  editor
}

const list_path = "mailer/addresses.csv"

fn open_with_list(contents: [u8] = households) -> HostProcess {
  write_file(list_path, contents)
  open_editor()
}

type Stop = quit | ctrl_c | term | hangup | interrupt | end_of_input

// Returns the exit code, or none if the program doesn't end in time. A key has to end it promptly.
fn stop(editor: HostProcess, how: Stop) -> Int? {
  match how {
    :quit => editor.type_text("q")
    :ctrl_c => editor.type_text("\x03")
    :term => editor.signal(:term)
    :hangup => editor.signal(:hup)
    :interrupt => editor.signal(:int)
    :end_of_input => editor.close_input()
  }

  editor.wait_for_exit(if how is :quit | :ctrl_c { 2s } else { 6s })
}

// Its files.

fn saved_design() -> Text {
  read_file("mailer/design.json") else panic("there's no design")
}

fn saved_items() -> List<Item> {
  json.decode_saved<Design>(saved_design()).items catch _ { panic("it's damaged") }
}

fn saved_fold_count() -> Int? {
  json.decode_saved<Design>(try read_file("mailer/design.json")).folds.size catch _ {
    panic("it's damaged")
  }
}

fn kept_copy(number: Int) -> Text? { read_file("mailer/design.other-{number}.json") }

fn kept_copies() -> List<List<u8>> {
  var copies = List<List<u8>>()
  while read_file_bytes("mailer/design.other-{copies.size + 1}.json") is some(contents) {
    copies.push(contents)
  }

  copies
}

fn saved_print() -> Text { read_file("mailer/print.pdf") else panic("there's no print") }

fn saved_mailing() -> Text? { read_file("mailer/mailing.pdf") }

fn mailing_pages() -> List<Page> { pages_of(saved_mailing() else panic("there's no mailing")) }

fn mailing_texts() -> List<Text> { texts_of(saved_mailing() else panic("there's no mailing")) }

table Stranger | contents: [u8] {
  valid        | `{"folds":[]}`
  not_json     | "not json"
  not_text     | [0xff, 0, '\r', '\n']
  empty        | ""
}

fn delete_design() {
  main_host().edit_disk(disk => _ = disk.files.swap_remove("mailer/design.json"))
}

// Replaces whatever has this name in the folder with a symbolic link.
fn link(name: Str, target: Path) {
  io.remove("mailer/{name}")
  file_details.make_symlink(target, "mailer/{name}")
}

// Whether the program has written all of the centered design, and has only to put it in place.
fn is_about_to_replace() -> Bool {
  var is_written = false
  main_host().edit_disk(disk => is_written = disk.files.any((name, contents) => {
    name != "mailer/design.json" and contents.contains(`"is_centered": true`)
  }))

  is_written
}

// Its disk.

fn disk_changes() -> Int {
  var count = 0
  main_host().edit_disk(disk => count = disk.changes_tried)
  count
}

// A save that makes a copy has fewer file operations than this.
const last_operation = 80

// The terminal.

test "it says so if there's no terminal" with scenarios {
  scenarios.run(main, autostart: false, () => {
    result = run_command("mailer")
    expect result.exit_code == 1 and result.stderr.contains("can't use the terminal")
  })
}

test "Alt-Backspace doesn't throw away what's being typed" with scenarios {
  scenarios.run(main, autostart: false, () => {
    editor = open_editor()
    press(editor, "tOpen on Saturdays too", "Open on Saturdays too")
    press(editor, "\x1b\x7f\r", "Text \"Open on Saturdays")
  })
}

// Every ASCII key but Enter, Esc, Ctrl-C and Ctrl-Z, and then those and Enter with Alt.
fn keys_for_typing() -> List<Text> {
  keys = List.filled_by(128, code => "{Char(u8(code))}")
  plain = keys.filter(key => not "\r\x1b\x03\x1a".contains(key))
  plain + plain.map(key => "\x1b{key}") + ["\x1b\r"]
}

test "no key but Enter or Esc ends the typing, with Alt or without" with scenarios {
  scenarios.run(main, autostart: false, () => {
    editor = open_editor()
    press(editor, "tKeep this\n", "Keep this")
    for key in keys_for_typing() {
      editor.type_text(key)
      _ = tasks.sleep(100ms)
      expect screen(editor).contains("Esc cancel")
    }

    press(editor, escape, "t text")
  })
}

test "soft hyphens that are pasted from a web page don't print" with scenarios {
  scenarios.run(main, autostart: false, () => {
    editor = open_editor()
    press(editor, "t" + pasting("Ortho\u{ad}don\u{ad}tics") + "\rp", "Saved print.pdf")
    expect read_file("mailer/print.pdf") is some(print) and print.contains("(Orthodontics)")
  })
}
