// leaflet FOLDER
//
// Lays out a folded leaflet on the terminal, and keeps it in FOLDER.
part main_links

import cli
import file_changes { Snapshot, snapshot }
import file_details
import io
import json
import screen_io { ScreenIo }
import system
import terminal
import extra/term_ui as ui
import ./addresses { Listing }
import ./app { App }
import ./design { Design }
import ./mailing { Mailing }
import ./printing
import ./report
import ./view

// Lays out a folded leaflet. The design is saved in FOLDER as it changes. Press ? for the keys.
data Options { folder: cli.File }

Options is cli.Cli { folder as "FOLDER" }

// How long the program has to finish after a signal such as SIGTERM.
const time_to_stop = 5s

const save_delay = 250ms

// A print is only made by `save_print`, and only the dialog that lists the flags can confirm one.
claim never uses printing.pdf except [save_print]
claim never uses App.confirm_print except [view.print_dialog]

// The same goes for a mailing.
claim never uses printing.pdf_of_sheets except [save_print, Mailing.pdf]
claim never uses Mailing.pdf except [save_mailing]
claim never uses App.confirm_mailing except [view.mailing_dialog]

// Nothing is saved until the folder is locked, and its design has been read or found missing.
claim before save(_, _) { claim_folder returned _ and load returned _ }
claim before io.save(_, _, _) { claim_folder returned _ and load returned _ }

// Only `save` can replace design.json, and nothing can replace a copy.
claim never uses files except [files.read, io.make_folders, io.lock, save, io.save]
claim never uses io.save except [save_print, save_mailing]

// Whatever is read is first seen to be a file, since reading a named pipe could wait for ever.
claim never uses io.read except [look_at]
claim never uses snapshot except [look_at]

type Failure { message: LogLine }

type NotFile { kind: system.FileKind }

NotFile is Shown {
  fn text(self) -> LogLine {
    match @kind {
      :pipe => "it's a pipe"
      :socket => "it's a socket"
      :char_device | :block_device => "it's a device"
      else => "it isn't a file"
    }
  }
}

type State {
  app: App,
  // The design that the folder holds. After a save fails, that isn't known.
  saved: Frozen<Design>?,
  // What design.json may hold without needing a copy: what was last read or written, and what a
  // save that failed may have left there.
  replaceable: List<Frozen<List<u8>>> = [],
  copies: Copies = Copies {},
}

// The copies of what other programs have put in design.json.
type Copies {
  names: List<Text> = [],
  // How many of them the status line has named, after a save that worked.
  told: Size = 0,
  // A copy that failed, and may be there all the same.
  unfinished: Text? = none,
}

fn State.new(take design: Design) -> State { State { app: App(design), saved: Frozen.of(design) } }

fn State.can_replace(self, contents: [u8]) -> Bool {
  @replaceable.any(known => known.value == contents)
}

fn State.has_changes(self) -> Bool { @saved?.value != @app.leaflet.design }

// There was no design to read, and none has been made.
fn State.is_new(self) -> Bool {
  @replaceable.is_empty() and not @app.was_edited() and not @has_changes()
}

fn design_file(folder: Path) -> Path { "{folder}/design.json" }

fn print_file(folder: Path) -> Path { "{folder}/print.pdf" }

fn mailing_file(folder: Path) -> Path { "{folder}/mailing.pdf" }

fn list_file(folder: Path) -> Path { "{folder}/addresses.csv" }

fn file_in(folder: Path, name: Str) -> Path { "{folder}/{name}" }

fn design_text(design: Design) -> Text { json.pretty(json.encode(design)) + "\n" }

fn load(folder: Path) -> State {
  claim before snapshot(path, _) { path == design_file(folder) }

  // A new design is only started if there's no file at all.
  claim if succeeds {
    any snapshot(_, _) returned seen {
      match seen.bytes {
        some(contents) => json.decode_saved<Design>(contents) == result.app.leaflet.design
          and result.replaceable == [Frozen.of(contents)]
        none => result.replaceable.is_empty()
      }
    }
  }

  seen = look_at(design_file(folder)) catch e {
    fail Failure { message: "can't read the design: {e}" }
  }

  bytes = seen.bytes else return State(Design())
  design = json.decode_saved<Design>(bytes) catch e {
    fail Failure { message: "design.json isn't a valid design, so it's left alone: {e}" }
  }

  State { ..State(design), replaceable: [Frozen.of(bytes)] }
}

fn look_at(path: Path) -> Snapshot {
  claim before snapshot(read_path, _) {
    last io.stat(read_path) returned found and (found is none or found?.kind == :file)
  }

  match io.stat(path)?.kind {
    none | some(:file) => snapshot(path)
    some(:folder) => fail io.error(path, :is_folder)
    some(kind) => fail NotFile { kind }
  }
}

fn holds_design(seen: Snapshot) -> Bool {
  _ = json.decode_saved<Design>(seen.bytes else return false) catch _ { return false }
  true
}

// Saves the contents as design.other-N.json, with the lowest N that's free, and returns that name.
fn save_copy(folder: Path, contents: [u8], edit unfinished: Text?) -> Text {
  claim if succeeds {
    path = file_in(folder, result)
    io.save_new(path, contents) returned _
      or (io.sync_parent(path) returned _ and any snapshot(read_path, _) returned seen {
        read_path == path and seen.bytes == contents
      })
  }

  // Otherwise a disk that kept failing at the last step would get another copy at every try.
  if unfinished is some(name) and look_at(file_in(folder, name)).bytes == contents {
    io.sync_parent(file_in(folder, name))
    return name
  }

  var number = 0
  loop {
    number += 1
    name = "design.other-{number}.json"
    if io.exists(file_in(folder, name)) { continue }

    unfinished = name
    io.save_new(file_in(folder, name), contents, 0s) catch io.Error { reason: :exists, .. } {
      continue
    }

    return name
  }
}

// With no unsaved edit, it only writes if design.json is missing or isn't a valid design.
fn save(folder: Path, edit state: State) {
  claim never uses files except [
    files.read,
    io.save_new,
    io.sync_parent,
    Snapshot.replace_if_unchanged,
  ]

  // What's in the file is only replaced if the program knows it, or has made a copy of it.
  claim before Snapshot.replace_if_unchanged(seen, path, _) {
    path == design_file(folder)
      and protect_others(folder, "design.json") returned _
      and if seen.bytes is some(contents) {
        (old state).can_replace(contents)
          or contents == design_text((old state).app.leaflet.design).bytes
          or save_copy(folder, contents) returned _
      }
  }

  claim before Snapshot.replace_if_unchanged(seen, _, _) {
    (old state).has_changes() or holds_design(seen) returned false
  }

  // Another program's file never becomes known without a copy, and an old version is forgotten.
  claim every known in state.replaceable {
    known.value == design_text(state.app.leaflet.design).bytes
      or (fails
        and ((old state).can_replace(known.value) or save_copy(folder, known.value) returned _))
  }

  // An edit only counts as saved once it has been written. With none, the file is still checked.
  claim state.app == old state.app
  claim if succeeds {
    state.saved?.value == state.app.leaflet.design
      and ((any Snapshot.replace_if_unchanged(_, path, contents) returned _ {
        path == design_file(folder) and contents == design_text(state.app.leaflet.design).bytes
      })
        or (not (old state).has_changes() and any snapshot(path, _) returned seen {
          path == design_file(folder) and holds_design(seen) returned true
        }))
  }

  // A save that fails may still have replaced the file, so no later edit or undo counts as saved.
  claim if fails {
    every app: App { State { ..state, app }.has_changes() }
  }

  design = state.app.leaflet.design
  written = Frozen.of(design_text(design).into_bytes())
  has_changes = state.has_changes()
  state.saved = none

  // The file may change again while the copy or the design is being written, and then it starts
  // over.
  loop {
    seen = look_at(design_file(folder))
    if not has_changes and holds_design(seen) { break }

    protect_others(folder, "design.json")
    if seen.bytes is some(contents) and not state.can_replace(contents) {
      state.copies.names.push(save_copy(folder, contents, edit state.copies.unfinished))
      state.copies.unfinished = none
    }

    state.replaceable = [written]
    if seen.bytes is some(contents) { state.replaceable.push(Frozen.of(contents)) }
    seen.replace_if_unchanged(design_file(folder), written.value) catch e {
      if e.reason is :changed { continue }
      fail e
    }

    break
  }

  state.replaceable = [written]
  state.saved = Frozen.of(design)
}

// Returns the names that the status line has yet to give, if there are any.
fn Copies.news(self) -> Text? {
  if @told == @names.size { none } else { @names[@told..].join(", ") }
}

// Editing goes on after a failure, and the save is tried again until it works.
fn autosave(folder: Path, edit state: State) {
  if not (state.has_changes() and ui.every("save", save_delay)) { return }

  was_failing = state.saved is none
  save(folder, edit state) catch e {
    kept = state.copies.news().map(names => ", but kept {names}") else ""
    return state.app.say("Not saved{kept}: {e}")
  }

  if state.copies.news() is some(names) {
    state.app.say("Saved. What else was in design.json is kept as {names}.")
  } else if was_failing {
    state.app.say("Saved.")
  }

  state.copies.told = state.copies.names.size
}

// Saves a print if one has been asked for.
fn save_print(folder: Path, edit app: App) {
  claim before io.save(path, contents, _) {
    path == print_file(folder)
      and protect_others(folder, "print.pdf") returned _
      and last App.take_print_request returned some(due)
      and contents == printing.pdf(due.items, due.layout).contents.bytes
  }

  leaflet = app.take_print_request() else return
  pdf = printing.pdf(leaflet.items, leaflet.layout)
  {
    protect_others(folder, "print.pdf")
    io.save(print_file(folder), pdf.contents)
  } catch e {
    return app.say("The print isn't saved: {e}")
  }

  edge = printing.flip_edge(leaflet.design.sheet)
  how = if pdf.is_two_sided { "two-sided, flipped on the {edge} edge" } else { "one-sided" }
  app.say("Saved print.pdf. Print it at actual size, {how}.")
}

fn read_list(folder: Path) -> Listing {
  seen = look_at(list_file(folder)) catch e {
    return :refused(:unreadable(match e {
      NotFile(odd) => "{odd}"
      io.Error(error) => in_brief(error.reason)
    }))
  }

  Listing.of(seen.bytes else return :missing)
}

// Why the list can't be read. A status line of 80 columns has room for just 18 characters of this.
fn in_brief(reason: system.FsError) -> Text {
  match reason {
    :invalid => "it's a link loop"
    :changed => "it keeps changing"
    :too_many => "too much is open"
    :other => "a system error"
    else => "{reason}"
  }
}

// Reads the list again if that has been asked for.
fn reread_list(folder: Path, edit app: App) {
  purpose = app.take_list_request() else return
  app.use_list(read_list(folder))
  match purpose {
    :to_look => app.say(report.list_summary(app.listing))
    :to_mail => app.ask_to_mail()
  }
}

// Saves a mailing if one has been asked for.
fn save_mailing(folder: Path, edit app: App) {
  claim before io.save(path, contents, _) {
    path == mailing_file(folder)
      and protect_others(folder, "mailing.pdf") returned _
      and last App.take_mailing_request returned some(due)
      and contents == due.mailing.pdf(due.mailing.chosen(due.choice)).contents.bytes
  }

  request = app.take_mailing_request() else return
  recipients = request.mailing.chosen(request.choice)
  if recipients.is_empty() { return app.say("That leaves nobody, so nothing is saved.") }

  pdf = request.mailing.pdf(recipients)
  is_durable = write_mailing(folder, pdf.contents) catch e {
    return app.say("The mailing isn't saved: {e}")
  }

  if not is_durable {
    return app.say("The new mailing.pdf is in place, but the disk then failed. Save it again.")
  }

  counts =
    "{recipients.size} saved, {request.mailing.list.recipients.size - recipients.size} left out"
  edge = printing.flip_edge(request.mailing.leaflet.design.sheet)
  how = if pdf.is_two_sided { "Flip it on the {edge} edge" } else { "Print it one-sided" }
  app.say("Saved mailing.pdf: {counts}. {how}.")
}

// If this fails, the earlier mailing is still there. It returns false if just the last step failed,
// which comes after the file has been replaced.
fn write_mailing(folder: Path, contents: [u8]) -> Bool {
  path = mailing_file(folder)
  protect_others(folder, "mailing.pdf")
  earlier = io.stat(path)
  io.save(path, contents) catch e {
    if io.stat(path) == earlier { fail e }
    return false
  }

  true
}

// Two copies of the program would each save over the other's work.
fn claim_folder(folder: Path) -> io.Lock {
  io.make_folders(folder) catch e { fail Failure { message: "can't make the folder: {e}" } }
  io.lock("{folder}/", 0s) catch e {
    if e.reason is :busy {
      fail Failure { message: "that leaflet is open in another window" }
    }

    fail Failure { message: "can't lock the folder: {e}" }
  }
}

fn run(folder: Path) -> ui.Ending {
  // However the editing ends, what's left is saved.
  claim after edit_on_screen(_, _) returned _ { save_at_exit called }
  claim after edit_on_screen(_, _) failed _ { save_at_exit called }

  _lock = claim_folder(folder)
  var state = load(folder)
  state.app.use_list(read_list(folder))

  outcome = edit_on_screen(folder, edit state) catch e {
    save_at_exit(folder, edit state)
    fail Failure { message: "can't use the terminal: {e}" }
  }

  save_at_exit(folder, edit state)
  outcome
}

// Takes over the terminal, runs the view until it ends, and then puts the terminal back.
fn edit_on_screen(folder: Path, edit state: State) -> ui.Ending {
  (ending, received) = terminal.full_screen(time_to_stop, screen => with ScreenIo = screen.io() {
    options = ui.Options { uses_mouse: false }
    ui.run(edit state, options, (edit draft, edit provider) => with ui.View = edit provider {
      view.show(edit draft.app)
      autosave(folder, edit draft)
      reread_list(folder, edit draft.app)
      save_print(folder, edit draft.app)
      save_mailing(folder, edit draft.app)
    })
  })

  // If a signal stopped the program, it exits by that signal once main has returned.
  if received is some(signal) { Signals.exit_with_signal(signal) }
  ending
}

fn save_at_exit(folder: Path, edit state: State) {
  claim if succeeds { state.saved?.value == state.app.leaflet.design } else { Console.print called }

  // Whatever it remembers saving, the file may have gone since.
  claim if succeeds { state.is_new() or save(folder, _) returned _ }

  // Stopping can't be undone, so it never deletes an item or leaves one without its text.
  claim every position, item in (old state).app.leaflet.design.items {
    state.app.leaflet.design.items.get(position) is some(kept)
      and (item.text.is_empty() or not kept.text.is_empty())
  }

  // Text that was still being typed is kept too.
  state.app.rescue_draft()
  if not state.is_new() {
    {
      if not io.exists(folder) { io.make_folders(folder) }
      save(folder, edit state)
    } catch e {
      Console.print(json.encode(state.app.leaflet.design))
      name_copies(state.copies)
      fail Failure { message: "can't save the design, so it's printed above: {e}" }
    }
  }

  name_copies(state.copies)
}

// This names the earlier ones too, since a key or a dialog can take one off the status line before
// it's been read.
fn name_copies(copies: Copies) {
  for name in copies.names {
    Log.line("leaflet: what else was in design.json is kept as {name}")
  }
}

fn main() -> u8 {
  options = cli.read<Options>("leaflet") catch e { return cli.report(e) }
  ending = run(options.folder.path()) catch failure {
    return io.report(1, "leaflet: {failure.message}")
  }

  match ending {
    :quit => 0
    :interrupted => 130  // as a shell reports Ctrl-C
  }
}
