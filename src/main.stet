// leaflet FOLDER
//
// Lays out a folded leaflet on the terminal, and keeps it in FOLDER.
import cli
import io
import json
import screen_io { ScreenIo }
import terminal
import extra/term_ui as ui
import ./app { App }
import ./design { Design }
import ./printing
import ./view

// Lays out a folded leaflet. The design is saved in FOLDER as it changes. Press ? for the keys.
data Options { folder: cli.File }

Options is cli.Cli { folder as "FOLDER" }

// How long the program has to finish after a signal such as SIGTERM.
const time_to_stop = 5s

const save_delay = 250ms

// A print is only made by `save_print`, and only the dialog that lists the flags can confirm one.
claim never uses printing.pdf except [save_print]
claim never uses App.confirm_print except [view.print_dialog]

// Nothing is saved until the folder is locked, and its design has been read or found missing.
claim before io.save(_, _, _) { claim_folder returned _ and load returned _ }
claim never uses files except [files.read, io.save, io.make_folders, io.lock]

// Only `save` can replace design.json, and it looks at what's there each time.
claim never uses io.save except [save, save_print]

type Failure { message: LogLine }

// `saved` is the design that the folder holds. After a save fails, that isn't known.
type State { app: App, saved: Frozen<Design>? }

fn State.has_changes(self) -> Bool { @saved?.value != @app.leaflet.design }

fn design_file(folder: Path) -> Path { "{folder}/design.json" }

fn print_file(folder: Path) -> Path { "{folder}/print.pdf" }

fn design_text(design: Design) -> Text { json.pretty(json.encode(design)) + "\n" }

fn load(folder: Path) -> Design {
  claim before io.read(path, _) { path == design_file(folder) }

  // A new design is only started if there's no file at all.
  claim if succeeds {
    (any io.read(_, _) returned contents { json.decode_saved<Design>(contents) == result })
      or io.read failed io.Error { reason: :missing, .. }
  }

  bytes = io.read(design_file(folder)) catch e {
    if e.reason is :missing { return Design() }
    fail Failure { message: "can't read the design: {e}" }
  }

  json.decode_saved<Design>(bytes) catch e {
    fail Failure { message: "design.json isn't a valid design, so it's left alone: {e}" }
  }
}

fn save(folder: Path, edit state: State) {
  claim before io.save(replaced, _, _) { io.read(replaced) called }

  // The design only counts as saved once it has been written.
  claim state.app == old state.app
  claim if succeeds {
    state.saved?.value == state.app.leaflet.design and any io.save(path, contents, _) returned _ {
      path == design_file(folder) and contents == design_text(state.app.leaflet.design).bytes
    }
  }

  // A save that fails may still have replaced the file, so no later edit or undo counts as saved.
  claim if fails {
    every app: App { State { ..state, app }.has_changes() }
  }

  design = state.app.leaflet.design
  state.saved = none
  io.save(design_file(folder), design_text(design))
  state.saved = Frozen.of(design)
}

// Editing goes on after a failure, and the save is tried again until it works.
fn autosave(folder: Path, edit state: State) {
  if not (state.has_changes() and ui.every("save", save_delay)) { return }

  was_failing = state.saved is none
  save(folder, edit state) catch e { return state.app.say("Not saved: {e}") }
  if was_failing { state.app.say("Saved.") }
}

// Saves a print if one has been asked for.
fn save_print(folder: Path, edit app: App) {
  claim before io.save(path, contents, _) {
    path == print_file(folder)
      and last App.take_print_request returned some(due)
      and contents == printing.pdf(due.design.items, due.layout).bytes
  }

  leaflet = app.take_print_request() else return
  contents = printing.pdf(leaflet.design.items, leaflet.layout)
  io.save(print_file(folder), contents) catch e { return app.say("The print isn't saved: {e}") }

  edge = printing.flip_edge(leaflet.design.sheet)
  app.say("Saved print.pdf. Print it at actual size, two-sided, flipped on the {edge} edge.")
}

// Two copies of the program would each save over the other's work.
fn claim_folder(folder: Path) -> io.Lock {
  io.make_folders(folder) catch e { fail Failure { message: "can't make the folder: {e}" } }
  io.lock("{folder}/", 0s) catch e {
    if e.reason is :busy {
      fail Failure { message: "that leaflet is open in another window" }
    }

    fail Failure { message: "can't lock the folder: {e}" }
  }
}

fn run(folder: Path) -> ui.Ending {
  // However the editing ends, what's left is saved.
  claim after edit_on_screen(_, _) returned _ { save_at_exit called }
  claim after edit_on_screen(_, _) failed _ { save_at_exit called }

  _lock = claim_folder(folder)
  design = load(folder)
  var state = State { app: App(design), saved: Frozen.of(design) }

  outcome = edit_on_screen(folder, edit state) catch e {
    save_at_exit(folder, edit state)
    fail Failure { message: "can't use the terminal: {e}" }
  }

  save_at_exit(folder, edit state)
  outcome
}

// Takes over the terminal, runs the view until it ends, and then puts the terminal back.
fn edit_on_screen(folder: Path, edit state: State) -> ui.Ending {
  (ending, received) = terminal.full_screen(time_to_stop, screen => with ScreenIo = screen.io() {
    options = ui.Options { uses_mouse: false }
    ui.run(edit state, options, (edit draft, edit provider) => with ui.View = edit provider {
      view.show(edit draft.app)
      autosave(folder, edit draft)
      save_print(folder, edit draft.app)
    })
  })

  // If a signal stopped the program, it exits by that signal once main has returned.
  if received is some(signal) { Signals.exit_with_signal(signal) }
  ending
}

fn save_at_exit(folder: Path, edit state: State) {
  claim if succeeds { state.saved?.value == state.app.leaflet.design } else { Console.print called }

  // Stopping can't be undone, so it never deletes an item or leaves one without its text.
  claim every position, item in (old state).app.leaflet.design.items {
    state.app.leaflet.design.items.get(position) is some(kept)
      and (item.text.is_empty() or not kept.text.is_empty())
  }

  // Text that was still being typed is kept too.
  state.app.rescue_draft()
  if not state.has_changes() { return }
  save(folder, edit state) catch e {
    Console.print(json.encode(state.app.leaflet.design))
    fail Failure { message: "can't save the design, so it's printed above: {e}" }
  }
}

fn main() -> u8 {
  options = cli.read<Options>("leaflet") catch e { return cli.report(e) }
  ending = run(options.folder.path()) catch failure {
    return io.report(1, "leaflet: {failure.message}")
  }

  match ending {
    :quit => 0
    :interrupted => 130  // as a shell reports Ctrl-C
  }
}
