// leaflet FOLDER
//
// Lays out a folded leaflet on the terminal, and keeps it in FOLDER. This file starts and stops the
// program, and its parts read and write the folder's files.
part main_folder, main_links, main_design, main_copies, main_list, main_pdfs

import cli
import file_changes { Snapshot, snapshot }
import file_details
import io
import json
import screen_io { ScreenIo }
import system
import terminal
import extra/term_ui as ui
import ./addresses { Listing }
import ./app { App }
import ./design { Design }
import ./mailing { Mailing }
import ./printing
import ./report
import ./unreadable { Unreadable }
import ./view

// Lays out a folded leaflet. The design is saved in FOLDER as it changes. Press ? for the keys.
data Options { folder: cli.File }

Options is cli.Cli { folder as "FOLDER" }

// How long the program has to finish after a signal such as SIGTERM.
const time_to_stop = 5s

// A print is only made by `save_print`, and only the dialog that lists the flags can confirm one.
claim never uses printing.pdf except [save_print]
claim never uses App.confirm_print except [view.print_dialog]

// The same goes for a mailing.
claim never uses printing.pdf_of_sheets except [save_print, Mailing.pdf]
claim never uses Mailing.pdf except [save_mailing]
claim never uses App.confirm_mailing except [view.mailing_dialog]

// Nothing is saved until the folder is locked, and its design has been read or found missing.
claim before save_if_edited_or_lost(_, _) { claim_folder returned _ and load returned _ }
claim before io.save(_, _, _) { claim_folder returned _ and load returned _ }

// Only one function can replace design.json, and nothing can replace a copy.
claim never uses files except [
  files.read,
  io.make_folders,
  io.lock,
  save_if_edited_or_lost,
  io.save,
]

claim never uses io.save except [save_print, save_mailing]

// Whatever is read is first seen to be a file, since reading a named pipe could wait for ever.
claim never uses io.read except [look_at]
claim never uses snapshot except [look_at]

type Failure { message: LogLine }

fn run(folder: Path) -> ui.Ending {
  // However the editing ends, what's left is saved.
  claim after edit_on_screen(_, _) returned _ { save_at_exit called }
  claim after edit_on_screen(_, _) failed _ { save_at_exit called }

  _lock = claim_folder(folder)
  var state = load(folder)
  state.app.use_list(read_list(folder))

  outcome = edit_on_screen(folder, edit state) catch e {
    save_at_exit(folder, edit state)
    fail Failure { message: "can't use the terminal: {e}" }
  }

  save_at_exit(folder, edit state)
  outcome
}

// Takes over the terminal, runs the view until it ends, and then puts the terminal back.
fn edit_on_screen(folder: Path, edit state: State) -> ui.Ending {
  (ending, received) = terminal.full_screen(time_to_stop, screen => with ScreenIo = screen.io() {
    options = ui.Options { uses_mouse: false }
    ui.run(edit state, options, (edit draft, edit provider) => with ui.View = edit provider {
      view.show(edit draft.app)
      autosave(folder, edit draft)
      reread_list(folder, edit draft.app)
      save_print(folder, edit draft.app)
      save_mailing(folder, edit draft.app)
    })
  })

  // If a signal stopped the program, it exits by that signal once main has returned.
  if received is some(signal) { Signals.exit_with_signal(signal) }
  ending
}

fn main() -> u8 {
  options = cli.read<Options>("leaflet") catch e { return cli.report(e) }
  ending = run(options.folder.path()) catch failure {
    return io.report(1, "leaflet: {failure.message}")
  }

  match ending {
    :quit => 0
    :interrupted => 130  // as a shell reports Ctrl-C
  }
}
