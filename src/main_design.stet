// Loads design.json, and keeps it up to date with the design on the screen.
part of main

const save_delay = 250ms

type State {
  app: App,
  // The design that the folder holds. After a save fails, that isn't known.
  saved: Frozen<Design>?,
  // What design.json may hold without needing a copy: what was last read or written, and what a
  // save that failed may have left there.
  replaceable: List<Frozen<List<u8>>> = [],
  copies: Copies = Copies {},
}

fn State.new(take design: Design) -> State { State { app: App(design), saved: Frozen.of(design) } }

fn State.can_replace(self, contents: [u8]) -> Bool {
  @replaceable.any(known => known.value == contents)
}

fn State.has_changes(self) -> Bool { @saved?.value != @app.leaflet.design }

// There was no design to read, and none has been made.
fn State.is_new(self) -> Bool {
  @replaceable.is_empty() and not @app.was_edited() and not @has_changes()
}

fn design_text(design: Design) -> Text { json.pretty(json.encode(design)) + "\n" }

fn load(folder: Path) -> State {
  claim before snapshot(path, _) { path == design_file(folder).path }

  // A new design is only started if there's no file at all.
  claim if succeeds {
    any snapshot(_, _) returned seen {
      match seen.bytes {
        some(contents) => json.decode_saved<Design>(contents) == result.app.leaflet.design
          and result.replaceable == [Frozen.of(contents)]
        none => result.replaceable.is_empty()
      }
    }
  }

  seen = look_at(design_file(folder).path) catch e {
    fail Failure { message: "can't read the design: {e}" }
  }

  bytes = seen.bytes else return State(Design())
  design = json.decode_saved<Design>(bytes) catch e {
    fail Failure { message: "design.json isn't a valid design, so it's left alone: {e}" }
  }

  State { ..State(design), replaceable: [Frozen.of(bytes)] }
}

fn holds_design(seen: Snapshot) -> Bool {
  _ = json.decode_saved<Design>(seen.bytes else return false) catch _ { return false }
  true
}

// Writes the design if it has an unsaved edit. With none, this is the check on stopping: it only
// writes if the design has been lost, which is when design.json is missing or isn't valid.
fn save_if_edited_or_lost(folder: Path, edit state: State) {
  claim never uses files except [
    files.read,
    io.save_new,
    io.sync_parent,
    Snapshot.replace_if_unchanged,
  ]

  // What's in the file is only replaced if the program knows it, or has made a copy of it.
  claim before Snapshot.replace_if_unchanged(seen, path, _) {
    path == design_file(folder).path
      and protect_others(folder, design_file(folder)) returned _
      and if seen.bytes is some(contents) {
        (old state).can_replace(contents)
          or contents == design_text((old state).app.leaflet.design).bytes
          or save_copy(folder, contents) returned _
      }
  }

  claim before Snapshot.replace_if_unchanged(seen, _, _) {
    (old state).has_changes() or holds_design(seen) returned false
  }

  // Another program's file never becomes known without a copy, and an old version is forgotten.
  claim every known in state.replaceable {
    known.value == design_text(state.app.leaflet.design).bytes
      or (fails
        and ((old state).can_replace(known.value) or save_copy(folder, known.value) returned _))
  }

  // An edit only counts as saved once it has been written. With none, the file is still checked.
  claim state.app == old state.app
  claim if succeeds {
    state.saved?.value == state.app.leaflet.design
      and ((any Snapshot.replace_if_unchanged(_, path, contents) returned _ {
        path == design_file(folder).path and contents == design_text(state.app.leaflet.design).bytes
      })
        or (not (old state).has_changes() and any snapshot(path, _) returned seen {
          path == design_file(folder).path and holds_design(seen) returned true
        }))
  }

  // A save that fails may still have replaced the file, so no later edit or undo counts as saved.
  claim if fails {
    every app: App { State { ..state, app }.has_changes() }
  }

  design = state.app.leaflet.design
  written = Frozen.of(design_text(design).into_bytes())
  has_changes = state.has_changes()
  state.saved = none

  // The file may change again while the copy or the design is being written, and then it starts
  // over.
  loop {
    seen = look_at(design_file(folder).path)
    if not has_changes and holds_design(seen) { break }

    protect_others(folder, design_file(folder))
    if seen.bytes is some(contents) and not state.can_replace(contents) {
      state.copies.names.push(save_copy(folder, contents, edit state.copies.unfinished))
      state.copies.unfinished = none
    }

    state.replaceable = [written]
    if seen.bytes is some(contents) { state.replaceable.push(Frozen.of(contents)) }
    seen.replace_if_unchanged(design_file(folder).path, written.value) catch e {
      if e.reason is :changed { continue }
      fail e
    }

    break
  }

  state.replaceable = [written]
  state.saved = Frozen.of(design)
}

// Editing goes on after a failure, and the save is tried again until it works.
fn autosave(folder: Path, edit state: State) {
  if not (state.has_changes() and ui.every("save", save_delay)) { return }

  was_failing = state.saved is none
  save_if_edited_or_lost(folder, edit state) catch e {
    kept = state.copies.news().map(names => ", but kept {names}") else ""
    return state.app.say("Not saved{kept}: {e}")
  }

  if state.copies.news() is some(names) {
    state.app.say("Saved. What else was in design.json is kept as {names}.")
  } else if was_failing {
    state.app.say("Saved.")
  }

  state.copies.told = state.copies.names.size
}

fn save_at_exit(folder: Path, edit state: State) {
  claim if succeeds { state.saved?.value == state.app.leaflet.design } else { Console.print called }

  // Whatever it remembers saving, the file may have gone since.
  claim if succeeds {
    state.is_new() or save_if_edited_or_lost(folder, _) returned _
  }

  // Stopping can't be undone, so it never deletes an item or leaves one without its text.
  claim every position, item in (old state).app.leaflet.design.items {
    state.app.leaflet.design.items.get(position) is some(kept)
      and (item.text.is_empty() or not kept.text.is_empty())
  }

  // Text that was still being typed is kept too.
  state.app.rescue_draft()
  if not state.is_new() {
    {
      if not io.exists(folder) { io.make_folders(folder) }
      save_if_edited_or_lost(folder, edit state)
    } catch e {
      Console.print(json.encode(state.app.leaflet.design))
      name_copies(state.copies)
      fail Failure { message: "can't save the design, so it's printed above: {e}" }
    }
  }

  name_copies(state.copies)
}
