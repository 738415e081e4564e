// Loading and saving the design. What's kept of a file that replaces it is in main_copies.tests.
import sim
import tasks
import server/scenarios {
  HostProcess, becomes_true, main_host, read_file, read_file_bytes, start_command, write_file,
}

// Loading.

test "the design is saved on quitting, and is there the next time" with scenarios {
  scenarios.run(main, autostart: false, () => {
    first = open_editor()
    first.type_text("vtHello\r")
    expect stop(first, :quit) == 0

    second = open_editor()
    press(second, "\t", "Text \"Hello\"")
    expect screen(second).contains("1. left over, at 148.5 mm")
  })
}

test "a file that isn't a valid design is left alone" with scenarios {
  scenarios.run(main, autostart: false, () => {
    item = `"kind":"text","side":"front","area":{"x":{"start":0,"end":10},"y":{"start":0,"end":10}}`
    damaged = each(
      "",
      "shopping list",
      `{"folds":[`,
      `{"name":"another program's file"}`,
      `{"folds":[{"axis":"x","at":9999,"flap":"first","way":"over"}]}`,
      `{"items":[{` + item + `,"view":{"stage":1}}]}`,
      `{"items":[{` + item.replace("10", "9223372036854775807") + `,"view":{}}]}`,
    )
    write_file("mailer/design.json", damaged)
    editor = start_command("mailer", has_terminal: true)
    press(editor, "vq", "isn't a valid design")
    expect editor.wait_for_exit(2s) == 1 and read_file("mailer/design.json") == damaged
  })
}

test "a design that can't be read is left alone" with scenarios {
  scenarios.run(main, autostart: false, () => {
    write_file("mailer/design.json", "\{}")
    main_host().edit_disk(disk => disk.denied = ["mailer/design.json"])
    editor = start_command("mailer", has_terminal: true)
    press(editor, "vq", "can't read the design")
    expect editor.wait_for_exit(2s) == 1

    main_host().edit_disk(disk => disk.denied = [])
    expect read_file("mailer/design.json") == "\{}"
  })
}

// Saving as it changes.

test "a power cut loses no more than the last moment's work" with scenarios {
  scenarios.run(main, autostart: false, () => {
    editor = open_editor()
    type_and_wait(editor, "v")
    editor.type_text("h")
    _ = tasks.sleep(each(0ms, 250ms, 251ms, 260ms))
    scenarios.power_loss()
    expect saved_fold_count() is some(1 | 2)
  })
}

test "on a full disk it says so, and tries again" with scenarios {
  scenarios.run(main, autostart: false, () => {
    editor = open_editor()
    main_host().edit_disk(disk => disk.free_bytes = 0)
    press(editor, "v", "Not saved")
    main_host().edit_disk(disk => disk.free_bytes = 1_000_000)
    press(editor, "", "Saved.")
    expect saved_fold_count() == 1
  })
}

// Saves a design with one fold, and returns how many changes to the disk it takes to replace it.
fn save_first_fold(editor: HostProcess) -> Int {
  type_and_wait(editor, "v")
  before = disk_changes()
  type_and_wait(editor, "ld\r")
  steps = disk_changes() - before
  expect steps > 0
  steps
}

test "whichever step of a save fails, the file stays whole and the work is saved" with scenarios {
  scenarios.run(main, autostart: false, () => {
    editor = open_editor()
    step = each(0..save_first_fold(editor))
    main_host().edit_disk(disk => disk.failing_changes = [step])
    editor.type_text("h")

    // One step only copies the old file's permissions, and a save goes on without that.
    expect becomes_true(
      400ms,
      () => screen(editor).contains("Not saved") or saved_fold_count() == 2,
    )
    expect saved_fold_count() is some(1 | 2)
    _ = tasks.sleep(1s)
    expect not screen(editor).contains("Not saved")
    scenarios.power_loss()
    expect saved_fold_count() == 2
  })
}

test "an undo is saved, whichever step of the save before it failed" with scenarios {
  scenarios.run(main, autostart: false, () => {
    editor = open_editor()
    step = each(0..save_first_fold(editor))
    main_host().edit_disk(disk => disk.failing_changes = [step])
    editor.type_text("lx")
    _ = tasks.sleep(300ms)
    editor.type_text("u")
    expect stop(editor, :quit) == 0 and saved_fold_count() == 1

    // The file is the program's own, whether or not the save that failed had replaced it.
    expect kept_copy(1) is none
  })
}

// Stopping.

test "it's saved after Ctrl-C or SIGTERM too" with scenarios {
  scenarios.run(main, autostart: false, () => {
    first = open_editor()
    first.type_text("v")
    expect stop(first, :ctrl_c) == 130 and saved_fold_count() == 1

    second = open_editor()
    press(second, "h", "Fold 2 is added")
    expect stop(second, :term) is not none and saved_fold_count() == 2
  })
}

test "a design that can't be saved is printed at the end" with scenarios {
  scenarios.run(main, autostart: false, () => {
    editor = open_editor()
    main_host().edit_disk(disk => disk.free_bytes = 0)
    editor.type_text("v")
    expect stop(editor, :quit) == 1 and editor.terminal_output().contains(`"at":1485`)
  })
}

test "half-typed text is kept when the terminal is closed" with scenarios {
  scenarios.run(main, autostart: false, () => {
    editor = open_editor()
    press(editor, "tA long paragraph", "A long paragraph")
    expect stop(editor, :hangup) is not none
    expect read_file("mailer/design.json") is some(saved) and saved.contains("A long paragraph")
  })
}

test "Ctrl-C doesn't delete an item that's been cleared for retyping" with scenarios {
  scenarios.run(main, autostart: false, () => {
    editor = open_editor()
    editor.type_text("tOpening hours\r\r\x15")
    expect stop(editor, :ctrl_c) == 130
    expect read_file("mailer/design.json") is some(saved) and saved.contains("Opening hours")
  })
}

test "quitting saves the design on the screen if its file has been deleted or emptied"
    with scenarios {
  scenarios.run(main, autostart: false, () => {
    editor = editor_with("One")
    is_emptied = each(false, true)
    if is_emptied { write_file("mailer/design.json", "") } else { delete_design() }
    expect stop(editor, :quit) == 0
    expect kept_copies().size == (if is_emptied { 1 } else { 0 })
    if is_emptied {
      expect kept_copy(1) == "" and screen(editor).contains("kept as design.other-1.json")
    }

    press(open_editor(), "\t", "Text \"One\"")
  })
}

test "quitting with no edit leaves a valid design that something else put there" with scenarios {
  scenarios.run(main, autostart: false, () => {
    editor = editor_with("One")
    write_file("mailer/design.json", saved_design().replace("One", "Old"))
    before = disk_changes()
    expect stop(editor, :quit) == 0 and disk_changes() == before
    press(open_editor(), "\t", "Text \"Old\"")
  })
}

test "a new folder only gets a file if it's been edited, even if that's undone" with scenarios {
  scenarios.run(main, autostart: false, () => {
    editor = open_editor()
    is_edited = each(false, true)
    press(editor, if is_edited { "vu " } else { "u " }, "Flat, back")
    expect stop(editor, each(Stop.all)) is not none
    expect io.list_names("mailer").size == (if is_edited { 1 } else { 0 })
  })
}

// What has become of design.json by the time the program stops.
type Fate = untouched | deleted | folder_deleted | cut_short | replaced(Stranger) | unusable

test "however it's stopped, and whatever became of design.json, a design is left" with scenarios {
  scenarios.run(main, autostart: false, () => {
    var editor = editor_with("One")
    own = saved_design()

    // The design may only have been read in this run, and never saved.
    if each(false, true) {
      expect stop(editor, :quit) == 0
      editor = open_editor()
    }

    fates: List<Fate> = [:untouched, :deleted, :folder_deleted, :cut_short, :unusable]
    fate = each(fates + Stranger.all.map(stranger => Fate.replaced(stranger)))
    match fate {
      :untouched => {}
      :deleted => delete_design()
      :folder_deleted => io.remove_tree("mailer")
      :cut_short => write_file("mailer/design.json", own[..own.size / 2])
      :replaced(stranger) => write_file("mailer/design.json", stranger.contents)
      :unusable => {
        delete_design()
        write_file("mailer/design.json/notes", "in a folder")
      }
    }

    (remains, before) = (read_file_bytes("mailer/design.json"), disk_changes())
    expect stop(editor, each(Stop.all)) is not none
    match fate {
      :untouched | :replaced(:valid) => expect disk_changes() == before
      :deleted | :folder_deleted => expect saved_design() == own and kept_copies().is_empty()
      :cut_short | :replaced(_) => {
        expect saved_design() == own and remains is some(contents) and kept_copies() == [contents]
        expect screen(editor).contains("kept as design.other-1.json")
      }
      :unusable => {
        expect editor.terminal_output().contains(`"text":"One"`)
        expect read_file("mailer/design.json/notes") == "in a folder"
      }
    }
  })
}

test "a valid design that comes while it's stopping is left, until the instant before the save"
    with scenarios {
  scenarios.run(main, autostart: false, () => {
    editor = editor_with("Old offer")
    type_and_wait(editor, "j")
    write_file("mailer/design.json", "")
    operation = each(1..=last_operation)
    (_, is_late) = sim.pause_at_file_operation(
      operation,
      1m,
      () => _ = stop(editor, :quit),
      _ => {
        is_written = is_about_to_replace()
        write_file("mailer/design.json", "\{}")
        is_written
      },
    )

    if operation == last_operation { expect is_late is none }
    if is_late == false { expect saved_design() == "\{}" }
  })
}
