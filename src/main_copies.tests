// Keeping what other programs put in design.json.
import sim
import tasks
import server/scenarios { HostProcess, main_host, read_file, read_file_bytes, write_file }

// Which files are copied, and under what names.

test "a backup that's restored while the leaflet is open is kept, and so is any other file"
    with scenarios {
  scenarios.run(main, autostart: false, () => {
    editor = editor_with("Old offer")
    backup = saved_design().replace("Old offer", "Restored")
    write_file("mailer/design.json", backup)
    type_and_wait(editor, "j")
    expect kept_copy(1) == backup and screen(editor).contains("design.other-1.json")
    expect saved_items() is [offer] and offer.text == "Old offer" and offer.is_centered

    type_and_wait(editor, "j")
    expect kept_copy(2) is none and not saved_items()[0].is_centered

    write_file("mailer/design.json", "not json")
    editor.type_text("tHi")
    expect stop(editor, :ctrl_c) == 130
    expect kept_copy(1) == backup and kept_copy(2) == "not json"
    expect screen(editor).contains("design.other-2.json")
    expect saved_items().map(item => copy item.text) == ["Old offer", "Hi"]
  })
}

test "a deleted file needs no copy, and with nothing to save, nothing is written" with scenarios {
  scenarios.run(main, autostart: false, () => {
    editor = editor_with("Old offer")
    delete_design()
    expect read_file("mailer/design.json") is none
    type_and_wait(editor, "j")
    expect saved_items()[0].is_centered

    write_file("mailer/design.json", "\{}")
    before = disk_changes()
    expect stop(editor, :quit) == 0 and disk_changes() == before
    expect saved_design() == "\{}" and kept_copy(1) is none
  })
}

test "the file that was read needs no copy, until it comes back after a save" with scenarios {
  scenarios.run(main, autostart: false, () => {
    write_file("mailer/design.json", "\{ }")
    editor = open_editor()
    type_and_wait(editor, "v")
    expect saved_fold_count() == 1 and kept_copy(1) is none

    write_file("mailer/design.json", "\{ }")
    press(editor, "h", "design.other-1.json")
    expect saved_fold_count() == 2 and kept_copy(1) == "\{ }"
  })
}

test "each copy takes the lowest free number, even if it's like an earlier one" with scenarios {
  scenarios.run(main, autostart: false, () => {
    write_file("mailer/design.other-1.json", "backup")
    write_file("mailer/design.other-3.json/notes", "in a folder")
    editor = editor_with("Old offer")
    for number in [2, 4] {
      write_file("mailer/design.json", "backup")
      press(editor, "j", "kept as design.other-{number}.json.")
      expect kept_copy(number) == "backup"
    }

    // The next key takes the name off the status line, so it's given again at the end.
    expect stop(editor, :quit) == 0
    expect screen(editor).contains("other-2.json") and screen(editor).contains("other-4.json")
  })
}

// When the disk or the power fails, or the program is stopped.

test "if the file can't be read or copied, it's left alone, and the save has failed"
    with scenarios {
  scenarios.run(main, autostart: false, () => {
    editor = editor_with("Old offer")
    write_file("mailer/design.json", "backup")
    denied = each("mailer/design.json", "mailer/design.other-1.json")
    main_host().edit_disk(disk => disk.denied = [denied])
    press(editor, "j", "Not saved")
    if each(false, true) {
      expect stop(editor, :quit) == 1 and editor.terminal_output().contains(`"Old offer"`)
      main_host().edit_disk(disk => disk.denied = [])
      expect saved_design() == "backup" and kept_copy(1) is none
    } else {
      main_host().edit_disk(disk => disk.denied = [])
      press(editor, "", "kept as design.other-1.json")
      expect saved_items()[0].is_centered and kept_copies() == [copy "backup".bytes]
    }
  })
}

test "a copy is named even if there's then no room for the design" with scenarios {
  scenarios.run(main, autostart: false, () => {
    editor = editor_with("Old offer")
    write_file("mailer/design.json", "backup")
    main_host().edit_disk(disk => disk.free_bytes = 20)
    press(editor, "j", "Not saved, but kept design.other-1.json")
    _ = tasks.sleep(1s)
    expect stop(editor, :quit) == 1 and screen(editor).contains("kept as design.other-1.json")
    expect saved_design() == "backup" and kept_copies() == [copy "backup".bytes]
  })
}

// Makes a first copy, and returns how many changes to the disk a save takes if it makes one.
fn save_first_copy(editor: HostProcess) -> Int {
  write_file("mailer/design.json", "first")
  before = disk_changes()
  press(editor, "j", "design.other-1.json")
  disk_changes() - before
}

test "whichever step fails, and fails again, there's one copy and it's named" with scenarios {
  scenarios.run(main, autostart: false, () => {
    editor = editor_with("Old offer")
    step = each(0..save_first_copy(editor))
    write_file("mailer/design.json", "second")
    main_host().edit_disk(disk => disk.failing_changes = [step, step, step])
    press(editor, "j", "kept as design.other-2.json.")
    scenarios.power_loss()
    expect kept_copies() == [copy "first".bytes, copy "second".bytes]
    expect not saved_items()[0].is_centered
  })
}

test "whenever the power fails, the other file is still there" with scenarios {
  scenarios.run(main, autostart: false, () => {
    editor = editor_with("Old offer")
    write_file("mailer/design.json", "backup")
    operation = each(1..=last_operation)
    _ = sim.pause_at_file_operation(
      operation,
      1m,
      () => type_and_wait(editor, "j"),
      _ => scenarios.power_loss(),
    )
    expect saved_design() == "backup" or kept_copy(1) == "backup"
  })
}

test "whenever SIGTERM comes, one copy is made and named, and the design is saved" with scenarios {
  scenarios.run(main, autostart: false, () => {
    editor = editor_with("Old offer")
    write_file("mailer/design.json", "backup")
    operation = each(1..=last_operation)
    (_, signaled) = sim.pause_at_file_operation(
      operation,
      1m,
      () => type_and_wait(editor, "j"),
      _ => editor.signal(:term),
    )
    if signaled is none { editor.signal(:term) }
    expect editor.wait_for_exit(6s) is not none and screen(editor).contains("design.other-1.json")
    expect kept_copies() == [copy "backup".bytes] and saved_items()[0].is_centered
  })
}

// When a file comes during a save.

test "a copy never replaces a file that takes its name at the last moment" with scenarios {
  scenarios.run(main, autostart: false, () => {
    editor = editor_with("Old offer")
    write_file("mailer/design.json", "backup")
    operation = each(1..=last_operation)
    (_, was_free) = sim.pause_at_file_operation(
      operation,
      1m,
      () => type_and_wait(editor, "j"),
      _ => {
        is_free = kept_copy(1) is none
        if is_free { write_file("mailer/design.other-1.json", "synced") }
        is_free
      },
    )

    if operation == last_operation { expect was_free is none }
    expected = if was_free == true { "synced backup" } else { "backup" }
    expect kept_copies() == expected.words().map(word => copy word.bytes)
    expect saved_items()[0].is_centered
  })
}

test "a file that comes during a save is kept too, until the instant before it's replaced"
    with scenarios {
  scenarios.run(main, autostart: false, () => {
    editor = editor_with("Old offer")
    write_file("mailer/design.json", "first")
    (_, is_late) = sim.pause_at_file_operation(
      each(1..=last_operation),
      1m,
      () => type_and_wait(editor, "j"),
      _ => {
        write_file("mailer/design.json", "second")
        is_about_to_replace()
      },
    )

    if is_late is none { return }
    expect is_late == true or saved_design() == "second" or kept_copies().has("second".bytes)
  })
}

// Random events.

// What the user, another program or the disk does next.
type Event = edit_design | replace_file(Stranger) | delete_file | fail_call(Delay) | wait

type Delay = Int where 0 <= it <= 60

// `put` is what another program last put in design.json, unless it has deleted that since.
data Watcher { put: List<u8>? = none, is_kept: Bool = false, copies: List<List<u8>> = [] }

fn Watcher.check(edit self) {
  // No copy changes. A new one is of what was put there, and that's only copied once.
  copies = kept_copies()
  if copies != @copies {
    expect @put is some(contents) and not @is_kept and copies == @copies + [contents]
    (@copies, @is_kept) = (copies, true)
  }

  if @put is some(contents) and read_file_bytes("mailer/design.json") != contents {
    expect @copies.has(contents)
  }
}

test "whatever is put in design.json, and whenever the disk fails, it's never lost" (
  events: List<Event>,
) with scenarios {
  // A save takes no time here. For changes that come during one, see the test "a file that comes
  // during a save is kept too".
  sim.set_max_delay(0ms)
  scenarios.run(main, autostart: false, () => {
    editor = open_editor()
    var watcher = Watcher {}
    for event in events.first_items(20) {
      match event {
        :edit_design => editor.type_text("tHi\r")
        :replace_file(stranger) => {
          write_file("mailer/design.json", stranger.contents)
          (watcher.put, watcher.is_kept) = (copy stranger.contents, false)
        }
        :delete_file => {
          delete_design()
          watcher.put = none
        }
        :fail_call(delay) => main_host().edit_disk(disk => disk.failing_calls.push(delay))
        :wait => {}
      }

      _ = tasks.sleep(170ms)
      watcher.check()
    }

    main_host().edit_disk(disk => disk.failing_calls = [])
    editor.type_text("tBye")
    expect stop(editor, :ctrl_c) == 130
    watcher.check()
    expect saved_items().size == events.first_items(20).count(event => event is :edit_design) + 1
  })
}
