// Saving when one of the leaflet's files is a link.
import tasks
import server/scenarios { read_file, write_file }
import ./pdf_reader { texts_of }
import ./samples { households }

test "a print isn't saved over the design through a link" with scenarios {
  scenarios.run(main, autostart: false, () => {
    editor = editor_with("One")
    link("print.pdf", "design.json")
    press(editor, "p", "The print isn't saved: it's the same file as design.json")
    expect stop(editor, :quit) == 0
    press(open_editor(), "\t", "Text \"One\"")
  })
}

test "a mailing isn't saved over the design through a link" with scenarios {
  scenarios.run(main, autostart: false, () => {
    editor = open_with_list()
    type_and_wait(editor, "t\{Name}\r")
    link("mailing.pdf", "design.json")
    press(editor, "P", "The mailing isn't saved: it's the same file as design.json")
    expect saved_items()[0].text == `{Name}`
  })
}

test "a print isn't saved over a kept copy through a link" with scenarios {
  scenarios.run(main, autostart: false, () => {
    editor = editor_with("One")
    write_file("mailer/design.other-1.json", "backup")
    link("print.pdf", "design.other-1.json")
    press(editor, "p", "The print isn't saved: it's the same file as design.other-1.json")
    expect kept_copy(1) == "backup"
  })
}

test "an edit isn't saved over a kept copy that design.json is a link to" with scenarios {
  scenarios.run(main, autostart: false, () => {
    first = editor_with("One")
    expect stop(first, :quit) == 0
    before = saved_design()
    io.rename("mailer/design.json", "mailer/design.other-1.json")
    link("design.json", "design.other-1.json")

    second = open_editor()
    press(second, " tTwo\r", "Not saved: it's the same file as design.other-1.json")
    expect stop(second, :quit) == 1 and second.terminal_output().contains(`"text":"Two"`)
    expect kept_copy(1) == before and kept_copy(2) is none
  })
}

test "a design that's a link to a kept copy can be read and quit without a failure" with scenarios {
  scenarios.run(main, autostart: false, () => {
    write_file("mailer/design.other-1.json", "\{}")
    link("design.json", "design.other-1.json")
    expect stop(open_editor(), :quit) == 0 and kept_copy(1) == "\{}"
  })
}

const leaflet_names: List<Text> = [
  "design.json",
  "design.other-1.json",
  "design.other-12.json",
  "print.pdf",
  "mailing.pdf",
  "addresses.csv",
]

// The ways for two names to be one file.
type Join = relative | absolute | out_and_back | by_another_link | to_a_third | hard

fn spelled(target: Str) -> Path { system.any_path(target) }

// Makes `name` the same file as `target`, which has a list in it unless it's to be missing.
fn join(name: Str, target: Str, how: Join, is_missing: Bool) {
  for each_name in [name, target] { io.remove("mailer/{each_name}") }
  if not is_missing {
    write_file("mailer/{if how is :to_a_third { "third" } else { target }}", households)
  }

  match how {
    :relative => link(name, spelled(target))
    :absolute => link(name, spelled("{io.real_path("mailer")}/{target}"))
    :out_and_back => link(name, spelled("../mailer/{target}"))
    :by_another_link => {
      io.make_folders("mailer/links")
      file_details.make_symlink(spelled("../{target}"), "mailer/links/between")
      link(name, "links/between")
    }
    :to_a_third => for each_name in [name, target] { link(each_name, "third") }
    :hard => file_details.make_hard_link("mailer/{target}", "mailer/{name}")
  }
}

fn folder_entries() -> List<(Text, io.Stat)> {
  io.list("mailer").map(entry => (copy entry.name, entry.stat))
}

test "however two of the leaflet's files are joined, saving one fails and names the other"
    with scenarios {
  set_time_limit(120s)
  scenarios.run(main, autostart: false, () => {
    (saved, key, failure) = each(
      ("design.json", "j", "Not saved"),
      ("print.pdf", "p", "The print isn't saved"),
      ("mailing.pdf", "P", "The mailing isn't saved"),
    )
    other = each(leaflet_names.filter(name => name != saved))
    (how, is_missing) = (each(Join.all), each(false, true))

    // A hard link needs a file, and P needs a list.
    if is_missing and (how is :hard or (key == "P" and other == "addresses.csv")) { return }

    editor = open_with_list()
    type_and_wait(editor, "t\{Name}\r")
    if each(false, true) {
      join(saved, other, how, is_missing)
    } else {
      join(other, saved, how, is_missing)
    }

    before = (folder_entries(), disk_changes())
    press(editor, key, "{failure}: it's the same file as {other}")
    expect (folder_entries(), disk_changes()) == before
  })
}

test "a link to any other file is still saved through, even if it has a leaflet's name"
    with scenarios {
  scenarios.run(main, autostart: false, () => {
    editor = editor_with("One")
    io.make_folders("mailer/out")
    write_file("backups/print.pdf", "backup")
    link("design.other-1.json", "../backups/print.pdf")
    link("mailing.pdf", "mailing.pdf")
    target = each("out/print.pdf", "out/design.json", "design.other-x.json")
    link("print.pdf", spelled(target))
    for text in ["One", "Two"] {
      press(editor, "\r\x15{text}\rp", "Saved print.pdf")
      _ = tasks.sleep(1s)
      expect read_file("mailer/{target}") is some(print) and texts_of(print) == [text]
      expect saved_items()[0].text == text
    }
  })
}
