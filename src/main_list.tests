// Reading the list, and saying why it's refused.
import server/scenarios { HostProcess, main_host, read_file_bytes, write_file }
import ./samples { households }
import ./screens { sidebar_text }

test "L reads the list again, and goes back to the first recipient" with scenarios {
  scenarios.run(main, autostart: false, () => {
    editor = open_editor()
    press(editor, "t\{Name}\rL", "There's no list.")
    write_file(list_path, households)
    press(editor, "L<", "Recipient 3 of 3, row 5")

    write_file(list_path, "Name\n\nCy")
    press(editor, "<", "Recipient 2 of 3, row 4")
    press(editor, "L", "Recipient 1 of 1, row 3")

    main_host().edit_disk(disk => disk.denied = [list_path])
    press(editor, "L", "it can't be read")
    press(editor, "p", "Saved print.pdf")
    expect saved_print().contains(`({Name})`) and not screen(editor).contains("Recipient")
  })
}

test "a refused list leaves an earlier mailing alone, and the editor still works" with scenarios {
  scenarios.run(main, autostart: false, () => {
    (contents, reason) = each(
      (concat(["Name,name\na,b"]), "row 1 repeats"),
      (concat(["Name,Town\nAnn,Flat 2,Leeds"]), "row 2 has more cells"),
      (concat(["Name\nAnn\n\"Bob"]), "row 3 has broken quoting"),
      (concat(["Name"]), "no recipients"),
      (concat(["Name\nRen", [0xe9]]), "isn't UTF-8"),
      (concat(["Name\n", "Ann\n".repeat(5001)]), "over 5,000"),
    )
    write_file("mailer/mailing.pdf", "earlier")
    editor = open_with_list(contents)
    expect screen(editor).contains(reason)
    press(editor, "t\{Name}\rP", "There's no list.")
    expect saved_mailing() == "earlier" and read_file_bytes(list_path) == contents
  })
}

fn expect_unreadable_list(editor: HostProcess, why: Str) {
  press(editor, "L", "There's no list. addresses.csv is refused: it can't be read: {why}.")
  expect sidebar_text(screen(editor))
    .contains("addresses.csv is refused Why: it can't be read: {why}. Folds")
}

test "a list that's a folder is said to be one" with scenarios {
  scenarios.run(main, autostart: false, () => {
    io.make_folders(list_path)
    expect_unreadable_list(open_editor(), "it's a folder")
  })
}

test "whyever the list can't be read, all of the reason shows, without the path" with scenarios {
  scenarios.run(main, autostart: false, () => {
    editor = open_with_list()
    why = each("access is denied", "it's a link loop", "a system error")
    match why {
      "access is denied" => main_host().edit_disk(disk => disk.denied = [list_path])
      "it's a link loop" => link("addresses.csv", "addresses.csv")
      else => main_host().edit_disk(disk => disk.failing_calls = [0])
    }

    expect_unreadable_list(editor, why)
  })
}
