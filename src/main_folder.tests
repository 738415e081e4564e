// Opening the leaflet's folder.
import server/scenarios { read_file, start_command, write_file }

test "a second copy can't open the same leaflet" with scenarios {
  scenarios.run(main, autostart: false, () => {
    first = open_editor()
    second = start_command("mailer", has_terminal: true)
    press(second, "", "open in another window")
    expect second.wait_for_exit(2s) == 1
    press(first, "v", "Fold 1 is added")
  })
}

test "a file that's named as the folder is left alone" with scenarios {
  scenarios.run(main, autostart: false, () => {
    write_file("mailer", "shopping list")
    editor = start_command("mailer", has_terminal: true)
    press(editor, "vq", "can't make the folder")
    expect editor.wait_for_exit(2s) == 1 and read_file("mailer") == "shopping list"
  })
}
