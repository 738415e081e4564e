// Saving the print and the mailing.
import sim
import tasks
import server/scenarios { HostProcess, main_host, read_file, write_file }
import ./keystrokes { down, escape, flagged_mailer_keys, left, letter_fold, mailer_keys, right, up }
import ./pdf_reader { duplex_of, pages_of, texts_of }
import ./samples { households }
import ./screens { mailing_dialog_text, sidebar_lines, status_line }

const one_sided = "Saved print.pdf. Print it at actual size, one-sided."

const two_sided = "Saved print.pdf. Print it at actual size, two-sided, flipped on the short edge."

test "README.md's first mailer and its mailing run as shown" with scenarios {
  scenarios.run(main, autostart: false, () => {
    editor = open_editor()
    press(editor, flagged_mailer_keys("Jo Smith\nHigh St"), "Flagged (1)")
    press(editor, "m{up.repeat(4)}\ri", "What the reader meets")
    press(editor, "\rp", two_sided)
    expect texts_of(saved_print()) == ["10% off", "Smile Dental/Jo Smith/High St/Call 555 0100"]

    write_file(list_path, `
      Title,Name,Flat,Street,Town
      Ms,Ann Lee,,12 High Street,Leeds
      ,Bob Roe,"Flat 2, rear",3 Mill Lane,York
      `)
    press(editor, "L", "The list has 2 recipients.")
    press(editor, "\t\txa\{Title} \{Name}\n\{Flat}\n\{Street}\n\{Town}\r>", "Bob Roe")
    press(editor, "<P", "Saved mailing.pdf: 2 saved, 0 left out. Flip it on the short edge.")
    expect mailing_texts() == [
      "10% off",
      "Smile Dental/Call 555 0100/Ms Ann Lee/12 High Street/Leeds",
      "10% off",
      "Smile Dental/Call 555 0100/Bob Roe/Flat 2, rear/3 Mill Lane/York",
    ]
  })
}

// The print.

test "p saves the print, but asks first if anything is flagged" with scenarios {
  scenarios.run(main, autostart: false, () => {
    editor = open_editor()
    press(editor, "tHello\rp", "Print it at actual size, one-sided.")
    first = read_file("mailer/print.pdf") else panic("there's no print")
    expect first.starts_with("%PDF") and first.contains("(Hello)")

    press(editor, "tAgain\rp", "prints over another item")
    press(editor, "n", "Text \"Again\": ")
    expect read_file("mailer/print.pdf") == first

    press(editor, "py", "Saved print.pdf")
    expect read_file("mailer/print.pdf") is some(second) and second.contains("(Again)")
  })
}

test "p prints the recipient who's showing, and the design keeps the fields" with scenarios {
  scenarios.run(main, autostart: false, () => {
    editor = open_with_list()
    press(editor, mailer_keys() + ">p", "Saved print.pdf")
    expect saved_print().contains(`(Bob "Sam" Roe)`) and not saved_print().contains("Ann")

    _ = tasks.sleep(1s)
    expect saved_design().contains(`{Title} {Name}`) and not saved_design().contains("Bob")
    before = disk_changes()
    press(editor, "><L", "The list has 3 recipients.")
    expect stop(editor, :quit) == 0 and disk_changes() == before
  })
}

test "a word that's too long for its line prints broken, with no flag" with scenarios {
  scenarios.run(main, autostart: false, () => {
    press(open_editor(), "{letter_fold}fftwww.smiledental-leeds.co.uk/newpatients\rzp", one_sided)
    expect pages_of(saved_print()) is [page]
      and page.texts() == ["www.smiledental-leeds.co.u", "k/newpatients"]
  })
}

test "a letter on the strip that's trimmed off still prints" with scenarios {
  scenarios.run(main, autostart: false, () => {
    keys = "{letter_fold}{right.repeat(20)} till\rm{left}{left}\r"
    press(open_editor(), keys + "py", "Saved print.pdf")
    expect texts_of(saved_print()) == ["ill"]
  })
}

// The mailing.

test "P saves two pages for each recipient, just as p would print them" with scenarios {
  scenarios.run(main, autostart: false, () => {
    contents = each(copy households, "\u{feff}" + households.replace("\n", "\r\n"))
    editor = open_with_list(contents)
    press(editor, mailer_keys() + ">P", "3 saved, 0 left out. Flip it on the short edge.")
    expect mailing_pages().size == 6 and read_file("mailer/print.pdf") is none
    expect screen(editor).contains("Recipient 1 of 3, row 2")

    press(editor, "oo {up}{left.repeat(30)}tDear \{name},\rP", "Dear Ann Lee,")
    _ = tasks.sleep(1s)
    pages = mailing_pages()
    expect pages[0].texts().has("Dear Ann Lee,") and pages.size == 6
    expect saved_design().contains(`Dear {name},`) and not saved_design().contains("Ann")

    for position, name in ["Ann", "Bob", `{Town}`] {
      press(editor, "p", "Saved print.pdf")
      expect pages_of(saved_print()) == pages[2 * position..2 * position + 2]
      expect pages.count(page => page.commands.contains(name)) == 2
        and saved_print().count(name) == 2
      press(editor, ">", "Recipient {(position + 1) % 3 + 1}")
    }

    expect mailing_pages() == pages and read_file(list_path) == contents
  })
}

test "a field on a cover that folds down prints upside down for everybody" with scenarios {
  scenarios.run(main, autostart: false, () => {
    editor = open_with_list()
    press(editor, "hftFor \{Name}\rP", "3 saved")
    expect mailing_pages().size == 3
    for position, name in ["Ann Lee", `Bob "Sam" Roe`, `{Town}`] {
      press(editor, "", "For {name}")
      expect mailing_pages()[position].lines() is [line]
        and line.is_upside_down
        and line.text == "For {name}"
      editor.type_text(">")
    }
  })
}

test "a portrait sheet flips on its long edge, in a print and in a mailing" with scenarios {
  scenarios.run(main, autostart: false, () => {
    editor = open_with_list("Name\nAnn\nBob\n")
    press(editor, "n{down}\rtFor \{Name}\r tHello\r", "A4 portrait")
    press(
      editor,
      "p",
      "Saved print.pdf. Print it at actual size, two-sided, flipped on the long edge.",
    )
    press(editor, "P", "Saved mailing.pdf: 2 saved, 0 left out. Flip it on the long edge.")
    expect mailing_texts() == ["For Ann", "Hello", "For Bob", "Hello"]
    expect duplex_of(saved_print()) == "DuplexFlipLongEdge"
    expect saved_mailing() is some(pdf) and duplex_of(pdf) == "DuplexFlipLongEdge"
  })
}

test "P saves nothing with no list, or if no item uses a column" with scenarios {
  scenarios.run(main, autostart: false, () => {
    editor = open_editor()
    press(editor, "t\{Name}\rp", "Saved print.pdf")
    expect saved_print().contains(`({Name})`)
    press(editor, "P", "There's no list.")

    write_file(list_path, households)
    press(editor, "u" + mailer_keys("Jo Smith\nHigh St") + "P", "No item uses a column")
    expect saved_mailing() is none
  })
}

// The mailing's flags.

// Esc by itself is only told from the start of another key after a pause.
fn press_escape(editor: HostProcess) { press(editor, escape, "? help") }

test "a dialog gives the flagged rows, and what's saved is what was checked" with scenarios {
  scenarios.run(main, autostart: false, () => {
    editor = open_with_list()
    press(editor, mailer_keys(), "Address \"Ms Ann Lee")
    more = "\n,Łukasz Nowak,,1 Elm Road,Hull\n,Cy Day,,\"a\nb\nc\nd\ne\",Bath\n"
    write_file(list_path, households + more)
    press(editor, "P", "despite 2 flags")
    expect mailing_dialog_text(screen(editor)).contains(
      `! Address "{Title} {Name} {Fl…" has more text than fits. For row 7. `
        + `! Address "{Title} {Name} {Fl…" has a character that the print's font lacks. For row 6.`
    )
    press_escape(editor)
    expect saved_mailing() is none

    press(editor, "P", "s leave out the rows")
    press(editor, "s", "3 saved, 2 left out")
    expect mailing_pages().size == 6
      and not mailing_pages().any(page => page.commands.contains("Nowak"))

    press(editor, "P", "despite 2 flags")
    if each(false, true) {
      write_file(list_path, "Name\nSomebody else")
    } else {
      main_host().edit_disk(disk => _ = disk.files.swap_remove(list_path))
    }

    press(editor, "y", "5 saved, 0 left out")
    expect mailing_pages().size == 10 and mailing_pages()[7].texts().has("?ukasz Nowak")
    press(editor, "<", "85 × 40 mm")
  })
}

test "P flags a row that isn't showing" with scenarios {
  scenarios.run(main, autostart: false, () => {
    editor = open_with_list("Name\nAnn Lee\nChristopher Wood\n")
    press(editor, "t\{Name}\rjm{left}\rr{left.repeat(25)}\r", "37 × 20 mm")
    expect not screen(editor).contains("Flagged")
    press(editor, "P", "despite 1 flag?")
    expect mailing_dialog_text(screen(editor))
      .contains("is too near the edge for most printers. For row 3.")
    expect screen(editor).contains("Recipient 1 of 2, row 2")
    _ = tasks.sleep(1s)
    expect saved_items()[0].area.x.start == 0
  })
}

test "a flag that everyone has can't be left out" with scenarios {
  scenarios.run(main, autostart: false, () => {
    editor = open_with_list()
    press(editor, mailer_keys() + "\r\x7f\x7f\x7f\x7fwon}\rP", "despite 1 flag?")
    expect mailing_dialog_text(screen(editor))
      .contains("has a field that the list lacks. For everyone.")
    expect not screen(editor).contains("s leave")

    type_and_wait(editor, "sP\r ")
    expect saved_mailing() is none
    press(editor, "y", "3 saved, 0 left out")
  })
}

test "a character that the font lacks is a question mark, and everyone's flag hides a row's"
    with scenarios {
  scenarios.run(main, autostart: false, () => {
    editor = open_with_list("Name\nAnn\nŁukasz\n")
    press(editor, "tDear \{Name}, ☎ 555\r", "│Dear Ann, ? 555")
    expect sidebar_lines(screen(editor)).any(line => line.trim() == "Dear Ann, ☎ 555")

    press(editor, "P", "despite 1 flag?")
    expect mailing_dialog_text(screen(editor))
      == "y save for everybody Esc go back PgDn scroll "
        + `! Text "Dear {Name}, ☎ 555" has a character that the print's font lacks. For everyone.`

    press(editor, "y", "2 saved")
    expect mailing_texts() == ["Dear Ann, ? 555", "Dear ?ukasz, ? 555"]
  })
}

test "s leaves out a blank address, and saves nothing if nobody is left" with scenarios {
  scenarios.run(main, autostart: false, () => {
    editor = open_with_list("Name,Phone\nAnn Lee,555 0101\n,555 0102\n")
    press(editor, "a\{Name}\rP", `Address "{Name}" comes out blank. For row 3.`)
    press(editor, "s", "1 saved, 1 left out")
    earlier = mailing_pages()
    expect earlier.size == 1

    write_file(list_path, "Name,Phone\nŁukasz\n,555 0102\n")
    press(editor, "Ps", "That leaves nobody")
    expect mailing_pages() == earlier
  })
}

// Blank pages.

test "a card that's folded in four prints just its back" with scenarios {
  scenarios.run(main, autostart: false, () => {
    editor = open_editor()
    press(editor, "hvfftHappy birthday\rotFrom us all\rp", one_sided)
    expect pages_of(saved_print()).map(page => page.commands.lines().map(line => copy line)) == [
      [
        "0.6 G 0.3 w",
        "420.94 572.60 m 420.94 595.28 l S",
        "420.94 0.00 m 420.94 22.68 l S",
        "819.21 297.64 m 841.89 297.64 l S",
        "0.00 297.64 m 22.68 297.64 l S",
        "0 G 0.8 w [4 3] 0 d",
        "BT /Regular 11 Tf 1 0 0 1 437.95 270.14 Tm (Happy birthday) Tj ET",
        "BT /Regular 11 Tf -1 0 0 -1 403.94 325.13 Tm (From us all) Tj ET",
      ],
    ]
  })
}

test "the back only has a page while there's text on it" with scenarios {
  scenarios.run(main, autostart: false, () => {
    editor = open_editor()
    press(editor, "tHello\rp", one_sided)
    first = saved_print()
    expect texts_of(first) == ["Hello"]

    press(editor, " tWorld\rp", two_sided)
    expect texts_of(saved_print()) == ["Hello", "World"]
    expect pages_of(saved_print())[0] == pages_of(first)[0]

    press(editor, "up", one_sided)
    expect saved_print() == first
  })
}

test "if both sides are blank, the front is kept with its crease marks" with scenarios {
  scenarios.run(main, autostart: false, () => {
    // A fold that's off center is in another place on the back.
    (keys, crease) = each(("vp", "420.94"), (right.repeat(5) + "vp", "561.26"))
    press(open_editor(), keys, one_sided)
    [front] = pages_of(saved_print()) else panic("there's one page")
    expect front.marks(:front).size == 2 and front.commands.count("\n{crease} ") == 2
  })
}

test "an empty address needs no page, but an empty coupon does" with scenarios {
  scenarios.run(main, autostart: false, () => {
    (key, status, texts) = each(("a", one_sided, "Hello"), ("c", two_sided, "Hello|"))
    press(open_editor(), "tHello\r {key}\rp", status)
    expect texts_of(saved_print()).join("|") == texts
  })
}

const no_notes = "Name,Note\nAnn Lee,\nBob Roe,\nCy Poe,\n"

const three_one_sided = "Saved mailing.pdf: 3 saved, 0 left out. Print it one-sided."

const for_each_name: List<Text> = ["For Ann Lee", "For Bob Roe", "For Cy Poe"]

test "a mailing with blank fronts has just each recipient's back" with scenarios {
  scenarios.run(main, autostart: false, () => {
    press(open_with_list(no_notes), "hftFor \{Name}\rP", three_one_sided)
    expect mailing_texts() == for_each_name
    expect mailing_pages().all(page => page.lines()[0].is_upside_down)
  })
}

test "a side is blank if its fields come out blank" with scenarios {
  scenarios.run(main, autostart: false, () => {
    editor = open_with_list(no_notes)
    press(editor, "tFor \{Name}\r t\{Note}\rp", one_sided)
    expect texts_of(saved_print()) == ["For Ann Lee"]
    press(editor, "P", three_one_sided)
    expect mailing_texts() == for_each_name
  })
}

test "a one-sided mailing still counts recipients, and not pages" with scenarios {
  scenarios.run(main, autostart: false, () => {
    editor = open_with_list(no_notes + "Łukasz Nowak,\n")
    press(editor, "tFor \{Name}\rP", "despite 1 flag?")
    expect mailing_dialog_text(screen(editor)).contains("For row 5.")
    press(editor, "s", "Saved mailing.pdf: 3 saved, 1 left out. Print it one-sided.")
    expect mailing_texts() == for_each_name
  })
}

test "if one recipient needs both sides, nobody's page prints behind another's" with scenarios {
  scenarios.run(main, autostart: false, () => {
    editor = open_with_list("Name,Note\nAnn Lee,\nBob Roe,Hi\nCy Poe,\n")
    press(editor, "tFor \{Name}\r t\{Note}\rP", "3 saved, 0 left out. Flip it on the short edge.")
    expect mailing_texts() == ["For Ann Lee", "", "For Bob Roe", "Hi", "For Cy Poe", ""]

    press(editor, "p", one_sided)
    expect texts_of(saved_print()) == ["For Ann Lee"]
  })
}

test "a recipient who's left out doesn't keep the others' blank pages in" with scenarios {
  scenarios.run(main, autostart: false, () => {
    editor = open_with_list(no_notes + "Łukasz Nowak,Hi\n")
    press(editor, "tFor \{Name}\r t\{Note}\rPy", "4 saved, 0 left out. Flip it on the short edge.")
    expect mailing_pages().size == 8
    press(editor, "Ps", "3 saved, 1 left out. Print it one-sided.")
    expect mailing_texts() == for_each_name
  })
}

test "recipients whose blank sides differ still get one page each" with scenarios {
  scenarios.run(main, autostart: false, () => {
    editor = open_with_list("Name,Front,Back\nAnn,a,\nBob,,b\nCy,,\n")
    press(editor, "t\{Front}\r t\{Back}\rP", three_one_sided)
    expect mailing_texts() == ["a", "b", ""]
  })
}

// Saves that fail.

test "it says so if the print can't be saved" with scenarios {
  scenarios.run(main, autostart: false, () => {
    editor = open_editor()
    main_host().edit_disk(disk => disk.free_bytes = 0)
    press(editor, "p", "The print isn't saved")
  })
}

test "a folder in place of the print or the mailing is left alone" with scenarios {
  scenarios.run(main, autostart: false, () => {
    io.make_folders("mailer/print.pdf")
    io.make_folders("mailer/mailing.pdf")
    editor = open_with_list("Name\nAnn\nBob\n")
    editor.type_text("t\{Name}\r")
    for (key, failure) in [("p", "The print isn't saved:"), ("P", "The mailing isn't saved:")] {
      press(editor, key, failure)
      status = status_line(screen(editor))
      expect status.starts_with(failure) and status.ends_with("it's a folder")
    }

    expect stop(editor, :quit) == 0 and saved_items()[0].text == `{Name}`
    expect io.list_names("mailer/print.pdf") == [] and io.list_names("mailer/mailing.pdf") == []
  })
}

// Saves a mailing for the households, and then leaves another list for the next one. Returns how
// many changes to the disk it takes to replace a mailing.
fn save_first_mailing(editor: HostProcess) -> Int {
  press(editor, "t\{Name}\rP", "3 saved")
  _ = tasks.sleep(1s)
  before = disk_changes()
  type_and_wait(editor, "P")
  steps = disk_changes() - before
  write_file(list_path, "Name\nCy Day")
  steps
}

test "whichever step fails, a mailing that isn't saved leaves the earlier one" with scenarios {
  scenarios.run(main, autostart: false, () => {
    editor = open_with_list()
    step = each(0..save_first_mailing(editor))
    earlier = saved_mailing()
    main_host().edit_disk(disk => disk.failing_changes = [step])
    press(editor, "P", "Recipient 1 of 1")
    _ = tasks.sleep(1s)
    if screen(editor).contains("The mailing isn't saved") {
      expect saved_mailing() == earlier
    } else {
      expect mailing_pages().size == 1 and saved_mailing()?.ends_with("%%EOF\n") == true
      if screen(editor).contains("1 saved") {
        scenarios.power_loss()
      } else {
        expect screen(editor).contains("The new mailing.pdf is in place, but the disk then failed.")
      }

      expect mailing_pages()[0].texts() == ["Cy Day"]
    }
  })
}

test "whenever the power fails, there's a whole mailing and the list is as it was" with scenarios {
  scenarios.run(main, autostart: false, () => {
    editor = open_with_list()
    _ = save_first_mailing(editor)
    earlier = saved_mailing()
    operation = each(1..=last_operation)
    (_, was_cut) = sim.pause_at_file_operation(
      operation,
      1m,
      () => type_and_wait(editor, "P"),
      _ => scenarios.power_loss(),
    )

    if operation == last_operation { expect was_cut is none }
    expect saved_mailing() == earlier or mailing_pages().size == 1
    expect saved_mailing()?.ends_with("%%EOF\n") == true and read_file(list_path) == "Name\nCy Day"
  })
}
