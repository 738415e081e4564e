# Reviews

## 2027-01-09, at f31819a
One bug, which takes an unusual link in the leaflet's folder. None was found in ordinary use.

### What was tried
All of it was on the built program, in a terminal, except where it says otherwise.
- The ticket's cases 1 to 4 and 6 to 8, mailings whose blank sides differ, and sides with only odd
  spaces.
- Lists with control characters, PDF syntax, braces and line breaks in their cells, a million blank
  rows, 16,384 columns, and 4,999 of 5,000 rows flagged. Each took about a second or less.
- A design.json that's empty, cut short, another program's, or replaced while open. The folder
  replaced while open, or opened twice through a link. A pipe or a folder in place of print.pdf.
- Signals and a closed terminal while typing, quitting straight after `p` and `P`, and a trim that's
  wider than its hem.
- About 540 runs of 350 random actions, on screens from 5 by 3 to 200 by 50, and 500,000 random
  edits in a test that isn't committed. Nothing panicked.

No PDF was opened in a real reader, since there was none to hand.

### Bugs
**1. A save through a link destroys the design or a kept copy, and says that all is well.**
- Input: open a new folder, mailer. Press `t`, type `One`, and press Enter. Wait a second. In
  another terminal, run `ln -s design.json mailer/print.pdf`. Press `p` and `q`.
- Right answer: design.json still holds the design. Rule 6 in NOTES.md says that work isn't lost, and
  the same link to addresses.csv is refused.
- What it did: it said "Saved print.pdf", and exited with 0. design.json now holds the PDF, no copy
  was kept, and the next start says that it "isn't a valid design". `P` does the same if mailing.pdf
  is the link.
- A kept copy is lost in the same way, though rule 7 says that one is never overwritten. With
  print.pdf linked to design.other-1.json, `p` replaces the copy with the PDF. If you go back to a
  copy by making design.json a link to it, the next edit overwrites the copy, and no other is made.

### For the owner to decide
Each of these was seen, and looks deliberate, but could cost paper, postage or work.
1. **One note on the back brings back every blank page.** With `{Name}` on the front, `{Note}` on
   the back, and a note for just one of 400, mailing.pdf has 800 pages, and 399 are blank. Nothing
   says which row caused it. This is the open question in NOTES.md.
2. **A one-sided mailing can mix fronts and backs, and doesn't say so.** With that design and the
   rows `Ann,` and `,Hi`, page 1 is a front and page 2 is a back. They have to be folded opposite
   ways.
3. **A flag for everyone hides the same flag for one row.** With `Dear {Name}, ☎ 555` and the rows
   `Ann` and `Łukasz`, the dialog has one flag, "For everyone", and no `s`. Someone who accepts the
   `?` for the telephone also sends `Dear ?ukasz`.
4. **A list that's cut short is taken as whole.** If it has `Name,Street,Town` and ends at
   `Bob Roe,3 Mi`, `P` saves that address, with no town and no flag.
5. **A field can print as typed, with no flag.** `Dear {Name),` does so on every sheet, since its
   brace has no partner. And if the list is refused, `p` prints an address as `{Name}` without
   asking, though the sidebar does say that it's refused.
6. **A word that's too long for its line is broken, with no flag.** On a letter fold's cover at 18 pt,
   `www.smiledental-leeds.co.uk/newpatients` prints as `www.smiledental-leeds.co.u` over
   `k/newpatients`. Neither README.md nor NOTES.md gives this rule.
7. **Ctrl-C while retyping keeps the draft, and loses the old text.** Retype `Opening hours` as far
   as `O`, and press Ctrl-C. The design has `O`, and there's no undo at the next start.

## 2027-01-09, second review, at 4d6902d
Two bugs, both in showing what the reader meets. They take a text whose box is only partly in view,
as when it's typed before the fold is added, or lies under a short flap. No wrong PDF was found. The
code hasn't changed since the review above, so its bug is still open.

### What was tried
All of it was on the built program, in a terminal, and mostly where the review above didn't look.
- The picture and the report against the PDF. The report for Z, gate, double parallel, roll, French,
  tent and short folds, checked by hand.
- 600 random sessions of folding, placing, moving, pasting and changing the paper. Undoing all of
  one emptied the design, and redoing it gave the same design.json. In the 180 that printed items
  with no flag, no letter was missing, and a restart gave the same PDF.
- Tab, paging and control keys while typing, and scrolling long dialogs at 80 by 24. Pastes with
  control characters, and of up to 200,000 characters.
- Ctrl-Z with a draft or an unsaved edit, and then `fg`, `bg`, `kill`, `exit` or a closed terminal.
  Autosave while a dialog is open. Nothing was lost.
- Odd folder names, a hard link, a link out of the folder, and a limit on a file's size.
- A mailing of 5,000 with 48 full panels, which took 13 seconds and 300 MB of disk.
- test/run.py, which has the ticket's byte-for-byte case. It passes.

Again, no PDF was opened in a real reader. Places on paper are read from the PDF's commands, and a
line's length is worked out from the font's widths.

### Bugs
Each input starts in a new folder. SPEC.md says that the user can "see what a reader meets at each
stage of opening it".

**1. The picture shows words on a panel where they don't print.**
- Input: in a terminal of 160 by 48, press Space and `t`, type `Welcome to Smile Dental, now open`,
  and press Enter. Press `z`, `z`, `v` and `f`, then Space and `p`.
- Right answer: the heading prints from 6 mm to 187 mm, and the crease is at 148.5 mm. So the end of
  it is on the cover, B1. The picture should show that, or something should warn of it.
- What it did: it showed the whole heading on B2, with room to spare, and the cover as blank.
  Nothing was flagged, and `p` saved without asking. She would only find out on paper.
- It also goes the other way. At 80 by 24, press Space and `t`, type
  `Opening hours are Monday to Friday, 9 to 5`, and press Enter, `v`, `f` and Space. The picture has
  `Friday, 9 to 5` on the cover. That line prints from 6 mm to 81 mm, so the cover is blank.

**2. The report says that the reader meets text that's hidden, and leaves out text that shows.**
- Input: press ← twice, `v`, → six times and `t`. Type `Surprise!`, and press Enter, `f` and `i`.
- Right answer: the word is first met under "Flat, front". It prints from 134.5 mm to 150 mm, and the
  flap covers 128.5 mm to 257 mm. The picture rightly shows none of it. NOTES.md's rule of a tenth is
  for panels, and doesn't cover this.
- What it did: it listed `Text "Surprise!"` under "Closed, front".
- Likewise, after Space, `t`, `Hello`, Enter and `v`, it lists `Hello` on both sides of the closed
  leaflet, though the cover is blank.
- For text that's left out, press →, `v`, `l`, Shift-←, Enter, ← and `t`. Type `SALE`, and press Enter
  and `i`. The word prints from 6 mm to 16 mm, wholly on the 18 mm strip that the flap leaves bare.
  The report doesn't list it until "Flat, front".

### For the owner to decide
Each of these was seen, and looks deliberate, but could cost paper, postage or work.
1. **The usual line to cut along is where most printers can't print.** After step 1 of README.md's
   first mailer, it's 2 mm from the edge, inside the 4 mm that README.md says they clip. `p` says
   nothing of the trim, and the PDF has no other sign of it, so a copy shop may never know.
2. **Quitting can lose the design, with no warning.** Place a text, and wait a second. Let something
   else delete or empty design.json, and press `q`. It exits with 0 and says nothing, and the design
   that was on the screen is gone. NOTES.md allows this, as there's "nothing to save".
3. **An address that can't be delivered isn't flagged.** With `{Name}`, `{Street}` and `{Town}`, the
   row `Ann Lee,,` gets a sheet with only her name. If two lists are joined, the second one's heading
   gets a sheet too, addressed to `Name`, `Street`, `Town`.
4. **A blank field can join two words.** With no suffix, `Dear {Name}{Suffix} and family` prints as
   `Dear Ann Leeand family`, with no flag. That follows README.md's rule for the space after a field.
5. **A coupon's border can run through a line of text, with no flag.** With four lines of opening
   hours and an empty coupon over the last two, the dashes go through `Saturday`. The text is only
   flagged if it's essential.
6. **Esc throws away a draft of any length, without asking.** `u` doesn't bring it back. While moving
   an item or a fold line, the same key keeps the change.
