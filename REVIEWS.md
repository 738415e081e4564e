# Reviews

## 2027-01-09, at f31819a
One bug, which takes an unusual link in the leaflet's folder. None was found in ordinary use.

### What was tried
All of it was on the built program, in a terminal, except where it says otherwise.
- The ticket's cases 1 to 4 and 6 to 8, mailings whose blank sides differ, and sides with only odd
  spaces.
- Lists with control characters, PDF syntax, braces and line breaks in their cells, a million blank
  rows, 16,384 columns, and 4,999 of 5,000 rows flagged. Each took about a second or less.
- A design.json that's empty, cut short, another program's, or replaced while open. The folder
  replaced while open, or opened twice through a link. A pipe or a folder in place of print.pdf.
- Signals and a closed terminal while typing, quitting straight after `p` and `P`, and a trim that's
  wider than its hem.
- About 540 runs of 350 random actions, on screens from 5 by 3 to 200 by 50, and 500,000 random
  edits in a test that isn't committed. Nothing panicked.

No PDF was opened in a real reader, since there was none to hand.

### Bugs
**1. A save through a link destroys the design or a kept copy, and says that all is well.**
- Input: open a new folder, mailer. Press `t`, type `One`, and press Enter. Wait a second. In
  another terminal, run `ln -s design.json mailer/print.pdf`. Press `p` and `q`.
- Right answer: design.json still holds the design. Rule 6 in NOTES.md says that work isn't lost, and
  the same link to addresses.csv is refused.
- What it did: it said "Saved print.pdf", and exited with 0. design.json now holds the PDF, no copy
  was kept, and the next start says that it "isn't a valid design". `P` does the same if mailing.pdf
  is the link.
- A kept copy is lost in the same way, though rule 7 says that one is never overwritten. With
  print.pdf linked to design.other-1.json, `p` replaces the copy with the PDF. If you go back to a
  copy by making design.json a link to it, the next edit overwrites the copy, and no other is made.

### For the owner to decide
Each of these was seen, and looks deliberate, but could cost paper, postage or work.
1. **One note on the back brings back every blank page.** With `{Name}` on the front, `{Note}` on
   the back, and a note for just one of 400, mailing.pdf has 800 pages, and 399 are blank. Nothing
   says which row caused it. This is the open question in NOTES.md.
2. **A one-sided mailing can mix fronts and backs, and doesn't say so.** With that design and the
   rows `Ann,` and `,Hi`, page 1 is a front and page 2 is a back. They have to be folded opposite
   ways.
3. **A flag for everyone hides the same flag for one row.** With `Dear {Name}, ☎ 555` and the rows
   `Ann` and `Łukasz`, the dialog has one flag, "For everyone", and no `s`. Someone who accepts the
   `?` for the telephone also sends `Dear ?ukasz`.
4. **A list that's cut short is taken as whole.** If it has `Name,Street,Town` and ends at
   `Bob Roe,3 Mi`, `P` saves that address, with no town and no flag.
5. **A field can print as typed, with no flag.** `Dear {Name),` does so on every sheet, since its
   brace has no partner. And if the list is refused, `p` prints an address as `{Name}` without
   asking, though the sidebar does say that it's refused.
6. **A word that's too long for its line is broken, with no flag.** On a letter fold's cover at 18 pt,
   `www.smiledental-leeds.co.uk/newpatients` prints as `www.smiledental-leeds.co.u` over
   `k/newpatients`. Neither README.md nor NOTES.md gives this rule.
7. **Ctrl-C while retyping keeps the draft, and loses the old text.** Retype `Opening hours` as far
   as `O`, and press Ctrl-C. The design has `O`, and there's no undo at the next start.
