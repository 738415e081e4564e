# Notes

## Open questions about the spec
- Should the flat sheet show letters that lie on the strip that's trimmed off? Its picture has that
  strip, with the line to cut along, but the reader never meets them. So for now they count as
  showing in no view, by rule 15. Their item is flagged.

## Rules that must always hold
1. Every panel has exactly one reverse side, which prints right behind it.
2. The panel widths add up to the sheet, and so do the heights.
3. Text reads upright in the view where I placed it, on the screen and on paper.
4. Anything that I marked essential is flagged if it lies on the back of a coupon.
5. If I trim what I'm told to, every panel tucks inside its fold.
6. My work isn't lost, and a file that the program can't read is never overwritten.
7. A design.json that something else put there is never lost to a save, unless it came in the
   instant between looking and saving. A kept copy is never overwritten.
8. If tearing off the coupons would split my leaflet, I'm told before it prints.
9. No text prints less than 4 mm from the sheet's edge without a flag.
10. Each recipient whom I haven't left out gets exactly one sheet, and nobody else's details are on
    either side of it.
11. No sheet in a mailing has a flag that I wasn't shown first.
12. The program never changes my list.
13. Leaving out blank pages never loses or moves any text or coupon.
14. A leaflet with something on both sides prints just as it would if no page were ever left out.
15. The picture and the report never show me words where the reader won't meet them.
16. Saving one of my leaflet's files never destroys another.

## Other rules
- A fold line runs right across the sheet, vertically or horizontally. A new one is folded last, and
  snaps to a half, a third or a quarter that's within 5 mm.
- A line's place is measured from the left or top of the flat front. Its direction, such as "left
  over", is as it's seen from the front when that fold is made.
- The reader turns the leaflet over from left to right, like a page. So text prints upright or upside
  down, and never at a right angle.
- A fold creases every layer that it crosses, so one fold may make several creases. Paper that passes
  it by 10 mm or less stays flat. It sticks out, or needs trimming if it's inside the fold.
- A fold within 10 mm of an edge or another crease, or across a strip that reaches no more than
  10 mm either side, can't be added. If later edits make one so, it's flagged and isn't made.
  Those lengths are measured before any trimming, and so is a hem. One of 10.5 mm that loses 2 mm
  isn't flagged.
- Paper inside a fold has to stop 2 mm short of the crease. If what's in the way is a crease and not
  an edge, it can't be cut, so it's flagged. Otherwise the paper's thickness is ignored.
- Trimming is by cutting or by moving the fold, as the user chooses. The program says how much too
  wide a panel is. If she leaves the fold where it is, the print has a line to cut along. A panel's
  width includes the strip that's cut off.
- A panel counts as seen in a view if more than a tenth of it shows. It's listed as printing upside
  down if it hangs that way in the first view where the reader sees it. An item that would be upside
  down at first sight is flagged, and isn't turned. If it crosses creases, that goes for each
  panel's part of it.
- A letter whose middle is right on a crease counts as after it, in the order that it's read. In the
  picture, blank lines give way to words when the cells run out.
- Moving or resizing an item keeps its view, and keeps it on the paper that's flat in that view.
  Pasting it places it afresh. An item's view is a count of folds, so reordering them keeps a cover's
  text in the closed view.
- When the folds change, text keeps its place on the sheet, and turns so that it's still upright in
  its view. If that view no longer shows it, it's flagged.
- An address starts out essential, and is flagged unless it shows on the closed leaflet. Only its
  text prints. A coupon prints with a dashed border, and is flagged unless it reaches an edge.
- The leaflet gets one flag if the paper that's left after trimming is in two or more pieces once
  every coupon, on either side, is torn off. Pieces that meet only at a corner are separate, and
  creases separate nothing. If no paper remains, there's no flag.
- An item gets one flag if any line that it prints is less than 4 mm from an edge of the untrimmed
  sheet. A line is measured by its own width, with any spaces before it, and its full line height.
  Blank lines, the empty part of an item, coupon borders and the marks for creases and cuts don't
  count.
- When an item is typed, pasted or given another size of text, it grows taller to hold its text
  where there's room. It keeps to the paper that shows in its view, if that's tall enough. Lines
  that still don't fit are flagged, and aren't printed.
- A character that the font lacks prints as a question mark. Its line is measured as it was typed,
  so near an edge it may have only the flag for that character. Soft hyphens are dropped from text
  that's typed or pasted.
- Flags don't stop a print, but they're shown first. They move nothing, and change nothing in it.
  `y` doesn't wait for a long dialog to be scrolled. The mailing's dialog counts the flags in its
  title, and puts long lists of rows last.
- A side is blank if it prints no text and no coupon border. Lines that don't fit aren't printed, so
  they don't count. Nor do ordinary and no-break spaces, but any other space that prints as a
  question mark does.
- A mailing is one-sided if nobody who's saved in it has something on both sides. Each recipient then
  gets the page that `p` would give them, so one may get a front and the next a back. Otherwise
  everybody keeps both pages, and there's no second file.
- A one-sided PDF also asks the print dialog for one-sided printing.
- The paper is A5, A4, A3, Letter, Legal or Tabloid, either way up. Changing it stretches the folds
  and the items, but not the size of the text.
- If the program is stopped while text is being typed, that text is kept, unless it's empty. If an
  item was being retyped, its old text is then lost. Esc throws a draft away, and that can't be
  undone.
- One copy of the program at a time can open a folder. If the design can't be saved at the end, it's
  printed on the terminal.
- A design.json that can't be read or copied during a save is left alone, and the save has failed.
  No copy is made of a deleted file, or of what the program last read or wrote, even if that save
  was reported as failed. An earlier version of its own that comes back is copied like any other.
- With no unsaved edit, design.json is only looked at when the program stops. If the whole folder
  has gone by then, it's made again. If the file can't be read, the save has failed. An edit that's
  undone still counts as editing a new folder. With no edit, a new folder is left as it is, even if
  something else has put an invalid design.json there.
- When the program stops, it names every copy that it has made, since a key or a dialog may have
  taken one off the status line unread.
- A list's quoting is broken if a quote isn't closed, is in an unquoted cell or has text after it.
  A carriage return by itself outside quotes is refused too. A row's extra cells count even if
  they're blank. Row 1 is the file's first line, even if that's empty.
- A row with text only in unnamed columns isn't a recipient.
- In a list and its fields, trimming and "blank" cover every kind of space, such as a no-break one. A
  line break in a column's name counts as a space.
- A field's name has to match but for case, so `{ Name }` and `{}` are fields that the list lacks.
  So are braces around a field: `{{Name}}` prints the name in braces, and is flagged. A brace with no
  partner on its line is ordinary text.
- The sidebar, the status line, the report and the dialog for `p` name an item by its text as it's
  filled in. Undo and redo keep the recipient who's showing.
- In a mailing, a split and a fold's problems are flags for everyone. `s` leaves nobody out for a flag
  that everyone has. The same address in two rows gets two sheets.
- Two of the leaflet's files are the same if they're hard links, or if symbolic links lead them to
  one place, even if there's no file there yet. Any design.other-N.json counts as a kept copy. A save
  goes through a link to any other file in the folder.
- If design.json isn't a file or can't be read, the program stops at the start with status 1 and the
  reason. For a list that can't be read, the reason is given without the path.
- A list that's a link out of the leaflet's folder can't be read.
- If the disk fails just after mailing.pdf has been replaced, the new mailing is there, whole. The
  status line says so, and asks for it to be saved again, since a power cut might undo it.
