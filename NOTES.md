# Notes

## Rules that must always hold
1. Every panel has exactly one reverse side, which prints right behind it.
2. The panel widths add up to the sheet, and so do the heights.
3. Text reads upright in the view where I placed it, on the screen and on paper.
4. If I trim what I'm told to, every panel tucks inside its fold.
5. The picture and the report never show me words where the reader won't meet them. So letters on
   the strip that's trimmed off show in no view, not even on the flat sheet.
6. Anything that I marked essential is flagged if it lies on the back of a coupon.
7. If tearing off the coupons would split my leaflet, I'm told before it prints.
8. No text prints less than 4 mm from the sheet's edge without a flag.
9. No sheet in a mailing has a flag that I wasn't shown first.
10. Each recipient whom I haven't left out gets exactly one sheet, and nobody else's details are on
    either side of it.
11. Leaving out blank pages changes nothing else, so it never loses or moves any text or coupon.
12. My work and my files aren't lost. The program never changes my list, a kept copy or a file that
    it can't read, and saving one of my leaflet's files never destroys another. A design.json that
    something else put there is never lost to a save, unless it came in the instant between looking
    and saving.

## Other rules

### The paper
- The paper is A5, A4, A3, Letter, Legal or Tabloid, either way up. Changing it stretches the folds
  and the items, but not the size of the text.
- A fold line runs right across the sheet, vertically or horizontally. A new one is folded last, and
  snaps to a half, a third or a quarter that's within 5 mm.
- A line's place is measured from the left or top of the flat front. Its direction, such as "left
  over", is as it's seen from the front when that fold is made.
- The reader turns the leaflet over from left to right, like a page. So text prints upright or
  upside down, and never at a right angle.
- Paper that passes a fold by 10 mm or less stays flat. It sticks out, or needs trimming if it's
  inside the fold.
- A fold within 10 mm of an edge or another crease, or across a strip that reaches no more than
  10 mm either side, can't be added. If later edits make one so, it's flagged and isn't made.
  Those lengths are measured before any trimming, and so is a hem. One of 10.5 mm that loses 2 mm
  isn't flagged.
- A panel that's too wide to tuck inside a fold gets a line to cut along in the print, unless the
  user moves the fold instead. Its width includes the strip that's cut off. If what's within 2 mm of
  the fold is a crease and not an edge, it can't be cut, so it's flagged. Otherwise the paper's
  thickness is ignored.
- A panel counts as seen in a view if more than a tenth of it shows. It's listed as printing upside
  down if it hangs that way in the first view where the reader sees it.

### Items
- Moving or resizing an item keeps its view. Pasting it places it afresh. An item's view is a count
  of folds, so reordering them keeps a cover's text in the closed view.
- When the folds change, text keeps its place on the sheet, and turns so that it's still upright in
  its view. If that view no longer shows it, it's flagged.
- An item that would be upside down at first sight is flagged, and isn't turned. If it crosses
  creases, that goes for each panel's part of it.
- An address starts out essential, and is flagged unless it shows on the closed leaflet. Only its
  text prints. A coupon prints with a dashed border, and is flagged unless it reaches an edge.
- When an item is typed, pasted or given another size of text, it grows taller to hold its text
  where there's room. It keeps to the paper that shows in its view, if that's tall enough. Lines
  that still don't fit are flagged, and aren't printed.
- A line with a character that the font lacks is measured as it was typed, so near an edge it may
  have only the flag for that character. Soft hyphens are dropped from text that's typed or pasted.
- A letter whose middle is right on a crease counts as after it, in the order that it's read. In the
  picture, blank lines give way to words when the cells run out.
- Esc throws a draft away, and that can't be undone. If the program is stopped while text is being
  typed, that text is kept, unless it's empty. If an item was being retyped, its old text is then
  lost.

### Flags and printing
- A split leaflet gets one flag, however many pieces are left once it's trimmed and every coupon, on
  either side, is torn off. Pieces that meet only at a corner are separate, and creases separate
  nothing. If no paper remains, there's no flag.
- An item gets one flag, however many of its lines are near the edge. A line is measured by its own
  width, with any spaces before it, and its full line height. Blank lines, the empty part of an
  item, coupon borders and the marks for creases and cuts don't count.
- Flags move nothing, and change nothing in a print. `y` doesn't wait for a long dialog to be
  scrolled. The mailing's dialog counts the flags in its title, and puts long lists of rows last.
- Lines that don't fit don't keep a side from being blank. Nor do ordinary and no-break spaces, but
  any other space does, since it prints as a question mark.
- A PDF asks the print dialog to print it as the status line says.

### The list
- A list's quoting is broken if a quote isn't closed, is in an unquoted cell or has text after it.
  A carriage return by itself outside quotes is refused too. A row's extra cells count even if
  they're blank. Row 1 is the file's first line, even if that's empty.
- A row with text only in unnamed columns isn't a recipient. The same address in two rows gets two
  sheets.
- In a list and its fields, trimming and "blank" cover every kind of space, such as a no-break one.
  A line break in a column's name counts as a space.
- A field's name has to match but for case, so `{ Name }` and `{}` are fields that the list lacks.
  So are braces around a field: `{{Name}}` prints the name in braces, and is flagged. A brace with
  no partner on its line is ordinary text.
- The sidebar, the status line, the report and the dialog for `p` name an item by its text as it's
  filled in. Undo and redo keep the recipient who's showing.
- In a mailing, a split and a fold's problems are flags for everyone.
- A list that's a link out of the leaflet's folder can't be read. For any list that can't be read,
  the reason is given without the path.

### Files
- One copy of the program at a time can open a folder.
- If design.json isn't a file or can't be read, the program stops at the start with status 1 and the
  reason. If it can't be read or copied during a save, or read on stopping, the save has failed.
- No copy is made of a deleted design.json, or of what the program last read or wrote, even if that
  save was reported as failed. An earlier version of its own that comes back is copied like any
  other.
- With no unsaved edit, design.json is only looked at when the program stops. If the whole folder
  has gone by then, it's made again. An edit that's undone still counts as editing a new folder.
  With no edit, a new folder is left as it is, even if something else has put an invalid design.json
  there.
- Two of the leaflet's files are the same if they're hard links, or if symbolic links lead them to
  one place, even if there's no file there yet. Any design.other-N.json counts as a kept copy. A
  save goes through a link to any other file in the folder.
- If the disk fails just after mailing.pdf has been replaced, the new mailing is there, whole. The
  status line says so, and asks for it to be saved again, since a power cut might undo it.
