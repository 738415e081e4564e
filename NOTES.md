# Notes

## Open questions about the spec
- **Does "trimming" mean cutting the paper, or moving the fold?** Printers do both. The program says
  how much too wide a panel is, and leaves the choice to the user. If she leaves the fold where it
  is, the print has a line to cut along. A panel's width includes the strip that's cut off.
- **How does the reader turn the leaflet over?** We assume left to right, like a page, and never
  sideways or top over bottom. So text prints upright or upside down, and never at a right angle.
- **What if the folds change after text is placed?** The text stays where it is on the sheet, and
  turns so that it's still upright in its view. If that view no longer shows it, it's flagged.

## Rules that must always hold
1. Every panel has exactly one reverse side, which prints right behind it.
2. The panel widths add up to the sheet, and so do the heights.
3. Text reads upright in the view where I placed it, on the screen and on paper.
4. Anything that I marked essential is flagged if it lies on the back of a coupon.
5. If I trim what I'm told to, every panel tucks inside its fold.
6. My work isn't lost, and a file that the program can't read is never overwritten.
