# Notes

## Open questions
None.

## Rules that must always hold
1. A camera passes the check exactly when its pieces form one picture: every pixel of the picture comes from one readout, and none from two. In a shared frame, no raw pixel may belong to two readouts either, as data or as strip.
2. Without binning, mapping a pixel to the detector and back returns that same pixel.
3. Calibration strips never appear in the assembled picture. In a shared frame, nobody's strip does.
4. A binning that would combine pixels from two readouts is refused, on the detector or in a shared frame.
5. Cropping or binning never moves or mirrors the sky: the new strings form one picture, with each pixel where it was on the detector. Those for a shared frame pass the check as a shared frame.

## Other rules
- Every command but `check` refuses a layout that fails the check.
- `picture` is optional, since the `ok` line shows what was checked.
- Any pixel of the picture that no readout covers is a gap, even the space between a mosaic's chips.
- `frame shared` may be on any line. A second `frame` line, or one with anything else or nothing after that word, can't be read. `crop` and `bin` write it just after `binning`, even if one readout is left.
- A layout's lines end with LF or CR LF. Any other line break inside a line, such as a bare CR, is refused, even in a comment.
- A readout's name is one word with no `=`, `#` or control character, and no two are the same. On the command line, a name that looks like an option needs `--` before it.
- If both DATASEC and DETSEC run backward along an axis, the flips cancel. New strings keep each range's direction, though a range of one pixel has none.
- Gaps are listed by their lowest row, and then from left to right. A gap that isn't a rectangle is cut between rows, and listed as several.
- A readout that overlaps several earlier ones gets one line, which names the first and counts the rest.
- In a shared frame, a readout that shares a raw pixel with earlier ones gets one `frame:` line, which names the first of them, and then itself. If the two meet in several ways, it gives the first of: data and data, data and strip, strip and data, strip and strip. Its section runs forward. These lines follow all the others, in the readouts' order.
- In a binned layout, `to-detector` prints the section of the detector that the raw pixel covers.
- A crop's window is in unbinned detector pixels. It's refused if it runs backward, leaves the picture or splits a binned pixel.
- A crop leaves out the readouts that the window misses, and skips the data outside the window. Raw columns and rows that aren't data, such as a prescan, are kept, so in a readout's own raw image the data begins where it did.
- A shared frame closes up as a whole, judged as it was before the crop. A column or a row stays even if it holds only the strip of a readout that's left out. A new DATASEC is just the readout's data in the window, wherever that now lies, and a strip keeps those of its columns and rows that stay.
- Blocks of binned pixels begin at the picture's lowest corner, which after a crop is the window's.
- A binning that leaves pixels over at the picture's edge is refused, so crop first.
- Binning a binned layout multiplies the factors.
- In a raw image, blocks line up with the data and are numbered from the first whole one. A strip is binned with its data, and keeps only the blocks that are wholly inside it.
- A shared frame is binned on one grid, lined up with the first readout's data. After the other refusals, a binning is refused if another readout's data doesn't begin at a block's edge, and then if a block would hold raw pixels of two readouts, even if both are strips. Both refusals name the two readouts.
- The columns and rows before a shared frame's first whole block are dropped, so two strips may both be in them. At the far end every block counts, since a layout doesn't say where the frame ends.
- If a crop or a binning leaves nothing of a strip, the readout is written without BIASSEC, with a warning on standard error.
