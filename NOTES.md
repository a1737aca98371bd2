# Notes

## Open questions
None.

## Rules that must always hold
1. A camera passes the check exactly when its pieces form one picture: every pixel of the picture comes from one readout, and none from two. In a mosaic that goes for the pixels that are on a chip, and no pixel of the dead space comes from any readout. No two chips overlap, and each readout lies within one. In a shared frame, no raw pixel may belong to two readouts either, as data or as strip.
2. Without binning, mapping a pixel to the detector and back returns that same pixel.
3. Calibration strips never appear in the assembled picture. In a shared frame, nobody's strip does.
4. A binning that would combine pixels from two readouts is refused, on the detector or in a shared frame.
5. Cropping or binning never moves or mirrors the sky: the new strings form one picture, with each pixel where it was on the detector. Those for a shared frame pass the check as a shared frame, and those for a mosaic as a mosaic of the same chips.
6. `to-chip` and `from-chip` undo each other, and no crop or binning changes their answers.
7. With `--strip-width`, every strip that's written has exactly that many columns. The option changes no DATASEC or DETSEC, and without it `bin` sets no strip's width.
8. A width never changes the number of columns of a strip that doesn't come last, and nothing ever moves to make room for one.
9. No name that's read holds white space or a default ignorable character.

## Other rules
- Every command but `check` refuses a layout that fails the check.
- `picture` is optional, since the `ok` line shows what was checked.
- A layout with a `chip` line is a mosaic. Without one, any pixel of the picture that no readout covers is a gap.
- A `chip` line may be anywhere, and has just a name and a section. A mosaic still needs a readout. `crop` and `bin` write every chip unchanged and in order, just before the readouts, even one that's outside the picture.
- `frame shared` may be on any line. A second `frame` line, or one with anything else or nothing after that word, can't be read. `crop` and `bin` write it just after `binning`, even if one readout is left.
- A layout's lines end with LF or CR LF. Any other line break inside a line, such as a bare CR, is refused, even in a comment.
- A readout's or a chip's name is one word with no `=`, `#` or control character. No two readouts have the same name, and no two chips, but a chip may have a readout's. On the command line, a name that looks like an option needs `--` before it.
- A name with an invisible character is only reported if the layout can otherwise be read, and before it's checked. The message gives the first such line, and that name's first such character. A line break, a control character or a mark that changes the text's direction has its own message, with no code.
- If both DATASEC and DETSEC run backward along an axis, the flips cancel. New strings keep each range's direction, though a range of one pixel has none.
- Gaps are listed by their lowest row, and then from left to right. A gap that isn't a rectangle is cut between rows, and listed as several.
- A mosaic's gaps are listed chip by chip, in the chips' order, and each names its chip. A readout covers its place even if that isn't within one chip, and a gap where two chips overlap is listed for both.
- `chip:` lines come before all others. First, each chip that overlaps an earlier one, even outside the picture, gets one line, which names the first of those and then itself, with a forward section. Then each readout that no single chip holds gets one, with its place as written.
- A mosaic's `ok` line counts the chips that the picture meets.
- A readout that overlaps several earlier ones gets one line, which names the first and counts the rest.
- In a shared frame, a readout that shares a raw pixel with earlier ones gets one `frame:` line, which names the first of them, and then itself. If the two meet in several ways, it gives the first of: data and data, data and strip, strip and data, strip and strip. Its section runs forward. These lines follow all the others, in the readouts' order.
- In a binned layout, `to-detector` prints the section of the detector that the raw pixel covers.
- `to-raw` says that a pixel is on no chip if it's in the picture's dead space. Any pixel outside the picture is refused for being outside it.
- `to-chip` and `from-chip` work in unbinned pixels, inside the picture or not. They refuse a pixel on no chip, an unknown chip and a pixel beyond the chip's size, so they refuse everything in a layout without chips.
- A crop's window is in unbinned detector pixels. It's refused if it runs backward, leaves the picture, meets none of a mosaic's chips or splits a binned pixel. It may span dead space, or begin or end in it.
- A crop leaves out the readouts that the window misses, and skips the data outside the window. Raw columns and rows that aren't data, such as a prescan, are kept, so in a readout's own raw image the data begins where it did.
- A shared frame closes up as a whole, judged as it was before the crop. A column or a row stays even if it holds only the strip of a readout that's left out. A new DATASEC is just the readout's data in the window, wherever that now lies, and a strip keeps those of its columns and rows that stay.
- Blocks of binned pixels begin at the picture's lowest corner, which after a crop is the window's. In a mosaic, each chip's begin at the lowest corner of its part of the picture, even if it's flipped, and never span two chips.
- A binning that leaves pixels over at the picture's edge is refused, so crop first. In a mosaic, only each chip's part of the picture has to divide evenly, and the refusal names the first chip whose part doesn't. It comes after the refusal to combine two readouts, unless the block's size is too large to count.
- Binning a binned layout multiplies the factors.
- In a raw image, blocks line up with the data and are numbered from the first whole one. A strip is binned with its data, and keeps only the blocks that are wholly inside it, unless `--strip-width` then sets its columns.
- A shared frame is binned on one grid, lined up with the first readout's data. After the other refusals, a binning is refused if another readout's data doesn't begin at a block's edge, and then if a block would hold raw pixels of two readouts, even if both are strips. Both refusals name the two readouts.
- The columns and rows before a shared frame's first whole block are dropped, so two strips may both be in them. At the far end every block counts, since a layout doesn't say where the frame ends.
- If a crop or a binning leaves nothing of a strip, the readout is written without BIASSEC, with a warning on standard error. `--strip-width` doesn't bring it back.
- With `--strip-width`, a strip's columns run the way that they did in the layout that was read, even if the binning alone would leave just one. A strip that was one column wide there runs forward.
- A width is written like one of a pixel's numbers: digits with no sign, which may be padded, from 1 to 9223372036854775807. That's also the largest column.
- A width is only judged once the binning has passed its own refusals. It's refused for the first readout whose strip would pass the largest column or overlap its own data, and for the column if both are true. After that, in a shared frame, it's refused for the first clash that `check` would list. Last, it's refused for the first readout whose strip would change and doesn't come last.
- Only the new layout's sections are in a strip's way, or keep it from coming last. It may take in raw pixels that belong to no readout there, even those of a strip that the binning dropped.
