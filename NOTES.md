# Notes

## Rules that must always hold
1. A camera passes the check exactly when its pieces form one picture: every pixel of the picture comes from one readout, and none from two. In a mosaic that goes for the pixels that are on a chip, and no pixel of the dead space comes from any readout. No two chips overlap, and each readout lies within one. In a shared frame, no raw pixel may belong to two readouts either, as data or as strip.
2. Without binning, mapping a pixel to the detector and back returns that same pixel.
3. Calibration strips never appear in the assembled picture. In a shared frame, nobody's strip does.
4. A binning that would combine pixels from two readouts is refused, on the detector or in a shared frame.
5. Cropping or binning never moves or mirrors the sky: the new strings form one picture, with each pixel where it was on the detector. Those for a shared frame pass the check as a shared frame, and those for a mosaic as a mosaic of the same chips.
6. `to-chip` and `from-chip` undo each other, and no crop or binning changes their answers.
7. With `--strip-width`, every strip that's written has exactly that many columns, and nothing else changes or moves to make room. A width never changes the number of columns of a strip that doesn't come last.
8. No name that's read holds white space or a default ignorable character.

## Other rules
These are the rules that neither SPEC.md nor README.md gives.

### Reading
- A layout's lines end with LF or CR LF. Any other line break inside a line, such as a bare CR, is refused, even in a comment.
- A `chip` or a `frame` line may be anywhere. A `chip` line has just a name and a section. A second `frame` line, or one with anything but `shared` after that word, can't be read.
- A name has no `=`, `#` or control character. A chip may have a readout's name. On the command line, a name that looks like an option needs `--` before it.
- A name with an invisible character is only reported if the layout can otherwise be read, and before it's checked. The message gives the first such line, and that name's first such character. A line break, a control character or a mark that changes the text's direction has its own message, with no code.
- A width is written like one of a pixel's numbers: digits with no sign, which may be padded, from 1 to 9223372036854775807. That's also the largest column.

### What `check` prints
- A mosaic's `ok` line counts the chips that the picture meets.
- `chip:` lines come before all others. First, each chip that overlaps an earlier one, even outside the picture, gets one line, which names the first of those and then itself, with a forward section. Then each readout that no single chip holds gets one, with its place as written.
- A readout that overlaps several earlier ones gets one line, which names the first and counts the rest.
- Gaps are listed by their lowest row, and then from left to right. A gap that isn't a rectangle is cut between rows, and listed as several. A mosaic's are listed chip by chip, in the chips' order. There, a readout covers its place even if that isn't within one chip, and a gap where two chips overlap is listed for both.
- In a shared frame, a readout that shares a raw pixel with earlier ones gets one `frame:` line, which names the first of them, and then itself. If the two meet in several ways, it gives the first of: data and data, data and strip, strip and data, strip and strip. Its section runs forward. These lines follow all the others, in the readouts' order.

### Mapping
- If both DATASEC and DETSEC run backward along an axis, the flips cancel.
- `to-raw` refuses any pixel outside the picture for being outside it. It only says that a pixel is on no chip if it's in the picture's dead space.

### Cropping and binning
- `crop` and `bin` write `frame shared` just after `binning`, even if one readout is left. They write every chip unchanged and in order, just before the readouts, even one that's outside the picture.
- A crop keeps a prescan, so in a readout's own raw image the data begins where it did. What a shared frame skips is judged as it was before the crop, and a new DATASEC is just the readout's data in the window, wherever that now lies.
- Blocks of binned pixels begin at the picture's lowest corner, which after a crop is the window's. A chip's begin at its part's lowest corner even if it's flipped, and never span two chips.
- Two strips may both be in the columns or rows that are dropped before a shared frame's first whole block. At the far end every block counts, since a layout doesn't say where the frame ends.
- A binning is refused for the first of these reasons that holds:
  1. It would combine two readouts on the detector. This is skipped if the block's size is too large to count.
  2. It leaves pixels over. In a mosaic, the refusal names the first chip whose part doesn't divide evenly.
  3. In a shared frame, a readout's data doesn't begin at a block's edge. The refusal names the first readout and that one.
  4. In a shared frame, a block would hold raw pixels of two readouts. The refusal names both.
- After those, a width is refused for the first readout whose strip would pass the largest column or overlap its own data, and for the column if both are true. Next, in a shared frame, it's refused for the first clash that `check` would list. A strip that doesn't come last is the last reason.
- Only the new layout's sections are in a strip's way, or keep it from coming last. It may take in raw pixels that belong to no readout there, even those of a strip that the binning dropped.
