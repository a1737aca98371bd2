# Notes

## Open questions
- **Does each readout have a raw image of its own?** It's taken to, as in a FITS file with one extension for each. So a strip is only compared with its own readout's data. A camera that puts all its readouts in one raw frame can be checked and mapped, but one readout's strip over another's data goes unnoticed, and new strings don't pack the frame again. They can even collide: with two readouts' data at columns 1 to 2048 and their strips after that, a crop to columns 1001 to 1100 puts the first one's strip inside the second one's data. The alternative is a line in the layout that says there's one frame.
- **Should `picture` be required?** It's optional, and defaults to what the readouts reach. So examples/camera.txt still passes the check without its last line, as a camera half as wide. Requiring it would catch that, and would refuse layouts that pass today.
- **Is every gap a fault?** It's taken to be, even the space between a mosaic's chips, so such a camera has to be given with its places side by side, or a chip at a time.
- **What does a cropped or binned raw image look like?** The camera is taken to skip the rows and columns of data outside the window, and to bin the strip along with the data. Some controllers keep a fixed count of overscan pixels instead.

## Rules that must always hold
1. A camera passes the check exactly when its pieces form one picture: every pixel of the picture comes from one readout, and none from two.
2. Without binning, mapping a pixel to the detector and back returns that same pixel.
3. Calibration strips never appear in the assembled picture.
4. A binning that would combine pixels from two readouts is refused.
5. Cropping or binning never moves or mirrors the sky: the new strings form one picture, with each pixel where it was on the detector.

## Other rules
- Every command but `check` refuses a layout that fails the check.
- A layout's lines end with LF or CR LF. Any other line break inside a line, such as a bare CR, is refused, even in a comment.
- A readout's name is one word with no `=`, `#` or control character, and no two are the same. On the command line, a name that looks like an option needs `--` before it.
- If both DATASEC and DETSEC run backward along an axis, the flips cancel. New strings keep each range's direction, though a range of one pixel has none.
- Gaps are listed by their lowest row, and then from left to right. A gap that isn't a rectangle is cut between rows, and listed as several.
- A readout that overlaps several earlier ones gets one line, which names the first and counts the rest.
- In a binned layout, `to-detector` prints the section of the detector that the raw pixel covers.
- A crop's window is in unbinned detector pixels. It's refused if it runs backward, leaves the picture or splits a binned pixel.
- A crop leaves out the readouts that the window misses. In the others, raw columns and rows that aren't data, such as a prescan, are kept, so the data begins where it did.
- Blocks of binned pixels begin at the picture's lowest corner, which after a crop is the window's.
- A binning that leaves pixels over at the picture's edge is refused, so crop first.
- Binning a binned layout multiplies the factors.
- In a raw image, blocks line up with the data and are numbered from the first whole one, and a strip keeps only the blocks that are wholly inside it.
- If a crop or a binning leaves nothing of a strip, the readout is written without BIASSEC, with a warning on standard error.
