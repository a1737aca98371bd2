# Reviews

## 2027-01-07, at 160b4bb

**No bug found.**

### What was tried
- 5,000 random cameras, mosaics and shared frames, each through six crops or binnings in a row, with and without `--strip-width`. The built program agreed with a separate model that keeps every pixel on the new strings, the warnings, the mapped pixels, whether it refuses, and whether a disturbed layout passes the check.
- 6,000 layouts with numbers up to the largest allowed. Nothing panicked, and every layout that was written passed the check.
- Odd widths and the last one that fits, names that look like options or keywords, odd spaces and line breaks, a layout given twice, two layouts joined, a file cut short, a link, pipes, and a full or closed output.
- Up to 100,000 readouts and chips, in several shapes.

### For the owner to decide
None of these counts as a bug, but each could hurt a user.

1. **`--strip-width` moves nothing that follows a strip.** The ticket asks for that, but it only describes a controller whose strip comes last in the row.
   - A narrower strip leaves a hole, with no warning. `bin examples/shared.txt 1x1 --strip-width 8` puts the strips at columns 2049:2056 and 2081:2088. A controller that clocks 8 columns for each would put the second at 2057:2064. Data that follows a narrowed strip stays where it was, too.
   - A wider strip is refused if something is in its way, as in the open question in NOTES.md. So a camera with a 32-column prescan, or examples/shared.txt, can't keep its 32 columns at 2x2, which is what the option is for.
2. **A strip of overscan rows gets the width too.** With `DATASEC=[1:100,1:100] BIASSEC=[1:100,101:120]`, `2x2 --strip-width 80` writes `BIASSEC=[1:80,51:60]` above data that's 50 columns wide, with no warning. The ticket says every strip.
3. **A file that's cut short at a line's end can pass, if it has no `picture` line.** `head -2 examples/camera.txt | sections check -` passes as a camera half as wide, and `bin` writes strings for it. README.md advises giving `picture`, but none of the three examples does.
4. **A lost warning doesn't change the exit code.** If a binning drops a strip and standard error is full (`2>/dev/full`), it exits with 0. README.md gives 2 for "output that's lost", which holds for standard output.
5. **README.md's times don't hold for every shape.** It gives a minute and a half for 100,000 readouts and chips. The sound mosaic below took 428 s to check. Without its chips, 100,000 readouts staggered like that took 401 s, where README.md gives a minute and a plain grid took 31 s. No real camera is near that size, and 3,000 took 0.3 s.

       awk -v n=100000 'BEGIN { for (i = 1; i <= n; i++) {
         p = sprintf("[%d:%d,%d:%d]", 2*i, 2*i, i, i+n-1)
         print "chip c" i, p; print "readout r" i, "DATASEC=[1:1,1:" n "] DETSEC=" p
       } }' | sections check -

## 2027-01-07, at b09a3f2

**No bug found.** This review looked at what the last one left: the printed words, the reader, and whether steps add up.

### What was tried
- 15,000 random layouts, about 5,700 of them broken, against a separate model that keeps every pixel. The built program agreed on each line of `check`'s report and their order, the `ok` line, which refusal comes first, and the names and numbers in its message.
- Two crops against one, two binnings against one, the same crop twice, and the readouts' order after a crop.
- 30,000 files with a few characters added, changed or cut, against a separate reader. The two agreed on which are refused and at which line, and on what the others say.
- Options that are repeated, misplaced or misspelled, arguments that aren't UTF-8, a folder, closed streams, a 300 MB file that isn't a layout, and all 18 examples in README.md.
- A mosaic of 189 chips and 3,024 readouts, sound and broken, which took 0.02 s at most. The slow case that README.md names, with 3,000 crossed readouts, 3,000 chips and two million gaps, took 8 s and 760 MB.

### For the owner to decide
None of these counts as a bug, but each could hurt a user. The five above are still open.

1. **After a crop, `--strip-width` can give one readout another's strip, with no warning.** `crop examples/shared.txt '[1:100,1:64]'` leaves out `right`, but by README.md's rule its strip's columns stay in the frame, at 133:164. Piping that into `bin - 2x2 --strip-width 32` gives `left` `BIASSEC=[51:82,1:32]`, of which 67:82 are those columns. Without the crop, the same width is refused. NOTES.md allows this, and the string is right only if the controller moves the second strip along, which is the open question there.
2. **A mosaic that has lost a whole chip passes, even with a `picture` line.** README.md advises `picture` for catching readouts that are missing from the far edge, but a chip that's missing along with its readouts becomes dead space. A file that's written chip by chip and cut short does this. Only the `ok` line's counts show it:

       $ { echo 'picture [1:461,1:100]'; grep -v -e east -e e1 -e e2 examples/mosaic.txt; } | sections check -
       ok: one picture of [1:461,1:100] from 2 readouts on 1 chip, binned 1x1

3. **Nothing shows that `frame shared` was left out.** Without that line, examples/shared.txt gets the very same `ok` line. A crop to `[1001:1100,1:64]` then gives `right` `DATASEC=[1100:1025,1:64]`, where the shared frame has it at `[100:25,1:64]`.
4. **A crop can take most of a strip with no warning.** In a shared frame, a strip loses the columns that another readout's data gives up. README.md's rule asks for that, and there's a warning only if nothing is left. Cropped to `[1:70,1:100]`, `a` keeps 2 of its 32 columns here, though all its rows are read:

       frame shared
       readout a DATASEC=[1:100,1:50] BIASSEC=[101:132,1:50] DETSEC=[1:100,1:50]
       readout b DATASEC=[33:132,51:100] BIASSEC=[1:32,51:100] DETSEC=[1:100,51:100]

5. **A name can hold a space that can't be seen.** `left` with a no-break space after it, as pasted from a document, is a different name from `left`, and a layout with both passes. `to-raw` prints the two alike, so typing its answer into `to-detector` can reach the other readout.
6. **Lost help text exits with 101.** `sections --help > /dev/full` does, where README.md gives 2 for output that's lost.
