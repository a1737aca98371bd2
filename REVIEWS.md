# Reviews

## 2027-01-07, at 160b4bb

**No bug found.**

### What was tried
- 5,000 random cameras, mosaics and shared frames, each through six crops or binnings in a row, with and without `--strip-width`. The built program agreed with a separate model that keeps every pixel on the new strings, the warnings, the mapped pixels, whether it refuses, and whether a disturbed layout passes the check.
- 6,000 layouts with numbers up to the largest allowed. Nothing panicked, and every layout that was written passed the check.
- Odd widths and the last one that fits, names that look like options or keywords, odd spaces and line breaks, a layout given twice, two layouts joined, a file cut short, a link, pipes, and a full or closed output.
- Up to 100,000 readouts and chips, in several shapes.

### For the owner to decide
None of these counts as a bug, but each could hurt a user.

1. **`--strip-width` moves nothing that follows a strip.** The ticket asks for that, but it only describes a controller whose strip comes last in the row.
   - A narrower strip leaves a hole, with no warning. `bin examples/shared.txt 1x1 --strip-width 8` puts the strips at columns 2049:2056 and 2081:2088. A controller that clocks 8 columns for each would put the second at 2057:2064. Data that follows a narrowed strip stays where it was, too.
   - A wider strip is refused if something is in its way, as in the open question in NOTES.md. So a camera with a 32-column prescan, or examples/shared.txt, can't keep its 32 columns at 2x2, which is what the option is for.
2. **A strip of overscan rows gets the width too.** With `DATASEC=[1:100,1:100] BIASSEC=[1:100,101:120]`, `2x2 --strip-width 80` writes `BIASSEC=[1:80,51:60]` above data that's 50 columns wide, with no warning. The ticket says every strip.
3. **A file that's cut short at a line's end can pass, if it has no `picture` line.** `head -2 examples/camera.txt | sections check -` passes as a camera half as wide, and `bin` writes strings for it. README.md advises giving `picture`, but none of the three examples does.
4. **A lost warning doesn't change the exit code.** If a binning drops a strip and standard error is full (`2>/dev/full`), it exits with 0. README.md gives 2 for "output that's lost", which holds for standard output.
5. **README.md's times don't hold for every shape.** It gives a minute and a half for 100,000 readouts and chips. The sound mosaic below took 428 s to check. Without its chips, 100,000 readouts staggered like that took 401 s, where README.md gives a minute and a plain grid took 31 s. No real camera is near that size, and 3,000 took 0.3 s.

       awk -v n=100000 'BEGIN { for (i = 1; i <= n; i++) {
         p = sprintf("[%d:%d,%d:%d]", 2*i, 2*i, i, i+n-1)
         print "chip c" i, p; print "readout r" i, "DATASEC=[1:1,1:" n "] DETSEC=" p
       } }' | sections check -
