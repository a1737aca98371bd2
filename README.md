# sections

An astronomical camera is read out in pieces, and each piece is described by section strings such as `[2048:1025,1:4096]`. `sections` is a command for the people who build such cameras. It checks that the pieces form one picture, maps pixels between the raw images and the detector, and writes the new strings for a cropped or binned exposure.

## A first example

Build the program in this folder, and put it on your PATH:

    stet release -o out/sections
    export PATH="$PWD/out:$PATH"

[examples/camera.txt](examples/camera.txt) describes a camera that's read out in two halves. Check it, then crop it to a window of 100 by 100 pixels, and bin that in blocks of 2 by 2:

    $ sections check examples/camera.txt
    ok: one picture of [1:2048,1:4096] from 2 readouts, binned 1x1
    $ sections crop examples/camera.txt '[1001:1100,201:300]' | sections bin - 2x2
    picture [1001:1100,201:300]
    binning 2x2
    readout left DATASEC=[1:12,1:50] BIASSEC=[13:28,1:50] DETSEC=[1001:1024,201:300]
    readout right DATASEC=[1:38,1:50] BIASSEC=[39:54,1:50] DETSEC=[1100:1025,201:300]

The last four lines are the strings for that exposure.

It's [proved](#whats-proved) that a camera passes the check exactly when its pieces form one picture, that pixels map to the right place in both directions, and that a crop or a binning leaves the data that it keeps where it was on the detector. Reading the file and the command line, the wording of messages and the exit codes are [only tested](#whats-only-tested). The program can only judge what the file says, so read its [limits](#limits) too.

## The layout file

A file that describes a camera is called a layout. It has a line for each piece, which is called a readout:

    readout left  DATASEC=[1:1024,1:4096] BIASSEC=[1025:1056,1:4096] DETSEC=[1:1024,1:4096]
    readout right DATASEC=[1:1024,1:4096] BIASSEC=[1025:1056,1:4096] DETSEC=[2048:1025,1:4096]

`DATASEC` is the data in that readout's own raw image, and `BIASSEC` is its calibration strip, if it has one. `DETSEC` is its place on the detector, always in unbinned pixels. A section gives its columns and then its rows. Ranges count from one, include both ends, and run backward to mean a flip. `#` begins a comment. Four more kinds of line are optional:

- `picture [1:2048,1:4096]` is the part of the detector that has to be covered. The default runs from 1,1 to the farthest place or chip, so give it to catch readouts that are missing from the far edge.
- `binning 2x2` says that the raw images are binned already.
- `frame shared` says that every `DATASEC` and `BIASSEC` is in the same raw image. See [One raw frame](#one-raw-frame).
- `chip east [461:262,100:1]` places one of several chips, which may have dead space between them. See [A mosaic](#a-mosaic).

## The commands

Each command takes a layout first, as a file or as `-` for standard input. `sections --help` lists them all.

`check` prints an `ok` line, or else lists the gaps, the overlaps and the pieces that don't fit. Every other command refuses a layout that fails the check.

    $ sed 's/2048:1025/2049:1026/' examples/camera.txt | sections check -
    gap: no readout covers [1025:1025,1:4096]

`to-detector` says where a readout's raw pixel lands on the detector. In a binned layout, it prints the section that the pixel covers. `to-raw` goes the other way.

    $ sections to-detector examples/camera.txt right 1,7
    2048,7
    $ sections to-raw examples/camera.txt 2048,7
    right 1,7

`crop` and `bin` each write a new layout, which any command can read. `crop` takes a window in unbinned detector pixels, and leaves out the readouts that the window misses. `bin` takes the columns and rows of a block, and multiplies any binning that the layout has already. If nothing is left of a strip, either command writes that readout without `BIASSEC`, and warns on standard error.

A binning is refused if it would combine pixels from two readouts. It's also refused if it leaves pixels over at the picture's edge, so crop first in that case.

    $ sections bin examples/camera.txt 3x3
    sections: that binning would combine pixel 1024,1 of readout left with pixel 1025,1 of readout right

The exit code is 1 for a failed check or a refusal. It's 2 for input that can't be read, or for standard output that's lost, even if that's the help.

## A mosaic

[examples/mosaic.txt](examples/mosaic.txt) has two chips, with 61 dead columns between them:

    chip west [1:200,1:100]
    chip east [461:262,100:1]
    readout w1 DATASEC=[1:100,1:100] BIASSEC=[101:116,1:100] DETSEC=[1:100,1:100]
    readout w2 DATASEC=[1:100,1:100] BIASSEC=[101:116,1:100] DETSEC=[200:101,1:100]
    readout e1 DATASEC=[1:100,1:100] BIASSEC=[101:116,1:100] DETSEC=[461:362,100:1]
    readout e2 DATASEC=[1:100,1:100] BIASSEC=[101:116,1:100] DETSEC=[262:361,100:1]

A chip's place is in unbinned detector pixels. Its own pixel 1,1 is at the first number of each range, so `east` is mounted flipped both ways. Only the picture's pixels that are on a chip have to be covered. Chips may touch but not overlap, and each readout has to lie within one. `to-chip` and `from-chip` convert to and from a chip's own pixels, such as those of a defect list. They work in unbinned pixels, inside the picture or not.

    $ sections check examples/mosaic.txt
    ok: one picture of [1:461,1:100] from 4 readouts on 2 chips, binned 1x1
    $ grep -v e2 examples/mosaic.txt | sections check -
    gap: no readout covers [262:361,1:100] on chip east
    $ sections to-chip examples/mosaic.txt 461,1
    east 1,100
    $ sections from-chip examples/mosaic.txt east 1,100
    461,1
    $ sections to-raw examples/mosaic.txt 230,50
    sections: pixel 230,50 is on no chip

A crop's window may take in dead space, so long as it meets a chip. Each chip is binned by itself, from the lowest corner of its part of the picture, so only those parts have to divide evenly:

    $ sections crop examples/mosaic.txt '[181:301,1:20]' | sections bin - 4x4
    picture [181:301,1:20]
    binning 4x4
    chip west [1:200,1:100]
    chip east [461:262,100:1]
    readout w2 DATASEC=[1:5,1:5] BIASSEC=[6:9,1:5] DETSEC=[200:181,1:20]
    readout e2 DATASEC=[1:10,1:5] BIASSEC=[11:14,1:5] DETSEC=[262:301,20:1]
    $ sections bin examples/mosaic.txt 1x3
    sections: chip west's 200x100 pixels in the picture don't divide into blocks of 1x3

## One raw frame

In [examples/shared.txt](examples/shared.txt), both readouts write to one raw image, with all the data first and then the two strips:

    frame shared
    readout left  DATASEC=[1:1024,1:64]    BIASSEC=[2049:2080,1:64] DETSEC=[1:1024,1:64]
    readout right DATASEC=[2048:1025,1:64] BIASSEC=[2081:2112,1:64] DETSEC=[2048:1025,1:64]

Then no raw pixel may belong to two readouts, and `crop` and `bin` work on the whole frame:

    $ sed 's/2049:2080/2047:2080/' examples/shared.txt | sections check -
    frame: the strip of left and the data of right share raw [2047:2048,1:64]
    $ sections crop examples/shared.txt '[1001:1100,1:64]'
    picture [1001:1100,1:64]
    binning 1x1
    frame shared
    readout left DATASEC=[1:24,1:64] BIASSEC=[101:132,1:64] DETSEC=[1001:1024,1:64]
    readout right DATASEC=[100:25,1:64] BIASSEC=[133:164,1:64] DETSEC=[1100:1025,1:64]
    $ sections bin examples/shared.txt 64x1
    sections: that binning would combine raw pixels of readouts left and right

Controllers differ in what they skip and how they bin a strip, and a layout can't say which. So the new strings are only right for a controller that follows these two rules:

- **A crop** skips a raw column when it holds some readout's data, and none of the data in it lands in the window. It skips a raw row in the same way. Every other column and row stays, in order, even one that holds only the strip of a readout that's left out.
- **A binning** puts the whole frame, strips too, on one grid of blocks that's lined up with the first readout's data. Columns and rows before the first whole block are dropped. It's refused if another readout's data doesn't begin at a block's edge, or if a block would hold raw pixels of two readouts, even if both are strips.

## A set width for the strips

`bin` shrinks a strip along with its data. If the controller clocks the same number of overscan pixels whatever the binning, give that number as `--strip-width`:

    $ sections bin examples/camera.txt 2x2 --strip-width 32
    picture [1:2048,1:4096]
    binning 2x2
    readout left DATASEC=[1:512,1:2048] BIASSEC=[513:544,1:2048] DETSEC=[1:1024,1:4096]
    readout right DATASEC=[1:512,1:2048] BIASSEC=[513:544,1:2048] DETSEC=[2048:1025,1:4096]

The width counts columns of the binned raw image. Each strip keeps its direction, its binned rows and its lowest binned column, and has that many columns from there up. With `1x1`, only the strips' width changes. A readout without a strip gets none, and a strip that the binning leaves nothing of is still dropped. The width isn't recorded, so a later `bin` needs the option again.

It works for mosaics and shared frames too. But a layout can't say what a controller moves, so nothing ever moves to make room or to close a hole. A width may only change a strip's number of columns if the strip **comes last** in the layout that the binning alone gives:

- All of its columns are higher than all of its own data's. So a prescan doesn't come last, and nor does a strip of overscan rows.
- In a shared frame, no other readout has data or strip at a higher column in any of its rows.

Otherwise the width is refused, and the message names the first such readout. A strip that already has that many columns is no reason to refuse, wherever it lies, and neither is one that the binning drops. If a strip would pass the largest column, or overlap its own data or another readout in a shared frame, that reason is given first:

    $ sections bin examples/shared.txt 1x1 --strip-width 8
    sections: that width can't be given to readout left, because its strip doesn't come last
    $ sections bin examples/shared.txt 2x2 --strip-width 32
    sections: that width would make the strip of left and the strip of right share raw [1041:1056,1:32]

## Limits

- A file that's cut short can pass the check if it has no `picture` line. A mosaic that has lost a whole chip, with its readouts, passes even with one. Only the size and the counts in the `ok` line show it, so compare those with your camera.
- Nothing shows that `frame shared` was left out. The layout gets the same `ok` line, though a crop then gives other strings.
- A shared frame's new strings are only right for a controller that follows [the two rules above](#one-raw-frame).
- In a shared frame, a crop can take most of a strip's columns, where another readout has data in them. It warns only if nothing is left.
- A cropped layout no longer knows the strips of the readouts that were left out, so they don't count for `--strip-width`. After a crop of a shared frame, a strip may come last although the controller still writes one of those after it.
- If `--strip-width` is given twice, the last counts and the first isn't read, even if it isn't a number.
- Letters that only look alike, such as a Latin `a` and a Cyrillic `а`, make different names.

## Finer points

A readout's or a chip's name is one word, in any script. A layout can't be read if a name has a character that Unicode calls white space or default ignorable, such as a no-break space, a zero-width joiner or a Hangul filler. The message gives the line and the character's code, as in `U+00A0`. Comments may have them, and the file may begin with a byte order mark.

A warning that can't be written leaves the exit code alone. A pipe that's closed early, as by `head`, ends the command quietly with SIGPIPE.

[NOTES.md](NOTES.md) has the remaining rules, such as the order of `check`'s lines and of the refusals.

## What's proved

The proofs begin with the layout and the arguments as they were read, and end with the answer or the new layout on standard output. They stop short in two places:

- They cover whether `check` passes, when a command is refused and, where it's said below, that the reason is true. What `check` prints, a refusal's message and the exit code are only tested.
- It isn't proved that `bin` never crashes. It has three internal checks that would stop it if they failed, and it's only tested that they don't. The rules below hold whenever it doesn't crash.

**The check**

- A layout passes exactly when all of these hold:
  - No place leaves the picture, and each pixel of the picture is in exactly one readout's place, apart from a mosaic's dead space, which is in none.
  - Each readout's data is the size of its place after binning, and doesn't overlap its own strip.
  - In a shared frame, no raw pixel belongs to two readouts.
  - In a mosaic, no two chips overlap, and each place lies within one chip.
- A layout that's been read has at least one readout. No two of its readouts share a name, and no two of its chips. No name has a character that Stet's Unicode tables call white space or default ignorable.

**Mapping pixels**

- `to-detector` answers exactly when the named readout has data at that pixel. It prints the detector pixel that the raw pixel holds, or the section of them in a binned layout.
- `to-raw` answers exactly when the pixel is in the picture and not in dead space. It prints the readout and the raw pixel that hold it.
- Every pixel of data maps to the detector and back to itself. Without binning, you can give `to-raw` just what `to-detector` printed.
- No pixel of the picture maps to a calibration strip, and a strip's pixel never maps to the detector. In a shared frame, that goes for every readout's strip.
- `to-chip` answers exactly when the pixel is on a chip, and `from-chip` exactly when the named chip has that pixel. Both count from the first number of each of the chip's ranges. Each undoes the other, and no crop or binning changes their answers.

**New layouts**

- `crop` and `bin` print just the new layout, and it passes the check too. It has the same chips, and it's a shared frame exactly if the old one was.
- Its data lands on the detector where it did before, and each range of more than one pixel keeps its direction.
- A readout is picked for the warning about a lost strip exactly when it had a strip, and is in the new layout without one.

**Cropping**

- A crop is refused exactly when its window runs backward, leaves the picture, meets none of a mosaic's chips or splits a binned pixel. The reason that's picked is true.
- It skips just the raw columns and rows that hold data and have none of it in the window. A shared frame is judged as a whole. The other columns and rows close up, in order.
- A cropped strip is just those pixels of the old strip that aren't skipped.

**Binning**

- Without `--strip-width`, a binning is refused exactly when one of these holds. The reason that's picked is true, and so are the readouts, the chip and the pair of pixels picked with it.
  - It would combine pixels from two readouts.
  - It doesn't divide the picture evenly, or in a mosaic, some chip's part of the picture.
  - In a shared frame, a readout's data is off the first readout's grid, or a block would hold raw pixels of two readouts.
- Raw blocks line up with the data, and are numbered from the first whole one. Without `--strip-width`, a binned strip is just those blocks that are wholly inside the old strip.
- With `--strip-width`, every strip that's written has exactly that many columns, from the lowest one that the binning alone gives it. They run as they did in the layout that was read, or forward if there was just one.
- The option changes nothing else in the new layout: no DATASEC or DETSEC, no strip's rows, and not which readouts have a strip.
- The binning's own refusals come first. After them, a width is refused exactly when a strip would pass the largest column, overlap its own data or, in a shared frame, overlap another readout's data or strip, or when it would change the number of columns of a strip that doesn't come last. The reason and the readouts that are picked are true. That last reason is only picked if no other holds, and with the first such readout.
- A width never adds a pixel to a strip, or takes one from it, unless that pixel is beyond all of its own data's columns. In a shared frame, no other readout of that layout has a pixel further along its row.

**Every command**

- A command other than `check` prints nothing on standard output when it's refused.
- A pixel, a section, a binning or a width that's written without padding is read correctly.
- No number overflows, and no index is out of range.

## What's only tested

- Reading the command line and a layout file is only tested. That includes a file's lines, keywords, comments, padding and defaults, what's refused, and that a whole written layout reads back the same.
- The messages of refusals and warnings are only tested, including the names and numbers in them. So are the exit codes, also when the output or the help is lost.
- When several refusals are true, it's only tested which one is given, and that the uneven chip which is named is the first. But it's proved that a binning's refusals come before a width's, and that "doesn't come last" comes after all others.
- What `check` prints is compared with a model that counts pixels, including which problems it lists and how gaps are divided. The `ok` line and its count of chips are only tried on examples.
- It's only tested that a crop keeps the readouts in their order.
- How the time grows isn't proved, and the figures below are only measured.

Generated cameras, with a strip on any side of the data or with none, also go through series of crops and binnings, and are compared with a model that keeps every pixel. So do generated shared frames, with their data and strips scattered over the frame, and generated mosaics, with flipped chips and dead space of several widths. Some of the binnings set the strips' width, though the mosaics have no strips.

## How long it takes

Time doesn't depend on the number of pixels. It grows with about the square of the number of readouts and chips, or a little faster, and depends a lot on their shape. [slow/times.sh](slow/times.sh) measured these on a shared Xeon server. Each is the slower of two runs, which differed by up to a factor of two, and other shapes may take longer.

| Shape | Command | 3,000 readouts | 10,000 | 30,000 |
|-|-|-:|-:|-:|
| A grid, 100 readouts wide | `check` | 0.02 s | 0.12 s | 1.7 s |
| That grid, with a chip for each readout | `check` | 0.04 s | 0.23 s | 3.3 s |
| That grid in a shared frame, with each readout in rows of its own | `check` | 0.05 s | 0.52 s | 5.5 s |
| The same | `bin 2x2` | 0.08 s | 0.68 s | 9 s |
| The same | `bin 2x2 --strip-width 32` | 0.11 s | 1.5 s | 16 s |
| A staggered mosaic: tall chips of one column and one readout, each a row above the last | `check` | 0.38 s | 2.9 s | 40 s |

A broken mosaic can be much slower, since each chip looks through all the gaps. A lattice of 3,000 crossed readouts and chips, which leaves two million gaps, took 32 s to check.
