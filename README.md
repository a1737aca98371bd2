# sections

Checks the section strings of an astronomical camera that has several readouts, maps pixels between their raw images and the detector, and writes new strings for a cropped or binned exposure.

Build it with `stet release -o out/sections`, and put out/ on your PATH.

## The layout file

[examples/camera.txt](examples/camera.txt) has a line for each readout:

    readout left  DATASEC=[1:1024,1:4096] BIASSEC=[1025:1056,1:4096] DETSEC=[1:1024,1:4096]
    readout right DATASEC=[1:1024,1:4096] BIASSEC=[1025:1056,1:4096] DETSEC=[2048:1025,1:4096]

`DATASEC` is the data in that readout's own raw image, and `BIASSEC` is its calibration strip, if it has one. `DETSEC` is its place on the detector, always in unbinned pixels. Ranges count from one, include both ends, and run backward to mean a flip. `#` begins a comment. Four more kinds of line are optional:

- `picture [1:2048,1:4096]` is the part of the detector that has to be covered. The default runs from 1,1 to the farthest place or chip, so give it to catch readouts that are missing from the far edge.
- `binning 2x2` says that the raw images are binned already.
- `frame shared` says that every `DATASEC` and `BIASSEC` is in the same raw image. See [One raw frame](#one-raw-frame).
- `chip east [461:262,100:1]` places one of several chips, which may have dead space between them. See [A mosaic](#a-mosaic).

## Commands

    $ sections check examples/camera.txt
    ok: one picture of [1:2048,1:4096] from 2 readouts, binned 1x1
    $ sed 's/2048:1025/2049:1026/' examples/camera.txt | sections check -
    gap: no readout covers [1025:1025,1:4096]
    $ sections to-detector examples/camera.txt right 1,7
    2048,7
    $ sections to-raw examples/camera.txt 2048,7
    right 1,7
    $ sections crop examples/camera.txt '[1001:1100,201:300]' | sections bin - 2x2
    picture [1001:1100,201:300]
    binning 2x2
    readout left DATASEC=[1:12,1:50] BIASSEC=[13:28,1:50] DETSEC=[1001:1024,201:300]
    readout right DATASEC=[1:38,1:50] BIASSEC=[39:54,1:50] DETSEC=[1100:1025,201:300]
    $ sections bin examples/camera.txt 3x3
    sections: that binning would combine pixel 1024,1 of readout left with pixel 1025,1 of readout right

`crop` and `bin` write a layout that any command can read, from a file or as `-`. The exit code is 1 for a failed check or a refusal, and 2 for input that can't be read or output that's lost. [NOTES.md](NOTES.md) has the finer rules.

Time doesn't depend on the number of pixels, but grows with the square of the number of readouts, whatever their shape and order: 3,000 take 0.02 s, and 100,000 up to a minute. A shared frame takes two to four times as long, and up to half as long again with `--strip-width`. A mosaic's chips count like readouts: 3,000 of each take under 0.1 s, and 100,000 of each up to a minute and a half. Each chip also looks through all the gaps, which only matters if thousands of overlapping readouts leave millions of them.

## A set width for the strips

`bin` shrinks a strip along with its data. If the controller clocks the same number of overscan pixels whatever the binning, give that number as `--strip-width`:

    $ sections bin examples/camera.txt 2x2 --strip-width 32
    picture [1:2048,1:4096]
    binning 2x2
    readout left DATASEC=[1:512,1:2048] BIASSEC=[513:544,1:2048] DETSEC=[1:1024,1:4096]
    readout right DATASEC=[1:512,1:2048] BIASSEC=[513:544,1:2048] DETSEC=[2048:1025,1:4096]

The width counts columns of the binned raw image. Each strip keeps its direction, its binned rows and its lowest binned column, and has that many columns from there up. With `1x1`, only the strips' width changes. A readout without a strip gets none, and a strip that the binning leaves nothing of is still dropped. The width isn't recorded, so a later `bin` needs the option again.

It works for mosaics and shared frames too. But nothing moves to make room, so a width is refused if a strip would overlap its own data, as a prescan can, or another readout in a shared frame, or would pass the largest column:

    $ sections bin examples/shared.txt 2x2 --strip-width 32
    sections: that width would make the strip of left and the strip of right share raw [1041:1056,1:32]

## A mosaic

[examples/mosaic.txt](examples/mosaic.txt) has two chips, with 61 dead columns between them:

    chip west [1:200,1:100]
    chip east [461:262,100:1]
    readout w1 DATASEC=[1:100,1:100] BIASSEC=[101:116,1:100] DETSEC=[1:100,1:100]
    readout w2 DATASEC=[1:100,1:100] BIASSEC=[101:116,1:100] DETSEC=[200:101,1:100]
    readout e1 DATASEC=[1:100,1:100] BIASSEC=[101:116,1:100] DETSEC=[461:362,100:1]
    readout e2 DATASEC=[1:100,1:100] BIASSEC=[101:116,1:100] DETSEC=[262:361,100:1]

A chip's place is in unbinned detector pixels. Its own pixel 1,1 is at the first number of each range, so `east` is mounted flipped both ways. Only the picture's pixels that are on a chip have to be covered. Chips may touch but not overlap, and each readout has to lie within one. `to-chip` and `from-chip` convert to and from a chip's own pixels, such as those of a defect list. They work in unbinned pixels, inside the picture or not.

    $ sections check examples/mosaic.txt
    ok: one picture of [1:461,1:100] from 4 readouts on 2 chips, binned 1x1
    $ grep -v e2 examples/mosaic.txt | sections check -
    gap: no readout covers [262:361,1:100] on chip east
    $ sections to-chip examples/mosaic.txt 461,1
    east 1,100
    $ sections from-chip examples/mosaic.txt east 1,100
    461,1
    $ sections to-raw examples/mosaic.txt 230,50
    sections: pixel 230,50 is on no chip

A crop's window may take in dead space, so long as it meets a chip. Each chip is binned by itself, from the lowest corner of its part of the picture, so only those parts have to divide evenly:

    $ sections crop examples/mosaic.txt '[181:301,1:20]' | sections bin - 4x4
    picture [181:301,1:20]
    binning 4x4
    chip west [1:200,1:100]
    chip east [461:262,100:1]
    readout w2 DATASEC=[1:5,1:5] BIASSEC=[6:9,1:5] DETSEC=[200:181,1:20]
    readout e2 DATASEC=[1:10,1:5] BIASSEC=[11:14,1:5] DETSEC=[262:301,20:1]
    $ sections bin examples/mosaic.txt 1x3
    sections: chip west's 200x100 pixels in the picture don't divide into blocks of 1x3

## One raw frame

In [examples/shared.txt](examples/shared.txt), both readouts write to one raw image, with all the data first and then the two strips:

    frame shared
    readout left  DATASEC=[1:1024,1:64]    BIASSEC=[2049:2080,1:64] DETSEC=[1:1024,1:64]
    readout right DATASEC=[2048:1025,1:64] BIASSEC=[2081:2112,1:64] DETSEC=[2048:1025,1:64]

Then no raw pixel may belong to two readouts, and `crop` and `bin` work on the whole frame:

    $ sed 's/2049:2080/2047:2080/' examples/shared.txt | sections check -
    frame: the strip of left and the data of right share raw [2047:2048,1:64]
    $ sections crop examples/shared.txt '[1001:1100,1:64]'
    picture [1001:1100,1:64]
    binning 1x1
    frame shared
    readout left DATASEC=[1:24,1:64] BIASSEC=[101:132,1:64] DETSEC=[1001:1024,1:64]
    readout right DATASEC=[100:25,1:64] BIASSEC=[133:164,1:64] DETSEC=[1100:1025,1:64]
    $ sections bin examples/shared.txt 64x1
    sections: that binning would combine raw pixels of readouts left and right

**The limit.** Controllers differ in what they skip and how they bin a strip, and a layout can't say which. So the new strings are only right for a controller that follows these two rules:

- **A crop** skips a raw column when it holds some readout's data, and none of the data in it lands in the window. It skips a raw row in the same way. Every other column and row stays, in order, even one that holds only the strip of a readout that's left out.
- **A binning** puts the whole frame, strips too, on one grid of blocks that's lined up with the first readout's data. Columns and rows before the first whole block are dropped. It's refused if another readout's data doesn't begin at a block's edge, or if a block would hold raw pixels of two readouts, even if both are strips.

## What's proved

The proofs begin with the layout and the arguments as they were read, and end with the text on standard output.

- A layout passes the check exactly when each pixel of the picture is in one readout's place, no place leaves the picture, each readout's data is the size of its place after binning, no strip overlaps its own readout's data, and in a shared frame no raw pixel belongs to two readouts. In a mosaic, only the picture's pixels that are on a chip need a readout, no two chips may overlap, and each place has to lie within one chip. A layout that's been read has a readout, and no two of its readouts, or of its chips, share a name.
- In a mosaic that passes the check, each pixel of the picture that's on a chip is in exactly one readout's place, and no other pixel is in any.
- `to-chip` answers exactly when the pixel is on a chip, and `from-chip` exactly when the named chip has that pixel. Both count from the first number of each of the chip's ranges, and each undoes the other. Their answers and whether they refuse depend only on the chips, which no crop or binning changes.
- `to-detector` answers exactly when the named readout has data at that pixel, and prints just the detector pixels that it holds: one pixel if there's no binning, and otherwise a section. `to-raw` answers for every pixel of the picture except a mosaic's dead space, with the name and the raw pixel that hold it.
- Every pixel of data maps to the detector and back to itself. Without binning, `to-raw` can read the pixel that `to-detector` printed, and prints the name and the pixel that you began with.
- No pixel of the picture maps to a calibration strip, and a strip's pixel never maps to the detector. In a shared frame, that goes for every readout's strip.
- Without `--strip-width`, a binning is refused exactly when it would combine pixels from two readouts, or doesn't divide the picture evenly, or in a shared frame when a readout's data is off the first one's grid or a block would hold raw pixels of two readouts. In a mosaic, each chip's part of the picture has its own blocks, and it's those parts that have to divide evenly. The reason that it picks is true, and so are the readouts, the chip and any pixels that it names.
- With `--strip-width`, every strip that's written has exactly that many columns. They begin at the lowest column that the binning alone gives it, and run as they did in the layout that was read, or forward if there was just one. All else is as without the option: each DATASEC and DETSEC, the strips' rows, and which readouts have a strip.
- With `--strip-width`, a binning is refused exactly when it is without it, or a strip would pass the largest column, overlap its own data or share a raw pixel with another readout in a shared frame. The width is only blamed if the binning alone would pass. Then the reason that it picks is true, and so are the readouts that it names.
- A crop is refused exactly when its window runs backward, leaves the picture or meets none of a mosaic's chips, or a raw pixel holds light from both inside and outside it. The reason that it picks is true.
- A cropped or binned layout passes the check too, as a shared frame exactly if the old one was. It has the same chips and at least one readout, its data lands on the detector where it did before, and each range of more than one pixel keeps its direction. `crop` and `bin` print just that layout's strings.
- A crop skips just the raw columns and rows that hold data and have none of it in the window, judged over the whole frame if it's shared. The others keep their order, with no space between them.
- A cropped strip has every pixel of the old strip that's still read, and without `--strip-width` a binned strip has every block that's wholly inside the old one. Neither has any other pixel. The data lies in the new raw image where [NOTES.md](NOTES.md) says.
- A command other than `check` prints nothing on standard output when it's refused.
- A strip counts as lost exactly when its readout had one, is still read, and now has none.
- A pixel, a section, a binning and a width read back as they were written.
- No number overflows, and no index is out of range.

## What's only tested

- Reading the command line and a layout file: its lines, keywords, comments, padding and defaults, what's refused, and that a whole written layout reads back the same.
- The wording of refusals, which one is given when several are true, that the uneven chip which is named is the first, the section and the parts that a width's refusal names, printing the warning for a lost strip, and the exit codes.
- What `check` prints, including which problems it lists and how gaps are divided. They're compared with a model that counts pixels. The `ok` line and its count of chips are only tried on examples.
- How the time grows.
- That a crop keeps the readouts in their order.

Generated cameras, with a strip on any side of the data or with none, also go through series of crops and binnings, and are compared with a model that keeps every pixel. So do generated shared frames, with their data and strips scattered over the frame, and generated mosaics, with flipped chips and dead space of several widths. For the cameras and the shared frames, some of the binnings set the strips' width.
