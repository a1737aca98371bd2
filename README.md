# sections

Checks the section strings of an astronomical camera that has several readouts, maps pixels between their raw images and the detector, and writes new strings for a cropped or binned exposure.

Build it with `stet release -o out/sections`, and put out/ on your PATH.

## The layout file

[examples/camera.txt](examples/camera.txt) has a line for each readout:

    readout left  DATASEC=[1:1024,1:4096] BIASSEC=[1025:1056,1:4096] DETSEC=[1:1024,1:4096]
    readout right DATASEC=[1:1024,1:4096] BIASSEC=[1025:1056,1:4096] DETSEC=[2048:1025,1:4096]

`DATASEC` is the data in that readout's own raw image, and `BIASSEC` is its calibration strip, if it has one. `DETSEC` is its place on the detector, always in unbinned pixels. Ranges count from one, include both ends, and run backward to mean a flip. `#` begins a comment. Two more lines are optional:

- `picture [1:2048,1:4096]` is the part of the detector that has to be covered. The default runs from 1,1 to the farthest place, so give it to catch readouts that are missing from the far edge.
- `binning 2x2` says that the raw images are binned already.

## Commands

    $ sections check examples/camera.txt
    ok: one picture of [1:2048,1:4096] from 2 readouts, binned 1x1
    $ sed 's/2048:1025/2049:1026/' examples/camera.txt | sections check -
    gap: no readout covers [1025:1025,1:4096]
    $ sections to-detector examples/camera.txt right 1,7
    2048,7
    $ sections to-raw examples/camera.txt 2048,7
    right 1,7
    $ sections crop examples/camera.txt '[1001:1100,201:300]' | sections bin - 2x2
    picture [1001:1100,201:300]
    binning 2x2
    readout left DATASEC=[1:12,1:50] BIASSEC=[13:28,1:50] DETSEC=[1001:1024,201:300]
    readout right DATASEC=[1:38,1:50] BIASSEC=[39:54,1:50] DETSEC=[1100:1025,201:300]
    $ sections bin examples/camera.txt 3x3
    sections: that binning would combine pixel 1024,1 of readout left with pixel 1025,1 of readout right

`crop` and `bin` write a layout that any command can read, from a file or as `-`. The exit code is 1 for a failed check or a refusal, and 2 for input that can't be read or output that's lost. [NOTES.md](NOTES.md) has the finer rules.

Time doesn't depend on the number of pixels, but grows with the square of the number of readouts: 3,000 take 0.03 s, and 100,000 about a minute.

## What's proved

- A layout passes the check exactly when each pixel of the picture is in one readout's place, no place leaves the picture, each readout's data is the size of its place after binning, and no strip overlaps its own readout's data.
- Every pixel of data maps to the detector and back to itself. Every pixel of the picture maps to a raw pixel that covers it, and that covers no other if there's no binning.
- No pixel of the picture maps to a calibration strip, and a strip's pixel never maps to the detector.
- A binning is refused exactly when it would combine pixels from two readouts, or doesn't divide the picture evenly.
- A cropped or binned layout passes the check too, and its data lands on the detector where it did before.
- No number overflows, and no index is out of range.

## What's only tested

- Reading and writing the text, including that no two readouts share a name, and the commands' messages and exit codes.
- Which problems a failed check lists.
- Where a strip ends up after a crop or a binning, where the data begins in the new raw image, and that a crop of a binned layout is refused only if it splits a pixel. These are compared with a model that crops and bins every pixel of generated cameras.
