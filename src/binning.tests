// Returns the new layout's lines after the picture, or the refusal.
fn binned(text: Str, x: Int, y: Int) -> Text {
  camera = cameras.assemble(layouts.parse(text))
  exposure = bin(camera, Binning { x, y }) catch e { return e.message() }
  exposure.layout.written().lines()[1..].join("\n")
}

test "raw blocks line up with the data, and a strip keeps only its whole blocks" {
  expect binned("readout a DATASEC=[4:11,1:6] BIASSEC=[1:3,1:6] DETSEC=[8:1,1:6]", 2, 3)
    == "binning 2x3\nreadout a DATASEC=[2:5,1:2] BIASSEC=[1:1,1:2] DETSEC=[8:1,1:6]"
  expect binned("readout a DATASEC=[11:4,1:6] BIASSEC=[13:18,2:6] DETSEC=[1:8,1:6]", 2, 3)
    == "binning 2x3\nreadout a DATASEC=[5:2,1:2] BIASSEC=[7:8,2:2] DETSEC=[1:8,1:6]"
  expect binned("readout a DATASEC=[1:8,1:1] BIASSEC=[9:11,1:1] DETSEC=[1:8,1:1]", 4, 1)
    == "binning 4x1\nreadout a DATASEC=[1:2,1:1] DETSEC=[1:8,1:1]"
}

test "a backward strip stays backward" {
  expect binned("readout a DATASEC=[1:4,1:2] BIASSEC=[8:5,1:2] DETSEC=[1:4,1:2]", 2, 1)
    == "binning 2x1\nreadout a DATASEC=[1:2,1:2] BIASSEC=[4:3,1:2] DETSEC=[1:4,1:2]"
}

test "binning a binned camera multiplies the factors" {
  expect binned("binning 2x1\nreadout a DATASEC=[1:6,1:2] DETSEC=[1:12,1:2]", 3, 2)
    == "binning 6x2\nreadout a DATASEC=[1:2,1:1] DETSEC=[1:12,1:2]"
}

test "a block can't cross a seam, even when the whole picture divides evenly" {
  stacked = """
    readout top DATASEC=[1:2,1:3] DETSEC=[1:2,6:4]
    readout bottom DATASEC=[1:2,1:3] DETSEC=[1:2,1:3]
    """
  expect binned(stacked, 1, each(2, 6))
    == "that binning would combine pixel 1,4 of readout top with pixel 1,3 of readout bottom"
  expect binned(stacked, 2, 3).starts_with("binning 2x3")
}

test "the largest numbers bin without overflow" {
  top = Int.max_value()
  expect binned(
    "readout a DATASEC=[1:{top},1:1] BIASSEC=[1:{top},2:2] DETSEC=[1:{top},1:1]",
    top,
    1,
  ) == "binning {top}x1\nreadout a DATASEC=[1:1,1:1] BIASSEC=[1:1,2:2] DETSEC=[1:{top},1:1]"
  expect binned("binning 2x1\nreadout a DATASEC=[1:2,1:1] DETSEC=[1:4,1:1]", top, 1)
    == "the picture's 2x1 pixels don't divide into blocks of {top}x1"
  expect binned("binning 1x2\nreadout a DATASEC=[1:1,1:2] DETSEC=[1:1,1:4]", 1, top)
    == "the picture's 1x2 pixels don't divide into blocks of 1x{top}"
}

// A shared frame of two readouts, each with 4x4 pixels of data.
pub fn pair(a: Str, b: Str) -> Text {
  "frame shared\nreadout a {a} DETSEC=[1:4,1:4]\nreadout b {b} DETSEC=[5:8,1:4]"
}

const mixed = "that binning would combine raw pixels of readouts a and b"

test "a shared frame's data has to begin at the edges of the first readout's blocks" {
  misplaced = each("[8:11,3:6]", "[11:8,3:6]", "[7:10,4:7]", "[3:6,11:8]", "[7:10,1:4]")
  expect binned(pair("DATASEC=[3:6,3:6]", "DATASEC={misplaced}"), 4, 4)
    == "that binning's blocks line up with the data of readout a, "
      + "and the data of readout b doesn't begin at the edge of one"
}

test "the detector's refusals come before a shared frame's" {
  misplaced = pair("DATASEC=[1:4,1:4]", "DATASEC=[6:9,2:5]")
  expect binned(misplaced, 8, 2)
    == "that binning would combine pixel 4,1 of readout a with pixel 5,1 of readout b"
  expect binned(misplaced, 2, 3) == "the picture's 8x4 pixels don't divide into blocks of 2x3"
}

test "two strips can't be in one block, even if neither would keep it" {
  strips = pair("DATASEC=[1:4,1:4] BIASSEC=[9:9,1:1]", "DATASEC=[5:8,1:4] BIASSEC=[12:12,4:4]")
  expect binned(strips, 4, 4) == mixed
  expect binned(strips, 4, 2).starts_with("binning 4x2\nframe shared\n")
  expect binned(strips, 2, 4).starts_with("binning 2x4\nframe shared\n")
}

test "two strips may both be in what's dropped before the first whole block" {
  expect binned(
    pair("DATASEC=[11:8,1:4] BIASSEC=[1:1,1:4]", "DATASEC=[12:15,1:4] BIASSEC=[7:2,1:4]"),
    4,
    1,
  ) == """
    binning 4x1
    frame shared
    readout a DATASEC=[2:2,1:4] DETSEC=[1:4,1:4]
    readout b DATASEC=[3:3,1:4] BIASSEC=[1:1,1:4] DETSEC=[5:8,1:4]
    """
}

test "a shared frame's last block may end past the largest number" {
  top = Int.max_value()
  strips = pair(
    "DATASEC=[1:4,1:4] BIASSEC=[{top}:{top},1:4]",
    "DATASEC=[5:8,1:4] BIASSEC=[9:{top - 1},1:4]",
  )
  expect binned(strips, 4, 1) == mixed
  expect binned(strips, each(1, 2), 1).starts_with("binning")
}

test "each chip's blocks begin at the lowest corner of its part of the picture" {
  // Neither the picture, nor the dead space, nor either whole chip divides by 2.
  mosaic = """
    picture [2:12,1:3]
    chip a [1:5,1:2]
    chip b [13:9,3:2]
    readout a DATASEC=[1:4,1:2] DETSEC=[2:5,1:2]
    readout b DATASEC=[1:2,1:2] DETSEC=[9:10,2:3]
    readout c DATASEC=[1:2,1:2] DETSEC=[12:11,3:2]
    """
  expect binned(mosaic, 2, 2) == """
    binning 2x2
    chip a [1:5,1:2]
    chip b [13:9,3:2]
    readout a DATASEC=[1:2,1:1] DETSEC=[2:5,1:2]
    readout b DATASEC=[1:1,1:1] DETSEC=[9:10,2:3]
    readout c DATASEC=[1:1,1:1] DETSEC=[12:11,3:2]
    """

  // This comes first, though a block of 3 doesn't divide the earlier chip either.
  expect binned(mosaic, each(3, 4), 1)
    == "that binning would combine pixel 10,2 of readout b with pixel 11,2 of readout c"
}

test "a block never spans two chips that touch, and the first uneven chip is named" {
  mosaic = """
    picture [1:12,1:1]
    binning 2x1
    frame shared
    chip far [20:20,1:1]
    chip b [7:12,1:1]
    chip a [1:6,1:1]
    readout a DATASEC=[1:3,1:1] DETSEC=[1:6,1:1]
    readout b DATASEC=[4:6,1:1] DETSEC=[7:12,1:1]
    """
  factor = each(2, 6, Int.max_value())
  expect binned(mosaic, factor, 1)
    == "chip b's 3x1 pixels in the picture don't divide into blocks of {factor}x1"
}

test "a mosaic that divides evenly can still be refused for its shared frame" {
  chips = "\nchip a [1:4,1:4]\nchip b [5:8,1:4]"
  expect binned(pair("DATASEC=[1:4,1:4]", "DATASEC=[6:9,1:4]") + chips, 2, 2)
    .starts_with("that binning's blocks line up with the data of readout a")
  strips = pair("DATASEC=[1:4,1:4] BIASSEC=[9:9,1:1]", "DATASEC=[5:8,1:4] BIASSEC=[12:12,4:4]")
  expect binned(strips + chips, 4, 4) == mixed
}
