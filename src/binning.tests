// Returns the new layout's lines after the picture, or the refusal.
fn binned(text: Str, x: Int, y: Int) -> Text {
  camera = cameras.assemble(layouts.parse(text))
  exposure = bin(camera, Binning { x, y }) catch e { return e.message() }
  exposure.layout.written().lines()[1..].join("\n")
}

test "raw blocks line up with the data, and a strip keeps only its whole blocks" {
  expect binned("readout a DATASEC=[4:11,1:6] BIASSEC=[1:3,1:6] DETSEC=[8:1,1:6]", 2, 3)
    == "binning 2x3\nreadout a DATASEC=[2:5,1:2] BIASSEC=[1:1,1:2] DETSEC=[8:1,1:6]"
  expect binned("readout a DATASEC=[11:4,1:6] BIASSEC=[13:18,2:6] DETSEC=[1:8,1:6]", 2, 3)
    == "binning 2x3\nreadout a DATASEC=[5:2,1:2] BIASSEC=[7:8,2:2] DETSEC=[1:8,1:6]"
  expect binned("readout a DATASEC=[1:8,1:1] BIASSEC=[9:11,1:1] DETSEC=[1:8,1:1]", 4, 1)
    == "binning 4x1\nreadout a DATASEC=[1:2,1:1] DETSEC=[1:8,1:1]"
}

test "a backward strip stays backward" {
  expect binned("readout a DATASEC=[1:4,1:2] BIASSEC=[8:5,1:2] DETSEC=[1:4,1:2]", 2, 1)
    == "binning 2x1\nreadout a DATASEC=[1:2,1:2] BIASSEC=[4:3,1:2] DETSEC=[1:4,1:2]"
}

test "binning a binned camera multiplies the factors" {
  expect binned("binning 2x1\nreadout a DATASEC=[1:6,1:2] DETSEC=[1:12,1:2]", 3, 2)
    == "binning 6x2\nreadout a DATASEC=[1:2,1:1] DETSEC=[1:12,1:2]"
}

test "a block can't cross a seam, even when the whole picture divides evenly" {
  stacked = """
    readout top DATASEC=[1:2,1:3] DETSEC=[1:2,6:4]
    readout bottom DATASEC=[1:2,1:3] DETSEC=[1:2,1:3]
    """
  expect binned(stacked, 1, each(2, 6))
    == "that binning would combine pixel 1,4 of readout top with pixel 1,3 of readout bottom"
  expect binned(stacked, 2, 3).starts_with("binning 2x3")
}

test "the largest numbers bin without overflow" {
  top = Int.max_value()
  expect binned(
    "readout a DATASEC=[1:{top},1:1] BIASSEC=[1:{top},2:2] DETSEC=[1:{top},1:1]",
    top,
    1,
  ) == "binning {top}x1\nreadout a DATASEC=[1:1,1:1] BIASSEC=[1:1,2:2] DETSEC=[1:{top},1:1]"
  expect binned("binning 2x1\nreadout a DATASEC=[1:2,1:1] DETSEC=[1:4,1:1]", top, 1)
    == "the picture's 2x1 pixels don't divide into blocks of {top}x1"
  expect binned("binning 1x2\nreadout a DATASEC=[1:1,1:2] DETSEC=[1:1,1:4]", 1, top)
    == "the picture's 1x2 pixels don't divide into blocks of 1x{top}"
}
