import ./sections

// Returns the lines of the new readouts, or the refusal.
fn cropped(text: Str, window: Str) -> Text {
  camera = cameras.assemble(layouts.parse(text))
  section = sections.parse_section(window) else panic("a test's window is well formed")
  exposure = crop(camera, section) catch e { return e.message() }
  exposure.layout.written().lines()[2..].join("\n")
}

test "a prescan stays, an overscan closes up, and both lose the skipped rows" {
  expect cropped("readout a DATASEC=[4:13,1:9] BIASSEC=[1:3,1:9] DETSEC=[1:10,1:9]", "[3:6,2:4]")
    == "readout a DATASEC=[4:7,1:3] BIASSEC=[1:3,1:3] DETSEC=[3:6,2:4]"
  expect cropped("readout a DATASEC=[4:13,1:9] BIASSEC=[16:20,1:9] DETSEC=[1:10,1:9]", "[3:6,2:4]")
    == "readout a DATASEC=[4:7,1:3] BIASSEC=[10:14,1:3] DETSEC=[3:6,2:4]"
}

test "a flipped readout keeps the strip's rows that lie beside its data" {
  flipped = "readout a DATASEC=[1:4,1:9] BIASSEC=[6:5,1:3] DETSEC=[1:4,9:1]"
  expect cropped(flipped, "[1:4,5:8]")
    == "readout a DATASEC=[1:4,1:4] BIASSEC=[6:5,1:2] DETSEC=[1:4,8:5]"
  expect cropped(flipped, "[1:4,1:3]") == "readout a DATASEC=[1:4,1:3] DETSEC=[1:4,3:1]"
}

test "backward data stays backward, and doesn't hand its flip to the place" {
  expect cropped("readout a DATASEC=[4:1,1:2] DETSEC=[1:4,1:2]", "[2:3,1:2]")
    == "readout a DATASEC=[2:1,1:2] DETSEC=[2:3,1:2]"
}

test "a binned camera is only cropped between its pixels" {
  binned = "binning 2x3\nreadout a DATASEC=[1:4,1:3] DETSEC=[8:1,1:9]"
  expect cropped(binned, "[3:6,4:9]") == "readout a DATASEC=[1:2,1:2] DETSEC=[6:3,4:9]"
  expect cropped(binned, each("[2:6,4:9]", "[3:7,4:9]", "[2:5,4:9]", "[3:6,3:9]", "[3:6,4:8]"))
    == "the window would split pixels of readout a, which are binned 2x3"
}

test "the largest numbers crop without overflow" {
  top = Int.max_value()
  expect cropped(
    "readout a DATASEC=[2:{top},1:1] BIASSEC=[1:1,1:{top}] DETSEC=[{top}:2,1:1]\npicture [2:{top},1:1]",
    "[{top}:{top},1:1]",
  ) == "readout a DATASEC=[2:2,1:1] BIASSEC=[1:1,1:{top}] DETSEC=[{top}:{top},1:1]"
}
