import ./cameras
import ./layouts

fn landing(text: Str, x: Int, y: Int) -> Text {
  camera = cameras.assemble(layouts.parse(text))
  raw = RawPixel { readout: 0, pixel: Pixel { x, y } }
  block = to_detector(camera, raw)
  expect to_raw(camera, Pixel { x: block.x.first, y: block.y.first }) == raw
  expect to_raw(camera, Pixel { x: block.x.last, y: block.y.last }) == raw
  "{block}"
}

test "either section may flip an axis, and two flips cancel" {
  expect landing("readout a DATASEC=[4:7,1:3] DETSEC=[1:4,1:3]", 5, 1) == "[2:2,1:1]"
  expect landing("readout a DATASEC=[4:7,1:3] DETSEC=[4:1,1:3]", 5, 1) == "[3:3,1:1]"
  expect landing("readout a DATASEC=[7:4,3:1] DETSEC=[1:4,1:3]", 5, 1) == "[3:3,3:3]"
  expect landing("readout a DATASEC=[7:4,3:1] DETSEC=[4:1,3:1]", 5, 1) == "[2:2,1:1]"
}

test "a binned pixel covers a block" {
  expect landing("binning 2x3\nreadout a DATASEC=[4:7,1:3] DETSEC=[8:1,1:9]", 5, 3) == "[5:6,7:9]"
}

test "the largest numbers map without overflow" {
  top = Int.max_value()
  expect landing("readout a DATASEC=[1:{top},1:1] DETSEC=[{top}:1,1:1]", 1, 1)
    == "[{top}:{top},1:1]"
  expect landing(
    "binning {top}x1\nreadout a DATASEC=[{top}:{top},1:1] DETSEC=[{top}:1,1:1]",
    top,
    1,
  ) == "[1:{top},1:1]"
}
