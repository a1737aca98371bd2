import ./cameras

fn camera_of(text: Str) -> Camera { cameras.assemble(layouts.parse(text)) }

test "a pixel that's binned along either axis is given as a section" {
  raw = Pixel { x: 1, y: 2 }
  tall = camera_of("binning 1x2\nreadout a DATASEC=[1:2,1:2] DETSEC=[1:2,1:4]")
  expect to_detector(tall, "a", raw) == "[1:1,3:4]"
  wide = camera_of("binning 2x1\nreadout a DATASEC=[1:2,1:2] DETSEC=[1:4,1:2]")
  expect to_detector(wide, "a", raw) == "[1:2,2:2]"
}

test "names that are nearly the same are told apart, there and back" {
  camera = camera_of("""
    readout ab DATASEC=[2:3,1:2] DETSEC=[1:2,1:2]
    readout A DATASEC=[2:3,1:2] DETSEC=[4:3,1:2]
    readout a DATASEC=[2:3,1:2] DETSEC=[5:6,2:1]
    """)
  (name, place) = each(("ab", "1,1"), ("A", "4,1"), ("a", "5,2"))
  expect to_detector(camera, name, Pixel { x: 2, y: 1 }) == place

  raw = Pixel { x: each(2, 3), y: each(1, 2) }
  pixel = Pixel.read(to_detector(camera, name, raw)) else panic("it prints a pixel")
  expect to_raw(camera, pixel) == "{name} {raw}"
}

test "a chip's pixel 1,1 is at the first number of each range, up to the largest number" {
  top = Int.max_value()
  camera = camera_of("""
    picture [1:1,1:1]
    chip a [1:{top},1:2]
    chip b [{top}:1,3:4]
    chip c [1:2,{top}:5]
    readout b DATASEC=[1:1,1:1] DETSEC=[1:1,1:1]
    """)
  (name, own, detector) = each(
    ("a", Pixel { x: top, y: 2 }, Pixel { x: top, y: 2 }),
    ("b", Pixel { x: 1, y: 1 }, Pixel { x: top, y: 3 }),
    ("b", Pixel { x: top, y: 2 }, Pixel { x: 1, y: 4 }),
    ("c", Pixel { x: 2, y: top - 4 }, Pixel { x: 2, y: 5 }),
  )
  expect to_chip(camera, detector) == "{name} {own}"
  expect from_chip(camera, name, own) == "{detector}"
}
