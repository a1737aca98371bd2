import ./layouts

fn report(text: Str) -> List<Text> { problems(layouts.parse(text)).map(found => found.message()) }

const left = "readout a DATASEC=[1:4,1:4] BIASSEC=[5:6,1:4] DETSEC=[1:4,1:4]\n"

test "pieces that touch form a picture, whichever way they run" {
  place = each("[5:8,1:4]", "[8:5,1:4]", "[8:5,4:1]")
  expect report("{left}readout b DATASEC=[6:3,1:4] BIASSEC=[1:2,1:4] DETSEC={place}").is_empty()
}

test "one column too far is a gap, and one too near is an overlap" {
  expect report("{left}readout b DATASEC=[1:4,1:4] DETSEC=[9:6,1:4]")
    == ["gap: no readout covers [5:5,1:4]"]
  expect report("{left}readout b DATASEC=[1:4,1:4] DETSEC=[7:4,1:4]")
    == ["overlap: readouts a and b both cover [4:4,1:4]"]
}

test "a gap and an overlap of the same size don't cancel out" {
  expect report("picture [1:8,1:4]\n{left}readout b DATASEC=[1:4,1:4] DETSEC=[4:1,1:4]")
    == ["overlap: readouts a and b both cover [1:4,1:4]", "gap: no readout covers [5:8,1:4]"]
}

test "a readout that overlaps several earlier ones has one line" {
  expect report("""
    readout a DATASEC=[1:1,1:1] DETSEC=[1:1,1:1]
    readout b DATASEC=[1:1,1:1] DETSEC=[2:2,1:1]
    readout c DATASEC=[1:2,1:1] DETSEC=[1:2,1:1]
    """)
    == ["overlap: readouts a and c both cover [1:1,1:1], and c overlaps 1 more before it"]
}

test "a readout's own faults" {
  expect report("binning 1x2\n{left}")
    == ["size: readout a has 4x4 pixels of data, binned 1x2, for a place of 4x4"]
  expect report("readout a DATASEC=[1:4,1:4] BIASSEC=[6:4,1:4] DETSEC=[1:4,1:4]")
    == ["strip: readout a has both strip and data at raw [4:4,1:4]"]
  expect report("picture [2:4,1:4]\n{left}")
    == ["outside: readout a at [1:4,1:4] leaves the picture [2:4,1:4]"]
}

test "the largest numbers don't overflow" {
  all = "[1:{Int.max_value()},{Int.max_value()}:1]"
  expect report("readout a DATASEC={all} DETSEC={all}").is_empty()
  expect report("binning 2x2\nreadout a DATASEC={all} DETSEC={all}").size == 1
}

type Small = Int where 1 <= it <= 4

test "gaps and overlaps agree with counting each pixel" (corners: [(Small, Small, Small, Small)]) {
  var text = "picture [1:4,1:4]\n"
  for index, (x1, x2, y1, y2) in corners {
    text.add("readout r{index} DATASEC=[{x1}:{x2},{y1}:{y2}] DETSEC=[{x1}:{x2},{y1}:{y2}]\n")
  }

  if corners.is_empty() { return }
  found = problems(layouts.parse(text))
  var has_overlap = false
  for x in 1..=4 {
    for y in 1..=4 {
      covers =
        corners.count(((x1, x2, y1, y2)) => (x - x1) * (x - x2) <= 0 and (y - y1) * (y - y2) <= 0)
      pixel = Pixel { x, y }
      gap_count = found.count(problem => problem is :gap(at) and at.has(pixel))
      expect gap_count == if covers == 0 { 1 } else { 0 }
      if found.any(problem => problem is :overlap(both) and both.at.has(pixel)) {
        expect covers > 1
      }

      if covers > 1 { has_overlap = true }
    }
  }

  expect has_overlap == found.any(problem => problem is :overlap(_))
}
