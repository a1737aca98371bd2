import ./layouts

fn report(text: Str) -> List<Text> { problems(layouts.parse(text)).map(found => found.message()) }

const left = "readout a DATASEC=[1:4,1:4] BIASSEC=[5:6,1:4] DETSEC=[1:4,1:4]\n"

test "pieces that touch form a picture, whichever way they run" {
  place = each("[5:8,1:4]", "[8:5,1:4]", "[8:5,4:1]")
  expect report("{left}readout b DATASEC=[6:3,1:4] BIASSEC=[1:2,1:4] DETSEC={place}").is_empty()
}

test "one column too far is a gap, and one too near is an overlap" {
  expect report("{left}readout b DATASEC=[1:4,1:4] DETSEC=[9:6,1:4]")
    == ["gap: no readout covers [5:5,1:4]"]
  expect report("{left}readout b DATASEC=[1:4,1:4] DETSEC=[7:4,1:4]")
    == ["overlap: readouts a and b both cover [4:4,1:4]"]
}

test "a gap and an overlap of the same size don't cancel out" {
  expect report("picture [1:8,1:4]\n{left}readout b DATASEC=[1:4,1:4] DETSEC=[4:1,1:4]")
    == ["overlap: readouts a and b both cover [1:4,1:4]", "gap: no readout covers [5:8,1:4]"]
}

test "a missing readout is one gap, however its neighbors are divided" {
  expect report("""
    readout low DATASEC=[1:2,1:1] DETSEC=[1:2,1:1]
    readout high DATASEC=[1:2,1:1] DETSEC=[1:2,2:2]
    readout far DATASEC=[1:1,1:2] DETSEC=[4:4,1:2]
    """)
    == ["gap: no readout covers [3:3,1:2]"]
}

test "a readout that overlaps several earlier ones has one line" {
  expect report("""
    readout a DATASEC=[1:1,1:1] DETSEC=[1:1,1:1]
    readout b DATASEC=[1:1,1:1] DETSEC=[2:2,1:1]
    readout c DATASEC=[1:2,1:1] DETSEC=[1:2,1:1]
    """)
    == ["overlap: readouts a and c both cover [1:1,1:1], and c overlaps 1 more before it"]
}

test "a readout's own faults" {
  expect report("binning 1x2\n{left}")
    == ["size: readout a has 4x4 pixels of data, binned 1x2, for a place of 4x4"]
  expect report("readout a DATASEC=[1:4,1:4] BIASSEC=[6:4,1:4] DETSEC=[1:4,1:4]")
    == ["strip: readout a has both strip and data at raw [4:4,1:4]"]
  expect report("picture [2:4,1:4]\n{left}")
    == ["outside: readout a at [1:4,1:4] leaves the picture [2:4,1:4]"]
}

test "readouts that meet in several ways in a shared frame are reported by the first" {
  (sections, meeting) = each(
    ("DATASEC=[5:2,4:1] BIASSEC=[6:6,1:4]", "data of a and the data of b share raw [2:4,1:4]"),
    ("DATASEC=[6:9,1:4] BIASSEC=[5:4,2:3]", "data of a and the strip of b share raw [4:4,2:3]"),
    ("DATASEC=[6:9,1:4] BIASSEC=[5:5,1:4]", "strip of a and the data of b share raw [6:6,1:4]"),
    ("DATASEC=[7:10,1:4] BIASSEC=[6:5,9:4]", "strip of a and the strip of b share raw [5:6,4:4]"),
  )
  text = "{left}readout b {sections} DETSEC=[5:8,1:4]"
  expect report("frame shared\n{text}") == ["frame: the {meeting}"]
  expect report(text).is_empty()
}

test "the largest numbers don't overflow" {
  all = "[1:{Int.max_value()},{Int.max_value()}:1]"
  expect report("readout a DATASEC={all} DETSEC={all}").is_empty()
  expect report("binning 2x2\nreadout a DATASEC={all} DETSEC={all}").size == 1
}

type Small = Int where 1 <= it <= 4

test "gaps and overlaps agree with counting each pixel" (corners: [(Small, Small, Small, Small)]) {
  var text = "picture [1:4,1:4]\n"
  for index, (x1, x2, y1, y2) in corners {
    text.add("readout r{index} DATASEC=[{x1}:{x2},{y1}:{y2}] DETSEC=[{x1}:{x2},{y1}:{y2}]\n")
  }

  if corners.is_empty() { return }
  found = problems(layouts.parse(text))
  var has_overlap = false
  for x in 1..=4 {
    for y in 1..=4 {
      covers =
        corners.count(((x1, x2, y1, y2)) => (x - x1) * (x - x2) <= 0 and (y - y1) * (y - y2) <= 0)
      pixel = Pixel { x, y }
      gap_count = found.count(problem => problem is :gap(at, none) and at.has(pixel))
      expect gap_count == if covers == 0 { 1 } else { 0 }
      if found.any(problem => problem is :overlap(both) and both.at.has(pixel)) {
        expect covers > 1
      }

      if covers > 1 { has_overlap = true }
    }
  }

  expect has_overlap == found.any(problem => problem is :overlap(_))
}

// A model of the report's lines, which works on lists of pixels.
type Corners { x1: Small, x2: Small, y1: Small, y2: Small }
type Piece { data_at: Corners, strip: Corners?, place: Corners }
type Factor = Int where 1 <= it <= 2

fn Corners.string(self) -> Text { "[{@x1}:{@x2},{@y1}:{@y2}]" }
fn Corners.columns(self) -> List<Int> { [1, 2, 3, 4].filter(x => (x - @x1) * (x - @x2) <= 0) }
fn Corners.rows(self) -> List<Int> { [1, 2, 3, 4].filter(y => (y - @y1) * (y - @y2) <= 0) }

fn shared_string(a: Corners, b: Corners) -> Text? {
  xs = a.columns().filter(x => b.columns().has(x))
  ys = a.rows().filter(y => b.rows().has(y))
  "[{try xs.first()}:{try xs.last()},{try ys.first()}:{try ys.last()}]"
}

// Each row's uncovered runs, with those that have the same columns in neighboring rows joined.
fn model_gaps(places: [Corners], picture: Corners) -> List<Text> {
  var runs = List<(Int, Int, Int)>()
  for y in picture.rows() {
    covered = places.filter(place => place.rows().has(y)).flat_map(place => place.columns())
    open = picture.columns().filter(x => not covered.has(x))
    for first in open.filter(x => not open.has(x - 1)) {
      var last = first
      while open.has(last + 1) { last += 1 }
      runs.push((first, last, y))
    }
  }

  var lines = List<Text>()
  for (first, last, bottom) in runs {
    if runs.has((first, last, bottom - 1)) { continue }
    var top = bottom
    while runs.has((first, last, top + 1)) { top += 1 }
    lines.push("gap: no readout covers [{first}:{last},{bottom}:{top}]")
  }

  lines
}

test "how the gaps are listed depends only on which pixels are uncovered" (
  first: Corners,
  more: [Corners],
  bounds: Corners,
) {
  places = [first] + more
  var text = "picture {shared_string(bounds, bounds) else panic("it meets itself")}\n"
  for index, place in places {
    text.add("readout r{index} DATASEC={place.string()} DETSEC={place.string()}\n")
  }

  expect report(text).filter(line => line.starts_with("gap: ")) == model_gaps(places, bounds)
}

fn model_faults(name: Str, piece: Piece, picture: Corners, x: Int, y: Int) -> List<Text> {
  var lines = List<Text>()
  (columns, rows) = (piece.data_at.columns().size, piece.data_at.rows().size)
  (width, height) = (piece.place.columns().size, piece.place.rows().size)
  if (columns * x, rows * y) != (width, height) {
    lines.push(
      "size: readout {name} has {columns}x{rows} pixels of data, binned {x}x{y}, "
        + "for a place of {width}x{height}"
    )
  }

  if piece.strip is some(strip) and shared_string(strip, piece.data_at) is some(at) {
    lines.push("strip: readout {name} has both strip and data at raw {at}")
  }

  if shared_string(piece.place, picture) != shared_string(piece.place, piece.place) {
    lines.push(
      "outside: readout {name} at {piece.place.string()} leaves the picture {picture.string()}"
    )
  }

  lines
}

fn model_overlap(pieces: [Piece], later: Int) -> Text? {
  var met = List<(Int, Text)>()
  for earlier in 0..later {
    if shared_string(pieces[earlier].place, pieces[later].place) is some(at) {
      met.push((earlier, at))
    }
  }

  (first, at) = try met.first()
  more = if met.size > 1 { ", and r{later} overlaps {met.size - 1} more before it" } else { "" }
  "overlap: readouts r{first} and r{later} both cover {at}{more}"
}

fn model_parts(piece: Piece) -> List<(Text, Corners)> {
  var parts: List<(Text, Corners)> = [("data", piece.data_at)]
  if piece.strip is some(strip) { parts.push(("strip", strip)) }
  parts
}

fn model_clash(pieces: [Piece], later: Int) -> Text? {
  for earlier in 0..later {
    for (first, a) in model_parts(pieces[earlier]) {
      for (second, b) in model_parts(pieces[later]) {
        at = shared_string(a, b) else continue
        return "frame: the {first} of r{earlier} and the {second} of r{later} share raw {at}"
      }
    }
  }

  none
}

test "every fault of every readout is listed, in a model's words" (
  pieces: [Piece],
  right: Small,
  top: Small,
  x: Factor,
  y: Factor,
) {
  if pieces.is_empty() { return }
  picture = Corners { x1: 1, x2: right, y1: 1, y2: top }
  var text = "picture {picture.string()}\nbinning {x}x{y}\n"
  var faults = List<Text>(), overlap_lines = List<Text>()
  for index, piece in pieces {
    text.add("readout r{index} DATASEC={piece.data_at.string()} DETSEC={piece.place.string()}")
    if piece.strip is some(strip) { text.add(" BIASSEC={strip.string()}") }
    text.add("\n")
    faults.append(model_faults("r{index}", piece, picture, x, y))
    if model_overlap(pieces, index) is some(line) { overlap_lines.push(line) }
  }

  expect report(text).filter(line => not line.starts_with("gap: ")) == faults + overlap_lines

  clash_lines = List.filled_by(pieces.size, index => index).filter_map(i => model_clash(pieces, i))
  expect report("{text}frame shared") == report(text) + clash_lines
}

fn model_chip_overlap(chips: [Corners], later: Int) -> Text? {
  for earlier in 0..later {
    at = shared_string(chips[earlier], chips[later]) else continue
    return "chip: chips c{earlier} and c{later} both cover {at}"
  }

  none
}

fn model_holds(chip: Corners, place: Corners) -> Bool {
  place.columns().all(x => chip.columns().has(x)) and place.rows().all(y => chip.rows().has(y))
}

fn model_part(chip: Corners, picture: Corners) -> Corners? {
  xs = chip.columns().filter(x => picture.columns().has(x))
  ys = chip.rows().filter(y => picture.rows().has(y))
  Corners { x1: try xs.first(), x2: try xs.last(), y1: try ys.first(), y2: try ys.last() }
}

test "a mosaic's report has its chip lines first, and its gaps chip by chip" (
  first_chip: Corners,
  more_chips: [Corners],
  first: Piece,
  more: [Piece],
  bounds: Corners,
) {
  (chips, pieces) = ([first_chip] + more_chips, [first] + more)
  var plain =
    "frame shared\npicture {shared_string(bounds, bounds) else panic("it meets itself")}\n"
  var chip_text = "", chip_lines = List<Text>(), gap_lines = List<Text>()
  for index, chip in chips {
    chip_text.add("chip c{index} {chip.string()}\n")
    if model_chip_overlap(chips, index) is some(line) { chip_lines.push(line) }
    lit = model_part(chip, bounds) else continue
    for line in model_gaps(pieces.map(piece => piece.place), lit) {
      gap_lines.push("{line} on chip c{index}")
    }
  }

  for index, piece in pieces {
    plain.add("readout r{index} DATASEC={piece.data_at.string()} DETSEC={piece.place.string()}\n")
    if not chips.any(chip => model_holds(chip, piece.place)) {
      chip_lines.push("chip: readout r{index} at {piece.place.string()} isn't within one chip")
    }
  }

  // The other lines are the same as without the chips.
  others = report(plain).filter(line => not line.starts_with("gap: "))
  clash_lines = others.filter(line => line.starts_with("frame: "))
  faults = others.filter(line => not line.starts_with("frame: "))
  expect report(plain + chip_text) == chip_lines + faults + gap_lines + clash_lines
}

test "chips may touch, but a readout can't span them, and they can't overlap anywhere" {
  halves = "chip a [1:2,1:4]\nchip b [4:3,1:4]\n"
  expect report("""
    {halves}readout a DATASEC=[1:2,1:4] DETSEC=[1:2,1:4]
    readout b DATASEC=[1:2,1:4] DETSEC=[3:4,1:4]
    """)
    .is_empty()
  expect report("{halves}{left}") == ["chip: readout a at [1:4,1:4] isn't within one chip"]
  expect report("picture [1:4,1:4]\nchip a [1:9,1:4]\nchip b [12:9,4:1]\n{left}")
    == ["chip: chips a and b both cover [9:9,1:4]"]
}

test "gaps that differ only off a chip are one gap on it, and are listed by their rows there" {
  expect report("""
    chip a [2:6,2:4]
    readout a DATASEC=[1:1,1:1] DETSEC=[1:1,3:3]
    readout b DATASEC=[1:1,1:4] DETSEC=[4:4,1:4]
    readout c DATASEC=[1:3,1:1] DETSEC=[1:3,1:1]
    """)
      .filter(line => line.starts_with("gap: "))
    == ["gap: no readout covers [2:3,2:4] on chip a", "gap: no readout covers [5:6,2:4] on chip a"]
}
