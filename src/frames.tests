// Compares a shared frame's strings with a model that keeps every raw pixel of the one frame, and
// crops and bins those by hand.
import ./cameras { Camera }
import ./models { Model, Outcome, Request, Step, Ways, expect_agreement, expect_ways }
import ./sections { Span }

// A raw pixel of data has the light of some detector pixels, and one of a strip has none.
type Cell { owner: Text, light: List<(Int, Int)> }
type Frame = Map<(Int, Int), Cell>

type Length = Int where 1 <= it <= 2
type Scale = Int where 1 <= it <= 3
type Margin = Int where 0 <= it <= 3
type Offset = Int where 0 <= it <= 7

type Strip { x: Offset, y: Offset, width: Offset, height: Offset, ways: Ways }

// The data is a whole number of steps from the frame's margin, unless it's nudged.
type Nudge = right | up

type ReadoutPlan {
  x: Margin,
  y: Margin,
  nudge: Nudge?,
  data_ways: Ways,
  place_ways: Ways,
  strip: Strip?,
}

// A rectangle, by how many columns and rows come before it.
type Patch { x: Int, y: Int, width: Int, height: Int }

fn Patch.pixel(self, ways: Ways, index: Int) -> (Int, Int) {
  (column, row) = (index % @width, index / @width)
  (
    if ways.across { @x + @width - column } else { @x + 1 + column },
    if ways.up { @y + @height - row } else { @y + 1 + row },
  )
}

// In the order that a string with these directions gives them.
fn Patch.pixels(self, ways: Ways) -> List<(Int, Int)> {
  List.filled_by(@width * @height, index => @pixel(ways, index))
}

fn Patch.string(self, ways: Ways) -> Text {
  (first, last) = (@pixel(ways, 0), @pixel(ways, @width * @height - 1))
  "[{first.0}:{last.0},{first.1}:{last.1}]"
}

// Moves a patch to the right until it's clear of all that the frame has.
fn slid(patch: Patch, frame: Frame, step: Int) -> Patch {
  var free = patch
  while free.pixels(Ways { across: false, up: false }).any(raw => frame.has(raw)) { free.x += step }
  free
}

// Four readouts, two by two on the detector, and anywhere in the frame.
fn build(
  plans: [ReadoutPlan; 4],
  sizes: [Length; 4],
  scale: Int,
  margins: [Margin; 2],
) -> (Text, Frame) {
  var text = "frame shared\n", frame = Frame()
  for i, plan in plans {
    owner = "r{i}"
    place = Patch {
      x: i % 2 * sizes[0] * scale,
      y: i / 2 * sizes[2] * scale,
      width: sizes[i % 2] * scale,
      height: sizes[2 + i / 2] * scale,
    }

    x = margins[0] + plan.x * scale + Int(plan.nudge == :right)
    y = margins[1] + plan.y * scale + Int(plan.nudge == :up)
    lit = slid(Patch { ..place, x, y }, frame, scale)
    for index, raw in lit.pixels(plan.data_ways) {
      frame[raw] = Cell { owner, light: [place.pixel(plan.place_ways, index)] }
    }

    text.add("readout {owner} DATASEC={lit.string(plan.data_ways)}")
    text.add(" DETSEC={place.string(plan.place_ways)}")
    if plan.strip is some(strip) {
      wanted = Patch { x: strip.x, y: strip.y, width: strip.width + 1, height: strip.height + 1 }
      dark = slid(wanted, frame, 1)
      for raw in dark.pixels(strip.ways) { frame[raw] = Cell { owner, light: [] } }
      text.add(" BIASSEC={dark.string(strip.ways)}")
    }

    text.add("\n")
  }

  (text, frame)
}

// It's none if a raw pixel is only partly in the window.
fn model_crop(frame: Frame, window: Section) -> Frame? {
  var held = List<(Int, Int)>(), seen = List<(Int, Int)>(), owners = Set<Text>()
  for raw, cell in frame {
    if cell.light.is_empty() { continue }
    held.push(raw)
    inside = cell.light.count(
      ((x, y)) => window.x.first <= x <= window.x.last and window.y.first <= y <= window.y.last
    )
    if inside == 0 { continue }
    if inside < cell.light.size { return none }
    seen.push(raw)
    owners.add(cell.owner)
  }

  columns = Set.of(held.map(raw => raw.0)).difference(Set.of(seen.map(raw => raw.0)))
  rows = Set.of(held.map(raw => raw.1)).difference(Set.of(seen.map(raw => raw.1)))
  var cropped = Frame()
  for (x, y), cell in frame {
    if columns.has(x) or rows.has(y) or not owners.has(cell.owner) { continue }
    if not cell.light.is_empty() and not seen.has((x, y)) { continue }
    cropped[(x - columns.count(at => at < x), y - rows.count(at => at < y))] = cell
  }

  cropped
}

// It's none if a block has two readouts' pixels, or if any data isn't in a block of its own kind.
fn model_bin(frame: Frame, width: Int, height: Int) -> Frame? {
  first = try frame.values().map(cell => cell.owner).min()
  (left, bottom) = try frame
    .filter_map((raw, cell) => if cell.owner == first and cell.light.size > 0 { raw } else { none })
    .min()
  var blocks = Map<(Int, Int), List<Cell>>()
  for (x, y), cell in frame {
    block = (
      (x - left).floor_div(width) + (left - 1) / width + 1,
      (y - bottom).floor_div(height) + (bottom - 1) / height + 1,
    )
    blocks.get_or_insert(block, []).push(cell)
  }

  var binned = Frame()
  for (x, y), cells in blocks {
    lit = cells.count(cell => cell.light.size > 0)
    if lit != 0 and lit != width * height { return none }
    if x < 1 or y < 1 { continue }
    owner = cells[0].owner
    if cells.any(cell => cell.owner != owner) { return none }
    if cells.size == width * height {
      binned[(x, y)] = Cell { owner, light: cells.flat_map(cell => cell.light).sorted() }
    }
  }

  binned
}

fn strip_columns(frame: Frame, owner: Str) -> Set<Int> {
  Set.of(frame.filter_map((raw, cell) => if cell.owner == owner and cell.light.is_empty() {
    raw.0
  } else {
    none
  }))
}

// Whether this pixel of a strip is beyond all of its owner's data, and ends its row for the others.
fn is_last(frame: Frame, owner: Str, x: Int, y: Int) -> Bool {
  frame.all((raw, cell) => if cell.owner == owner {
    cell.light.is_empty() or raw.0 < x
  } else {
    raw.1 != y or raw.0 < x
  })
}

// Takes every strip out, and lays it again from its lowest column. It's none if a pixel is taken,
// or if that changes a strip which doesn't come last.
fn model_width(frame: Frame, width: Int) -> Frame? {
  var resized = copy frame
  resized.retain((_, cell) => not cell.light.is_empty())
  for (x, y), cell in frame {
    if not cell.light.is_empty() or strip_columns(frame, cell.owner).any(at => at < x) { continue }
    is_changed = strip_columns(frame, cell.owner).size != width
    if is_changed and not is_last(frame, cell.owner, x, y) { return none }
    for column in x..x + width {
      if resized.has((column, y)) { return none }
      resized[(column, y)] = cell
    }
  }

  resized
}

// A strip of one column runs forward once it's given a width.
fn turn_thin_strips(edit plans: [ReadoutPlan; 4], frame: Frame) {
  for i in 0..4 {
    if strip_columns(frame, "r{i}").size != 1 { continue }
    if edit plans[i].strip is some(strip) { strip.ways.across = false }
  }
}

fn ordered(span: Span) -> List<Int> {
  step = if span.last < span.first { -1 } else { 1 }
  List.filled_by((span.last - span.first).abs() + 1, i => span.first + i * step)
}

// The frame that a layout's strings describe.
fn described(camera: Camera) -> Frame {
  var frame = Frame()
  for readout in camera.layout.readouts {
    columns = ordered(readout.place.x).chunks(camera.layout.binning.x).map(run => run.sorted())
    rows = ordered(readout.place.y).chunks(camera.layout.binning.y).map(run => run.sorted())
    for i, x in ordered(readout.data_section.x) {
      for j, y in ordered(readout.data_section.y) {
        expect not frame.has((x, y))
        light = columns[i].flat_map(column => rows[j].map(row => (column, row)))
        frame[(x, y)] = Cell { owner: readout.name, light }
      }
    }

    strip = readout.strip else continue
    for x in ordered(strip.x) {
      for y in ordered(strip.y) {
        expect not frame.has((x, y))
        frame[(x, y)] = Cell { owner: readout.name, light: [] }
      }
    }
  }

  frame
}

// The plans are kept for the directions of their ranges.
type FrameModel { frame: Frame, plans: [ReadoutPlan; 4] }

FrameModel is Model {
  fn follow(edit self, request: Request, outcome: Outcome) {
    expected = match request {
      :crop(window) => model_crop(@frame, window)
      :bin(factors) => model_bin(@frame, factors.x, factors.y)
      :bin_to_width(factors, width) => if model_bin(@frame, factors.x, factors.y) is some(binned) {
        model_width(binned, width)
      } else {
        none
      }
    }

    expect (outcome is :accepted(_)) == (expected is not none)
    frame = expected else return
    if request is :bin_to_width(_, _) { turn_thin_strips(edit @plans, @frame) }
    @frame = frame
  }

  fn expect_same(self, camera: Camera) {
    expect camera.layout.is_frame_shared and described(camera) == @frame
    expect camera.layout.readouts.map(readout => readout.name).is_sorted()
    for readout in camera.layout.readouts {
      plan = @plans[readout.name[1] - '0']
      expect_ways(readout.data_section, plan.data_ways)
      expect_ways(readout.place, plan.place_ways)
      if readout.strip is some(strip) and plan.strip is some(was) { expect_ways(strip, was.ways) }
    }
  }
}

test "any crops and binnings of a shared frame agree with doing them to every pixel" (
  plans: [ReadoutPlan; 4],
  sizes: [Length; 4],
  scale: Scale,
  margins: [Margin; 2],
  steps: [Step<3>; 4],
) {
  set_time_limit(120s)

  // A common scale lets more binnings succeed.
  (text, frame) = build(plans, sizes, scale, margins)
  expect_agreement(text, FrameModel { frame, plans }, steps)
}
