// Compares the strings with a model that keeps every raw pixel, and crops and bins those by hand.
import ./layouts { Readout }
import ./mapping { RawPixel }
import ./models { Model, Outcome, Request, Step, Ways, expect_agreement, expect_ways, range_text }
import ./sections { Pixel, Section }

// What a raw column or row holds: the light of some detector positions, part of a strip, or
// neither.
type Line { light: List<Int> = [], is_strip: Bool = false }
type RawImage { name: Text, columns: List<Line>, rows: List<Line>, plan: ReadoutPlan }

type Length = Int where 1 <= it <= 3

// Two of the largest blocks fit, so a strip can keep a direction.
type Scan = Int where 0 <= it <= 6
type Wiring { prescan: Scan, overscan: Scan, is_data_backward: Bool, is_place_backward: Bool }

// Which of the lines that are open to a strip it takes, along one axis. Any run of them can be had.
type Inset = Int where 0 <= it <= 20
type Reach { low: Inset, high: Inset, is_backward: Bool }

// A readout has no strip if there's no prescan or overscan on that side of its data.
type Side = left | right | below | above
type Strip { side: Side, across: Reach, up: Reach }

type ReadoutPlan { across: Wiring, up: Wiring, strip: Strip }

// Returns the data's range, the place's range and the raw lines.
fn wire(wiring: Wiring, before: Int, size: Int) -> (Text, Text, List<Line>) {
  var lit = List.filled_by(size, i => Line { light: [before + i + 1] })
  if wiring.is_data_backward != wiring.is_place_backward { lit.reverse() }
  (
    range_text(wiring.prescan, size, wiring.is_data_backward),
    range_text(before, size, wiring.is_place_backward),
    List.filled(wiring.prescan, Line {}) + lit + List.filled(wiring.overscan, Line {}),
  )
}

// Marks some of `lines[start..end]` as a strip, and returns their range.
fn mark_strip(edit lines: List<Line>, start: Int, end: Int, reach: Reach) -> Text? {
  if start == end { return none }
  low = start + reach.low % (end - start)
  high = end - reach.high % (end - low)
  for at in low..high { lines[at].is_strip = true }
  range_text(low, high - low, reach.is_backward)
}

fn add_strip(edit image: RawImage) -> Text? {
  plan = image.plan
  (width, height) = (image.columns.size, image.rows.size)
  (left, right, bottom, top) = match plan.strip.side {
    :left => (0, plan.across.prescan, 0, height)
    :right => (width - plan.across.overscan, width, 0, height)
    :below => (0, width, 0, plan.up.prescan)
    :above => (0, width, height - plan.up.overscan, height)
  }

  x = try mark_strip(edit image.columns, left, right, plan.strip.across)
  y = try mark_strip(edit image.rows, bottom, top, plan.strip.up)
  "[{x},{y}]"
}

// Four readouts, two by two.
fn build(plans: [ReadoutPlan; 4], widths: [Int; 2], heights: [Int; 2]) -> (Text, List<RawImage>) {
  var text = "", images = List<RawImage>()
  for i, plan in plans {
    (data_x, place_x, columns) = wire(plan.across, i % 2 * widths[0], widths[i % 2])
    (data_y, place_y, rows) = wire(plan.up, i / 2 * heights[0], heights[i / 2])
    var image = RawImage { name: "r{i}", columns, rows, plan }
    text.add("readout r{i} DATASEC=[{data_x},{data_y}] DETSEC=[{place_x},{place_y}]")
    if add_strip(edit image) is some(strip) { text.add(" BIASSEC={strip}") }
    text.add("\n")
    images.push(image)
  }

  (text, images)
}

fn has_strip(image: RawImage) -> Bool {
  image.columns.any(line => line.is_strip) and image.rows.any(line => line.is_strip)
}

fn is_lit(line: Line) -> Bool { not line.light.is_empty() }

// Returns false if a line is only partly in the window.
fn crop_lines(edit lines: List<Line>, low: Int, high: Int) -> Bool {
  lines.retain(line => not is_lit(line) or line.light.any(at => low <= at <= high))
  lines.all(line => line.light.all(at => low <= at <= high))
}

// Returns false if the data doesn't make whole blocks.
fn bin_lines(edit lines: List<Line>, factor: Int) -> Bool {
  if lines.count(is_lit) % factor != 0 { return false }
  first_lit = lines.find_where(is_lit) else panic("a raw image has data")
  var combined = List<Line>()
  for block in lines[first_lit % factor..].chunks(factor) {
    if block.size < factor { break }
    combined.push(Line {
      light: block.flat_map(line => line.light).sorted(),
      is_strip: block.all(line => line.is_strip),
    })
  }

  lines = combined
  true
}

fn model_crop(take images: List<RawImage>, window: Section) -> List<RawImage>? {
  var kept = List<RawImage>()
  for original in images {
    var image = original
    has_whole_columns = crop_lines(edit image.columns, window.x.first, window.x.last)
    has_whole_rows = crop_lines(edit image.rows, window.y.first, window.y.last)
    if not image.columns.any(is_lit) or not image.rows.any(is_lit) { continue }
    if not has_whole_columns or not has_whole_rows { return none }
    kept.push(image)
  }

  kept
}

fn model_bin(images: [RawImage], x: Int, y: Int) -> List<RawImage>? {
  var binned = copy images
  for edit image in binned {
    if not bin_lines(edit image.columns, x) or not bin_lines(edit image.rows, y) { return none }
  }

  binned
}

// It's none if a strip would change, and there's data in one of its columns or after them.
fn model_bin_to_width(images: [RawImage], x: Int, y: Int, width: Int) -> List<RawImage>? {
  var binned = try model_bin(images, x, y)
  for i, was in images {
    edit image = binned[i]
    if not has_strip(image) { continue }
    low = image.columns.find_where(line => line.is_strip) else panic("it has a strip")
    is_changed = image.columns.count(line => line.is_strip) != width
    if is_changed and image.columns[low..].any(is_lit) { return none }
    image.columns.grow_to(low + width, Line {})
    for at in 0..image.columns.size { image.columns[at].is_strip = low <= at < low + width }
    if was.columns.count(line => line.is_strip) == 1 { image.plan.strip.across.is_backward = false }
  }

  binned
}

fn model_lost_strips(before: [RawImage], after: [RawImage]) -> List<Text> {
  before
    .filter(was => has_strip(was) and after.any(now => now.name == was.name and not has_strip(now)))
    .map(was => was.name)
}

fn expect_directions(readout: Readout, plan: ReadoutPlan) {
  ReadoutPlan { across, up, strip } = plan
  expect_ways(readout.data_section, Ways {
    across: across.is_data_backward,
    up: up.is_data_backward,
  })

  expect_ways(readout.place, Ways { across: across.is_place_backward, up: up.is_place_backward })
  if readout.strip is some(section) {
    expect_ways(section, Ways { across: strip.across.is_backward, up: strip.up.is_backward })
  }
}

fn expect_pixel(camera: Camera, raw: RawPixel, column: Line, row: Line) {
  if column.is_strip and row.is_strip {
    expect mapping.to_detector(camera, raw) fails :on_strip(_)
  } else if is_lit(column) and is_lit(row) {
    expect "{mapping.to_detector(camera, raw)}"
      == "[{column.light[0]}:{column.light[column.light.size - 1]},{row.light[0]}:{row.light[row.light.size - 1]}]"
    for x in column.light {
      for y in row.light { expect mapping.to_raw(camera, Pixel { x, y }) == raw }
    }
  } else {
    expect mapping.to_detector(camera, raw) fails :not_data(_, _)
  }
}

type CameraModel { images: List<RawImage> }

CameraModel is Model {
  fn follow(edit self, request: Request, outcome: Outcome) {
    expected = match request {
      :crop(window) => model_crop(@images, window)
      :bin(factors) => model_bin(@images, factors.x, factors.y)
      :bin_to_width(factors, width) => model_bin_to_width(@images, factors.x, factors.y, width)
    }

    if expected is some(images) {
      expect outcome == :accepted(model_lost_strips(@images, images))
      @images = images
    } else {
      expect outcome is not :accepted(_)
    }
  }

  fn expect_same(self, camera: Camera) {
    expect camera.layout.readouts.map(readout => readout.name) == @images.map(image => image.name)
    for readout, image in @images {
      expect_directions(camera.layout.readouts[readout], image.plan)

      // One line more on each axis shows that no section runs past the raw image.
      for x, column in image.columns + [Line {}] {
        for y, row in image.rows + [Line {}] {
          raw = RawPixel { readout, pixel: Pixel { x: x + 1, y: y + 1 } }
          expect_pixel(camera, raw, column, row)
        }
      }
    }
  }
}

test "any crops and binnings agree with doing them to every pixel" (
  plans: [ReadoutPlan; 4],
  sizes: [Length; 4],
  scale: Length,
  steps: [Step<3>],
) {
  set_time_limit(120s)

  // A common scale lets more binnings succeed.
  (text, images) =
    build(plans, [sizes[0] * scale, sizes[1] * scale], [sizes[2] * scale, sizes[3] * scale])
  expect_agreement(text, CameraModel { images }, steps)
}
