// Compares a mosaic's answers with a model that keeps every pixel of the detector, and crops and
// bins those by hand.
import ./answers
import ./binning { BinRefusal }
import ./cameras { Camera }
import ./cropping { CropRefusal }
import ./layouts { Binning }
import ./models { range_text }
import ./sections { Pixel, Section, Span }

type Length = Int where 1 <= it <= 2
type Factor = Int where 1 <= it <= 3
type Margin = Int where 0 <= it <= 2
type Inset = Int where 0 <= it <= 7

// A chip along one axis: the dead space before it, and how many readouts of what size divide it.
type Cut { dead: Margin, count: Length, size: Length, is_flipped: Bool }
type ChipPlan { across: Cut, up: Cut }
type Step = crop(left: Inset, right: Inset, bottom: Inset, top: Inset) | bin(Factor, Factor)

// A pixel of a chip, and the lowest detector pixel that it's combined with.
type Spot { chip: Text, own: Pixel, readout: Text, block: Pixel }
type Model { spots: Map<Pixel, Spot>, picture: Section, binning: Binning }
type Refusal = no_chip | split | mixed | uneven(chip: Text)

// Three chips from left to right, listed from right to left. Their readouts' data lies along the
// raw image's diagonal, so it can be one frame.
fn build(plans: [ChipPlan; 3], scale: Int) -> (Text, Model) {
  var text = "", spots = Map<Pixel, Spot>(), right = 0, top = 0, raw_x = 0, raw_y = 0
  for i, ChipPlan { across, up } in plans {
    (width, height) = (across.size * scale, up.size * scale)
    (columns, rows) = (width * across.count, height * up.count)
    (left, bottom) = (right + across.dead, up.dead)
    chip_x = range_text(left, columns, across.is_flipped)
    text = "chip c{i} [{chip_x},{range_text(bottom, rows, up.is_flipped)}]\n{text}"
    for column in 0..across.count {
      for row in 0..up.count {
        data_at = "[{range_text(raw_x, width, false)},{range_text(raw_y, height, false)}]"
        place_x = range_text(left + column * width, width, column == 1)
        place_y = range_text(bottom + row * height, height, row == 1)
        text.add("readout r{i}{column}{row} DATASEC={data_at} DETSEC=[{place_x},{place_y}]\n")
        raw_x += width
        raw_y += height
      }
    }

    for x in 0..columns {
      for y in 0..rows {
        pixel = Pixel { x: left + x + 1, y: bottom + y + 1 }
        own = Pixel {
          x: if across.is_flipped { columns - x } else { x + 1 },
          y: if up.is_flipped { rows - y } else { y + 1 },
        }

        spots[pixel] = Spot {
          chip: "c{i}",
          own,
          readout: "r{i}{x / width}{y / height}",
          block: pixel,
        }
      }
    }

    right = left + columns
    top = max(top, bottom + rows)
  }

  picture = Section { x: Span { first: 1, last: right }, y: Span { first: 1, last: top } }
  (text, Model { spots, picture, binning: Binning { x: 1, y: 1 } })
}

// The pixels of the picture that are on a chip.
fn Model.lit(self) -> List<(Pixel, Spot)> {
  @spots.filter_map((pixel, spot) => if @picture.has(pixel) { (pixel, spot) } else { none })
}

fn Model.crop(edit self, window: Section) -> Refusal? {
  inside = @lit().filter(((pixel, _)) => window.has(pixel))
  if inside.is_empty() { return :no_chip }
  blocks = Set.of(inside.map(((_, spot)) => spot.block))
  if blocks.size * @binning.x * @binning.y != inside.size { return :split }
  @picture = window
  none
}

fn Model.bin(edit self, factors: Binning) -> Refusal? {
  (width, height) = (@binning.x * factors.x, @binning.y * factors.y)
  var spots = @spots, uneven = List<Text>()
  for chip in ["c2", "c1", "c0"] {
    lit = @lit().filter(((_, spot)) => spot.chip == chip)
    (left, bottom) = lit.map(((pixel, _)) => (pixel.x, pixel.y)).min() else continue
    var blocks = Map<Pixel, List<Text>>()
    for (pixel, spot) in lit {
      x = pixel.x - (pixel.x - left) % width
      block = Pixel { x, y: pixel.y - (pixel.y - bottom) % height }
      blocks.get_or_insert(block, []).push(spot.readout)
      spots[pixel] = Spot { ..spot, block }
    }

    if blocks.any((_, readouts) => readouts.min() != readouts.max()) { return :mixed }
    if blocks.any((_, readouts) => readouts.size != width * height) { uneven.push(chip) }
  }

  if uneven.first() is some(chip) { return :uneven(chip) }
  @spots = spots
  @binning = Binning { x: width, y: height }
  none
}

// The second readout of a chip along either axis is read from its far side.
fn Model.expect_raw(self, camera: Camera, pixel: Pixel, spot: Spot) {
  readout = camera.layout.readouts.first_where(other => other.name == spot.readout)
    else panic("a readout in the picture is kept")
  blocks =
    @lit().filter(((_, other)) => other.readout == spot.readout).map(((_, other)) => other.block)
  (is_from_right, is_from_top) = (spot.readout[2] == '1', spot.readout[3] == '1')
  columns = Set.of(blocks.map(block => block.x))
  rows = Set.of(blocks.map(block => block.y))
  raw = Pixel {
    x: readout.data_section.x.first
      + columns.count(x => if is_from_right { x > spot.block.x } else { x < spot.block.x }),
    y: readout.data_section.y.first
      + rows.count(y => if is_from_top { y > spot.block.y } else { y < spot.block.y }),
  }

  expect answers.to_raw(camera, pixel) == "{spot.readout} {raw}"
}

// Goes by the written text, since that's what a user gets.
fn Model.expect_same(self, written: Str, whole: Section) {
  camera = cameras.assemble(layouts.parse(written))
  expect camera.layout.picture == @picture and camera.layout.binning == @binning
  for x in 1..=whole.x.last + 1 {
    for y in 1..=whole.y.last + 1 {
      pixel = Pixel { x, y }
      if not @picture.has(pixel) {
        expect answers.to_raw(camera, pixel) fails :off_picture(_, _)
      }

      if @spots.get(pixel) is some(spot) {
        expect answers.to_chip(camera, pixel) == "{spot.chip} {spot.own}"
        expect answers.from_chip(camera, spot.chip, spot.own) == "{pixel}"
        if @picture.has(pixel) { @expect_raw(camera, pixel, spot) }
      } else {
        expect answers.to_chip(camera, pixel) fails :on_no_chip(_)
        if @picture.has(pixel) { expect answers.to_raw(camera, pixel) fails :on_no_chip(_) }
      }
    }
  }
}

fn trimmed(span: Span, low: Int, high: Int) -> Span {
  first = span.first + low % span.size()
  Span { first, last: span.last - high % (span.last - first + 1) }
}

fn try_crop(edit camera: Camera, window: Section) -> Refusal? {
  camera = cropping.crop(camera, window) catch e {
    return match e {
      :meets_no_chip(_) => :no_chip
      :splits_pixels(_, _) => :split
      else => panic("the window runs forward in the picture")
    }
  }

  none
}

fn try_bin(edit camera: Camera, factors: Binning) -> Refusal? {
  camera = binning.bin(camera, factors) catch e {
    return match e {
      :mixes_readouts(_, _) => :mixed
      :uneven(region, _, _) => :uneven(region.chip else panic("a mosaic's regions are chips"))
      else => panic("data that divides evenly stays on the frame's grid")
    }
  }

  none
}

test "any crops and binnings of a mosaic agree with doing them to every pixel" (
  plans: [ChipPlan; 3],
  scale: Factor,
  is_frame_shared: Bool,
  steps: [Step; 4],
) {
  set_time_limit(120s)

  // A common scale lets more binnings succeed.
  (lines, start) = build(plans, scale)
  text = if is_frame_shared { "{lines}frame shared" } else { lines }
  var camera = cameras.assemble(layouts.parse(text)), model = copy start
  model.expect_same(text, start.picture)
  for step in steps {
    var refusal: Refusal? = none
    match step {
      :crop(left, right, bottom, top) => {
        picture = model.picture
        window = Section { x: trimmed(picture.x, left, right), y: trimmed(picture.y, bottom, top) }
        refusal = model.crop(window)
        expect try_crop(edit camera, window) == refusal
      }
      :bin(x, y) => {
        refusal = model.bin(Binning { x, y })
        expect try_bin(edit camera, Binning { x, y }) == refusal
      }
    }

    if refusal is none { model.expect_same(camera.layout.written(), start.picture) }
  }
}
