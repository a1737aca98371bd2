// Compares a mosaic's answers with a model that keeps every pixel of the detector, and crops and
// bins those by hand.
import ./answers
import ./cameras { Camera }
import ./layouts { Binning }
import ./models { Model, Outcome, Request, Step, expect_agreement, range_text }
import ./sections { Pixel, Section, Span }

type Length = Int where 1 <= it <= 2
type Scale = Int where 1 <= it <= 3
type Margin = Int where 0 <= it <= 2

// A chip along one axis: the dead space before it, and how many readouts of what size divide it.
type Cut { dead: Margin, count: Length, size: Length, is_flipped: Bool }
type ChipPlan { across: Cut, up: Cut }

// A pixel of a chip, and the lowest detector pixel that it's combined with.
type Spot { chip: Text, own: Pixel, readout: Text, block: Pixel }

// `whole` is the picture before any crop.
type MosaicModel { spots: Map<Pixel, Spot>, whole: Section, picture: Section, binning: Binning }
type Refusal = no_chip | split | mixed | uneven(chip: Text)

// Three chips from left to right, listed from right to left. Their readouts' data lies along the
// raw image's diagonal, so it can be one frame.
fn build(plans: [ChipPlan; 3], scale: Int) -> (Text, MosaicModel) {
  var text = "", spots = Map<Pixel, Spot>(), right = 0, top = 0, raw_x = 0, raw_y = 0
  for i, ChipPlan { across, up } in plans {
    (width, height) = (across.size * scale, up.size * scale)
    (columns, rows) = (width * across.count, height * up.count)
    (left, bottom) = (right + across.dead, up.dead)
    chip_x = range_text(left, columns, across.is_flipped)
    text = "chip c{i} [{chip_x},{range_text(bottom, rows, up.is_flipped)}]\n{text}"
    for column in 0..across.count {
      for row in 0..up.count {
        data_at = "[{range_text(raw_x, width, false)},{range_text(raw_y, height, false)}]"
        place_x = range_text(left + column * width, width, column == 1)
        place_y = range_text(bottom + row * height, height, row == 1)
        text.add("readout r{i}{column}{row} DATASEC={data_at} DETSEC=[{place_x},{place_y}]\n")
        raw_x += width
        raw_y += height
      }
    }

    for x in 0..columns {
      for y in 0..rows {
        pixel = Pixel { x: left + x + 1, y: bottom + y + 1 }
        own = Pixel {
          x: if across.is_flipped { columns - x } else { x + 1 },
          y: if up.is_flipped { rows - y } else { y + 1 },
        }

        spots[pixel] = Spot {
          chip: "c{i}",
          own,
          readout: "r{i}{x / width}{y / height}",
          block: pixel,
        }
      }
    }

    right = left + columns
    top = max(top, bottom + rows)
  }

  picture = Section { x: Span { first: 1, last: right }, y: Span { first: 1, last: top } }
  (text, MosaicModel { spots, whole: picture, picture, binning: Binning { x: 1, y: 1 } })
}

// The pixels of the picture that are on a chip.
fn MosaicModel.lit(self) -> List<(Pixel, Spot)> {
  @spots.filter_map((pixel, spot) => if @picture.has(pixel) { (pixel, spot) } else { none })
}

fn MosaicModel.crop(edit self, window: Section) -> Refusal? {
  inside = @lit().filter(((pixel, _)) => window.has(pixel))
  if inside.is_empty() { return :no_chip }
  blocks = Set.of(inside.map(((_, spot)) => spot.block))
  if blocks.size * @binning.x * @binning.y != inside.size { return :split }
  @picture = window
  none
}

fn MosaicModel.bin(edit self, factors: Binning) -> Refusal? {
  (width, height) = (@binning.x * factors.x, @binning.y * factors.y)
  var spots = @spots, uneven = List<Text>()
  for chip in ["c2", "c1", "c0"] {
    lit = @lit().filter(((_, spot)) => spot.chip == chip)
    (left, bottom) = lit.map(((pixel, _)) => (pixel.x, pixel.y)).min() else continue
    var blocks = Map<Pixel, List<Text>>()
    for (pixel, spot) in lit {
      x = pixel.x - (pixel.x - left) % width
      block = Pixel { x, y: pixel.y - (pixel.y - bottom) % height }
      blocks.get_or_insert(block, []).push(spot.readout)
      spots[pixel] = Spot { ..spot, block }
    }

    if blocks.any((_, readouts) => readouts.min() != readouts.max()) { return :mixed }
    if blocks.any((_, readouts) => readouts.size != width * height) { uneven.push(chip) }
  }

  if uneven.first() is some(chip) { return :uneven(chip) }
  @spots = spots
  @binning = Binning { x: width, y: height }
  none
}

// The second readout of a chip along either axis is read from its far side.
fn MosaicModel.expect_raw(self, camera: Camera, pixel: Pixel, spot: Spot) {
  readout = camera.layout.readouts.first_where(other => other.name == spot.readout)
    else panic("a readout in the picture is kept")
  blocks =
    @lit().filter(((_, other)) => other.readout == spot.readout).map(((_, other)) => other.block)
  (is_from_right, is_from_top) = (spot.readout[2] == '1', spot.readout[3] == '1')
  columns = Set.of(blocks.map(block => block.x))
  rows = Set.of(blocks.map(block => block.y))
  raw = Pixel {
    x: readout.data_section.x.first
      + columns.count(x => if is_from_right { x > spot.block.x } else { x < spot.block.x }),
    y: readout.data_section.y.first
      + rows.count(y => if is_from_top { y > spot.block.y } else { y < spot.block.y }),
  }

  expect answers.to_raw(camera, pixel) == "{spot.readout} {raw}"
}

// The program's reason for a refusal, in the model's terms.
fn refusal_in(outcome: Outcome) -> Refusal? {
  match outcome {
    :accepted(_) => none
    :crop_refused(:meets_no_chip(_)) => :no_chip
    :crop_refused(:splits_pixels(_, _)) => :split
    :crop_refused(_) => panic("the window runs forward in the picture")
    :binning_refused(:mixes_readouts(_, _)) => :mixed
    :binning_refused(:uneven(region, _, _)) =>
      :uneven(region.chip else panic("a mosaic's regions are chips"))
    :binning_refused(_) => panic("data that divides evenly stays on the frame's grid")
    :width_refused(_) => panic("no readout has a strip")
  }
}

MosaicModel is Model {
  fn follow(edit self, request: Request, outcome: Outcome) {
    expected = match request {
      :crop(window) => @crop(window)
      :bin(factors) | :bin_to_width(factors, _) => @bin(factors)  // No readout has a strip.
    }

    expect refusal_in(outcome) == expected
  }

  fn expect_same(self, camera: Camera) {
    expect camera.layout.picture == @picture and camera.layout.binning == @binning
    for x in 1..=@whole.x.last + 1 {
      for y in 1..=@whole.y.last + 1 {
        pixel = Pixel { x, y }
        if not @picture.has(pixel) {
          expect answers.to_raw(camera, pixel) fails :off_picture(_, _)
        }

        if @spots.get(pixel) is some(spot) {
          expect answers.to_chip(camera, pixel) == "{spot.chip} {spot.own}"
          expect answers.from_chip(camera, spot.chip, spot.own) == "{pixel}"
          if @picture.has(pixel) { @expect_raw(camera, pixel, spot) }
        } else {
          expect answers.to_chip(camera, pixel) fails :on_no_chip(_)
          if @picture.has(pixel) { expect answers.to_raw(camera, pixel) fails :on_no_chip(_) }
        }
      }
    }
  }
}

test "any crops and binnings of a mosaic agree with doing them to every pixel" (
  plans: [ChipPlan; 3],
  scale: Scale,
  is_frame_shared: Bool,
  steps: [Step<7>; 6],
) {
  set_time_limit(120s)

  // A common scale lets more binnings succeed.
  (lines, model) = build(plans, scale)
  text = if is_frame_shared { "{lines}frame shared" } else { lines }
  expect_agreement(text, model, steps)
}
