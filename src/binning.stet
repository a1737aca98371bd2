// Works out the strings of an exposure that combines neighboring pixels in blocks, which are laid
// out from the picture's lowest corner, or in a mosaic from that of each chip's part of it.

import ./axes { Axis }
import ./cameras { Camera }
import ./checks { forms_one_picture, is_usable }
import ./frames { owns, share_raw_pixel }
import ./layouts { Binning, Layout, Readout, Region }
import ./mapping
import ./sections { Pixel, Position, Section, Span }

part proofs/binning

pub type BinRefusal =
  | mixes_readouts(Source, Source)
  | uneven(Region, current: Binning, factors: Binning)
  | off_grid(first: Text, other: Text)
  | mixes_raw_pixels(earlier: Text, later: Text)

pub data Source { name: Text, pixel: Pixel }

spec fn share_block(region: Span, size: Int, a: Int, b: Int) -> Bool {
  size >= 1 and (a - region.low()) / size == (b - region.low()) / size
}

// Some block of this size has one pixel from this place, and one from elsewhere in the region.
spec fn is_mixed(place: Section, region: Section, width: Int, height: Int) -> Bool {
  opaque
  any a: Pixel, b: Pixel {
    place.has(a)
      and region.has(b)
      and not place.has(b)
      and share_block(region.x, width, a.x, b.x)
      and share_block(region.y, height, a.y, b.y)
  }
}

spec fn is_on_grid(place: Span, region: Span, size: Position) -> Bool {
  (place.low() - region.low()) % size == 0
    and (place.high() == region.high() or (place.high() - region.low() + 1) % size == 0)
}

// Finds an end of the place that's in the middle of a block, and returns it and its neighbor.
fn split_end(place: Span, region: Span, size: Position) -> (Position, Position)? {
  proved require region.contains(place)
  claim (result is none) == is_on_grid(place, region, size)
  claim if result is some((a, b)) {
    place.has(a) and region.has(b) and not place.has(b) and share_block(region, size, a, b)
  }

  claim if result is none {
    every a: Position, b: Position {
      if place.has(a) and region.has(b) and share_block(region, size, a, b) { place.has(b) }
    }
  }

  low = place.low()
  high = place.high()
  if (low - region.low()) % size != 0 { return (low, low - 1) }
  if high < region.high() and (high - region.low() + 1) % size != 0 { return (high, high + 1) }
  none
}

// Finds a pixel of the place and a neighbor outside it that would be combined.
fn mixed_pair(place: Section, region: Section, block: Binning) -> (Pixel, Pixel)? {
  proved require region.contains(place)
  claim (result is not none) == is_mixed(place, region, block.x, block.y)
  claim (result is none)
    == (is_on_grid(place.x, region.x, block.x) and is_on_grid(place.y, region.y, block.y))
  claim if result is some((a, b)) {
    place.has(a)
      and region.has(b)
      and not place.has(b)
      and share_block(region.x, block.x, a.x, b.x)
      and share_block(region.y, block.y, a.y, b.y)
  }

  x = place.x.low()
  y = place.y.low()
  if split_end(place.x, region.x, block.x) is some((inside, beyond)) {
    return (Pixel { x: inside, y }, Pixel { x: beyond, y })
  }

  if split_end(place.y, region.y, block.y) is some((inside, beyond)) {
    return (Pixel { x, y: inside }, Pixel { x, y: beyond })
  }

  none
}

spec fn Source.is_true_of(self, layout: Layout) -> Bool {
  any readout in layout.readouts { readout.name == @name and readout.place.has(@pixel) }
}

fn source_of(camera: Camera, pixel: Pixel) -> Source {
  proved require camera.layout.is_live(pixel)
  claim result.pixel == pixel and result.is_true_of(camera.layout)

  raw = mapping.to_raw(camera, pixel) catch _ { panic("a camera covers all but its dead space") }
  Source { name: camera.layout.readouts[raw.readout].name, pixel }
}

// The first of the `factor` raw positions that are combined into this new one. The blocks line up
// with the data, and are numbered from the first whole one.
spec fn block_start(data_span: Span, factor: Position, position: Int) -> Int {
  (data_span.low() - 1) % factor + 1 + (position - 1) * factor
}

// All the raw positions that are combined into this new one come from the span.
spec fn is_made_from(span: Span, data_span: Span, factor: Position, position: Int) -> Bool {
  start = block_start(data_span, factor, position)
  span.low() <= start and start + factor - 1 <= span.high()
}

// Where a raw span ends up. Raw blocks line up with the data, and a block that's only partly in the
// span is left out of it, so a strip never takes in other pixels.
fn whole_blocks(span: Span, data_span: Span, factor: Position) -> Span? {
  claim every position: Position {
    (result is some(binned) and binned.has(position))
      == is_made_from(span, data_span, factor, position)
  }

  unused = (data_span.low() - 1) % factor
  before = (span.low() - 1 - unused).ceil_div(factor)
  end = (span.high() - unused).floor_div(factor)
  if before < end { span.with_ends(before + 1, end) } else { none }
}

// The new axis has the same place, and each run of `factor` raw positions has become one.
spec fn is_binned_axis(new: Axis, axis: Axis, factor: Position) -> Bool {
  opaque
  new.place == axis.place
    and block_start(axis.data_span, factor, new.data_span.low()) == axis.data_span.low()
    and every raw: Position, detector: Position {
      if axis.shows(raw, detector) {
        new.shows(new.data_span.low() + (raw - axis.data_span.low()) / factor, detector)
      }
    }
}

// Returns the new axis, and what's left of the strip along it.
fn bin_axis(axis: Axis, strip: Span?, factor: Position) -> (Axis, Span?) {
  proved require axis.fits() and axis.place.size() % (axis.factor * factor) == 0
  claim result.0.fits() and result.0.factor == axis.factor * factor and result.0.place == axis.place
  claim is_binned_axis(result.0, axis, factor)
  claim result.0.data_span.runs_like(axis.data_span)
  claim if result.1 is some(binned) { strip is some(span) and binned.runs_like(span) }
  claim if result.1 is some(binned) {
    strip is some(span) and (span.meets(axis.data_span) or not binned.meets(result.0.data_span))
  }

  claim every position: Position {
    (result.1 is some(binned) and binned.has(position))
      == (strip is some(span) and is_made_from(span, axis.data_span, factor, position))
  }

  before = (axis.data_span.low() - 1) / factor
  size = axis.place.size() / (axis.factor * factor)
  prove axis.data_span.size() == size * factor
  binned = Axis {
    data_span: axis.data_span.with_ends(before + 1, before + size),
    place: axis.place,
    factor: axis.factor * factor,
  }

  (binned, if strip is some(span) { whole_blocks(span, axis.data_span, factor) } else { none })
}

// The new strip has every pixel that's made only from the old strip's, and no other.
spec fn is_binned_strip(new: Readout, readout: Readout, factors: Binning) -> Bool {
  opaque
  every pixel: Pixel {
    new.is_on_strip(pixel)
      == (readout.strip is some(strip)
        and is_made_from(strip.x, readout.data_section.x, factors.x, pixel.x)
        and is_made_from(strip.y, readout.data_section.y, factors.y, pixel.y))
  }
}

spec fn is_binned(
  new: Readout,
  block: Binning,
  readout: Readout,
  current: Binning,
  factors: Binning,
) -> Bool {
  opaque
  new.name == readout.name
    and new.keeps_directions(readout)
    and is_binned_strip(new, readout, factors)
    and is_binned_axis(new.x_axis(block), readout.x_axis(current), factors.x)
    and is_binned_axis(new.y_axis(block), readout.y_axis(current), factors.y)
}

fn bin_readout(readout: Readout, current: Binning, factors: Binning, block: Binning) -> Readout {
  proved require is_usable(readout, current)
  proved require block.x == current.x * factors.x and block.y == current.y * factors.y
  proved require is_even(readout.place, block)
  claim is_usable(result, block) and result.place == readout.place
  claim is_binned(result, block, readout, current, factors)

  (x, strip_x) = bin_axis(readout.x_axis(current), readout.strip?.x, factors.x)
  (y, strip_y) = bin_axis(readout.y_axis(current), readout.strip?.y, factors.y)
  layouts.readout_from_axes(readout.name, x, y, strip_x, strip_y)
}

fn is_even(section: Section, block: Binning) -> Bool {
  section.x.size() % block.x == 0 and section.y.size() % block.y == 0
}

// The section divides into blocks of this size, and none of them has pixels from two readouts.
spec fn takes_blocks(section: Section, readouts: [Readout], width: Int, height: Int) -> Bool {
  section.x.size() % width == 0 and section.y.size() % height == 0 and every readout in readouts {
    if section.contains(readout.place) { not is_mixed(readout.place, section, width, height) }
  }
}

spec fn regions_take_blocks(layout: Layout, width: Int, height: Int) -> Bool {
  every region: Region {
    if layout.has_region(region) { takes_blocks(region.section, layout.readouts, width, height) }
  }
}

spec fn are_combined(a: Source, b: Source, layout: Layout, width: Int, height: Int) -> Bool {
  a.is_true_of(layout) and b.is_true_of(layout) and a.name != b.name and any region: Region {
    layout.has_region(region)
      and region.section.has(a.pixel)
      and region.section.has(b.pixel)
      and share_block(region.section.x, width, a.pixel.x, b.pixel.x)
      and share_block(region.section.y, height, a.pixel.y, b.pixel.y)
  }
}

spec fn is_uneven(region: Region, layout: Layout, width: Int, height: Int) -> Bool {
  layout.has_region(region)
    and (region.section.x.size() % width != 0 or region.section.y.size() % height != 0)
}

// Refuses a binning that the detector can't take, and otherwise returns the size of its blocks.
fn detector_block(camera: Camera, factors: Binning) -> Binning {
  spec before = camera.layout
  spec width = before.binning.x * factors.x
  spec height = before.binning.y * factors.y
  claim succeeds == regions_take_blocks(before, width, height)
  claim if succeeds {
    result.x == width
      and result.y == height
      and every readout in before.readouts { is_even(readout.place, result) }
  }

  claim if fails { fails :mixes_readouts(_, _) or fails :uneven(_, _, _) }
  claim if fails :mixes_readouts(a, b) { are_combined(a, b, before, width, height) }
  claim if fails :uneven(region, current, asked) {
    current == before.binning and asked == factors and is_uneven(region, before, width, height)
  }

  layout = camera.layout
  regions = layout.regions()
  first = regions.first() else panic("a camera has a readout, which is in a region")
  too_large = BinRefusal.uneven(first, layout.binning, factors)

  // A block that's too large to count is larger than any region.
  block = Binning {
    x: layout.binning.x.checked_mul(factors.x) else fail too_large,
    y: layout.binning.y.checked_mul(factors.y) else fail too_large,
  }

  for index, readout in layout.readouts {
    invariant every done in layout.readouts[..index] {
      every region in regions {
        if region.section.contains(done.place) {
          mixed_pair(done.place, region.section, block) is none
        }
      }
    }

    home = regions.first_where(region => region.section.contains(readout.place))
      else panic("each readout lies within one region")
    prove every region in regions {
      if region.section.contains(readout.place) { region.section == home.section }
    }

    if mixed_pair(readout.place, home.section, block) is some((inside, beyond)) {
      (a, b) = (source_of(camera, inside), source_of(camera, beyond))
      proof combined_in(home, a, b, layout, width, height)
      fail BinRefusal.mixes_readouts(a, b)
    }
  }

  if regions.first_where(region => not is_even(region.section, block)) is some(uneven) {
    fail BinRefusal.uneven(uneven, layout.binning, factors)
  }

  prove every readout in layout.readouts { is_even(readout.place, block) } by {
    if regions.first_where(region => region.section.contains(readout.place)) is some(home) {
      even_on_grid(readout.place.x, home.section.x, block.x)
      even_on_grid(readout.place.y, home.section.y, block.y)
    }
  }

  block
}

// The readout's data begins at the edge of a block, where blocks line up with the `grid` section.
spec fn is_lined_up(readout: Readout, grid: Section, factors: Binning) -> Bool {
  (readout.data_section.x.low() - grid.x.low()) % factors.x == 0
    and (readout.data_section.y.low() - grid.y.low()) % factors.y == 0
}

// This raw position is one of those that are combined into the new one.
spec fn goes_into(raw: Int, grid: Span, factor: Position, position: Int) -> Bool {
  block_start(grid, factor, position) <= raw < block_start(grid, factor, position) + factor
}

spec fn touches(span: Span, grid: Span, factor: Position, position: Int) -> Bool {
  start = block_start(grid, factor, position)
  start <= span.high() and span.low() < start + factor
}

// The block holds a raw pixel of the readout's data or strip.
spec fn reaches(readout: Readout, grid: Section, factors: Binning, block: Pixel) -> Bool {
  opaque
  any raw: Pixel {
    owns(readout, raw)
      and goes_into(raw.x, grid.x, factors.x, block.x)
      and goes_into(raw.y, grid.y, factors.y, block.y)
  }
}

spec fn share_raw_block(a: Readout, b: Readout, grid: Section, factors: Binning) -> Bool {
  opaque
  any block: Pixel {
    reaches(a, grid, factors, block) and reaches(b, grid, factors, block)
  }
}

// A shared frame can be binned on the grid of its first readout's data.
spec fn fits_one_grid(readouts: [Readout], factors: Binning) -> Bool {
  every later in 0..readouts.size {
    grid = readouts[0].data_section
    is_lined_up(readouts[later], grid, factors) and every earlier in 0..later {
      not share_raw_block(readouts[earlier], readouts[later], grid, factors)
    }
  }
}

spec fn is_off_grid(first: Str, other: Str, readouts: [Readout], factors: Binning) -> Bool {
  opaque
  any readout in readouts {
    readouts[0].name == first
      and readout.name == other
      and not is_lined_up(readout, readouts[0].data_section, factors)
  }
}

spec fn are_mixed(a: Str, b: Str, readouts: [Readout], factors: Binning) -> Bool {
  opaque
  any later in 0..readouts.size {
    any earlier in 0..later {
      readouts[earlier].name == a
        and readouts[later].name == b
        and share_raw_block(readouts[earlier], readouts[later], readouts[0].data_section, factors)
    }
  }
}

// The blocks that hold any of a raw span. It's none if all of it comes before the first whole one.
fn touched_blocks(span: Span, grid: Span, factor: Position) -> Span? {
  claim every position: Position {
    (result is some(blocks) and blocks.has(position)) == touches(span, grid, factor, position)
  }

  unused = (grid.low() - 1) % factor
  if span.high() <= unused { return none }
  Span {
    first: max(span.low() - 1 - unused, 0) / factor + 1,
    last: (span.high() - 1 - unused) / factor + 1,
  }
}

fn touched_section(section: Section, grid: Section, factors: Binning) -> Section? {
  Section {
    x: try touched_blocks(section.x, grid.x, factors.x),
    y: try touched_blocks(section.y, grid.y, factors.y),
  }
}

// The readout as it would be if it were given every block that it has a raw pixel in.
fn rounded_out(readout: Readout, grid: Section, factors: Binning) -> Readout {
  proved require is_lined_up(readout, grid, factors)
  claim never panics
  claim result.name == readout.name
  claim every block: Pixel {
    owns(result, block) == reaches(readout, grid, factors, block)
  } by {
    reaches_by_axes(readout, grid, factors, block)
  }

  proof same_blocks(readout.data_section.x, grid.x, factors.x)
  proof same_blocks(readout.data_section.y, grid.y, factors.y)
  Readout {
    ..readout,
    data_section: touched_section(readout.data_section, grid, factors)
      else panic("data that's lined up begins in a whole block"),
    strip: if readout.strip is some(strip) { touched_section(strip, grid, factors) } else { none },
  }
}

// Refuses a binning that a shared frame can't take.
fn check_one_grid(readouts: [Readout], factors: Binning) {
  claim succeeds == fits_one_grid(readouts, factors)
  claim if fails { fails :off_grid(_, _) or fails :mixes_raw_pixels(_, _) }
  claim if fails :off_grid(first, other) { is_off_grid(first, other, readouts, factors) }
  claim if fails :mixes_raw_pixels(a, b) { are_mixed(a, b, readouts, factors) }

  first = readouts.first() else return
  grid = first.data_section
  for readout in readouts {
    if (readout.data_section.x.low() - grid.x.low()) % factors.x != 0
        or (readout.data_section.y.low() - grid.y.low()) % factors.y != 0 {
      fail BinRefusal.off_grid(first.name, readout.name)
    }
  }

  clashes = frames.clashes(readouts.map(readout => rounded_out(readout, grid, factors)))
  if clashes.first() is some(clash) { fail BinRefusal.mixes_raw_pixels(clash.earlier, clash.later) }
}

fn bin_layout(layout: Layout, factors: Binning, block: Binning) -> Layout {
  proved require forms_one_picture(layout)
  proved require block.x == layout.binning.x * factors.x and block.y == layout.binning.y * factors.y
  proved require every readout in layout.readouts { is_even(readout.place, block) }
  proved require not layout.is_frame_shared or fits_one_grid(layout.readouts, factors)
  claim forms_one_picture(result) and result.is_frame_shared == layout.is_frame_shared
  claim result.picture == layout.picture
    and result.binning == block
    and result.chips == layout.chips
  claim result.readouts.size == layout.readouts.size
  claim every i in 0..layout.readouts.size {
    is_binned(result.readouts[i], block, layout.readouts[i], layout.binning, factors)
  }

  readouts = layout.readouts.map(readout => bin_readout(readout, layout.binning, factors, block))

  // No place moves, so the picture and its chips are covered as they were.
  prove every i in 0..readouts.size { readouts[i].place == layout.readouts[i].place }
  prove every later in 0..readouts.size {
    every earlier in 0..later {
      if layout.is_frame_shared { not share_raw_pixel(readouts[earlier], readouts[later]) }
    }
  } by {
    grid = layout.readouts[0].data_section
    stays_in_its_blocks(
      readouts[earlier],
      block,
      layout.readouts[earlier],
      layout.binning,
      factors,
      grid,
    )
    stays_in_its_blocks(
      readouts[later],
      block,
      layout.readouts[later],
      layout.binning,
      factors,
      grid,
    )
  }

  Layout { ..layout, binning: block, readouts }
}

// The factors apply to the pixels that the camera has now, which may be binned already.
pub fn bin(camera: Camera, factors: Binning) -> Camera {
  spec before = camera.layout
  spec width = before.binning.x * factors.x
  spec height = before.binning.y * factors.y
  claim succeeds
    == (regions_take_blocks(before, width, height)
      and (not before.is_frame_shared or fits_one_grid(before.readouts, factors)))

  claim if succeeds {
    after = result.layout
    after.picture == before.picture
      and after.binning.x == width
      and after.binning.y == height
      and after.is_frame_shared == before.is_frame_shared
      and after.chips == before.chips
      and after.readouts.size == before.readouts.size
      and every i in 0..before.readouts.size {
        is_binned(after.readouts[i], after.binning, before.readouts[i], before.binning, factors)
      }
  }

  // A refusal gives a true reason.
  claim if fails :mixes_readouts(a, b) { are_combined(a, b, before, width, height) }
  claim if fails :uneven(region, current, asked) {
    current == before.binning and asked == factors and is_uneven(region, before, width, height)
  }

  claim if fails :off_grid(first, other) {
    before.is_frame_shared and is_off_grid(first, other, before.readouts, factors)
  }

  claim if fails :mixes_raw_pixels(a, b) {
    before.is_frame_shared and are_mixed(a, b, before.readouts, factors)
  }

  layout = camera.layout
  block = detector_block(camera, factors)
  if layout.is_frame_shared { check_one_grid(layout.readouts, factors) }
  cameras.from_sound(bin_layout(layout, factors, block))
}

pub fn BinRefusal.message(self) -> Text {
  match self {
    :mixes_readouts(a, b) => "that binning would combine pixel {a.pixel} of readout {a.name} "
      + "with pixel {b.pixel} of readout {b.name}"
    :uneven(Region { chip, section }, current, factors) => {
      size = "{section.x.size() / current.x}x{section.y.size() / current.y}"
      pixels = if chip is some(name) {
        "chip {name}'s {size} pixels in the picture"
      } else {
        "the picture's {size} pixels"
      }

      "{pixels} don't divide into blocks of {factors}"
    }
    :off_grid(first, other) => "that binning's blocks line up with the data of readout {first}, "
      + "and the data of readout {other} doesn't begin at the edge of one"
    :mixes_raw_pixels(earlier, later) =>
      "that binning would combine raw pixels of readouts {earlier} and {later}"
  }
}
