// A camera as its builder describes it, before anything is checked. The files in layouts/ read and
// write its text form.

import unicode
import ./axes { Axis }
import ./sections { Pixel, Position, Section, Span, parse_pair, parse_section, spelled_pair }

part layouts/reader, layouts/writer

pub data Readout {
  name: Text,
  data_section: Section,  // DATASEC, in the readout's raw image
  strip: Section?,        // BIASSEC, in the same image
  place: Section,         // DETSEC, always in unbinned detector pixels
}

// One chip of a mosaic. Its own pixel 1,1 is at the first number of each range of its place.
pub data Chip { name: Text, place: Section }

// How many detector pixels make one raw pixel, along each axis.
pub data Binning { x: Position, y: Position }

pub const unbinned = Binning { x: 1, y: 1 }

pub data Layout {
  picture: Section,  // the part of the detector that the readouts have to cover
  binning: Binning,
  is_frame_shared: Bool,  // whether all the readouts are in one raw image, or each has its own
  chips: List<Chip>,      // empty unless the camera is a mosaic
  readouts: List<Readout>,
}

pub fn Layout.is_mosaic(self) -> Bool { not @chips.is_empty() }

// The pixel is in the picture, and isn't in a mosaic's dead space.
pub spec fn Layout.is_live(self, pixel: Pixel) -> Bool {
  @picture.has(pixel) and (@chips.size == 0 or any chip in @chips { chip.place.has(pixel) })
}

// A chip's part of the picture, or the whole picture of a camera that isn't a mosaic.
pub data Region { chip: Text?, section: Section }

pub spec fn Layout.has_region(self, region: Region) -> Bool {
  if @chips.size == 0 {
    region.chip is none and region.section == @picture
  } else {
    any chip in @chips {
      region.chip == chip.name
        and chip.place.meets(@picture)
        and region.section == chip.place.common(@picture)
    }
  }
}

// These are in the chips' order. A chip that's outside the picture has none.
pub fn Layout.regions(self) -> List<Region> {
  claim every region: Region { result.has(region) == @has_region(region) }
  claim every pixel: Pixel {
    result.any(region => region.section.has(pixel)) == @is_live(pixel)
  }

  if not @is_mosaic() { return [Region { chip: none, section: @picture }] }
  @chips
    .filter(chip => chip.place.meets(@picture))
    .map(chip => Region { chip: chip.name, section: chip.place.common(@picture) })
}

pub spec fn have_distinct_names(readouts: [Readout]) -> Bool {
  every later in 0..readouts.size {
    every earlier in 0..later { readouts[earlier].name != readouts[later].name }
  }
}

spec fn have_distinct_chip_names(chips: [Chip]) -> Bool {
  every later in 0..chips.size {
    every earlier in 0..later { chips[earlier].name != chips[later].name }
  }
}

// What the reader asks of a layout as a whole, so one that's written has to have it too.
pub spec fn Layout.is_well_formed(self) -> Bool {
  @readouts.size > 0 and have_distinct_names(@readouts) and have_distinct_chip_names(@chips)
}

pub fn Readout.x_axis(self, binning: Binning) -> Axis {
  Axis { data_span: @data_section.x, place: @place.x, factor: binning.x }
}

pub fn Readout.y_axis(self, binning: Binning) -> Axis {
  Axis { data_span: @data_section.y, place: @place.y, factor: binning.y }
}

// There's a strip only if something is left of it along both axes.
pub fn readout_from_axes(name: Str, x: Axis, y: Axis, strip_x: Span?, strip_y: Span?) -> Readout {
  Readout {
    name,
    data_section: Section { x: x.data_span, y: y.data_span },
    strip: if strip_x is some(columns) and strip_y is some(rows) {
      Section { x: columns, y: rows }
    } else {
      none
    },
    place: Section { x: x.place, y: y.place },
  }
}

pub fn Readout.is_on_strip(self, raw: Pixel) -> Bool {
  // The claims about strips use this function too, so it needs one of its own.
  claim result
    == if @strip is some(strip) { strip.x.has(raw.x) and strip.y.has(raw.y) } else { false }

  @strip is some(strip) and strip.has(raw)
}

// This raw pixel holds the light that fell on this pixel of the detector.
pub spec fn Readout.shows(self, binning: Binning, raw: Pixel, detector: Pixel) -> Bool {
  // The axes are written out, so that a slip in `x_axis` or `y_axis` can't change this.
  across = Axis { data_span: @data_section.x, place: @place.x, factor: binning.x }
  up = Axis { data_span: @data_section.y, place: @place.y, factor: binning.y }
  across.shows(raw.x, detector.x) and up.shows(raw.y, detector.y)
}

// Each range runs the way that it did in the original.
pub spec fn Readout.keeps_directions(self, original: Readout) -> Bool {
  @data_section.runs_like(original.data_section)
    and @place.runs_like(original.place)
    and if @strip is some(strip) { original.strip is some(was) and strip.runs_like(was) }
}

pub spec fn Chip.has_own(self, own: Pixel) -> Bool {
  own.x <= @place.x.size() and own.y <= @place.y.size()
}

// What a chip's line means: this pixel of its own lies at this pixel of the detector.
pub spec fn Chip.puts(self, own: Pixel, detector: Pixel) -> Bool {
  @place.has(detector)
    and own.x == (detector.x - @place.x.first).abs() + 1
    and own.y == (detector.y - @place.y.first).abs() + 1
}

pub fn parse_binning(text: Str) -> Binning? {
  claim every binning: Binning {
    if text == spelled_pair(binning.x, 'x', binning.y) { result == binning }
  }

  (x, y) = try parse_pair(text, 'x')
  Binning { x, y }
}

pub Binning is Shown {
  fn text(self) -> Text {
    claim result == spelled_pair(@x, 'x', @y)

    "{@x}x{@y}"
  }
}

pub Binning is FromText {
  misfit = "must be two factors from 1 up, such as 2x2"

  fn read(text: Str) -> Binning? {
    claim every binning: Binning {
      if text == spelled_pair(binning.x, 'x', binning.y) { result == binning }
    }

    parse_binning(text)
  }
}
