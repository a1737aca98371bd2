// Finds what keeps a layout's pieces from forming one picture.

import ./frames { Clash, are_apart_in_frame }
import ./gaps
import ./layouts { Binning, Chip, Layout, Readout, Region }
import ./sections { Pixel, Position, Section, Span }

pub type Problem =
  | chips_overlap(earlier: Text, later: Text, at: Section)
  | off_chip(Readout)
  | wrong_size(Readout, Binning)
  | strip_on_data(name: Text, at: Section)
  | outside(Readout, picture: Section)
  | overlap(Overlap)
  | gap(Section, chip: Text?)
  | clash(Clash)

// Only the first earlier readout is named, or a report could have a line for every pair.
pub data Overlap { earlier: Text, later: Text, at: Section, others: Int }

// The data is just the right size to fill its place, and no pixel of the strip is data.
pub spec fn is_usable(readout: Readout, binning: Binning) -> Bool {
  readout.place.x.size() == readout.data_section.x.size() * binning.x
    and readout.place.y.size() == readout.data_section.y.size() * binning.y
    and not (readout.strip is some(strip) and strip.meets(readout.data_section))
}

pub spec fn is_covered(readouts: [Readout], pixel: Pixel) -> Bool {
  any readout in readouts { readout.place.has(pixel) }
}

pub spec fn are_apart(readouts: [Readout]) -> Bool {
  every later in 0..readouts.size {
    every earlier in 0..later { not readouts[earlier].place.meets(readouts[later].place) }
  }
}

pub spec fn are_chips_apart(chips: [Chip]) -> Bool {
  every later in 0..chips.size {
    every earlier in 0..later { not chips[earlier].place.meets(chips[later].place) }
  }
}

// A camera that isn't a mosaic has no chips to keep to.
pub spec fn are_within_chips(readouts: [Readout], chips: [Chip]) -> Bool {
  chips.size == 0 or every readout in readouts {
    any chip in chips { chip.place.contains(readout.place) }
  }
}

pub spec fn forms_one_picture(layout: Layout) -> Bool {
  (every readout in layout.readouts {
    is_usable(readout, layout.binning) and layout.picture.contains(readout.place)
  })
    and are_chips_apart(layout.chips)
    and are_within_chips(layout.readouts, layout.chips)
    and are_apart(layout.readouts)
    and (not layout.is_frame_shared or are_apart_in_frame(layout.readouts))
    and every pixel: Pixel {
      if layout.is_live(pixel) { is_covered(layout.readouts, pixel) }
    }
}

fn fills(data_span: Span, place: Span, factor: Position) -> Bool {
  claim result == (place.size() == data_span.size() * factor)

  data_span.size().checked_mul(factor) == place.size()
}

fn readout_problems(readout: Readout, layout: Layout) -> List<Problem> {
  claim result.is_empty()
    == (is_usable(readout, layout.binning) and layout.picture.contains(readout.place))

  var found = List<Problem>()
  if not fills(readout.data_section.x, readout.place.x, layout.binning.x)
      or not fills(readout.data_section.y, readout.place.y, layout.binning.y) {
    found.push(:wrong_size(readout, layout.binning))
  }

  if readout.strip is some(strip) and strip.meets(readout.data_section) {
    found.push(:strip_on_data(readout.name, strip.common(readout.data_section)))
  }

  if not layout.picture.contains(readout.place) { found.push(:outside(readout, layout.picture)) }
  found
}

fn overlaps(readouts: [Readout]) -> List<Problem> {
  claim result.is_empty() == are_apart(readouts)

  var found = List<Problem>()
  for index, later in readouts {
    before = readouts[..index]
    earlier = before.first_where(other => other.place.meets(later.place)) else continue
    found.push(:overlap(Overlap {
      earlier: earlier.name,
      later: later.name,
      at: earlier.place.common(later.place),
      others: before.count(other => other.place.meets(later.place)) - 1,
    }))
  }

  found
}

fn chip_overlaps(chips: [Chip]) -> List<Problem> {
  claim result.is_empty() == are_chips_apart(chips)

  var found = List<Problem>()
  for index, later in chips {
    earlier = chips[..index].first_where(other => other.place.meets(later.place)) else continue
    found.push(:chips_overlap(earlier.name, later.name, earlier.place.common(later.place)))
  }

  found
}

fn strays(layout: Layout) -> List<Problem> {
  claim result.is_empty() == are_within_chips(layout.readouts, layout.chips)

  if not layout.is_mosaic() { return [] }
  layout.readouts
    .filter(readout => not layout.chips.any(chip => chip.place.contains(readout.place)))
    .map(readout => Problem.off_chip(readout))
}

fn gaps_in(region: Region, uncovered: [Section]) -> List<Problem> {
  claim result.is_empty() == every pixel: Pixel {
    if region.section.has(pixel) { not gaps.has_pixel(uncovered, pixel.x, pixel.y) }
  }

  holes = gaps.within(region.section, uncovered)
  if holes.first() is some(hole) {
    // No section is empty, so any gap has a pixel that isn't covered.
    spec corner = Pixel { x: hole.x.first, y: hole.y.first }
    prove gaps.has_pixel(holes, corner.x, corner.y)
  }

  holes.map(hole => Problem.gap(hole, region.chip))
}

pub fn problems(layout: Layout) -> List<Problem> {
  claim result.is_empty() == forms_one_picture(layout)

  var found = chip_overlaps(layout.chips)
  found.append(strays(layout))
  found.append(layout.readouts.flat_map(readout => readout_problems(readout, layout)))
  found.append(overlaps(layout.readouts))
  uncovered = gaps.uncovered(layout.picture, layout.readouts.map(readout => readout.place))
  found.append(layout.regions().flat_map(region => gaps_in(region, uncovered)))
  if layout.is_frame_shared {
    found.append(frames.clashes(layout.readouts).map(clash => Problem.clash(clash)))
  }

  found
}

pub fn Problem.message(self) -> Text {
  match self {
    :chips_overlap(earlier, later, at) => "chip: chips {earlier} and {later} both cover {at}"
    :off_chip(readout) => "chip: readout {readout.name} at {readout.place} isn't within one chip"
    :wrong_size(readout, binning) =>
      "size: readout {readout.name} has {readout.data_section.dimensions()} pixels of data, "
        + "binned {binning}, for a place of {readout.place.dimensions()}"
    :strip_on_data(name, at) => "strip: readout {name} has both strip and data at raw {at}"
    :outside(readout, picture) =>
      "outside: readout {readout.name} at {readout.place} leaves the picture {picture}"
    :overlap(Overlap { earlier, later, at, others }) => {
      more = if others > 0 { ", and {later} overlaps {others} more before it" } else { "" }
      "overlap: readouts {earlier} and {later} both cover {at}{more}"
    }
    :gap(at, none) => "gap: no readout covers {at}"
    :gap(at, some(chip)) => "gap: no readout covers {at} on chip {chip}"
    :clash(clash) => "frame: {clash.description()}"
  }
}
