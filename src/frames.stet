// Finds raw pixels that belong to two readouts, in a camera that writes them all to one raw image.

import ./layouts { Readout }
import ./sections { Pixel, Section }

pub table Part | word: Str {
  data_section | "data"
  strip        | "strip"
}

// A part of an earlier readout and a part of a later one both have these raw pixels.
pub data Clash { earlier: Text, earlier_part: Part, later: Text, later_part: Part, at: Section }

pub spec fn owns(readout: Readout, raw: Pixel) -> Bool {
  readout.data_section.has(raw) or readout.is_on_strip(raw)
}

pub spec fn share_raw_pixel(a: Readout, b: Readout) -> Bool {
  opaque
  any raw: Pixel { owns(a, raw) and owns(b, raw) }
}

pub spec fn are_apart_in_frame(readouts: [Readout]) -> Bool {
  every later in 0..readouts.size {
    every earlier in 0..later { not share_raw_pixel(readouts[earlier], readouts[later]) }
  }
}

// The first way in which two readouts meet, in the order that `check` promises.
fn meeting(a: Readout, b: Readout) -> (Part, Part, Section)? {
  claim (result is not none) == share_raw_pixel(a, b)

  if a.data_section.meets(b.data_section) {
    return (:data_section, :data_section, a.data_section.common(b.data_section))
  }

  if b.strip is some(strip) and a.data_section.meets(strip) {
    return (:data_section, :strip, a.data_section.common(strip))
  }

  strip = try a.strip
  if strip.meets(b.data_section) { return (:strip, :data_section, strip.common(b.data_section)) }
  if b.strip is some(other) and strip.meets(other) { return (:strip, :strip, strip.common(other)) }
  none
}

// There's one for each readout that meets an earlier one, and it names the first of those.
pub fn clashes(readouts: [Readout]) -> List<Clash> {
  claim result.is_empty() == are_apart_in_frame(readouts)
  claim every clash in result {
    any later in 0..readouts.size {
      any earlier in 0..later {
        readouts[earlier].name == clash.earlier
          and readouts[later].name == clash.later
          and share_raw_pixel(readouts[earlier], readouts[later])
      }
    }
  }

  var found = List<Clash>()
  for index, later in readouts {
    for earlier in readouts[..index] {
      (earlier_part, later_part, at) = meeting(earlier, later) else continue
      found.push(Clash { earlier: earlier.name, earlier_part, later: later.name, later_part, at })
      break
    }
  }

  found
}

pub fn Clash.description(self) -> Text {
  "the {@earlier_part.word} of {@earlier} and the {@later_part.word} of {@later} share raw {@at}"
}
