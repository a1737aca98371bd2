// The lines that the commands for one pixel print, which know a readout or a chip by its name.

import ./cameras { Camera }
import ./layouts { Binning, Readout }
import ./mapping { ChipPixel, RawPixel }
import ./sections { Pixel, Section }

// The line gives all the detector pixels that this raw pixel holds, and no other.
pub spec fn tells_place(line: [u8], readout: Readout, binning: Binning, raw: Pixel) -> Bool {
  if binning.x == 1 and binning.y == 1 {
    any pixel: Pixel {
      line == pixel.spelled() and readout.shows(binning, raw, pixel)
    }
  } else {
    any block: Section {
      line == block.spelled()
        and not block.is_flipped()
        and every pixel: Pixel { block.has(pixel) == readout.shows(binning, raw, pixel) }
    }
  }
}

// A binned pixel covers several of the detector's, so it's given as a section.
pub fn to_detector(camera: Camera, name: Str, raw: Pixel) -> Text {
  spec layout = camera.layout
  claim succeeds
    == layout.readouts.any(readout => readout.name == name and readout.data_section.has(raw))
  claim every readout in layout.readouts {
    if (readout.name == name or layout.is_frame_shared) and readout.is_on_strip(raw) { fails }
  }

  claim if succeeds {
    every readout in layout.readouts {
      if readout.name == name { tells_place(result, readout, layout.binning, raw) }
    }
  }

  readout = mapping.find_readout(camera, name)
  block = mapping.to_detector(camera, RawPixel { readout, pixel: raw })
  if camera.layout.binning == layouts.unbinned {
    "{Pixel { x: block.x.first, y: block.y.first }}"
  } else {
    "{block}"
  }
}

pub fn to_raw(camera: Camera, pixel: Pixel) -> Text {
  spec layout = camera.layout
  claim succeeds == layout.is_live(pixel)
  claim if succeeds {
    any readout in layout.readouts {
      any raw: Pixel {
        result == readout.name.bytes + " " + raw.spelled()
          and readout.shows(layout.binning, raw, pixel)
          and not readout.is_on_strip(raw)
          and not (layout.is_frame_shared and layout.readouts.any(other => other.is_on_strip(raw)))
      }
    }
  }

  raw = mapping.to_raw(camera, pixel)
  "{camera.layout.readouts[raw.readout].name} {raw.pixel}"
}

// Without binning, give `to-raw` what `to-detector` printed, and it prints the name and the pixel
// that you began with.
pub proof fn raw_line_maps_back(camera: Camera, name: Str, raw: Pixel) {
  require camera.layout.binning.x == 1 and camera.layout.binning.y == 1
  require camera.layout.readouts.any(
    readout => readout.name == name and readout.data_section.has(raw)
  )
  claim Pixel.read(to_detector(camera, name, raw)) is some(pixel)
    and to_raw(camera, pixel) == name.bytes + " " + raw.spelled()
}

pub fn to_chip(camera: Camera, pixel: Pixel) -> Text {
  spec chips = camera.layout.chips
  claim succeeds == chips.any(chip => chip.place.has(pixel))
  claim if succeeds {
    any chip in chips {
      any own: Pixel {
        result == chip.name.bytes + " " + own.spelled() and chip.puts(own, pixel)
      }
    }
  }

  own = mapping.to_chip(camera, pixel)
  "{camera.layout.chips[own.chip].name} {own.pixel}"
}

pub fn from_chip(camera: Camera, name: Str, own: Pixel) -> Text {
  spec chips = camera.layout.chips
  claim succeeds == chips.any(chip => chip.name == name and chip.has_own(own))
  claim if succeeds {
    every chip in chips {
      if chip.name == name {
        any pixel: Pixel { result == pixel.spelled() and chip.puts(own, pixel) }
      }
    }
  }

  chip = mapping.find_chip(camera, name)
  "{mapping.from_chip(camera, ChipPixel { chip, pixel: own })}"
}

// Give `from-chip` the name and the pixel that `to-chip` printed, and it prints the pixel that you
// began with, and the other way around.
pub proof fn chip_lines_undo_each_other(camera: Camera, name: Str, own: Pixel, pixel: Pixel) {
  require camera.layout.chips.any(chip => chip.name == name and chip.puts(own, pixel))
  claim to_chip(camera, pixel) == name.bytes + " " + own.spelled()
  claim from_chip(camera, name, own) == pixel.spelled()
}

// A crop or a binning keeps the chips, so neither changes an answer, or whether there is one.
pub proof fn chip_lines_agree(a: Camera, b: Camera, name: Str, pixel: Pixel) {
  require a.layout.chips == b.layout.chips
  claim (some(to_chip(a, pixel)) catch _ { none }) == (some(to_chip(b, pixel)) catch _ { none })
  claim (some(from_chip(a, name, pixel)) catch _ { none })
    == (some(from_chip(b, name, pixel)) catch _ { none })
}
