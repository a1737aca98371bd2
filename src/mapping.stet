// Maps pixels between the detector and a readout's raw image, or a chip's own pixels.

import ./cameras { Camera }
import ./layouts { Chip, unbinned }
import ./sections { Pixel, Section }

// `readout` is a position in the layout's list.
pub data RawPixel { readout: Size, pixel: Pixel }

// `chip` is a position in the layout's list, and the pixel is counted from that chip's own 1,1.
pub data ChipPixel { chip: Size, pixel: Pixel }

pub type Unmapped =
  | no_readout(name: Text)
  | on_strip(Pixel)
  | not_data(Pixel, data_section: Section)
  | off_picture(Pixel, picture: Section)
  | on_no_chip(Pixel)
  | no_chip(name: Text)
  | beyond_chip(Pixel, Chip)

pub fn find_readout(camera: Camera, name: Str) -> Size {
  claim succeeds == camera.layout.readouts.any(readout => readout.name == name)
  claim if succeeds {
    result < camera.layout.readouts.size and camera.layout.readouts[result].name == name
  }

  camera.layout.readouts.find_where(readout => readout.name == name)
    else fail Unmapped.no_readout(name)
}

// Returns the detector pixels that a raw pixel holds, which is just one without binning.
pub fn to_detector(camera: Camera, raw: RawPixel) -> Section {
  require raw.readout < camera.layout.readouts.size
  spec source = camera.layout.readouts[raw.readout]
  claim succeeds == source.data_section.has(raw.pixel)
  claim if source.is_on_strip(raw.pixel) { fails }
  claim if camera.layout.is_frame_shared {
    every other in camera.layout.readouts {
      if other.is_on_strip(raw.pixel) { fails }
    }
  }

  claim if succeeds {
    every pixel: Pixel {
      result.has(pixel) == source.shows(camera.layout.binning, raw.pixel, pixel)
    }
  }

  claim if succeeds and camera.layout.binning == unbinned {
    result.x.size() == 1 and result.y.size() == 1
  }

  readout = camera.layout.readouts[raw.readout]
  if readout.is_on_strip(raw.pixel) { fail Unmapped.on_strip(raw.pixel) }
  if not readout.data_section.has(raw.pixel) {
    fail Unmapped.not_data(raw.pixel, readout.data_section)
  }

  Section {
    x: readout.x_axis(camera.layout.binning).to_detector(raw.pixel.x),
    y: readout.y_axis(camera.layout.binning).to_detector(raw.pixel.y),
  }
}

pub fn to_raw(camera: Camera, pixel: Pixel) -> RawPixel {
  spec readouts = camera.layout.readouts
  claim succeeds == camera.layout.is_live(pixel)
  claim fails :on_no_chip(_)
    == (camera.layout.picture.has(pixel) and not camera.layout.is_live(pixel))
  claim if succeeds {
    result.readout < readouts.size
      and readouts[result.readout].shows(camera.layout.binning, result.pixel, pixel)
  }

  // No pixel of the picture comes from a calibration strip.
  claim if succeeds { not readouts[result.readout].is_on_strip(result.pixel) }
  claim if succeeds and camera.layout.is_frame_shared {
    every other in readouts { not other.is_on_strip(result.pixel) }
  }

  if not camera.layout.picture.has(pixel) {
    fail Unmapped.off_picture(pixel, camera.layout.picture)
  }

  index = camera.layout.readouts.find_where(readout => readout.place.has(pixel))
    else fail Unmapped.on_no_chip(pixel)
  readout = camera.layout.readouts[index]
  RawPixel {
    readout: index,
    pixel: Pixel {
      x: readout.x_axis(camera.layout.binning).to_raw(pixel.x),
      y: readout.y_axis(camera.layout.binning).to_raw(pixel.y),
    },
  }
}

// Every pixel of data maps to the detector and back to itself, from any pixel that it covers.
pub proof fn raw_pixel_maps_back(camera: Camera, raw: RawPixel, pixel: Pixel) {
  require raw.readout < camera.layout.readouts.size
  require camera.layout.readouts[raw.readout].data_section.has(raw.pixel)
  claim if to_detector(camera, raw).has(pixel) { to_raw(camera, pixel) == raw }
}

// Every pixel of the picture outside the dead space maps to a raw pixel that covers it, and no
// other without binning.
pub proof fn detector_pixel_maps_back(camera: Camera, pixel: Pixel) {
  require camera.layout.picture.has(pixel)
  require not camera.layout.is_mosaic() or camera.layout.chips.any(chip => chip.place.has(pixel))
  claim to_detector(camera, to_raw(camera, pixel)).has(pixel)
  claim if camera.layout.binning == unbinned {
    block = to_detector(camera, to_raw(camera, pixel))
    block.x.size() == 1 and block.y.size() == 1
  }
}

pub fn find_chip(camera: Camera, name: Str) -> Size {
  claim succeeds == camera.layout.chips.any(chip => chip.name == name)
  claim if succeeds {
    result < camera.layout.chips.size and camera.layout.chips[result].name == name
  }

  camera.layout.chips.find_where(chip => chip.name == name) else fail Unmapped.no_chip(name)
}

pub fn to_chip(camera: Camera, pixel: Pixel) -> ChipPixel {
  spec chips = camera.layout.chips
  claim succeeds == chips.any(chip => chip.place.has(pixel))
  claim if succeeds {
    result.chip < chips.size and chips[result.chip].puts(result.pixel, pixel)
  }

  index = camera.layout.chips.find_where(chip => chip.place.has(pixel))
    else fail Unmapped.on_no_chip(pixel)
  place = camera.layout.chips[index].place
  ChipPixel {
    chip: index,
    pixel: Pixel { x: place.x.steps_to(pixel.x) + 1, y: place.y.steps_to(pixel.y) + 1 },
  }
}

pub fn from_chip(camera: Camera, own: ChipPixel) -> Pixel {
  require own.chip < camera.layout.chips.size
  spec source = camera.layout.chips[own.chip]
  claim succeeds == source.has_own(own.pixel)
  claim if succeeds { source.puts(own.pixel, result) }

  chip = camera.layout.chips[own.chip]
  if own.pixel.x > chip.place.x.size() or own.pixel.y > chip.place.y.size() {
    fail Unmapped.beyond_chip(own.pixel, chip)
  }

  Pixel { x: chip.place.x.after(own.pixel.x - 1), y: chip.place.y.after(own.pixel.y - 1) }
}

// Every pixel of a chip maps to the detector and back to itself.
pub proof fn to_chip_undoes_from_chip(camera: Camera, own: ChipPixel) {
  require own.chip < camera.layout.chips.size
  claim if from_chip(camera, own) returns pixel { to_chip(camera, pixel) == own }
}

// Every detector pixel that's on a chip maps to it and back to itself.
pub proof fn from_chip_undoes_to_chip(camera: Camera, pixel: Pixel) {
  require camera.layout.chips.any(chip => chip.place.has(pixel))
  claim from_chip(camera, to_chip(camera, pixel)) == pixel
}

pub fn Unmapped.message(self) -> Text {
  match self {
    :no_readout(name) => "no readout is named {name}"
    :on_strip(pixel) => "raw pixel {pixel} is in the calibration strip, so it isn't in the picture"
    :not_data(pixel, section) => "raw pixel {pixel} is outside the data section {section}"
    :off_picture(pixel, picture) => "pixel {pixel} is outside the picture {picture}"
    :on_no_chip(pixel) => "pixel {pixel} is on no chip"
    :no_chip(name) => "no chip is named {name}"
    :beyond_chip(pixel, chip) =>
      "pixel {pixel} is beyond chip {chip.name}, which has {chip.place.dimensions()} pixels"
  }
}
