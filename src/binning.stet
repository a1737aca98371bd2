// Works out the strings of an exposure that combines neighboring pixels in blocks. The binning is
// judged on the detector and then in a shared frame, and only then is each readout binned. Each of
// those three jobs has a file in binning/.

import ./axes { Axis }
import ./cameras { Camera }
import ./checks { forms_one_picture, is_usable }
import ./frames { owns, share_raw_pixel }
import ./layouts { Binning, Layout, Readout, Region }
import ./mapping
import ./sections { Pixel, Position, Section, Span }

part binning/detector, binning/frame, binning/readout, proofs/binning

// The first two reasons are the detector's, and the other two are a shared frame's.
pub type BinRefusal =
  | mixes_readouts(Source, Source)
  | uneven(Region, current: Binning, factors: Binning)
  | off_frame_grid(first: Text, other: Text)
  | mixes_raw_pixels(earlier: Text, later: Text)

fn bin_layout(layout: Layout, factors: Binning, new_binning: Binning) -> Layout {
  proved require forms_one_picture(layout)
  proved require new_binning.x == layout.binning.x * factors.x
    and new_binning.y == layout.binning.y * factors.y
  proved require every readout in layout.readouts { is_even(readout.place, new_binning) }
  proved require not layout.is_frame_shared or frame_takes_blocks(layout.readouts, factors)
  claim forms_one_picture(result) and result.is_frame_shared == layout.is_frame_shared
  claim result.picture == layout.picture
    and result.binning == new_binning
    and result.chips == layout.chips
  claim result.readouts.size == layout.readouts.size
  claim every i in 0..layout.readouts.size {
    is_binned(result.readouts[i], new_binning, layout.readouts[i], layout.binning, factors)
  }

  readouts =
    layout.readouts.map(readout => bin_readout(readout, layout.binning, factors, new_binning))

  // No place moves, so the picture and its chips are covered as they were.
  prove every i in 0..readouts.size { readouts[i].place == layout.readouts[i].place }
  prove every later in 0..readouts.size {
    every earlier in 0..later {
      if layout.is_frame_shared { not share_raw_pixel(readouts[earlier], readouts[later]) }
    }
  } by {
    grid = layout.readouts[0].data_section
    stays_in_its_blocks(
      readouts[earlier],
      new_binning,
      layout.readouts[earlier],
      layout.binning,
      factors,
      grid,
    )
    stays_in_its_blocks(
      readouts[later],
      new_binning,
      layout.readouts[later],
      layout.binning,
      factors,
      grid,
    )
  }

  Layout { ..layout, binning: new_binning, readouts }
}

// The factors apply to the pixels that the camera has now, which may be binned already.
pub fn bin(camera: Camera, factors: Binning) -> Camera {
  spec before = camera.layout
  spec size = block_size_after(before.binning, factors)
  claim succeeds
    == (detector_takes_blocks(before, size)
      and (not before.is_frame_shared or frame_takes_blocks(before.readouts, factors)))

  claim if succeeds {
    after = result.layout
    after.picture == before.picture
      and after.binning.x == before.binning.x * factors.x
      and after.binning.y == before.binning.y * factors.y
      and after.is_frame_shared == before.is_frame_shared
      and after.chips == before.chips
      and after.readouts.size == before.readouts.size
      and every i in 0..before.readouts.size {
        is_binned(after.readouts[i], after.binning, before.readouts[i], before.binning, factors)
      }
  }

  // A refusal gives a true reason.
  claim if fails :mixes_readouts(a, b) { are_mixed_on_detector(a, b, before, size) }
  claim if fails :uneven(region, current, asked) {
    current == before.binning and asked == factors and is_uneven(region, before, size)
  }

  claim if fails :off_frame_grid(first, other) {
    before.is_frame_shared and is_off_frame_grid(first, other, before.readouts, factors)
  }

  claim if fails :mixes_raw_pixels(a, b) {
    before.is_frame_shared and are_mixed_in_frame(a, b, before.readouts, factors)
  }

  layout = camera.layout
  new_binning = check_detector(camera, factors)
  if layout.is_frame_shared { check_frame(layout.readouts, factors) }
  cameras.from_sound(bin_layout(layout, factors, new_binning))
}

pub fn BinRefusal.message(self) -> Text {
  match self {
    :mixes_readouts(a, b) => "that binning would combine pixel {a.pixel} of readout {a.name} "
      + "with pixel {b.pixel} of readout {b.name}"
    :uneven(Region { chip, section }, current, factors) => {
      size = "{section.x.size() / current.x}x{section.y.size() / current.y}"
      pixels = if chip is some(name) {
        "chip {name}'s {size} pixels in the picture"
      } else {
        "the picture's {size} pixels"
      }

      "{pixels} don't divide into blocks of {factors}"
    }
    :off_frame_grid(first, other) =>
      "that binning's blocks line up with the data of readout {first}, "
        + "and the data of readout {other} doesn't begin at the edge of one"
    :mixes_raw_pixels(earlier, later) =>
      "that binning would combine raw pixels of readouts {earlier} and {later}"
  }
}
