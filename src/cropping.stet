// Works out the strings of an exposure that reads only a window of the detector. Each raw image
// skips the columns and rows whose data is all outside the window, and the rest of it closes up.

import ./axes { Axis }
import ./cameras { Camera }
import ./checks { are_apart, is_covered, is_usable }
import ./frames { are_apart_in_frame }
import ./layouts { Binning, Layout, Readout, have_distinct_names }
import ./sections { Pixel, Position, Section, Span }
import ./skips { Skips }

part proofs/cropping

pub type CropRefusal =
  | backward(window: Section)
  | off_picture(window: Section, picture: Section)
  | splits_pixels(name: Text, Binning)

// Some raw position holds light from both inside and outside the window.
spec fn is_split_axis(axis: Axis, window: Span) -> Bool {
  opaque
  any raw: Position, inside: Position, outside: Position {
    axis.shows(raw, inside)
      and axis.shows(raw, outside)
      and window.has(inside)
      and not window.has(outside)
  }
}

fn splits_pixel(axis: Axis, window: Span) -> Bool {
  require axis.place.meets(window)
  claim if axis.fits() { result == is_split_axis(axis, window) } by {
    split_only_at_ends(axis, window)
  }

  kept = axis.place.common(window)
  (kept.low() - axis.place.low()) % axis.factor != 0
    or (axis.place.high() - kept.high()) % axis.factor != 0
}

// The part of an axis that lands in the window, with the raw positions that it had before the crop.
fn axis_in_window(axis: Axis, window: Span) -> Axis {
  proved require axis.fits() and axis.place.meets(window) and not splits_pixel(axis, window)
  claim result.fits() and result.factor == axis.factor
  claim result.place.forward() == axis.place.common(window)
  claim axis.data_span.contains(result.data_span)
  claim result.data_span.runs_like(axis.data_span) and result.place.runs_like(axis.place)
  claim every raw: Position, detector: Position {
    result.shows(raw, detector) == (axis.shows(raw, detector) and window.has(detector))
  }

  kept = axis.place.common(window)
  low_end = (kept.low() - axis.place.low()) / axis.factor
  high_end = (axis.place.high() - kept.high()) / axis.factor
  prove kept.size() == (axis.data_span.size() - low_end - high_end) * axis.factor
  (below, above) = if axis.is_flipped() { (high_end, low_end) } else { (low_end, high_end) }
  trimmed = Axis {
    data_span: axis.data_span.with_ends(
      axis.data_span.low() + below,
      axis.data_span.high() - above,
    ),
    place: axis.place.with_ends(kept.first, kept.last),
    factor: axis.factor,
  }

  // The proof needs a long search without this step.
  prove every raw: Position, detector: Position {
    trimmed.shows(raw, detector) == (axis.shows(raw, detector) and window.has(detector))
  } by {
    still_shows(trimmed, axis, low_end, high_end, raw, detector)
  }

  trimmed
}

// Some raw pixel holds light from both inside and outside the window.
spec fn is_split(readout: Readout, binning: Binning, window: Section) -> Bool {
  opaque
  any raw: Pixel, inside: Pixel, outside: Pixel {
    readout.shows(binning, raw, inside)
      and readout.shows(binning, raw, outside)
      and window.has(inside)
      and not window.has(outside)
  }
}

fn splits_pixels(readout: Readout, binning: Binning, window: Section) -> Bool {
  claim if is_usable(readout, binning) { result == is_split(readout, binning, window) } by {
    if readout.place.meets(window) { split_by_axes(readout, binning, window) }
  }

  readout.place.meets(window)
    and (splits_pixel(readout.x_axis(binning), window.x)
      or splits_pixel(readout.y_axis(binning), window.y))
}

// The readout with just its data in the window, before its raw image closes up.
fn in_window(readout: Readout, binning: Binning, window: Section) -> Readout {
  proved require is_usable(readout, binning)
  proved require readout.place.meets(window) and not splits_pixels(readout, binning, window)

  x = axis_in_window(readout.x_axis(binning), window.x)
  y = axis_in_window(readout.y_axis(binning), window.y)
  layouts.readout_from_axes(readout.name, x, y, readout.strip?.x, readout.strip?.y)
}

// What one raw image skips.
data Cuts { columns: Skips, rows: Skips }

spec fn lands_in(window: Section, readout: Readout, binning: Binning, raw: Pixel) -> Bool {
  any pixel: Pixel { readout.shows(binning, raw, pixel) and window.has(pixel) }
}

// A column is skipped when it holds some readout's data, and none of the data in it lands in the
// window. So is a row.
spec fn are_cuts_for(cuts: Cuts, image: [Readout], binning: Binning, window: Section) -> Bool {
  opaque
  (every x: Position {
    cuts.columns.has(x)
      == ((any readout in image { readout.data_section.x.has(x) }) and not any readout in image {
        any raw: Pixel { raw.x == x and lands_in(window, readout, binning, raw) }
      })
  })
    and every y: Position {
      cuts.rows.has(y)
        == ((any readout in image { readout.data_section.y.has(y) }) and not any readout in image {
          any raw: Pixel { raw.y == y and lands_in(window, readout, binning, raw) }
        })
    }
}

// `image` is all the readouts in one raw image, including any that the window misses.
fn cuts_for(image: [Readout], binning: Binning, window: Section) -> Cuts {
  proved require every readout in image {
    is_usable(readout, binning) and not splits_pixels(readout, binning, window)
  }

  claim are_cuts_for(result, image, binning, window)

  held = image.map(readout => readout.data_section)
  wanted = image
    .filter(readout => readout.place.meets(window))
    .map(readout => in_window(readout, binning, window).data_section)
  Cuts {
    columns: Skips(held.map(section => section.x), wanted.map(section => section.x)),
    rows: Skips(held.map(section => section.y), wanted.map(section => section.y)),
  }
}

// Where a raw section ends up. It's none if all its columns or all its rows are skipped.
fn Cuts.moved(self, section: Section) -> Section? {
  Section { x: try @columns.moved(section.x), y: try @rows.moved(section.y) }
}

// The new axis shows just the part of the place that's in the window, and each detector position
// has the raw position that it had, less those that were skipped below it.
spec fn is_cropped_axis(new: Axis, axis: Axis, window: Span, skips: Skips) -> Bool {
  opaque
  new.place.forward() == axis.place.common(window) and every raw: Position, detector: Position {
    if axis.shows(raw, detector) and window.has(detector) {
      new.shows(skips.count_read(raw), detector)
    }
  }
}

// The new strip has every pixel of the old strip that's still read, and no other.
spec fn is_cropped_strip(new: Readout, readout: Readout, cuts: Cuts) -> Bool {
  opaque
  every pixel: Pixel {
    new.is_on_strip(pixel)
      == (readout.strip is some(strip)
        and cuts.columns.comes_from(strip.x, pixel.x)
        and cuts.rows.comes_from(strip.y, pixel.y))
  }
}

spec fn is_cropped_by(
  cuts: Cuts,
  new: Readout,
  readout: Readout,
  binning: Binning,
  window: Section,
) -> Bool {
  opaque
  new.name == readout.name
    and new.keeps_directions(readout)
    and is_cropped_strip(new, readout, cuts)
    and readout.place.meets(window)
    and is_cropped_axis(new.x_axis(binning), readout.x_axis(binning), window.x, cuts.columns)
    and is_cropped_axis(new.y_axis(binning), readout.y_axis(binning), window.y, cuts.rows)
}

spec fn begins_alike(new: Section, section: Section) -> Bool {
  new.x.low() == section.x.low() and new.y.low() == section.y.low()
}

// In a raw image of its own, the data also begins where it did.
spec fn is_cropped(new: Readout, readout: Readout, layout: Layout, window: Section) -> Bool {
  opaque
  image: [Readout] = if layout.is_frame_shared { layout.readouts } else { [readout] }
  (layout.is_frame_shared or begins_alike(new.data_section, readout.data_section))
    and any cuts: Cuts {
      are_cuts_for(cuts, image, layout.binning, window)
        and is_cropped_by(cuts, new, readout, layout.binning, window)
    }
}

fn crop_readout(readout: Readout, binning: Binning, window: Section, cuts: Cuts) -> Readout {
  proved require is_usable(readout, binning)
  proved require readout.place.meets(window) and not splits_pixels(readout, binning, window)
  claim is_usable(result, binning) and is_cropped_by(cuts, result, readout, binning, window)
  claim window.contains(result.place) and readout.place.contains(result.place)
  claim every pixel: Pixel {
    result.place.has(pixel) == (readout.place.has(pixel) and window.has(pixel))
  }

  kept = in_window(readout, binning, window)
  Readout {
    ..kept,
    data_section: cuts.moved(kept.data_section) else panic("data in the window isn't skipped"),
    strip: if kept.strip is some(strip) { cuts.moved(strip) } else { none },
  }
}

pub fn crop(camera: Camera, window: Section) -> Camera {
  spec before = camera.layout
  claim succeeds
    == (not window.is_flipped()
      and before.picture.contains(window)
      and not before.readouts.any(readout => is_split(readout, before.binning, window)))
  claim if succeeds {
    result.layout.picture == window
      and result.layout.binning == before.binning
      and result.layout.is_frame_shared == before.is_frame_shared
  }

  claim if succeeds {
    every new in result.layout.readouts {
      any readout in before.readouts { is_cropped(new, readout, before, window) }
    }
  }

  // A refusal gives a true reason.
  claim if fails :backward(_) { window.is_flipped() }
  claim if fails :off_picture(_, _) { not before.picture.contains(window) }
  claim if fails :splits_pixels(name, _) {
    any readout in before.readouts {
      readout.name == name and is_split(readout, before.binning, window)
    }
  }

  layout = camera.layout
  if window.is_flipped() { fail CropRefusal.backward(window) }
  if not layout.picture.contains(window) { fail CropRefusal.off_picture(window, layout.picture) }
  if layout.readouts.first_where(readout => splits_pixels(readout, layout.binning, window))
      is some(split) {
    fail CropRefusal.splits_pixels(split.name, layout.binning)
  }

  shared_cuts = if layout.is_frame_shared {
    some(cuts_for(layout.readouts, layout.binning, window))
  } else {
    none
  }

  var readouts = List<Readout>()
  for index, readout in layout.readouts {
    invariant every new in readouts {
      any done in layout.readouts[..index] {
        done.place.contains(new.place) and is_cropped(new, done, layout, window)
      }
    }

    invariant are_apart(readouts) and have_distinct_names(readouts)
    invariant not layout.is_frame_shared or are_apart_in_frame(readouts)
    invariant every pixel: Pixel {
      if window.has(pixel) and is_covered(layout.readouts[..index], pixel) {
        is_covered(readouts, pixel)
      }
    }

    if not readout.place.meets(window) { continue }
    readouts.push(match shared_cuts {
      some(cuts) => crop_readout(readout, layout.binning, window, cuts)
      none =>
        crop_readout(readout, layout.binning, window, cuts_for([readout], layout.binning, window))
    })
  }

  cameras.from_sound(Layout { ..layout, picture: window, readouts })
}

pub fn CropRefusal.message(self) -> Text {
  match self {
    :backward(window) => "the window {window} runs backward, and a crop can't flip the detector"
    :off_picture(window, picture) => "the window {window} leaves the picture {picture}"
    :splits_pixels(name, binning) =>
      "the window would split pixels of readout {name}, which are binned {binning}"
  }
}
