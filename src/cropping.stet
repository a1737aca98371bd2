// Works out the strings of an exposure that reads only a window of the detector. Each readout skips
// its rows and columns of data outside the window, and the rest of its raw image closes up.

import ./axes { Axis }
import ./cameras { Camera }
import ./checks { are_apart, is_covered, is_usable }
import ./layouts { Binning, Layout, Readout, have_distinct_names }
import ./sections { Pixel, Position, Section, Span }

part proofs/cropping

pub type CropRefusal =
  | backward(window: Section)
  | off_picture(window: Section, picture: Section)
  | splits_pixels(name: Text, Binning)

// How many raw positions of data are skipped at each end, along one axis of a raw image.
data Skips { data_span: Span, below: Int, above: Int }
  where 0 <= below, 0 <= above, below < data_span.size() - above

// How many of the raw positions from 1 to this one are still read.
fn Skips.read_up_to(self, position: Int) -> Int {
  require position >= 0

  skipped_below = (position - (@data_span.low() - 1)).clamp(0, @below)
  skipped_above = (position - (@data_span.high() - @above)).clamp(0, @above)
  position - skipped_below - skipped_above
}

// Where a raw span ends up. It's none if all of it is skipped.
fn Skips.moved(self, span: Span) -> Span? {
  before = @read_up_to(span.low() - 1)
  end = @read_up_to(span.high())
  if before < end { span.with_ends(before + 1, end) } else { none }
}

// Some raw position holds light from both inside and outside the window.
spec fn is_split_axis(axis: Axis, window: Span) -> Bool {
  opaque
  any raw: Position, inside: Position, outside: Position {
    axis.shows(raw, inside)
      and axis.shows(raw, outside)
      and window.has(inside)
      and not window.has(outside)
  }
}

fn splits_pixel(axis: Axis, window: Span) -> Bool {
  require axis.place.meets(window)
  claim if axis.fits() { result == is_split_axis(axis, window) } by {
    split_only_at_ends(axis, window)
  }

  kept = axis.place.common(window)
  (kept.low() - axis.place.low()) % axis.factor != 0
    or (axis.place.high() - kept.high()) % axis.factor != 0
}

// The raw position that this one of the new axis had before the crop. What comes before the data
// stays put, the data moves down by what's skipped below it, and the rest by all that's skipped.
spec fn origin(new: Axis, axis: Axis, position: Int) -> Int {
  if position < new.data_span.low() { return position }
  if position > new.data_span.high() {
    return position + axis.data_span.size() - new.data_span.size()
  }

  position + skipped_below(new, axis)
}

spec fn skipped_below(new: Axis, axis: Axis) -> Int {
  if axis.is_flipped() {
    (axis.place.high() - new.place.high()) / axis.factor
  } else {
    (new.place.low() - axis.place.low()) / axis.factor
  }
}

// The new axis shows just the part of the place that's in the window, and each detector position
// has the raw position that it had, less those that were skipped below it.
spec fn is_cropped_axis(new: Axis, axis: Axis, window: Span) -> Bool {
  opaque
  new.place.forward() == axis.place.common(window)
    and new.data_span.low() == axis.data_span.low()
    and every raw: Position, detector: Position {
      if axis.shows(raw, detector) and window.has(detector) {
        new.shows(raw - skipped_below(new, axis), detector)
      }
    }
}

// This raw position of the new axis was in the span before the crop.
spec fn comes_from(span: Span, new: Axis, axis: Axis, position: Int) -> Bool {
  span.low() <= origin(new, axis, position) <= span.high()
}

// Returns the new axis, and what's left of the strip along it.
fn crop_axis(axis: Axis, strip: Span?, window: Span) -> (Axis, Span?) {
  proved require axis.fits() and axis.place.meets(window) and not splits_pixel(axis, window)
  claim result.0.fits() and result.0.factor == axis.factor
  claim is_cropped_axis(result.0, axis, window)
  claim result.0.data_span.runs_like(axis.data_span) and result.0.place.runs_like(axis.place)
  claim if result.1 is some(moved) { strip is some(span) and moved.runs_like(span) }
  claim if result.1 is some(moved) {
    strip is some(span) and (span.meets(axis.data_span) or not moved.meets(result.0.data_span))
  }

  claim every position: Position {
    (result.1 is some(moved) and moved.has(position))
      == (strip is some(span) and comes_from(span, result.0, axis, position))
  }

  kept = axis.place.common(window)
  low_end = (kept.low() - axis.place.low()) / axis.factor
  high_end = (axis.place.high() - kept.high()) / axis.factor
  size = axis.data_span.size() - low_end - high_end
  prove kept.size() == size * axis.factor
  skips = if axis.is_flipped() {
    Skips { data_span: axis.data_span, below: high_end, above: low_end }
  } else {
    Skips { data_span: axis.data_span, below: low_end, above: high_end }
  }

  low = axis.data_span.low()
  cropped = Axis {
    data_span: axis.data_span.with_ends(low, low + (size - 1)),
    place: axis.place.with_ends(kept.first, kept.last),
    factor: axis.factor,
  }

  // The proof needs a long search without these steps.
  prove skipped_below(cropped, axis) == skips.below
  prove every raw: Position, detector: Position {
    if axis.shows(raw, detector) and window.has(detector) {
      cropped.shows(raw - skips.below, detector)
    }
  } by {
    still_shows(cropped, axis, skips, raw, detector)
  }

  (cropped, if strip is some(span) { skips.moved(span) } else { none })
}

// Some raw pixel holds light from both inside and outside the window.
spec fn is_split(readout: Readout, binning: Binning, window: Section) -> Bool {
  opaque
  any raw: Pixel, inside: Pixel, outside: Pixel {
    readout.shows(binning, raw, inside)
      and readout.shows(binning, raw, outside)
      and window.has(inside)
      and not window.has(outside)
  }
}

fn splits_pixels(readout: Readout, binning: Binning, window: Section) -> Bool {
  claim if is_usable(readout, binning) { result == is_split(readout, binning, window) } by {
    if readout.place.meets(window) { split_by_axes(readout, binning, window) }
  }

  readout.place.meets(window)
    and (splits_pixel(readout.x_axis(binning), window.x)
      or splits_pixel(readout.y_axis(binning), window.y))
}

// The new strip has every pixel of the old strip that's still read, and no other.
spec fn is_cropped_strip(new: Readout, readout: Readout, binning: Binning) -> Bool {
  opaque
  every pixel: Pixel {
    new.is_on_strip(pixel)
      == (readout.strip is some(strip)
        and comes_from(strip.x, new.x_axis(binning), readout.x_axis(binning), pixel.x)
        and comes_from(strip.y, new.y_axis(binning), readout.y_axis(binning), pixel.y))
  }
}

spec fn is_cropped(new: Readout, readout: Readout, binning: Binning, window: Section) -> Bool {
  opaque
  new.name == readout.name
    and new.keeps_directions(readout)
    and is_cropped_strip(new, readout, binning)
    and readout.place.meets(window)
    and is_cropped_axis(new.x_axis(binning), readout.x_axis(binning), window.x)
    and is_cropped_axis(new.y_axis(binning), readout.y_axis(binning), window.y)
}

fn crop_readout(readout: Readout, binning: Binning, window: Section) -> Readout {
  proved require is_usable(readout, binning)
  proved require readout.place.meets(window) and not splits_pixels(readout, binning, window)
  claim is_usable(result, binning) and is_cropped(result, readout, binning, window)
  claim window.contains(result.place) and readout.place.contains(result.place)
  claim every pixel: Pixel {
    result.place.has(pixel) == (readout.place.has(pixel) and window.has(pixel))
  }

  (x, strip_x) = crop_axis(readout.x_axis(binning), readout.strip?.x, window.x)
  (y, strip_y) = crop_axis(readout.y_axis(binning), readout.strip?.y, window.y)
  layouts.readout_from_axes(readout.name, x, y, strip_x, strip_y)
}

pub fn crop(camera: Camera, window: Section) -> Camera {
  spec before = camera.layout
  claim succeeds
    == (not window.is_flipped()
      and before.picture.contains(window)
      and not before.readouts.any(readout => is_split(readout, before.binning, window)))
  claim if succeeds {
    result.layout.picture == window and result.layout.binning == before.binning
  }

  claim if succeeds {
    every new in result.layout.readouts {
      any readout in before.readouts { is_cropped(new, readout, before.binning, window) }
    }
  }

  // A refusal gives a true reason.
  claim if fails :backward(_) { window.is_flipped() }
  claim if fails :off_picture(_, _) { not before.picture.contains(window) }
  claim if fails :splits_pixels(name, _) {
    any readout in before.readouts {
      readout.name == name and is_split(readout, before.binning, window)
    }
  }

  layout = camera.layout
  if window.is_flipped() { fail CropRefusal.backward(window) }
  if not layout.picture.contains(window) { fail CropRefusal.off_picture(window, layout.picture) }
  if layout.readouts.first_where(readout => splits_pixels(readout, layout.binning, window))
      is some(split) {
    fail CropRefusal.splits_pixels(split.name, layout.binning)
  }

  var readouts = List<Readout>()
  for index, readout in layout.readouts {
    invariant every new in readouts {
      any done in layout.readouts[..index] {
        done.place.contains(new.place) and is_cropped(new, done, layout.binning, window)
      }
    }

    invariant are_apart(readouts) and have_distinct_names(readouts)
    invariant every pixel: Pixel {
      if window.has(pixel) and is_covered(layout.readouts[..index], pixel) {
        is_covered(readouts, pixel)
      }
    }

    if readout.place.meets(window) { readouts.push(crop_readout(readout, layout.binning, window)) }
  }

  cameras.from_sound(Layout { ..layout, picture: window, readouts })
}

pub fn CropRefusal.message(self) -> Text {
  match self {
    :backward(window) => "the window {window} runs backward, and a crop can't flip the detector"
    :off_picture(window, picture) => "the window {window} leaves the picture {picture}"
    :splits_pixels(name, binning) =>
      "the window would split pixels of readout {name}, which are binned {binning}"
  }
}
