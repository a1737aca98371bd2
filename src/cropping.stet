// Works out the strings of an exposure that reads only a window of the detector. Each raw image
// skips the columns and rows whose data is all outside the window, and the rest of it closes up.

import ./axes { Axis }
import ./cameras { Camera }
import ./checks { are_apart, are_within_chips, forms_one_picture, is_covered, is_usable }
import ./frames { are_apart_in_frame, owns, share_raw_pixel }
import ./layouts { Binning, Layout, Readout, have_distinct_names }
import ./sections { Pixel, Position, Section, Span }
import ./skips { Skips, all_read, is_in, stay_apart }

part proofs/cropping

pub type CropRefusal =
  | backward(window: Section)
  | off_picture(window: Section, picture: Section)
  | meets_no_chip(window: Section)
  | splits_pixels(name: Text, Binning)

// Some raw position holds light from both inside and outside the window.
spec fn is_split_axis(axis: Axis, window: Span) -> Bool {
  opaque
  any raw: Position, inside: Position, outside: Position {
    axis.shows(raw, inside)
      and axis.shows(raw, outside)
      and window.has(inside)
      and not window.has(outside)
  }
}

fn splits_pixel(axis: Axis, window: Span) -> Bool {
  require axis.place.meets(window)
  claim if axis.fits() { result == is_split_axis(axis, window) } by {
    split_only_at_ends(axis, window)
  }

  kept = axis.place.common(window)
  (kept.low() - axis.place.low()) % axis.factor != 0
    or (axis.place.high() - kept.high()) % axis.factor != 0
}

// This raw position holds light from inside the window.
spec fn is_seen(axis: Axis, window: Span, raw: Position) -> Bool {
  opaque
  any detector: Position { axis.shows(raw, detector) and window.has(detector) }
}

// The part of an axis that lands in the window, with the raw positions that it had before the crop.
fn axis_in_window(axis: Axis, window: Span) -> Axis {
  proved require axis.fits() and axis.place.meets(window) and not splits_pixel(axis, window)
  claim result.fits() and result.factor == axis.factor
  claim result.place.forward() == axis.place.common(window)
  claim axis.data_span.contains(result.data_span)
  claim result.data_span.runs_like(axis.data_span) and result.place.runs_like(axis.place)
  claim every raw: Position, detector: Position {
    result.shows(raw, detector) == (axis.shows(raw, detector) and window.has(detector))
  }

  claim every raw: Position { result.data_span.has(raw) == is_seen(axis, window, raw) } by {
    if result.data_span.has(raw) { shows_something(result, raw) }
  }

  kept = axis.place.common(window)
  low_end = (kept.low() - axis.place.low()) / axis.factor
  high_end = (axis.place.high() - kept.high()) / axis.factor

  // What's kept is a whole number of raw pixels.
  prove kept.size() == (axis.data_span.size() - low_end - high_end) * axis.factor
  (below, above) = if axis.is_flipped() { (high_end, low_end) } else { (low_end, high_end) }
  trimmed = Axis {
    data_span: axis.data_span.with_ends(
      axis.data_span.low() + below,
      axis.data_span.high() - above,
    ),
    place: axis.place.with_ends(kept.first, kept.last),
    factor: axis.factor,
  }

  // The proof needs a long search without this step.
  prove every raw: Position, detector: Position {
    trimmed.shows(raw, detector) == (axis.shows(raw, detector) and window.has(detector))
  } by {
    still_shows(trimmed, axis, low_end, high_end, raw, detector)
  }

  trimmed
}

// The new axis shows just the part of the place that's in the window, and each detector position
// has the raw position that it had, less those that were skipped below it.
spec fn is_cropped_axis(new: Axis, axis: Axis, window: Span, skips: Skips) -> Bool {
  opaque
  new.place.forward() == axis.place.common(window)
    and (every position: Position {
      if new.data_span.has(position) { skips.comes_from(axis.data_span, position) }
    })
    and every raw: Position, detector: Position {
      if axis.shows(raw, detector) and window.has(detector) {
        new.shows(skips.count_read(raw), detector)
      }
    }
}

// Just the axis's own data outside the window is skipped.
spec fn are_own_skips(skips: Skips, axis: Axis, window: Span) -> Bool {
  every raw: Position {
    skips.has(raw) == (axis.data_span.has(raw) and not is_seen(axis, window, raw))
  }
}

// Returns the new axis, and what's left of the strip along it.
fn crop_axis(axis: Axis, strip: Span?, window: Span, skips: Skips) -> (Axis, Span?) {
  proved require axis.fits() and axis.place.meets(window) and not splits_pixel(axis, window)
  proved require every raw: Position {
    if is_seen(axis, window, raw) { not skips.has(raw) }
  }

  claim never panics
  claim result.0.fits() and result.0.factor == axis.factor
  claim is_cropped_axis(result.0, axis, window, skips)
  claim if are_own_skips(skips, axis, window) { result.0.data_span.low() == axis.data_span.low() }
  claim result.0.data_span.runs_like(axis.data_span) and result.0.place.runs_like(axis.place)
  claim if result.1 is some(moved) { strip is some(span) and moved.runs_like(span) }
  claim if result.1 is some(moved) {
    strip is some(span) and (span.meets(axis.data_span) or not moved.meets(result.0.data_span))
  } by {
    if result.1 is some(moved) and strip is some(span) {
      stay_apart(skips, span, axis.data_span, max(moved.low(), result.0.data_span.low()))
    }
  }

  claim every position: Position {
    (result.1 is some(moved) and moved.has(position))
      == (strip is some(span) and skips.comes_from(span, position))
  }

  kept = axis_in_window(axis, window)
  spec below = kept.data_span.low() - 1
  proof all_read(skips, below, kept.data_span.high())
  cropped = Axis {
    ..kept,
    data_span: skips.moved(kept.data_span) else panic("data in the window isn't skipped"),
  }

  prove every raw: Position, detector: Position {
    if kept.shows(raw, detector) { cropped.shows(skips.count_read(raw), detector) }
  } by {
    all_read(skips, below, raw)
  }

  prove if are_own_skips(skips, axis, window) {
    skips.count_read(below) == axis.data_span.low() - 1
  } by {
    all_read(skips, 0, axis.data_span.low() - 1)
  }

  (cropped, if strip is some(span) { skips.moved(span) } else { none })
}

// Some raw pixel holds light from both inside and outside the window.
spec fn is_split(readout: Readout, binning: Binning, window: Section) -> Bool {
  opaque
  any raw: Pixel, inside: Pixel, outside: Pixel {
    readout.shows(binning, raw, inside)
      and readout.shows(binning, raw, outside)
      and window.has(inside)
      and not window.has(outside)
  }
}

fn splits_pixels(readout: Readout, binning: Binning, window: Section) -> Bool {
  claim if is_usable(readout, binning) { result == is_split(readout, binning, window) } by {
    if readout.place.meets(window) { split_by_axes(readout, binning, window) }
  }

  readout.place.meets(window)
    and (splits_pixel(readout.x_axis(binning), window.x)
      or splits_pixel(readout.y_axis(binning), window.y))
}

// What one raw image skips.
data Cuts { columns: Skips, rows: Skips }

// Some of the readout's data in this raw column lands in the window.
spec fn wants_column(readout: Readout, binning: Binning, window: Section, x: Position) -> Bool {
  readout.place.meets(window) and is_seen(readout.x_axis(binning), window.x, x)
}

spec fn wants_row(readout: Readout, binning: Binning, window: Section, y: Position) -> Bool {
  readout.place.meets(window) and is_seen(readout.y_axis(binning), window.y, y)
}

// A column is skipped when it holds some readout's data, and none of the data in it lands in the
// window. So is a row.
spec fn are_cuts_for(cuts: Cuts, image: [Readout], binning: Binning, window: Section) -> Bool {
  opaque
  every at: Position {
    cuts.columns.has(at)
        == (image.any(readout => readout.data_section.x.has(at))
          and not image.any(readout => wants_column(readout, binning, window, at)))
      and cuts.rows.has(at)
        == (image.any(readout => readout.data_section.y.has(at))
          and not image.any(readout => wants_row(readout, binning, window, at)))
  }
}

// `image` is all the readouts in one raw image, including any that the window misses.
fn cuts_for(image: [Readout], binning: Binning, window: Section) -> Cuts {
  proved require every readout in image {
    is_usable(readout, binning) and not splits_pixels(readout, binning, window)
  }

  claim are_cuts_for(result, image, binning, window)

  var columns = List<Span>(), rows = List<Span>()
  for index, readout in image {
    invariant every x: Position {
      is_in(columns, x) == image[..index].any(done => wants_column(done, binning, window, x))
    }

    invariant every y: Position {
      is_in(rows, y) == image[..index].any(done => wants_row(done, binning, window, y))
    }

    if not readout.place.meets(window) { continue }
    columns.push(axis_in_window(readout.x_axis(binning), window.x).data_span)
    rows.push(axis_in_window(readout.y_axis(binning), window.y).data_span)
  }

  Cuts {
    columns: Skips(image.map(readout => readout.data_section.x), wanted: columns),
    rows: Skips(image.map(readout => readout.data_section.y), wanted: rows),
  }
}

// The new strip has every pixel of the old strip that's still read, and no other.
spec fn is_cropped_strip(new: Readout, readout: Readout, cuts: Cuts) -> Bool {
  opaque
  every pixel: Pixel {
    new.is_on_strip(pixel)
      == (readout.strip is some(strip)
        and cuts.columns.comes_from(strip.x, pixel.x)
        and cuts.rows.comes_from(strip.y, pixel.y))
  }
}

spec fn is_cropped_by(
  cuts: Cuts,
  new: Readout,
  readout: Readout,
  binning: Binning,
  window: Section,
) -> Bool {
  opaque
  new.name == readout.name
    and new.keeps_directions(readout)
    and is_cropped_strip(new, readout, cuts)
    and readout.place.meets(window)
    and is_cropped_axis(new.x_axis(binning), readout.x_axis(binning), window.x, cuts.columns)
    and is_cropped_axis(new.y_axis(binning), readout.y_axis(binning), window.y, cuts.rows)
}

spec fn begins_alike(new: Section, section: Section) -> Bool {
  new.x.low() == section.x.low() and new.y.low() == section.y.low()
}

// In a raw image of its own, the data also begins where it did.
spec fn is_cropped(new: Readout, readout: Readout, layout: Layout, window: Section) -> Bool {
  opaque
  image: [Readout] = if layout.is_frame_shared { layout.readouts } else { [readout] }
  (layout.is_frame_shared or begins_alike(new.data_section, readout.data_section))
    and any cuts: Cuts {
      are_cuts_for(cuts, image, layout.binning, window)
        and is_cropped_by(cuts, new, readout, layout.binning, window)
    }
}

fn crop_readout(readout: Readout, binning: Binning, window: Section, cuts: Cuts) -> Readout {
  proved require is_usable(readout, binning)
  proved require readout.place.meets(window) and not splits_pixels(readout, binning, window)
  proved require every at: Position {
    not (wants_column(readout, binning, window, at) and cuts.columns.has(at))
      and not (wants_row(readout, binning, window, at) and cuts.rows.has(at))
  }

  claim is_usable(result, binning) and is_cropped_by(cuts, result, readout, binning, window)
  claim if are_cuts_for(cuts, [readout], binning, window) {
    begins_alike(result.data_section, readout.data_section)
  }

  claim is_trimmed(result, readout, window)

  (x, strip_x) = crop_axis(readout.x_axis(binning), readout.strip?.x, window.x, cuts.columns)
  (y, strip_y) = crop_axis(readout.y_axis(binning), readout.strip?.y, window.y, cuts.rows)
  layouts.readout_from_axes(readout.name, x, y, strip_x, strip_y)
}

// The new readout has the same name, and just the part of the place that's in the window.
spec fn is_trimmed(new: Readout, readout: Readout, window: Section) -> Bool {
  new.name == readout.name
    and window.contains(new.place)
    and readout.place.contains(new.place)
    and every pixel: Pixel {
      new.place.has(pixel) == (readout.place.has(pixel) and window.has(pixel))
    }
}

// `kept` is the layout's readouts that the window meets.
fn crop_readouts(kept: [Readout], layout: Layout, window: Section) -> List<Readout> {
  proved require every readout in layout.readouts {
    is_usable(readout, layout.binning) and not splits_pixels(readout, layout.binning, window)
  }

  proved require every readout in kept {
    layout.readouts.has(readout) and readout.place.meets(window)
  }

  claim result.size == kept.size
  claim every i in 0..kept.size { is_cropped(result[i], kept[i], layout, window) }
  claim every i in 0..kept.size {
    is_usable(result[i], layout.binning) and is_trimmed(result[i], kept[i], window)
  }

  claim if layout.is_frame_shared and are_apart_in_frame(kept) { are_apart_in_frame(result) }

  binning = layout.binning
  if layout.is_frame_shared {
    cuts = cuts_for(layout.readouts, binning, window)
    kept.map(readout => crop_readout(readout, binning, window, cuts))
  } else {
    kept.map(
      readout => crop_readout(readout, binning, window, cuts_for([readout], binning, window))
    )
  }
}

spec fn is_dead_space(window: Section, layout: Layout) -> Bool {
  layout.chips.size > 0 and every chip in layout.chips { not chip.place.meets(window) }
}

fn crop_layout(layout: Layout, window: Section) -> Layout {
  proved require forms_one_picture(layout) and layout.is_well_formed()
  proved require layout.picture.contains(window) and not is_dead_space(window, layout)
  proved require every readout in layout.readouts {
    not splits_pixels(readout, layout.binning, window)
  }

  claim forms_one_picture(result) and result.is_well_formed()
  claim result.picture == window and result.binning == layout.binning
  claim result.is_frame_shared == layout.is_frame_shared and result.chips == layout.chips
  claim every new in result.readouts {
    any readout in layout.readouts { is_cropped(new, readout, layout, window) }
  }

  kept = layout.readouts.filter(readout => readout.place.meets(window))
  proof kept_are_sound(layout, window, kept)
  cropped = Layout { ..layout, picture: window, readouts: crop_readouts(kept, layout, window) }
  proof still_one_picture(cropped, layout, kept)
  cropped
}

pub fn crop(camera: Camera, window: Section) -> Camera {
  spec before = camera.layout
  claim succeeds
    == (not window.is_flipped()
      and before.picture.contains(window)
      and not is_dead_space(window, before)
      and not before.readouts.any(readout => is_split(readout, before.binning, window)))
  claim if succeeds {
    result.layout.picture == window
      and result.layout.binning == before.binning
      and result.layout.is_frame_shared == before.is_frame_shared
      and result.layout.chips == before.chips
  }

  claim if succeeds {
    every new in result.layout.readouts {
      any readout in before.readouts { is_cropped(new, readout, before, window) }
    }
  }

  // A refusal gives a true reason.
  claim if fails :backward(_) { window.is_flipped() }
  claim if fails :off_picture(_, _) { not before.picture.contains(window) }
  claim if fails :meets_no_chip(_) { is_dead_space(window, before) }
  claim if fails :splits_pixels(name, _) {
    any readout in before.readouts {
      readout.name == name and is_split(readout, before.binning, window)
    }
  }

  layout = camera.layout
  if window.is_flipped() { fail CropRefusal.backward(window) }
  if not layout.picture.contains(window) { fail CropRefusal.off_picture(window, layout.picture) }
  if layout.is_mosaic() and not layout.chips.any(chip => chip.place.meets(window)) {
    fail CropRefusal.meets_no_chip(window)
  }

  if layout.readouts.first_where(readout => splits_pixels(readout, layout.binning, window))
      is some(split) {
    fail CropRefusal.splits_pixels(split.name, layout.binning)
  }

  cameras.from_sound(crop_layout(layout, window))
}

pub fn CropRefusal.message(self) -> Text {
  match self {
    :backward(window) => "the window {window} runs backward, and a crop can't flip the detector"
    :off_picture(window, picture) => "the window {window} leaves the picture {picture}"
    :meets_no_chip(window) => "the window {window} meets no chip"
    :splits_pixels(name, binning) =>
      "the window would split pixels of readout {name}, which are binned {binning}"
  }
}
