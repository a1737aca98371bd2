// The lemmas for cropping, in this order:
// - The remainders in `splits_pixel` find exactly the windows that split a raw pixel.
// - Any other window leaves the data in place, and each raw position that's kept shows part of it.
// - Readouts that are apart in a shared frame stay apart when it closes up.
// - The readouts that are kept form one picture of the window once they're cropped.

part of cropping

// Flipped or not, a raw position holds one of the blocks that are counted from the place's low end.
proof fn holds_one_block(axis: Axis, raw: Position, a: Position, b: Position) {
  require axis.fits() and axis.shows(raw, a) and axis.place.has(b)
  claim axis.shows(raw, b)
    == ((a - axis.place.low()) / axis.factor == (b - axis.place.low()) / axis.factor)
}

proof fn split_between(axis: Axis, window: Span, inside: Position, outside: Position) {
  require axis.fits() and axis.place.has(inside) and axis.place.has(outside)
  require window.has(inside) and not window.has(outside)
  require (inside - axis.place.low()) / axis.factor == (outside - axis.place.low()) / axis.factor
  claim is_split_axis(axis, window)

  raw = axis.to_raw(inside)
  holds_one_block(axis, raw, inside, outside)
}

proof fn split_only_at_ends(axis: Axis, window: Span) {
  require axis.fits() and axis.place.meets(window)

  spec kept = axis.place.common(window)
  claim is_split_axis(axis, window)
    == ((kept.low() - axis.place.low()) % axis.factor != 0
      or (axis.place.high() - kept.high()) % axis.factor != 0)

  if (kept.low() - axis.place.low()) % axis.factor != 0 {
    split_between(axis, window, kept.low(), kept.low() - 1)
  } else if (axis.place.high() - kept.high()) % axis.factor != 0 {
    split_between(axis, window, kept.high(), kept.high() + 1)
  } else {
    prove (kept.high() + 1 - axis.place.low()) % axis.factor == 0
    prove every raw: Position, a: Position, b: Position {
      if axis.shows(raw, a) and axis.shows(raw, b) and window.has(a) { window.has(b) }
    } by {
      holds_one_block(axis, raw, a, b)
    }
  }
}

// A split along one axis is a split of a whole pixel, at any position in the window on the other.
proof fn split_by_axes(readout: Readout, binning: Binning, window: Section) {
  require is_usable(readout, binning) and readout.place.meets(window)

  spec across = readout.x_axis(binning)
  spec up = readout.y_axis(binning)
  claim is_split(readout, binning, window)
    == (is_split_axis(across, window.x) or is_split_axis(up, window.y))

  x = across.place.common(window.x).first
  y = up.place.common(window.y).first
  prove every raw: Position, a: Position, b: Position {
    if across.shows(raw, a) and across.shows(raw, b) and window.x.has(a) and not window.x.has(b) {
      is_split(readout, binning, window)
    }
  } by {
    pixel = Pixel { x: raw, y: up.to_raw(y) }
    split_at(readout, binning, window, pixel, Pixel { x: a, y }, Pixel { x: b, y })
  }

  prove every raw: Position, a: Position, b: Position {
    if up.shows(raw, a) and up.shows(raw, b) and window.y.has(a) and not window.y.has(b) {
      is_split(readout, binning, window)
    }
  } by {
    pixel = Pixel { x: across.to_raw(x), y: raw }
    split_at(readout, binning, window, pixel, Pixel { x, y: a }, Pixel { x, y: b })
  }
}

proof fn split_at(
  readout: Readout,
  binning: Binning,
  window: Section,
  raw: Pixel,
  inside: Pixel,
  outside: Pixel,
) {
  require readout.shows(binning, raw, inside) and readout.shows(binning, raw, outside)
  require window.has(inside) and not window.has(outside)
  claim is_split(readout, binning, window)
}

// The data and the place lose the same whole pixels at each end, so what's left still lines up.
proof fn still_shows(
  new: Axis,
  axis: Axis,
  low_end: Int,
  high_end: Int,
  raw: Position,
  detector: Position,
) {
  spec below = if axis.is_flipped() { high_end } else { low_end }
  spec above = if axis.is_flipped() { low_end } else { high_end }

  require axis.fits() and new.factor == axis.factor and low_end >= 0 and high_end >= 0
  require new.place.low() == axis.place.low() + low_end * axis.factor
  require new.place.high() == axis.place.high() - high_end * axis.factor
  require new.data_span.low() == axis.data_span.low() + below
  require new.data_span.high() == axis.data_span.high() - above
  require new.data_span.runs_like(axis.data_span) and new.place.runs_like(axis.place)

  claim new.shows(raw, detector) == (axis.shows(raw, detector) and new.place.has(detector))
}

proof fn shows_something(axis: Axis, raw: Position) {
  require axis.fits() and axis.data_span.has(raw)
  claim any detector: Position { axis.shows(raw, detector) }

  block = axis.to_detector(raw)
  prove axis.shows(raw, block.first)
}

// A raw pixel that two new readouts had in common would come from one that the old ones had.
proof fn readouts_stay_apart(
  cuts: Cuts,
  new_a: Readout,
  a: Readout,
  new_b: Readout,
  b: Readout,
  binning: Binning,
  window: Section,
) {
  require is_cropped_by(cuts, new_a, a, binning, window)
  require is_cropped_by(cuts, new_b, b, binning, window)

  about is_cropped_by(cuts, new_a, a, binning, window),
    is_cropped_by(cuts, new_b, b, binning, window)
  claim if share_raw_pixel(new_a, new_b) { share_raw_pixel(a, b) }

  prove every pixel: Pixel {
    if owns(new_a, pixel) and owns(new_b, pixel) { share_raw_pixel(a, b) }
  } by {
    from_a = if new_a.is_on_strip(pixel) { a.strip else a.data_section } else { a.data_section }
    from_b = if new_b.is_on_strip(pixel) { b.strip else b.data_section } else { b.data_section }
    stay_apart(cuts.columns, from_a.x, from_b.x, pixel.x)
    stay_apart(cuts.rows, from_a.y, from_b.y, pixel.y)
    prove from_a.meets(from_b)
  }
}

spec fn are_sound_in(kept: [Readout], layout: Layout, window: Section) -> Bool {
  kept.size > 0
    and are_apart(kept)
    and have_distinct_names(kept)
    and are_within_chips(kept, layout.chips)
    and (not layout.is_frame_shared or are_apart_in_frame(kept))
    and every pixel: Pixel {
      if window.has(pixel) and layout.is_live(pixel) { is_covered(kept, pixel) }
    }
}

// Each part of the check holds of the readouts that are kept.
proof fn kept_are_sound(layout: Layout, window: Section, kept: [Readout]) {
  require forms_one_picture(layout) and layout.is_well_formed()
  require layout.picture.contains(window) and not is_dead_space(window, layout)
  require kept == layout.readouts.filter(readout => readout.place.meets(window))
  claim are_sound_in(kept, layout, window)

  prove every pixel: Pixel {
    if window.has(pixel) and layout.is_live(pixel) { is_covered(kept, pixel) }
  }

  lit = if layout.chips.first_where(chip => chip.place.meets(window)) is some(chip) {
    chip.place.common(window)
  } else {
    window
  }

  prove is_covered(kept, Pixel { x: lit.x.first, y: lit.y.first })
}

// And it still does once they're cropped.
proof fn still_one_picture(new: Layout, layout: Layout, kept: [Readout]) {
  require forms_one_picture(layout) and layout.is_well_formed()
  require layout.picture.contains(new.picture) and are_sound_in(kept, layout, new.picture)
  require new.chips == layout.chips and new.readouts.size == kept.size
  require not new.is_frame_shared or are_apart_in_frame(new.readouts)
  require every i in 0..kept.size {
    is_usable(new.readouts[i], new.binning) and is_trimmed(new.readouts[i], kept[i], new.picture)
  }

  claim forms_one_picture(new) and new.is_well_formed()
}
