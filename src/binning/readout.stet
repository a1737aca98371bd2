// Bins one readout's data and strip in its raw image, once the binning has been accepted.

part of binning

// The first of the `factor` raw positions that are combined into this new one. The blocks line up
// with the data, and are numbered from the first whole one.
spec fn block_start(data_span: Span, factor: Position, position: Int) -> Int {
  (data_span.low() - 1) % factor + 1 + (position - 1) * factor
}

// All the raw positions that are combined into this new one come from the span.
spec fn is_made_from(span: Span, data_span: Span, factor: Position, position: Int) -> Bool {
  start = block_start(data_span, factor, position)
  span.low() <= start and start + factor - 1 <= span.high()
}

// Where a raw span ends up. Raw blocks line up with the data, and a block that's only partly in the
// span is left out of it, so a strip never takes in other pixels.
fn whole_blocks(span: Span, data_span: Span, factor: Position) -> Span? {
  claim every position: Position {
    (result is some(binned) and binned.has(position))
      == is_made_from(span, data_span, factor, position)
  }

  unused = (data_span.low() - 1) % factor
  before = (span.low() - 1 - unused).ceil_div(factor)
  end = (span.high() - unused).floor_div(factor)
  if before < end { span.with_ends(before + 1, end) } else { none }
}

// The new axis has the same place, and each run of `factor` raw positions has become one.
spec fn is_binned_axis(new: Axis, axis: Axis, factor: Position) -> Bool {
  opaque
  new.place == axis.place
    and block_start(axis.data_span, factor, new.data_span.low()) == axis.data_span.low()
    and every raw: Position, detector: Position {
      if axis.shows(raw, detector) {
        new.shows(new.data_span.low() + (raw - axis.data_span.low()) / factor, detector)
      }
    }
}

// Returns the new axis, and what's left of the strip along it.
fn bin_axis(axis: Axis, strip: Span?, factor: Position) -> (Axis, Span?) {
  proved require axis.fits() and axis.place.size() % (axis.factor * factor) == 0
  claim result.0.fits() and result.0.factor == axis.factor * factor and result.0.place == axis.place
  claim is_binned_axis(result.0, axis, factor)
  claim result.0.data_span.runs_like(axis.data_span)
  claim if result.1 is some(binned) { strip is some(span) and binned.runs_like(span) }
  claim if result.1 is some(binned) {
    strip is some(span) and (span.meets(axis.data_span) or not binned.meets(result.0.data_span))
  }

  claim every position: Position {
    (result.1 is some(binned) and binned.has(position))
      == (strip is some(span) and is_made_from(span, axis.data_span, factor, position))
  }

  before = (axis.data_span.low() - 1) / factor
  size = axis.place.size() / (axis.factor * factor)
  prove axis.data_span.size() == size * factor
  binned = Axis {
    data_span: axis.data_span.with_ends(before + 1, before + size),
    place: axis.place,
    factor: axis.factor * factor,
  }

  (binned, if strip is some(span) { whole_blocks(span, axis.data_span, factor) } else { none })
}

// The new strip has every pixel that's made only from the old strip's, and no other.
spec fn is_binned_strip(new: Readout, readout: Readout, factors: Binning) -> Bool {
  opaque
  every pixel: Pixel {
    new.is_on_strip(pixel)
      == (readout.strip is some(strip)
        and is_made_from(strip.x, readout.data_section.x, factors.x, pixel.x)
        and is_made_from(strip.y, readout.data_section.y, factors.y, pixel.y))
  }
}

spec fn is_binned(
  new: Readout,
  new_binning: Binning,
  readout: Readout,
  current: Binning,
  factors: Binning,
) -> Bool {
  opaque
  new.name == readout.name
    and new.keeps_directions(readout)
    and is_binned_strip(new, readout, factors)
    and is_binned_axis(new.x_axis(new_binning), readout.x_axis(current), factors.x)
    and is_binned_axis(new.y_axis(new_binning), readout.y_axis(current), factors.y)
}

// `new_binning` is the current one times the factors.
fn bin_readout(
  readout: Readout,
  current: Binning,
  factors: Binning,
  new_binning: Binning,
) -> Readout {
  proved require is_usable(readout, current)
  proved require new_binning.x == current.x * factors.x and new_binning.y == current.y * factors.y
  proved require is_even(readout.place, new_binning)
  claim is_usable(result, new_binning) and result.place == readout.place
  claim is_binned(result, new_binning, readout, current, factors)

  (x, strip_x) = bin_axis(readout.x_axis(current), readout.strip?.x, factors.x)
  (y, strip_y) = bin_axis(readout.y_axis(current), readout.strip?.y, factors.y)
  layouts.readout_from_axes(readout.name, x, y, strip_x, strip_y)
}
