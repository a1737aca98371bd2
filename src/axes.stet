// One readout along one axis, and how its raw positions map to the detector's and back. The two
// axes are independent, so cropping and binning also work on one at a time, in their own modules.

import ./sections { Position, Span }

// The first raw pixel of the data lands on the first `factor` pixels of the place, and so on.
pub data Axis { data_span: Span, place: Span, factor: Position }

pub spec fn Axis.fits(self) -> Bool { @place.size() == @data_span.size() * @factor }

pub fn Axis.is_flipped(self) -> Bool { @data_span.is_backward() != @place.is_backward() }

// What the strings mean: this raw position holds the light that fell on this detector position.
pub spec fn Axis.shows(self, raw: Int, detector: Int) -> Bool {
  raw_steps = (raw - @data_span.first).abs()
  detector_steps = (detector - @place.first).abs()
  @data_span.has(raw)
    and @place.has(detector)
    and raw_steps * @factor <= detector_steps < (raw_steps + 1) * @factor
}

pub fn Axis.to_detector(self, raw: Position) -> Span {
  proved require @fits() and @data_span.has(raw)
  claim every detector: Position { result.has(detector) == @shows(raw, detector) }
  claim not result.is_backward() and result.size() == @factor

  steps = @data_span.steps_to(raw) * @factor
  Span { first: @place.after(steps), last: @place.after(steps + @factor - 1) }.forward()
}

pub fn Axis.to_raw(self, detector: Position) -> Position {
  proved require @fits() and @place.has(detector)
  claim every raw: Position { (raw == result) == @shows(raw, detector) }

  @data_span.after(@place.steps_to(detector) / @factor)
}
