// What the models that keep every pixel have in common. They're in cameras.tests, frames.tests and
// mosaics.tests, and each works out its own answers.
import ./binning { BinRefusal }
import ./cameras { Camera }
import ./cropping { CropRefusal }
import ./layouts { Binning }
import ./sections { Section, Span }
import ./strips { WidthRefusal }

// Whether each of a section's ranges runs backward.
pub data Ways { across: Bool, up: Bool }

// The range of `size` positions that follows the first `before` of them.
pub fn range_text(before: Int, size: Int, is_backward: Bool) -> Text {
  if is_backward { "{before + size}:{before + 1}" } else { "{before + 1}:{before + size}" }
}

// A range of one pixel has no direction.
pub fn expect_ways(section: Section, ways: Ways) {
  expect section.x.first == section.x.last or (section.x.first > section.x.last) == ways.across
  expect section.y.first == section.y.last or (section.y.first > section.y.last) == ways.up
}

type Inset<most> = Int where 0 <= it <= most
type Factor = Int where 1 <= it <= 3
type Width = Int where 1 <= it <= 8

// A step as it's drawn, before the picture that it will apply to is known. A crop takes up to
// `most` pixels off each side, which each test sets to suit the size of its pictures.
pub type Step<most> =
  | crop(left: Inset<most>, right: Inset<most>, bottom: Inset<most>, top: Inset<most>)
  | bin(Factor, Factor)
  | bin_to_width(Factor, Factor, Width)

// What the program and a model are both asked for.
pub type Request = crop(window: Section) | bin(Binning) | bin_to_width(Binning, Width)

// What the program made of a request.
pub type Outcome =
  | accepted(lost_strips: List<Text>)
  | crop_refused(CropRefusal)
  | binning_refused(BinRefusal)
  | width_refused(WidthRefusal)

pub trait Model {
  // Carries out the request by hand, unless it has to be refused, and expects the outcome to agree.
  follow(edit self, request: Request, outcome: Outcome)

  // Expects the camera's strings to describe the model's pixels.
  expect_same(self, camera: Camera)
}

// The insets wrap around, so at least one position is left.
fn trimmed(span: Span, low: Int, high: Int) -> Span {
  first = span.first + low % span.size()
  Span { first, last: span.last - high % (span.last - first + 1) }
}

fn Step.request(self, picture: Section) -> Request {
  match self {
    :crop(left, right, bottom, top) =>
      :crop(Section { x: trimmed(picture.x, left, right), y: trimmed(picture.y, bottom, top) })
    :bin(x, y) => :bin(Binning { x, y })
    :bin_to_width(x, y, width) => :bin_to_width(Binning { x, y }, width)
  }
}

// A refusal leaves the camera as it was.
fn carry_out(edit camera: Camera, request: Request) -> Outcome {
  exposure = match request {
    :crop(window) => cropping.crop(camera, window)
    :bin(factors) => binning.bin(camera, factors)
    :bin_to_width(factors, width) => strips.bin_to_width(camera, factors, width)
  } catch e {
    return match e {
      CropRefusal(reason) => :crop_refused(reason)
      BinRefusal(reason) => :binning_refused(reason)
      WidthRefusal(reason) => :width_refused(reason)
    }
  }

  lost_strips = exposure.lost_strips(camera)
  camera = exposure
  :accepted(lost_strips)
}

fn camera_of(text: Str) -> Camera { cameras.assemble(layouts.parse(text)) }

// Takes the layout and its model through the same steps, and compares them at the start and after
// each.
pub fn expect_agreement<M: Model, most>(text: Str, take start: M, steps: [Step<most>]) {
  var camera = camera_of(text), model = start
  model.expect_same(camera)
  for step in steps {
    request = step.request(camera.layout.picture)
    outcome = carry_out(edit camera, request)
    model.follow(request, outcome)

    // This goes by the written text, since that's what a user gets.
    if outcome is :accepted(_) { model.expect_same(camera_of(camera.layout.written())) }
  }
}
