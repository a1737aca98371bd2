// Works out a binning's strings for a controller that reads a set number of columns for each strip,
// whatever the binning.

import ./binning
import ./cameras { Camera }
import ./frames { Clash }
import ./layouts { Binning, Layout, Readout }
import ./sections { Position, Section, parse_position }

// It's read like one of a pixel's numbers.
pub data Width { columns: Position }

pub Width is Shown {
  fn text(self) -> Text { "{@columns}" }
}

pub Width is FromText {
  misfit = "must be a whole number of columns from 1 up, such as 32"

  fn read(text: Str) -> Width? { Width { columns: try parse_position(text) } }
}

pub type WidthRefusal =
  | past_last_column(name: Text)
  | on_data(name: Text, at: Section)
  | clash(Clash)

// The direction comes from the original, since a strip that's binned to one column has lost it.
fn with_width(binned: Readout, original: Readout, width: Position) -> Readout {
  strip = binned.strip else return binned
  was = original.strip else panic("a binning makes no new strip")
  low = strip.x.low()
  high = low.checked_add(width - 1) else fail WidthRefusal.past_last_column(binned.name)
  resized = Section { x: was.x.with_ends(low, high), y: strip.y }
  if resized.meets(binned.data_section) {
    fail WidthRefusal.on_data(binned.name, resized.common(binned.data_section))
  }

  Readout { ..binned, strip: resized }
}

// Bins the camera, and then gives each strip that's left this many columns, from its lowest one up.
pub fn bin_to_width(camera: Camera, factors: Binning, width: Position) -> Camera {
  binned = binning.bin(camera, factors).layout
  var readouts = List<Readout>()
  for index, readout in binned.readouts {
    readouts.push(with_width(readout, camera.layout.readouts[index], width))
  }

  if binned.is_frame_shared and frames.clashes(readouts).first() is some(clash) {
    fail WidthRefusal.clash(clash)
  }

  cameras.from_sound(Layout { ..binned, readouts })
}

pub fn WidthRefusal.message(self) -> Text {
  match self {
    :past_last_column(name) =>
      "that width would take the strip of readout {name} past column {Int.max_value()}"
    :on_data(name, at) => "that width would give readout {name} both strip and data at raw {at}"
    :clash(Clash { earlier, earlier_part, later, later_part, at }) =>
      "that width would make the {earlier_part.word} of {earlier} "
        + "and the {later_part.word} of {later} share raw {at}"
  }
}
