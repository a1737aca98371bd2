// Works out a binning's strings for a controller that reads a set number of columns for each strip,
// whatever the binning.

import ./binning
import ./cameras { Camera }
import ./checks { forms_one_picture }
import ./frames { Clash, owns, share_raw_pixel }
import ./layouts { Binning, Layout, Readout }
import ./sections { Pixel, Position, Section, parse_position }

part proofs/strips

// It's read like one of a pixel's numbers.
pub data Width { columns: Position }

pub Width is Shown {
  fn text(self) -> Text { "{@columns}" }
}

pub Width is FromText {
  misfit = "must be a whole number of columns from 1 up, such as 32"

  fn read(text: Str) -> Width? {
    claim every columns: Position {
      if text == signed_decimal(columns) { result == Width { columns } }
    }

    Width { columns: try parse_position(text) }
  }
}

pub type WidthRefusal =
  | past_last_column(name: Text)
  | on_data(name: Text, at: Section)
  | clash(Clash)
  | not_last(name: Text)

// The binned readout's strip would have this raw pixel if it were given the width.
spec fn would_take(binned: Readout, width: Position, raw: Pixel) -> Bool {
  binned.strip is some(strip)
    and strip.x.low() <= raw.x < strip.x.low() + width
    and strip.y.has(raw.y)
}

spec fn would_own(binned: Readout, width: Position, raw: Pixel) -> Bool {
  binned.data_section.has(raw) or would_take(binned, width, raw)
}

spec fn would_pass_last_column(binned: Readout, width: Position) -> Bool {
  binned.strip is some(strip) and strip.x.low() + width - 1 > Int.max_value()
}

spec fn would_take_data(binned: Readout, width: Position) -> Bool {
  any raw: Pixel {
    binned.data_section.has(raw) and would_take(binned, width, raw)
  }
}

spec fn would_clash(a: Readout, b: Readout, width: Position) -> Bool {
  opaque
  any raw: Pixel { would_own(a, width, raw) and would_own(b, width, raw) }
}

// With this width, no strip passes the largest column, or overlaps its own data or, in a shared
// frame, another readout.
spec fn resized_strips_fit(binned: Layout, width: Position) -> Bool {
  every later in 0..binned.readouts.size {
    readout = binned.readouts[later]
    not would_pass_last_column(readout, width)
      and not would_take_data(readout, width)
      and every earlier in 0..later {
        not (binned.is_frame_shared and would_clash(binned.readouts[earlier], readout, width))
      }
  }
}

// The strip is beyond all of its own data's columns, and no other readout follows it in its rows.
spec fn comes_last(strip: Section, readout: Readout, binned: Layout) -> Bool {
  strip.x.low() > readout.data_section.x.high()
    and (not binned.is_frame_shared
      or every other in binned.readouts { other == readout or not follows(other, strip) })
}

spec fn follows(other: Readout, strip: Section) -> Bool {
  opaque
  any raw: Pixel {
    owns(other, raw) and strip.y.has(raw.y) and raw.x > strip.x.high()
  }
}

// The readout has no strip that the width would change, unless that strip comes last. A layout
// can't say what a controller moves along with a strip's end, so nothing may follow a strip that's
// changed.
spec fn is_last_or_unchanged(readout: Readout, binned: Layout, width: Position) -> Bool {
  if readout.strip is some(strip) {
    strip.x.size() == width or comes_last(strip, readout, binned)
  }
}

// This is the whole rule for a width.
spec fn is_width_allowed(binned: Layout, width: Position) -> Bool {
  resized_strips_fit(binned, width)
    and every readout in binned.readouts { is_last_or_unchanged(readout, binned, width) }
}

spec fn WidthRefusal.is_true_of(self, binned: Layout, width: Position) -> Bool {
  match self {
    :past_last_column(name) => any readout in binned.readouts {
      readout.name == name and would_pass_last_column(readout, width)
    }
    :on_data(name, _) => any readout in binned.readouts {
      readout.name == name and would_take_data(readout, width)
    }
    :clash(clash) => binned.is_frame_shared and any later in 0..binned.readouts.size {
      any earlier in 0..later {
        (a, b) = (binned.readouts[earlier], binned.readouts[later])
        a.name == clash.earlier and b.name == clash.later and would_clash(a, b, width)
      }
    }
    :not_last(name) => resized_strips_fit(binned, width) and any first in 0..binned.readouts.size {
      binned.readouts[first].name == name
        and not is_last_or_unchanged(binned.readouts[first], binned, width)
        and every earlier in 0..first {
          is_last_or_unchanged(binned.readouts[earlier], binned, width)
        }
    }
  }
}

// Only the strip's columns differ. They begin at the same lowest one, and run as the original's do.
spec fn is_resized(new: Readout, binned: Readout, original: Readout, width: Position) -> Bool {
  new == Readout { ..binned, strip: new.strip }
    and if binned.strip is some(strip) {
      new.strip is some(resized)
        and original.strip is some(was)
        and resized.x.size() == width
        and resized.x.low() == strip.x.low()
        and resized.x.runs_like(was.x)
        and resized.y == strip.y
    } else {
      new.strip is none
    }
}

spec fn has_resized_strips(
  new: Layout,
  binned: Layout,
  originals: [Readout],
  width: Position,
) -> Bool {
  new == Layout { ..binned, readouts: new.readouts }
    and new.readouts.size == binned.readouts.size == originals.size
    and every i in 0..originals.size {
      is_resized(new.readouts[i], binned.readouts[i], originals[i], width)
    }
}

// The direction comes from the original, since a strip that's binned to one column has lost it.
fn with_width(binned: Readout, original: Readout, width: Position) -> Readout {
  proved require binned.strip is none or original.strip is not none
  claim never panics
  claim fails == (would_pass_last_column(binned, width) or would_take_data(binned, width))
  claim if succeeds { is_resized(result, binned, original, width) }

  strip = binned.strip else return binned
  was = original.strip else panic("a binning makes no new strip")
  low = strip.x.low()
  high = low.checked_add(width - 1) else fail WidthRefusal.past_last_column(binned.name)
  resized = Section { x: was.x.with_ends(low, high), y: strip.y }
  if resized.meets(binned.data_section) {
    fail WidthRefusal.on_data(binned.name, resized.common(binned.data_section))
  }

  Readout { ..binned, strip: resized }
}

// Whether the section has a pixel in one of the strip's rows, at a higher column.
fn reaches_past(section: Section, strip: Section) -> Bool {
  claim result == any raw: Pixel {
    section.has(raw) and strip.y.has(raw.y) and raw.x > strip.x.high()
  }

  // If any pixel will do, this one will.
  spec corner = Pixel { x: section.x.high(), y: max(section.y.low(), strip.y.low()) }
  prove section.y.meets(strip.y) == (section.has(corner) and strip.y.has(corner.y))
  section.x.high() > strip.x.high() and section.y.meets(strip.y)
}

fn is_followed_by(strip: Section, other: Readout) -> Bool {
  claim result == follows(other, strip)

  reaches_past(other.data_section, strip)
    or (other.strip is some(theirs) and reaches_past(theirs, strip))
}

// Whether the width would change this readout's strip although it doesn't come last.
fn is_changed_and_not_last(readout: Readout, binned: Layout, width: Position) -> Bool {
  claim result == not is_last_or_unchanged(readout, binned, width)

  strip = readout.strip else return false
  if strip.x.size() == width { return false }
  if strip.x.low() <= readout.data_section.x.high() { return true }

  // `comes_last` leaves out the strip's own readout, but the search needn't. By now its data is
  // known to be at lower columns, and a strip doesn't reach past itself.
  prove not follows(readout, strip)
  binned.is_frame_shared and binned.readouts.any(other => is_followed_by(strip, other))
}

// Every refusal of a width comes from here, in this order: the first strip that passes the largest
// column or overlaps its own data, then a shared frame's first clash, and then the first strip that
// would change and doesn't come last.
fn resize_strips(binned: Layout, originals: [Readout], width: Position) -> Layout {
  proved require forms_one_picture(binned) and binned.is_well_formed()
  proved require originals.size == binned.readouts.size
  proved require every i in 0..originals.size {
    binned.readouts[i].strip is none or originals[i].strip is not none
  }

  claim succeeds == is_width_allowed(binned, width)
  claim if fails WidthRefusal(reason) { reason.is_true_of(binned, width) }
  claim if succeeds { forms_one_picture(result) and result.is_well_formed() }
  claim if succeeds { has_resized_strips(result, binned, originals, width) }

  var readouts = List<Readout>()
  for index, readout in binned.readouts {
    invariant readouts.size == index
    invariant every i in 0..index {
      is_resized(readouts[i], binned.readouts[i], originals[i], width)
        and not would_pass_last_column(binned.readouts[i], width)
        and not would_take_data(binned.readouts[i], width)
    }

    readouts.push(with_width(readout, originals[index], width))
  }

  prove every i in 0..readouts.size { readouts[i].place == binned.readouts[i].place }
  prove every later in 0..readouts.size {
    every earlier in 0..later {
      share_raw_pixel(readouts[earlier], readouts[later])
        == would_clash(binned.readouts[earlier], binned.readouts[later], width)
    }
  } by {
    clash_as_foreseen(
      readouts[earlier],
      readouts[later],
      binned.readouts[earlier],
      binned.readouts[later],
      width,
    )
  }

  if binned.is_frame_shared and frames.clashes(readouts).first() is some(clash) {
    fail WidthRefusal.clash(clash)
  }

  for readout in binned.readouts {
    if is_changed_and_not_last(readout, binned, width) { fail WidthRefusal.not_last(readout.name) }
  }

  Layout { ..binned, readouts }
}

// Bins the camera, and then gives each strip that's left this many columns, from its lowest one up.
pub fn bin_to_width(camera: Camera, factors: Binning, width: Position) -> Camera {
  claim succeeds == (is_width_allowed(binning.bin(camera, factors).layout, width) catch _ { false })
  claim if succeeds {
    has_resized_strips(
      result.layout,
      binning.bin(camera, factors).layout,
      camera.layout.readouts,
      width,
    )
  }

  // The width is only refused if the binning isn't, and for a true reason.
  claim if fails WidthRefusal(reason) {
    reason.is_true_of(binning.bin(camera, factors).layout, width) catch _ { false }
  }

  // No strip that's written has another width.
  claim if succeeds {
    every readout in result.layout.readouts {
      if readout.strip is some(strip) { (strip.x.last - strip.x.first).abs() + 1 == width }
    }
  }

  // No pixel is misplaced. A strip only gains or loses pixels beyond its own data, and in a shared
  // frame only where the row has nothing further on that a controller would have moved.
  claim if succeeds {
    before = binning.bin(camera, factors).layout.readouts
    every i in 0..before.size {
      every raw: Pixel, further: Pixel {
        if result.layout.readouts[i].is_on_strip(raw) != before[i].is_on_strip(raw)
            and further.x >= raw.x {
          not before[i].data_section.has(further) and every j in 0..before.size {
            not (camera.layout.is_frame_shared
              and j != i
              and further.y == raw.y
              and owns(before[j], further))
          }
        }
      }
    }
  }

  binned = binning.bin(camera, factors)
  cameras.from_sound(resize_strips(binned.layout, camera.layout.readouts, width))
}

pub fn WidthRefusal.message(self) -> Text {
  match self {
    :past_last_column(name) =>
      "that width would take the strip of readout {name} past column {Int.max_value()}"
    :on_data(name, at) => "that width would give readout {name} both strip and data at raw {at}"
    :clash(clash) => "that width would make {clash.description()}"
    :not_last(name) =>
      "that width can't be given to readout {name}, because its strip doesn't come last"
  }
}
