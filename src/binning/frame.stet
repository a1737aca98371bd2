// Judges a binning in a shared frame, in raw pixels. The whole frame has one grid of blocks, which
// lines up with the first readout's data.

part of binning

// The readout's data begins at the edge of a block, where blocks line up with the `grid` section.
spec fn is_lined_up(readout: Readout, grid: Section, factors: Binning) -> Bool {
  (readout.data_section.x.low() - grid.x.low()) % factors.x == 0
    and (readout.data_section.y.low() - grid.y.low()) % factors.y == 0
}

// This raw position is one of those that are combined into the new one.
spec fn goes_into(raw: Int, grid: Span, factor: Position, position: Int) -> Bool {
  block_start(grid, factor, position) <= raw < block_start(grid, factor, position) + factor
}

spec fn touches(span: Span, grid: Span, factor: Position, position: Int) -> Bool {
  start = block_start(grid, factor, position)
  start <= span.high() and span.low() < start + factor
}

// The block holds a raw pixel of the readout's data or strip. A block is known by the pixel that it
// becomes in the binned frame.
spec fn reaches_block(readout: Readout, grid: Section, factors: Binning, block: Pixel) -> Bool {
  opaque
  any raw: Pixel {
    owns(readout, raw)
      and goes_into(raw.x, grid.x, factors.x, block.x)
      and goes_into(raw.y, grid.y, factors.y, block.y)
  }
}

spec fn share_frame_block(a: Readout, b: Readout, grid: Section, factors: Binning) -> Bool {
  opaque
  any block: Pixel {
    reaches_block(a, grid, factors, block) and reaches_block(b, grid, factors, block)
  }
}

// A shared frame can be binned on the grid of its first readout's data.
spec fn frame_takes_blocks(readouts: [Readout], factors: Binning) -> Bool {
  every later in 0..readouts.size {
    grid = readouts[0].data_section
    is_lined_up(readouts[later], grid, factors) and every earlier in 0..later {
      not share_frame_block(readouts[earlier], readouts[later], grid, factors)
    }
  }
}

// The first readout has the name `first`, and the data of `other` isn't lined up with its blocks.
spec fn is_off_frame_grid(first: Str, other: Str, readouts: [Readout], factors: Binning) -> Bool {
  opaque
  any readout in readouts {
    readouts[0].name == first
      and readout.name == other
      and not is_lined_up(readout, readouts[0].data_section, factors)
  }
}

// Some block holds raw pixels of both of the named readouts, of which `a` is the earlier.
spec fn are_mixed_in_frame(a: Str, b: Str, readouts: [Readout], factors: Binning) -> Bool {
  opaque
  any later in 0..readouts.size {
    any earlier in 0..later {
      readouts[earlier].name == a
        and readouts[later].name == b
        and share_frame_block(readouts[earlier], readouts[later], readouts[0].data_section, factors)
    }
  }
}

// The blocks that hold any of a raw span. It's none if all of it comes before the first whole one.
fn touched_blocks(span: Span, grid: Span, factor: Position) -> Span? {
  claim every position: Position {
    (result is some(blocks) and blocks.has(position)) == touches(span, grid, factor, position)
  }

  unused = (grid.low() - 1) % factor
  if span.high() <= unused { return none }
  Span {
    first: max(span.low() - 1 - unused, 0) / factor + 1,
    last: (span.high() - 1 - unused) / factor + 1,
  }
}

fn touched_section(section: Section, grid: Section, factors: Binning) -> Section? {
  Section {
    x: try touched_blocks(section.x, grid.x, factors.x),
    y: try touched_blocks(section.y, grid.y, factors.y),
  }
}

// The readout as it would be if it were given every block that it has a raw pixel in.
fn rounded_out(readout: Readout, grid: Section, factors: Binning) -> Readout {
  proved require is_lined_up(readout, grid, factors)
  claim never panics
  claim result.name == readout.name
  claim every block: Pixel {
    owns(result, block) == reaches_block(readout, grid, factors, block)
  } by {
    reaches_by_axes(readout, grid, factors, block)
  }

  proof same_blocks(readout.data_section.x, grid.x, factors.x)
  proof same_blocks(readout.data_section.y, grid.y, factors.y)
  Readout {
    ..readout,
    data_section: touched_section(readout.data_section, grid, factors)
      else panic("data that's lined up begins in a whole block"),
    strip: if readout.strip is some(strip) { touched_section(strip, grid, factors) } else { none },
  }
}

// Refuses a binning that a shared frame can't take.
fn check_frame(readouts: [Readout], factors: Binning) {
  claim succeeds == frame_takes_blocks(readouts, factors)
  claim if fails { fails :off_frame_grid(_, _) or fails :mixes_raw_pixels(_, _) }
  claim if fails :off_frame_grid(first, other) {
    is_off_frame_grid(first, other, readouts, factors)
  }

  claim if fails :mixes_raw_pixels(a, b) { are_mixed_in_frame(a, b, readouts, factors) }

  first = readouts.first() else return
  grid = first.data_section
  for readout in readouts {
    if (readout.data_section.x.low() - grid.x.low()) % factors.x != 0
        or (readout.data_section.y.low() - grid.y.low()) % factors.y != 0 {
      fail BinRefusal.off_frame_grid(first.name, readout.name)
    }
  }

  clashes = frames.clashes(readouts.map(readout => rounded_out(readout, grid, factors)))
  if clashes.first() is some(clash) { fail BinRefusal.mixes_raw_pixels(clash.earlier, clash.later) }
}
