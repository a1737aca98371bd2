// Judges a binning on the detector, in unbinned pixels. Its blocks are laid out from the picture's
// lowest corner, or in a mosaic from that of each chip's part of it.

part of binning

// A detector pixel, and the name of the readout that covers it.
pub data Source { name: Text, pixel: Pixel }

// How many detector pixels a block spans. The code has that in `new_binning`, but the claims also
// have to cover a size that's too large for a Binning to hold.
spec data BlockSize { x: Int, y: Int }

spec fn block_size(binning: Binning) -> BlockSize { BlockSize { x: binning.x, y: binning.y } }

spec fn block_size_after(current: Binning, factors: Binning) -> BlockSize {
  BlockSize { x: current.x * factors.x, y: current.y * factors.y }
}

spec fn share_detector_block(region: Span, size: Int, a: Int, b: Int) -> Bool {
  size >= 1 and (a - region.low()) / size == (b - region.low()) / size
}

// Some block of this size has one pixel from this place, and one from elsewhere in the region.
spec fn splits_detector_block(place: Section, region: Section, size: BlockSize) -> Bool {
  opaque
  any a: Pixel, b: Pixel {
    place.has(a)
      and region.has(b)
      and not place.has(b)
      and share_detector_block(region.x, size.x, a.x, b.x)
      and share_detector_block(region.y, size.y, a.y, b.y)
  }
}

// Each end of the place is at the edge of a block, or at the region's far end.
spec fn is_on_detector_grid(place: Span, region: Span, size: Position) -> Bool {
  (place.low() - region.low()) % size == 0
    and (place.high() == region.high() or (place.high() - region.low() + 1) % size == 0)
}

// Finds an end of the place that's in the middle of a block, and returns it and its neighbor.
fn split_end(place: Span, region: Span, size: Position) -> (Position, Position)? {
  proved require region.contains(place)
  claim (result is none) == is_on_detector_grid(place, region, size)
  claim if result is some((a, b)) {
    place.has(a) and region.has(b) and not place.has(b) and share_detector_block(region, size, a, b)
  }

  claim if result is none {
    every a: Position, b: Position {
      if place.has(a) and region.has(b) and share_detector_block(region, size, a, b) {
        place.has(b)
      }
    }
  }

  low = place.low()
  high = place.high()
  if (low - region.low()) % size != 0 { return (low, low - 1) }
  if high < region.high() and (high - region.low() + 1) % size != 0 { return (high, high + 1) }
  none
}

// Finds a pixel of the place and a neighbor outside it that would be combined.
fn mixed_pair(place: Section, region: Section, new_binning: Binning) -> (Pixel, Pixel)? {
  proved require region.contains(place)
  claim (result is not none) == splits_detector_block(place, region, block_size(new_binning))
  claim (result is none)
    == (is_on_detector_grid(place.x, region.x, new_binning.x)
      and is_on_detector_grid(place.y, region.y, new_binning.y))
  claim if result is some((a, b)) {
    place.has(a)
      and region.has(b)
      and not place.has(b)
      and share_detector_block(region.x, new_binning.x, a.x, b.x)
      and share_detector_block(region.y, new_binning.y, a.y, b.y)
  }

  x = place.x.low()
  y = place.y.low()
  if split_end(place.x, region.x, new_binning.x) is some((inside, beyond)) {
    return (Pixel { x: inside, y }, Pixel { x: beyond, y })
  }

  if split_end(place.y, region.y, new_binning.y) is some((inside, beyond)) {
    return (Pixel { x, y: inside }, Pixel { x, y: beyond })
  }

  none
}

spec fn Source.is_true_of(self, layout: Layout) -> Bool {
  any readout in layout.readouts { readout.name == @name and readout.place.has(@pixel) }
}

fn source_of(camera: Camera, pixel: Pixel) -> Source {
  proved require camera.layout.is_live(pixel)
  claim result.pixel == pixel and result.is_true_of(camera.layout)

  raw = mapping.to_raw(camera, pixel) catch _ { panic("a camera covers all but its dead space") }
  Source { name: camera.layout.readouts[raw.readout].name, pixel }
}

fn is_even(section: Section, new_binning: Binning) -> Bool {
  section.x.size() % new_binning.x == 0 and section.y.size() % new_binning.y == 0
}

// The section divides into blocks of this size, and none of them has pixels from two readouts.
spec fn region_takes_blocks(section: Section, readouts: [Readout], size: BlockSize) -> Bool {
  section.x.size() % size.x == 0 and section.y.size() % size.y == 0 and every readout in readouts {
    if section.contains(readout.place) { not splits_detector_block(readout.place, section, size) }
  }
}

spec fn detector_takes_blocks(layout: Layout, size: BlockSize) -> Bool {
  every region: Region {
    if layout.has_region(region) { region_takes_blocks(region.section, layout.readouts, size) }
  }
}

// The two pixels belong to different readouts, and are in one block.
spec fn are_mixed_on_detector(a: Source, b: Source, layout: Layout, size: BlockSize) -> Bool {
  a.is_true_of(layout) and b.is_true_of(layout) and a.name != b.name and any region: Region {
    layout.has_region(region)
      and region.section.has(a.pixel)
      and region.section.has(b.pixel)
      and share_detector_block(region.section.x, size.x, a.pixel.x, b.pixel.x)
      and share_detector_block(region.section.y, size.y, a.pixel.y, b.pixel.y)
  }
}

spec fn is_uneven(region: Region, layout: Layout, size: BlockSize) -> Bool {
  layout.has_region(region)
    and (region.section.x.size() % size.x != 0 or region.section.y.size() % size.y != 0)
}

// Refuses a binning that the detector can't take, and otherwise returns the new layout's binning.
fn check_detector(camera: Camera, factors: Binning) -> Binning {
  spec before = camera.layout
  spec size = block_size_after(before.binning, factors)
  claim succeeds == detector_takes_blocks(before, size)
  claim if succeeds {
    block_size(result) == size
      and every readout in before.readouts { is_even(readout.place, result) }
  }

  claim if fails { fails :mixes_readouts(_, _) or fails :uneven(_, _, _) }
  claim if fails :mixes_readouts(a, b) { are_mixed_on_detector(a, b, before, size) }
  claim if fails :uneven(region, current, asked) {
    current == before.binning and asked == factors and is_uneven(region, before, size)
  }

  layout = camera.layout
  regions = layout.regions()
  first = regions.first() else panic("a camera has a readout, which is in a region")
  too_large = BinRefusal.uneven(first, layout.binning, factors)

  // A block that's too large to count is larger than any region.
  new_binning = Binning {
    x: layout.binning.x.checked_mul(factors.x) else fail too_large,
    y: layout.binning.y.checked_mul(factors.y) else fail too_large,
  }

  for index, readout in layout.readouts {
    invariant every done in layout.readouts[..index] {
      every region in regions {
        if region.section.contains(done.place) {
          mixed_pair(done.place, region.section, new_binning) is none
        }
      }
    }

    home = regions.first_where(region => region.section.contains(readout.place))
      else panic("each readout lies within one region")
    prove every region in regions {
      if region.section.contains(readout.place) { region.section == home.section }
    }

    if mixed_pair(readout.place, home.section, new_binning) is some((inside, beyond)) {
      (a, b) = (source_of(camera, inside), source_of(camera, beyond))
      proof mixed_in_region(home, a, b, layout, size)
      fail BinRefusal.mixes_readouts(a, b)
    }
  }

  if regions.first_where(region => not is_even(region.section, new_binning)) is some(uneven) {
    fail BinRefusal.uneven(uneven, layout.binning, factors)
  }

  prove every readout in layout.readouts { is_even(readout.place, new_binning) } by {
    if regions.first_where(region => region.section.contains(readout.place)) is some(home) {
      even_on_detector_grid(readout.place.x, home.section.x, new_binning.x)
      even_on_detector_grid(readout.place.y, home.section.y, new_binning.y)
    }
  }

  new_binning
}
