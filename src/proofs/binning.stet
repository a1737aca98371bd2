// The lemmas for binning, in this order:
// - In a shared frame, the blocks that a readout reaches can be found one axis at a time.
// - A binned readout stays in those blocks, so readouts that share no block share no raw pixel once
//   they're binned.
// - On the detector, a place that's on the grid of an even region divides evenly too, and two
//   readouts' pixels in one of a region's blocks are a true reason to refuse.

part of binning

spec fn touches_both(section: Section, grid: Section, factors: Binning, block: Pixel) -> Bool {
  touches(section.x, grid.x, factors.x, block.x) and touches(section.y, grid.y, factors.y, block.y)
}

proof fn reaches_by_axes(readout: Readout, grid: Section, factors: Binning, block: Pixel) {
  claim reaches_block(readout, grid, factors, block)
    == (touches_both(readout.data_section, grid, factors, block)
      or (readout.strip is some(strip) and touches_both(strip, grid, factors, block)))

  if touches_both(readout.data_section, grid, factors, block) {
    reaches_at(readout, grid, factors, block, corner_in(readout.data_section, grid, factors, block))
  } else if readout.strip is some(strip) and touches_both(strip, grid, factors, block) {
    reaches_at(readout, grid, factors, block, corner_in(strip, grid, factors, block))
  }
}

// The lowest raw pixel that's in both the section and the block.
spec fn corner_in(section: Section, grid: Section, factors: Binning, block: Pixel) -> Pixel {
  require touches_both(section, grid, factors, block)

  Pixel {
    x: max(section.x.low(), block_start(grid.x, factors.x, block.x)),
    y: max(section.y.low(), block_start(grid.y, factors.y, block.y)),
  }
}

proof fn reaches_at(readout: Readout, grid: Section, factors: Binning, block: Pixel, raw: Pixel) {
  require owns(readout, raw)
  require goes_into(raw.x, grid.x, factors.x, block.x)
  require goes_into(raw.y, grid.y, factors.y, block.y)
  claim reaches_block(readout, grid, factors, block)
}

proof fn same_blocks(span: Span, grid: Span, factor: Position) {
  require (span.low() - grid.low()) % factor == 0
  claim (span.low() - 1) % factor == (grid.low() - 1) % factor
}

proof fn data_stays(new: Axis, axis: Axis, factor: Position, position: Position) {
  require new.fits() and axis.fits() and new.factor == axis.factor * factor
  require is_binned_axis(new, axis, factor) and new.data_span.has(position)
  claim touches(axis.data_span, axis.data_span, factor, position)

  prove axis.data_span.size() == new.data_span.size() * factor
}

proof fn stays_in_its_blocks(
  new: Readout,
  new_binning: Binning,
  readout: Readout,
  current: Binning,
  factors: Binning,
  grid: Section,
) {
  require is_usable(new, new_binning) and is_usable(readout, current)
  require new_binning.x == current.x * factors.x and new_binning.y == current.y * factors.y
  require is_binned(new, new_binning, readout, current, factors)
    and is_lined_up(readout, grid, factors)
  claim every block: Pixel {
    if owns(new, block) { reaches_block(readout, grid, factors, block) }
  } by {
    same_blocks(readout.data_section.x, grid.x, factors.x)
    same_blocks(readout.data_section.y, grid.y, factors.y)
    reaches_by_axes(readout, grid, factors, block)
    if new.data_section.has(block) {
      data_stays(new.x_axis(new_binning), readout.x_axis(current), factors.x, block.x)
      data_stays(new.y_axis(new_binning), readout.y_axis(current), factors.y, block.y)
    }
  }
}

proof fn even_on_detector_grid(place: Span, region: Span, size: Position) {
  require region.contains(place)
    and is_on_detector_grid(place, region, size)
    and region.size() % size == 0
  claim place.size() % size == 0
}

proof fn mixed_in_region(region: Region, a: Source, b: Source, layout: Layout, size: BlockSize) {
  require a.is_true_of(layout) and b.is_true_of(layout) and a.name != b.name
  require layout.has_region(region) and region.section.has(a.pixel) and region.section.has(b.pixel)
  require share_detector_block(region.section.x, size.x, a.pixel.x, b.pixel.x)
  require share_detector_block(region.section.y, size.y, a.pixel.y, b.pixel.y)
  claim are_mixed_on_detector(a, b, layout, size)
}
