// Finds the pixels of a picture that no place covers, by going up it in bands of rows that are all
// alike. Each place begins at most two bands, so the time doesn't depend on the number of pixels.

import ./sections { Pixel, Position, Section, Span }

pub spec fn has_pixel(sections: [Section], x: Position, y: Position) -> Bool {
  any section in sections { section.x.has(x) and section.y.has(y) }
}

// The rows from this one up to where a place begins or ends, or else to the top.
fn band_from(places: [Section], row: Position, top: Position) -> Span {
  proved require row <= top
  claim result.first == row and row <= result.last <= top
  claim every place in places {
    every y: Position {
      if result.has(y) { place.y.has(y) == place.y.has(row) }
    }
  }

  var last = top
  for place in places {
    if row < place.y.low() {
      last = min(last, place.y.low() - 1)
    } else if row <= place.y.high() {
      last = min(last, place.y.high())
    }
  }

  Span { first: row, last }
}

spec fn are_left_to_right(places: [Section]) -> Bool {
  every later in 0..places.size {
    every earlier in 0..later { places[earlier].x.low() <= places[later].x.low() }
  }
}

// The runs of these columns that no place covers in this row.
fn open_runs(places: [Section], columns: Span, row: Position) -> List<Span> {
  proved require are_left_to_right(places)
  claim every x: Position {
    result.any(run => run.has(x)) == (columns.has(x) and not has_pixel(places, x, row))
  }

  // Each column up to `done` is either covered or in a run.
  var runs = List<Span>(), done = columns.low() - 1
  for place in places {
    invariant every x: Position {
      runs.any(run => run.has(x))
        == (columns.has(x) and x <= done and not has_pixel(places, x, row))
    }

    if not place.y.has(row) or not place.x.meets(columns) { continue }
    if done < place.x.low() - 1 { runs.push(Span { first: done + 1, last: place.x.low() - 1 }) }
    done = max(done, place.x.high())
  }

  if done < columns.high() { runs.push(Span { first: done + 1, last: columns.high() }) }
  runs
}

// `latest` has the index of the last gap that was found with each run of columns.
type Found { gaps: List<Section> = [], latest: Map<Span, Size> = Map() }
  claim every columns, index in @latest { index < @gaps.size and @gaps[index].x == columns }

// A gap that continues the one just below it makes that one taller.
fn Found.add(edit self, gap: Section) {
  claim every x: Position, y: Position {
    has_pixel(@gaps, x, y) == (has_pixel(old @gaps, x, y) or (gap.x.has(x) and gap.y.has(y)))
  }

  if @latest.get(gap.x) is some(index) and @gaps[index].y.high() == gap.y.low() - 1 {
    @gaps[index].y = Span { first: @gaps[index].y.low(), last: gap.y.high() }
  } else {
    @latest[gap.x] = @gaps.size
    @gaps.push(gap)
  }
}

fn Found.add_band(edit self, runs: [Span], band: Span) {
  claim every x: Position, y: Position {
    has_pixel(@gaps, x, y)
      == (has_pixel(old @gaps, x, y) or (band.has(y) and runs.any(run => run.has(x))))
  }

  for run in runs { @add(Section { x: run, y: band }) }
}

pub fn uncovered(picture: Section, places: [Section]) -> List<Section> {
  claim every pixel: Pixel {
    result.any(gap => gap.has(pixel))
      == (picture.has(pixel) and not places.any(place => place.has(pixel)))
  }

  claim terminates

  sorted = places.sorted_by(place => place.x.low())
  var found = Found {}, rows_done = picture.y.low() - 1
  while rows_done < picture.y.high() {
    invariant every x: Position, y: Position {
      has_pixel(found.gaps, x, y)
        == (picture.x.has(x)
          and picture.y.has(y)
          and y <= rows_done
          and not has_pixel(sorted, x, y))
    }

    band = band_from(sorted, rows_done + 1, picture.y.high())
    found.add_band(open_runs(sorted, picture.x, band.first), band)
    rows_done = band.last
  }

  found.gaps
}

// The parts of a picture's gaps that lie in this section, just as a search of it would list them.
// Searching again for each chip would take the cube of the count, if many places cross many chips.
pub fn within(section: Section, gaps: [Section]) -> List<Section> {
  claim every x: Position, y: Position {
    has_pixel(result, x, y) == (section.x.has(x) and section.y.has(y) and has_pixel(gaps, x, y))
  }

  parts = gaps.filter(gap => gap.meets(section)).map(gap => gap.common(section))
  var found = Found {}
  prove every x: Position, y: Position {
    has_pixel(parts, x, y) == (section.x.has(x) and section.y.has(y) and has_pixel(gaps, x, y))
  }

  sorted = parts.sorted_by(gap => (gap.y.low(), gap.x.low()))
  for index, gap in sorted {
    invariant every x: Position, y: Position {
      has_pixel(found.gaps, x, y) == has_pixel(sorted[..index], x, y)
    }

    found.add(gap)
  }

  found.gaps
}
