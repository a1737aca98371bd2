// The columns, or the rows, that a crop skips in one raw image, and where that leaves the others.

import ./sections { Position, Span }

part proofs/skips

pub spec fn is_in(spans: [Span], position: Int) -> Bool {
  any span in spans { span.has(position) }
}

// `before` is how many positions the earlier runs have, so that a count is one binary search.
data Run { first: Position, last: Position, before: Int } where 0 <= before < first, first <= last

fn Run.count_up_to(self, position: Position) -> Int {
  require @first <= position

  @before + (min(position, @last) - @first + 1)
}

spec fn count_of(runs: [Run]) -> Int {
  if runs.last() is some(run) { run.before + run.last - run.first + 1 } else { 0 }
}

spec fn are_in_order(runs: [Run]) -> Bool {
  every later in 0..runs.size {
    runs[later].before == count_of(runs[..later])
      and every earlier in 0..later { runs[earlier].last < runs[later].first }
  }
}

// The positions that are in any of some spans, which may overlap.
type Cover { runs: List<Run> }
  claim are_in_order(@runs)

spec fn Cover.has(self, position: Int) -> Bool {
  any run in @runs { run.first <= position <= run.last }
}

spec fn Cover.count(self, position: Int) -> Int {
  claim 0 <= result <= max(position, 0)

  if position <= 0 { 0 } else { @count(position - 1) + Int(@has(position)) }
}

fn Cover.of(spans: [Span]) -> Cover {
  claim every position: Position { result.has(position) == is_in(spans, position) }

  var runs = List<Run>(), done = 0, count = 0
  sorted = spans.sorted_by(span => span.low())
  for index, span in sorted {
    invariant are_in_order(runs) and count == count_of(runs) and 0 <= count <= done
    invariant every run in runs { run.last <= done }
    invariant done == 0 or any earlier in sorted[..index] { earlier.high() == done }
    invariant every position: Position {
      runs.any(run => run.first <= position <= run.last) == is_in(sorted[..index], position)
    }

    if span.high() <= done { continue }
    run = Run { first: max(span.low(), done + 1), last: span.high(), before: count }
    runs.push(run)
    done = run.last
    count = run.count_up_to(done)
  }

  Cover { runs }
}

fn Cover.count_up_to(self, position: Int) -> Int {
  require position >= 0
  claim result == @count(position)

  begun = @runs.partition_point(run => run.first <= position)
  proof counted_by_run(self, begun, position)
  if begun == 0 { 0 } else { @runs[begun - 1].count_up_to(position) }
}

// A position is skipped if it holds data, and none of that is wanted.
pub type Skips { held: Cover, wanted: Cover }
  claim every position: Position {
    if @wanted.has(position) { @held.has(position) }
  }

pub spec fn Skips.has(self, position: Int) -> Bool {
  @held.has(position) and not @wanted.has(position)
}

// How many of the raw positions from 1 to this one are still read.
pub spec fn Skips.count_read(self, position: Int) -> Int {
  claim 0 <= result <= max(position, 0)

  if position <= 0 { 0 } else { @count_read(position - 1) + Int(not @has(position)) }
}

// This raw position is still read, and has the new number after the crop.
pub spec fn Skips.takes(self, raw: Int, new: Int) -> Bool {
  not @has(raw) and @count_read(raw) == new
}

// This new position was in the span before the crop.
pub spec fn Skips.comes_from(self, span: Span, new: Int) -> Bool {
  any raw: Position { span.has(raw) and @takes(raw, new) }
}

pub fn Skips.new(held: [Span], wanted: [Span]) -> Skips {
  proved require every position: Position {
    if is_in(wanted, position) { is_in(held, position) }
  }

  claim every position: Position {
    result.has(position) == (is_in(held, position) and not is_in(wanted, position))
  }

  Skips { held: Cover.of(held), wanted: Cover.of(wanted) }
}

fn Skips.read_up_to(self, position: Int) -> Int {
  require position >= 0
  claim result == @count_read(position)

  position - @held.count_up_to(position) + @wanted.count_up_to(position)
}

// Where a raw span ends up. It's none if all of it is skipped.
pub fn Skips.moved(self, span: Span) -> Span? {
  claim every position: Position {
    (result is some(moved) and moved.has(position)) == @comes_from(span, position)
  } by {
    moves_between_counts(self, span, position)
  }

  claim (result is none) == (@count_read(span.low() - 1) >= @count_read(span.high()))
  claim if result is some(moved) {
    moved.runs_like(span)
      and moved.low() == @count_read(span.low() - 1) + 1
      and moved.high() == @count_read(span.high())
  }

  before = @read_up_to(span.low() - 1)
  end = @read_up_to(span.high())
  if before < end { span.with_ends(before + 1, end) } else { none }
}
