// The columns, or the rows, that a crop skips in one raw image, and where that leaves the others.

import ./sections { Position, Span }

pub spec fn is_in(spans: [Span], position: Int) -> Bool {
  any span in spans { span.has(position) }
}

// `before` is how many positions the earlier runs have, so that a count is one binary search.
data Run { first: Position, last: Position, before: Int } where 0 <= before < first, first <= last

fn Run.count_up_to(self, position: Position) -> Int {
  require @first <= position

  @before + (min(position, @last) - @first + 1)
}

// The positions that are in any of some spans, which may overlap.
type Cover { runs: List<Run> }

spec fn Cover.has(self, position: Int) -> Bool {
  any run in @runs { run.first <= position <= run.last }
}

fn Cover.of(spans: [Span]) -> Cover {
  claim every position: Position { result.has(position) == is_in(spans, position) }

  var runs = List<Run>(), done = 0, count = 0
  for span in spans.sorted_by(span => span.low()) {
    if span.high() <= done { continue }
    run = Run { first: max(span.low(), done + 1), last: span.high(), before: count }
    runs.push(run)
    done = run.last
    count = run.count_up_to(done)
  }

  Cover { runs }
}

fn Cover.count_up_to(self, position: Int) -> Int {
  begun = @runs.partition_point(run => run.first <= position)
  if begun == 0 { 0 } else { @runs[begun - 1].count_up_to(position) }
}

// A position is skipped if it holds data, and none of that is wanted.
pub type Skips { held: Cover, wanted: Cover }

pub spec fn Skips.has(self, position: Int) -> Bool {
  @held.has(position) and not @wanted.has(position)
}

// How many of the raw positions from 1 to this one are still read.
pub spec fn Skips.count_read(self, position: Int) -> Int {
  if position <= 0 { 0 } else { @count_read(position - 1) + Int(not @has(position)) }
}

// This raw position is still read, and has the new number after the crop.
pub spec fn Skips.takes(self, raw: Int, new: Int) -> Bool {
  not @has(raw) and @count_read(raw) == new
}

// This new position was in the span before the crop.
pub spec fn Skips.comes_from(self, span: Span, new: Int) -> Bool {
  any raw: Position { span.has(raw) and @takes(raw, new) }
}

pub fn Skips.new(held: [Span], wanted: [Span]) -> Skips {
  proved require every position: Position {
    if is_in(wanted, position) { is_in(held, position) }
  }

  claim every position: Position {
    result.has(position) == (is_in(held, position) and not is_in(wanted, position))
  }

  Skips { held: Cover.of(held), wanted: Cover.of(wanted) }
}

fn Skips.read_up_to(self, position: Int) -> Int {
  require position >= 0
  claim result == @count_read(position)

  position - @held.count_up_to(position) + @wanted.count_up_to(position)
}

// Where a raw span ends up. It's none if all of it is skipped.
pub fn Skips.moved(self, span: Span) -> Span? {
  claim every position: Position {
    (result is some(moved) and moved.has(position)) == @comes_from(span, position)
  }

  claim if result is some(moved) { moved.runs_like(span) }

  before = @read_up_to(span.low() - 1)
  end = @read_up_to(span.high())
  if before < end { span.with_ends(before + 1, end) } else { none }
}
