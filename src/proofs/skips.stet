// Why a binary search of the runs gives the same counts as going through the positions one by one,
// and what those counts say about where a span moves.

part of skips

// The first `begun` runs are those that begin by this position.
proof fn counted_by_run(cover: Cover, begun: Int, position: Int) {
  require position >= 0 and 0 <= begun <= cover.runs.size
  require begun == 0 or cover.runs[begun - 1].first <= position
  require begun == cover.runs.size or position < cover.runs[begun].first
  claim cover.count(position)
    == if begun == 0 {
      0
    } else {
      run = cover.runs[begun - 1]
      run.before + min(position, run.last) - run.first + 1
    }

  decreases position

  if position > 0 {
    is_first = begun > 0 and cover.runs[begun - 1].first == position
    counted_by_run(cover, begun - Int(is_first), position - 1)
  }
}

// Each new position between two counts is taken by a raw position between theirs.
proof fn leaves_no_hole(skips: Skips, span: Span, high: Int, new: Int) {
  require span.low() - 1 <= high <= span.high()
  require skips.count_read(span.low() - 1) < new <= skips.count_read(high)
  claim skips.comes_from(span, new)
  decreases high

  if new <= skips.count_read(high - 1) { leaves_no_hole(skips, span, high - 1, new) }
}

proof fn moves_between_counts(skips: Skips, span: Span, new: Int) {
  spec is_between = skips.count_read(span.low() - 1) < new <= skips.count_read(span.high())
  claim skips.comes_from(span, new) == is_between

  if is_between { leaves_no_hole(skips, span, span.high(), new) }
  prove every raw: Position {
    if span.has(raw) and skips.takes(raw, new) { is_between }
  }
}

// No two raw positions get the same new one, so spans that were apart stay apart.
pub proof fn stay_apart(skips: Skips, a: Span, b: Span, new: Int) {
  claim if skips.comes_from(a, new) and skips.comes_from(b, new) { a.meets(b) }

  // Each span moves to between two counts, and the counts never go down.
  moves_between_counts(skips, a, new)
  moves_between_counts(skips, b, new)  // The same goes for the other span.
}

pub proof fn all_read(skips: Skips, low: Int, high: Int) {
  require 0 <= low <= high <= Int.max_value()
  require every at: Position {
    if low < at <= high { not skips.has(at) }
  }

  claim skips.count_read(high) == skips.count_read(low) + high - low
}
