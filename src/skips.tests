type Small = Int where 1 <= it <= 12

fn positions(first: Int, last: Int) -> List<Int> {
  var all = List.filled_by((last - first).abs() + 1, i => min(first, last) + i)
  if last < first { all.reverse() }
  all
}

fn spans(ends: [(Small, Small)]) -> List<Span> { ends.map(((first, last)) => Span { first, last }) }

test "a span moves to where a list of the positions that stay has it" (
  unwanted: [(Small, Small)],
  wanted: [(Small, Small)],
) {
  held_at = unwanted.flat_map(((first, last)) => positions(first, last))
  wanted_at = wanted.flat_map(((first, last)) => positions(first, last))
  staying = positions(1, 13).filter(at => wanted_at.has(at) or not held_at.has(at))
  skips = Skips(spans(unwanted + wanted), spans(wanted))
  for first in 1..=13 {
    for last in 1..=13 {
      moved = skips.moved(Span { first, last }).map(span => positions(span.first, span.last))
      expect (moved else [])
        == positions(first, last).filter_map(at => staying.find(at).map(i => i + 1))
    }
  }
}

test "the largest numbers move without overflow" {
  top = Int.max_value()
  all = Span { first: top, last: 1 }
  expect Skips([all, all], [all]).moved(all) == all
  expect Skips([all], [Span { first: top, last: top }]).moved(all) == Span { first: 1, last: 1 }
  expect Skips([all], []).moved(all) is none
}
