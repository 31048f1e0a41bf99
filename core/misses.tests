import ./arrangements

fn named(name: Str) -> Arrangement { arrangements.of(name, []) }

test "the tables that an unmatched input meets are next to each other" {
  (a, b, c) = (named("a").then(named("after a")), named("b").then(named("after b")), named("c"))
  expect line_up(a.or_else(b.beside(c)).then(c)).keys() == ["a", "b", "c", "after a", "after b"]
}

test "a run goes on while neighbors are missed equally often" {
  misses = Map<Str, i128>.of_pairs([("a", 1), ("b", 1), ("c", 2), ("e", 2)])
  expect runs_of(misses, Set<Text>.of(["a", "b", "c", "d", "e"])) == [
    Run { first: 0, last: 1, times: 1 },
    Run { first: 2, last: 2, times: 2 },
    Run { first: 4, last: 4, times: 2 },
  ]
}

test "a run is kept once for the neighboring rows that have it" {
  (a, b) = (Run { first: 0, last: 0, times: 1 }, Run { first: 2, last: 2, times: 3 })
  var misses = Misses(3)
  misses.add(0, [b])
  misses.add(1, [b, a])
  misses.add(2, [a])
  misses.add(3, [b, Run { ..a, last: 1 }])
  expect misses.blocks.map(block => (block.start, block.end)) == [(0, 2), (1, 3), (3, 4), (3, 4)]
  expect misses.totals([1, 10, 100, 1000]).by_table() == [1110, 1000, 3033]
}

test "the hits on rows that share a run can't wrap around" {
  var misses = Misses(1)
  for row in 0..2 { misses.add(row, [Run { first: 0, last: 0, times: 1 }]) }
  expect misses.totals([u64.max_value(), 0]).by_table() == [u64.max_value()]
  expect misses.totals([u64.max_value(), 1]) fails :too_many_misses
}

// The totals of three tables, if some inputs miss each of these runs once.
fn totals_of(counted: [(Size, Size, u64)]) -> List<u64> {
  var totals = Totals(3)
  for (first, last, inputs) in counted { totals.add([Run { first, last, times: 1 }], inputs) }
  totals.by_table()
}

test "each table gets the sum of the runs that it's in" {
  expect totals_of([(0, 1, 1), (1, 2, 20), (1, 1, 300)]) == [1, 321, 20]
}

test "only a single table's total has to fit" {
  most = u64.max_value()
  expect totals_of([(0, 0, most), (1, 2, most)]) == [most, most, most]
  expect totals_of([(0, 0, most), (0, 2, 1)]) fails :too_many_misses
  expect totals_of([(2, 2, most), (0, 2, 1)]) fails :too_many_misses
  expect totals_of([(0, 1, most), (1, 2, 1)]) fails :too_many_misses
}

test "a run that's too large is harmless until an input is counted for it" {
  huge = Run { first: 0, last: 0, times: i128.max_value() }
  var totals = Totals(1)
  totals.add([huge], 0)
  expect totals.by_table() == [0]
  expect totals.add([huge], 1) fails :too_many_misses
  expect totals.add([huge], 2) fails :too_many_misses
}
