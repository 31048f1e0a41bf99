import ./ranges { Range }

const unchanged = Record.of([])

fn sample() -> Index {
  many = List.filled_by(max_small_set + 1, n => "{n}")
  Index([
    Condition {}.one_of("a", ["1", "2"]).pass(),
    Condition {}.one_of("a", ["2"]).one_of("b", ["1"]).pass(),
    Condition {}.none_of("a", ["1"]).pass(),
    Condition {}.one_of("b", ["2"]).one_of("a", ["2"]).pass(),
    Condition {}.one_of("a", ["3"]).pass(),
    Condition {}.one_of("a", many).pass(),
    Condition {}.one_of("a", ["4"]).pass(),
  ])
}

test "a record's values narrow the rows, apart from those that aren't indexed" {
  expect sample().candidates(Record.of([("a", "2"), ("b", "2")]), unchanged) == [0, 2, 3, 5]
  expect sample().candidates(Record.of([("a", "3")]), unchanged) == [2, 4, 5]
  expect sample().candidates(Record.of([]), unchanged) == [2, 5]
  expect sample().candidates(Record.of([("a", "2")]), Record.of([("a", "3")])) == [2, 4, 5]
}

test "a condition narrows the rows, unless its field has since been assigned" {
  low = Condition {}.one_of("a", ["1", "2"])
  expect sample().candidates_after(low, Record.of([]), 7, most: 7) == [0, 1, 2, 3, 5]
  expect sample().candidates_after(low, Record.of([("a", "3")]), 7, most: 7) == [2, 4, 5]
  expect sample().candidates_after(Condition {}, Record.of([("b", "2")]), 7, most: 7)
    == [0, 2, 3, 4, 5, 6]
}

test "the rows from the end on are left out" {
  expect sample().candidates_after(Condition {}, unchanged, 3, most: 7) == [0, 1, 2]
  expect sample().candidates_after(Condition {}.one_of("a", ["1", "2"]), unchanged, 2, most: 7)
    == [0, 1]
  expect sample().candidates_after(Condition {}, Record.of([("a", "3")]), 4, most: 7) == [2]
}

test "it gives up if there are too many rows" {
  low = Condition {}.one_of("a", ["1"])
  expect sample().candidates_after(low, unchanged, 7, most: 3) == [0, 2, 5]
  expect sample().candidates_after(low, unchanged, 7, most: 2) is none
}

test "a range narrows the rows of exact values" {
  high = Condition {}.one_of("a", ranges: [Range(3, 1000)])
  expect sample().candidates_after(high, unchanged, 7, most: 7) == [2, 4, 5, 6]
}

// Each of this many teams has this many rows.
fn teams(count: Int, rows_each: Int) -> Index {
  Index(List.filled_by(count * rows_each, n => {
    members = List.filled_by(max_small_set + 1, member => "{n / rows_each}.{member}")
    Condition {}.one_of("user", members).pass()
  }))
}

test "large sets are indexed if there are many, and few rows have each" {
  user = Record.of([("user", "1.5")])
  (sets, rows) = (few_large_sets, max_sharing_rows)
  expect teams(sets + 1, 1).candidates(user, unchanged) == [1]
  expect teams(sets + 1, rows).candidates(user, unchanged) == List.filled_by(rows, n => rows + n)
  expect teams(sets, 1).candidates(user, unchanged).size == sets
  expect teams(sets + 1, rows + 1).candidates(user, unchanged).size == (sets + 1) * (rows + 1)
}

test "fields with few values narrow the rows together" {
  cells = Index(List.filled_by(1000, n => {
    Condition {}
      .one_of("a", ["{n / 100}"])
      .one_of("b", ["{n / 10 % 10}"])
      .one_of("c", ["{n % 10}", "any"])
      .pass()
  }))

  start = Record.of([("a", "1"), ("b", "2")])
  expect cells.candidates(start, Record.of([("c", "3")])) == [123]
  expect cells.candidates(start, Record.of([("c", "any")])) == List.filled_by(10, n => 120 + n)
  expect cells.candidates(start, unchanged).is_empty()
  expect cells.candidates_after(Condition {}.one_of("c", ["3", "4"]), start, 1000, most: 1000)
    == [123, 124]

  // With a field left open, the best of the others has to do.
  expect cells.candidates_after(Condition {}, start, 1000, most: 1000)?.size == 100
}

test "a row that's under several of a grid's keys doesn't make it give up on a whole table" {
  pairs = Condition {}.one_of("a", ["1", "2"]).one_of("b", ["1", "2"])
  repeated = Index(List.filled(100, pairs.pass()))
  expect repeated.candidates_after(pairs, unchanged, 100, most: 100)?.size == 100
}

test "a row with a range is in the outline for its fields, and in no group" {
  low = Condition {}.one_of("a", ranges: [Range(1, 5)])
  mixed = Index([
    low.pass(),
    low.none_of("b", ["1"]).pass(),
    Condition {}.one_of("a", ["1"]).pass(),
    low.drop(),
  ])
  expect mixed.outlines.size == 2
  expect mixed.candidates(Record.of([("a", "1")]), unchanged) == [2]
}
