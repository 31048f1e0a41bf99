fn sample() -> Index {
  many = List.filled_by(max_indexed_values + 1, n => "{n}")
  Index([
    Condition {}.one_of("a", ["1", "2"]).pass(),
    Condition {}.one_of("a", ["2"]).one_of("b", ["1"]).pass(),
    Condition {}.none_of("a", ["1"]).pass(),
    Condition {}.one_of("b", ["2"]).one_of("a", ["2"]).pass(),
    Condition {}.one_of("a", ["3"]).pass(),
    Condition {}.one_of("a", many).pass(),
    Condition {}.one_of("a", ["4"]).pass(),
  ])
}

test "a record's values narrow the rows, apart from those that aren't indexed" {
  expect sample().candidates(Record.of([("a", "2"), ("b", "2")])) == [0, 2, 3, 5]
  expect sample().candidates(Record.of([("a", "3")])) == [2, 4, 5]
  expect sample().candidates(Record.of([])) == [2, 5]
}

test "a condition narrows the rows, unless its field has since been assigned" {
  low = Condition {}.one_of("a", ["1", "2"])
  expect sample().candidates_after(low, Record.of([])) == [0, 1, 2, 3, 5]
  expect sample().candidates_after(low, Record.of([("a", "3")])) == [2, 4, 5]
  expect sample().candidates_after(Condition {}, Record.of([("b", "2")])) == [0, 2, 3, 4, 5, 6]
}
