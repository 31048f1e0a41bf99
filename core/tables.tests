import ./conditions { Condition }

fn to(place: Str) -> Record { Record.of([("to", place)]) }

fn routing() -> Table {
  Table([
    Condition {}.one_of("to", ["void"]).drop(),
    Condition {}.one_of("to", ["all", "void"]).fan_out([to("a"), to("b"), to("a")]),
    Condition {}.none_of("to", ["moon"]).pass(),
  ])
}

test "the first row that matches decides" {
  expect routing().first_match(to("void")) == 0 and routing().run(to("void")).is_empty()
  expect routing().first_match(to("c")) == 2 and routing().run(to("c")) == Set.of([to("c")])
}

test "equal copies are one output" {
  expect routing().run(to("all")) == Set.of([to("a"), to("b")])
}

test "an input that no row matches yields nothing" {
  expect routing().first_match(to("moon")) is none and routing().run(to("moon")).is_empty()
}

test "two reaches share the rows, and the miss, that both have" {
  (a, b) =
    (Reach { rows: [0, 2, 5, 9], may_miss: true }, Reach { rows: [2, 3, 5], may_miss: false })
  expect a.shared_with(b) == Reach { rows: [2, 5], may_miss: false }
  expect b.shared_with(a) == a.shared_with(b) and a.shared_with(a) == a
}

test "the whole reach has every row, and the miss" {
  expect routing().whole_reach() == Reach { rows: [0, 1, 2], may_miss: true }
}

test "a row prints its condition and its copies" {
  expect routing().rows.map(row => "{row}") == [
    "to in [void] => drop",
    "to in [all, void] => \{to=a} + \{to=b} + \{to=a}",
    "to not in [moon] => \{}",
  ]
}
