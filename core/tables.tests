import ./conditions { Condition }

fn to(place: Str) -> Record { Record.of([("to", place)]) }

fn routing() -> Table {
  Table([
    Condition {}.one_of("to", ["void"]).drop(),
    Condition {}.one_of("to", ["all", "void"]).fan_out([to("a"), to("b"), to("a")]),
    Condition {}.none_of("to", ["moon"]).pass(),
  ])
}

test "the first row that matches decides" {
  expect routing().first_match(to("void")) == 0 and routing().run(to("void")).is_empty()
  expect routing().first_match(to("c")) == 2 and routing().run(to("c")) == Set.of([to("c")])
}

test "equal copies are one output" {
  expect routing().run(to("all")) == Set.of([to("a"), to("b")])
}

test "an input that no row matches yields nothing" {
  expect routing().first_match(to("moon")) is none and routing().run(to("moon")).is_empty()
}

test "a row prints its condition and its copies" {
  expect routing().rows.map(row => "{row}") == [
    "to in [void] => drop",
    "to in [all, void] => \{to=a} + \{to=b} + \{to=a}",
    "to not in [moon] => \{}",
  ]
}
