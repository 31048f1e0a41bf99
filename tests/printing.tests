import ruletables { Record, one_of }

test "odd text can't be mistaken for the punctuation around it" {
  expect "{one_of("user", [""]).drop()}" == `user in [""] => drop`
  expect "{one_of("city", ["Paris, TX"]).drop()}" == `city in ["Paris, TX"] => drop`
  expect "{one_of("user not", ["eve"]).drop()}" == `"user not" in [eve] => drop`
  expect "{Record.of([("a", "1, b=2")])}" == `{a="1, b=2"}`
  expect "{one_of("user", ["x] => drop\nanything"])}" == `user in ["x] => drop\nanything"]`
}

test "ordinary text is printed as it is" {
  expect "{one_of("from", ["ann@example.com", "10.0.0.0/8", "Zoë"])}"
    == "from in [10.0.0.0/8, Zoë, ann@example.com]"
}
