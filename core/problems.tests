test "a failure says what to change" {
  expect "{FlattenError.too_many_rows(5)}".ends_with("more rows than max_rows, which is 5")
  expect "{FlattenError.name_reused("acl")}" == "two different tables are named \"acl\""
  expect "{HitsError.wrong_length(2)}" == "expected 2 hit counts, one for each flat row"
  expect "{MissesError.wrong_length(1)}" == "expected 1 hit count, one for each flat row"
  expect "{MissesError.none_can_be_unmatched}".starts_with("unmatched has to be 0")
  expect "{MissesError.too_many_misses}".contains("missed more often than 64 bits")
  expect "{ListError.backward_range(9, 8)}" == "the range 9-8 starts above its end"
  expect "{ListError.malformed_subnet("::/0")}".starts_with("\"::/0\" isn't an IPv4 subnet")
  expect "{ListError.bits_beyond_length("10.0.0.1/8")}".contains("10.0.0.1/8")
}
