test "a failure says what to change" {
  expect "{FlattenError.too_many_rows(5)}".ends_with("more rows than max_rows, which is 5")
  expect "{FlattenError.name_reused("acl")}" == "two different tables are named \"acl\""
  expect "{HitsError.wrong_length(2)}" == "expected 2 hit counts, one for each flat row"
}
