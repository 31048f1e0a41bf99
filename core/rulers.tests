import ./ranges { Range, Subnet }

test "a span finds the rows that list one of its values" {
  ruler =
    Ruler(Map.of_pairs([("10", [0, 3]), ("9", [1]), ("09", [2]), ("0.0.0.9", [4]), ("11", [5])]))
  expect ruler.rows_in(Range(9, 10).span()) == [1, 0, 3]
  expect ruler.rows_in(Range(12, u64.max_value()).span()).is_empty()
  expect ruler.rows_in(Subnet("0.0.0.0/0").span()) == [4]
}
