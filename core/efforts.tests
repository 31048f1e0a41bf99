const unchanged = Record.of([])

fn users(count: Int) -> List<Text> { List.filled_by(count, n => "{n}") }

test "an effort pays for whole jobs only, and a debt for none" {
  expect (row_effort * 2.5).pays_for(row_effort) == 2
  expect (piece_effort - row_effort).pays_for(piece_effort) == 0
}

test "only a large set takes effort" {
  expect effort_to_read(Listing(users(max_small_listing), [], [])) == no_effort
  expect effort_to_read(Listing(users(100), [], [])) == piece_effort.times(100)
}

test "to pick a user from a long list is easy, but to leave one out copies the list" {
  (staff, one) = (Condition {}.one_of("user", users(100)), Condition {}.one_of("user", ["7"]))
  expect effort_to_pass(staff, unchanged, one) == no_effort
  expect effort_to_escape(staff, unchanged, one) == piece_effort.times(100)
  expect effort_to_escape(staff, Record.of([("user", "7")]), one) == no_effort
}
