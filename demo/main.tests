import system { FakeLog, FakeStdout }

test "the demo prints five rows, and counts for every source row" {
  var stdout = FakeStdout.new()
  code = with Console = edit stdout, Log = FakeLog.new() { main() }
  expect code == 0
  printed = stdout.out.utf8_lossy()
  expect printed.count("=>") == 5
  expect printed.starts_with("user in [eve] => drop\n    from tagging 0\n")
  expect printed.lines().last_items(4) == [
    "tagging was hit [1, 2, 1]",
    "routing was hit [2, 0]",
    "slow was hit [1]",
    "audit was hit [1]",
  ]
}
