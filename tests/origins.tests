import random
import ruletables { Arrangement, Origin, Record, anything, flatten, one_of, rule_table }
import ./checks { expect_same_origins }
import ./model { roomy }

// A chain of tables that each yield their input twice.
fn doubling(length: Int) -> Arrangement {
  twice = rule_table("twice", [anything().fan_out([Record.of([]), Record.of([])])])
  var chain = twice
  for _ in 1..length { chain = chain.then(twice) }
  chain
}

test "a row names its source rows in order, even if a later table loses the input" {
  tagging = rule_table("tagging", [one_of("user", ["ann"]).assign([("tier", "gold")])])
  routing = rule_table("routing", [one_of("tier", ["free"]).drop(), one_of("to", ["a"]).pass()])
  tagged = Origin { table: "tagging", row: 0, times: 1 }
  expect flatten(tagging.then(routing), roomy).origins
    == [[tagged, Origin { table: "routing", row: 1, times: 1 }], [tagged]]
}

test "equal copies are one output, but each of them counts" {
  flat = flatten(doubling(3), roomy)
  expect flat.table.rows[0] == anything().pass()
  expect flat.origins[0] == [Origin { table: "twice", row: 0, times: 1 + 2 + 4 }]
}

test "a count of copies never wraps around" {
  last = rule_table("last", [anything().pass()])
  expect flatten(doubling(63).then(last), roomy).origins[0][1].times == 1 << 63
  expect flatten(doubling(64), roomy) fails :too_many_copies
  expect flatten(doubling(63).then(last).then(last), roomy) fails :too_many_copies
}

test "copies that only overflow when two sides meet are refused too" {
  wide = doubling(63)
  other = rule_table("other", [anything().pass()])
  expect flatten(wide.beside(other), roomy).origins[0][0].times == (1 << 63) - 1
  expect flatten(wide.beside(wide), roomy) fails :too_many_copies
}

test "copies that a table can't tell apart only have to fit together if they hit a row" {
  to = ["a", "b"].map(place => Record.of([("to", place)]))
  wide = doubling(63).then(rule_table("split", [anything().fan_out(to)]))
  expect flatten(wide.then(rule_table("empty", [])), roomy).origins[0][1].times == 1 << 63
  expect flatten(wide.then(rule_table("closed", [anything().drop()])), roomy) fails :too_many_copies
}

test "copies that no input makes can't overflow" {
  closed = rule_table("closed", [anything().drop()])
  expect flatten(closed.then(doubling(100)), 1) succeeds
  expect flatten(closed.or_else(doubling(100)), 1) succeeds
}

test "a table that's written twice is one table, whatever the order of its tests and values" {
  first = rule_table("acl", [one_of("a", ["1", "2"]).one_of("b", ["1"]).pass()])
  second = rule_table("acl", [one_of("b", ["1"]).one_of("a", ["2", "1"]).pass()])
  expect flatten(first.beside(second), roomy).origins
    == [[Origin { table: "acl", row: 0, times: 2 }]]
}

test "different tables can't share a name" {
  open = rule_table("acl", [anything().pass()])
  expect flatten(open.then(open), roomy) succeeds
  expect flatten(open.or_else(rule_table("acl", [anything().drop()])), roomy) fails :name_reused(
    "acl"
  )
}

test "names clash even where no input gets to either table" {
  closed = rule_table("closed", [anything().drop()])
  (open, shut) = (rule_table("x", [anything().pass()]), rule_table("x", [anything().drop()]))
  expect flatten(closed.then(open).then(shut), roomy) fails :name_reused("x")
}

test "a row's origins are the rows that the original tables use" (seed: u32) {
  var rng = random.new(seed)
  original = model.drawn(edit rng, "t", 1 + rng.below(8))
  expect_same_origins(flatten(model.built(original), roomy), original)
}

test "copies reach a table in the order that earlier tables yield them" {
  to = ["a", "b"].map(place => Record.of([("to", place)]))
  copying = rule_table("copying", [anything().fan_out(to)])
  main = rule_table("main", [one_of("to", ["b"]).pass()])
  backup = rule_table("backup", [anything().pass()])
  last = rule_table("last", [one_of("to", ["a"]).pass(), one_of("to", ["b"]).pass()])

  // The copy for "a" is made first, but it has to wait for the fallback.
  flat = flatten(copying.then(main.or_else(backup)).then(last), roomy)
  expect flat.origins[0].map(origin => "{origin.table} {origin.row}")
    == ["copying 0", "main 0", "backup 0", "last 1", "last 0"]
}

test "a row's origins name each source row once, in the order that it's first hit" (seed: u32) {
  expect_first_hit_order(seed)
}

test "origins are in order when a fallback takes only some of the copies" {
  expect_first_hit_order(2615241368)
}

fn expect_first_hit_order(seed: u32) {
  var rng = random.new(seed)
  original = model.drawn(edit rng, "t", 1 + rng.below(8))
  flat = flatten(model.built(original), roomy)
  for input in model.all_inputs() {
    at = flat.table.first_match(model.record_of(input)) else continue
    expect flat.origins[at].map(origin => (origin.table, Int(origin.row)))
      == Set.of(model.run_in_turn(original, [input]).hits).keys()
  }
}
