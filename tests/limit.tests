import random
import ruletables { Arrangement, Record, anything, flatten, one_of, rule_table }
import ./checks { rows_needed }
import ./model { roomy }

// This many tables side by side, which each test a field of their own, and so need 2^count - 1
// rows.
fn independent(count: Int) -> Arrangement {
  var all = rule_table("empty", [])
  for n in 0..count {
    all = all.beside(rule_table("t{n}", [one_of("f{n}", ["1"]).pass()]))
  }

  all
}

test "a table may have exactly as many rows as the limit" {
  expect flatten(independent(3), 7).table.rows.size == 7
  expect flatten(independent(3), 6) fails :too_many_rows(6)
  expect flatten(independent(0), 0).table.rows.is_empty()
  expect flatten(rule_table("open", [anything().pass()]), 0) fails :too_many_rows(0)
}

test "a table that's far too large fails without being built" {
  expect flatten(independent(100), 50) fails :too_many_rows(50)

  // Here it's the copies that multiply the rows, as each leaves a different field to be tested.
  names = List.filled_by(40, n => "f{n}")
  copies = names.map(kept => {
    var changes = Record.of([])
    for name in names.filter(name => name != kept) { changes.assign(name, "0") }
    changes
  })

  copying = rule_table("copying", [anything().fan_out(copies)])
  testing = rule_table("testing", names.map(name => one_of(name, ["1"]).pass()))
  expect flatten(copying.then(testing), 50) fails :too_many_rows(50)
}

test "a part that would be too large alone doesn't count against the limit" {
  var changes = Record.of([])
  for n in 1..100 { changes.assign("f{n}", "0") }
  clearing = rule_table("clearing", [anything().fan_out([changes])])
  expect flatten(clearing.then(independent(100)), 2).table.rows.size == 2
}

test "two ways need two rows, even if they have the same origins and outputs" {
  copying =
    rule_table("copying", [anything().fan_out([Record.of([("a", "0")]), Record.of([("b", "0")])])])
  dropping = rule_table("dropping", [one_of("a", ["0"]).one_of("b", ["0"]).drop()])

  // Both copies are dropped, or just the first, or just the second, or neither.
  flat = flatten(copying.then(dropping), 4)
  expect flat.origins[1] == flat.origins[2]
    and flat.table.rows[1].copies == flat.table.rows[2].copies
  expect flatten(copying.then(dropping), 3) fails :too_many_rows(3)
}

test "the rows needed are the different ways that inputs go through the tables" (seed: u32) {
  var rng = random.new(seed)
  original = model.drawn(edit rng, "t", 1 + rng.below(8))
  needed = rows_needed(original)

  expect flatten(model.built(original), needed).table.rows.size == needed
  if needed > 0 {
    limit = needed - 1 - rng.below(2) * rng.below(needed)
    expect flatten(model.built(original), limit) fails :too_many_rows(limit)
  }
}
