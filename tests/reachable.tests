import random
import ruletables { Arrangement, Condition, Row, anything, flatten, none_of, one_of, rule_table }
import ./model { roomy }

// The positions of the source rows that survive in a table's flat form.
fn survivors(rows: [Row]) -> List<Int> {
  flatten(rule_table("only", rows), roomy).origins.map(origins => Int(origins[0].row))
}

test "a row that contradicts itself is left out" {
  expect survivors([one_of("a", []).pass(), one_of("a", ["1"]).none_of("a", ["1"]).pass()]) == []
}

test "a row that an earlier one covers is left out" {
  expect survivors([one_of("a", ["1", "2"]).drop(), one_of("a", ["2"]).pass(), anything().pass()])
    == [0, 2]
}

test "a row that only several earlier ones cover is left out" {
  expect survivors([
    one_of("a", ["1"]).one_of("b", ["1"]).drop(),
    none_of("a", ["1"]).drop(),
    none_of("b", ["1"]).drop(),
    anything().pass(),
  ]) == [0, 1, 2]
}

test "tables that test the same field don't multiply" {
  var all = rule_table("empty", [])
  for n in 0..30 {
    rows = [one_of("port", ["{n}"]).assign([("tap", "{n}")]), anything().pass()]
    all = all.beside(rule_table("tap {n}", rows))
  }

  expect flatten(all, roomy).table.rows.size == 31
}

test "rows that have nothing to do with a covered one don't slow its search" {
  var rows = List.filled_by(60, n => none_of("a{n}", ["1"]).none_of("b{n}", ["1"]).drop())
  rows.extend([none_of("z", ["1"]).drop(), none_of("z", ["1", "2"]).pass()])
  expect survivors(rows) == List.filled_by(61, n => n)
}

test "nor do they if it takes a choice to see that it's covered" {
  var rows = List.filled_by(30, n => none_of("a{n}", ["1"]).none_of("b{n}", ["1"]).drop())
  for y in [none_of("y", ["1"]), one_of("y", ["1"])] {
    rows.extend([y.none_of("z", ["1"]).pass(), y.one_of("z", ["1"]).drop()])
  }

  expect survivors(rows + [anything().pass()]) == List.filled_by(34, n => n)
}

// Conditions that each input within `whole` matches just one of.
fn cases(edit rng: random.Rng, whole: Condition, depth: Int) -> List<Condition> {
  if depth == 0 { return [whole] }
  field = "case {depth}.{rng.below(2)}"
  [whole.one_of(field, ["1"]), whole.none_of(field, ["1"])].flat_map(half => {
    cases(edit rng, half, depth - 1)
  })
}

test "unrelated rows never multiply the work, whatever covers the last row" (seed: u32) {
  var rng = random.new(seed)
  kind = if rng.below(2) == 0 { anything() } else { none_of("kind", ["exempt"]) }
  var rows = List.filled_by(30, n => {
    var condition = kind
    for m in 0..2 + rng.below(2) { condition = condition.none_of("check {n}.{m}", ["ok"]) }
    condition.drop()
  })

  var covering = cases(edit rng, anything(), 2 + rng.below(3)).map(case => case.pass())
  rng.shuffle(edit covering)
  rows.extend(covering[1..])
  if rng.below(2) == 0 { rng.shuffle(edit rows) }
  rows.push(covering[0])

  var all = rule_table("empty", [])
  for part in rows.chunks(1 + rng.below(60)) { all = all.or_else(rule_table("{part[0]}", part)) }

  default = rule_table("default", [anything().pass()])
  expect flatten(all.or_else(default), roomy).table.rows.size == rows.size
}

test "every row is hit by its example" (seed: u32) {
  var rng = random.new(seed)
  flat = flatten(model.built(model.drawn(edit rng, "t", 1 + rng.below(8))), roomy)
  expect flat.examples.size == flat.table.rows.size
  for at, example in flat.examples { expect flat.table.first_match(example) == at }
}
