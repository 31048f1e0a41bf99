import random
import ruletables { Flat, Record, anything, flatten, one_of, rule_table }
import ./checks { printed }
import ./model { roomy }

// Its two rows both lead to the second row of "logging", and the first does so twice.
fn sample() -> Flat {
  copying = rule_table("copying", [
    one_of("user", ["ann"]).fan_out([Record.of([("to", "a")]), Record.of([("to", "b")])]),
    one_of("user", ["bo"]).assign([("to", "a")]),
  ])

  logging = rule_table("logging", [one_of("to", ["c"]).drop(), one_of("to", ["a", "b"]).pass()])
  flatten(copying.then(logging).or_else(rule_table("empty", [])), roomy)
}

test "every source row gets a count, even one that's never hit" {
  totals = sample().source_hits([10, 3])
  expect totals.keys() == ["copying", "logging", "empty"]
  expect totals["copying"] == [10, 3] and totals["logging"] == [0, 23] and totals["empty"] == []
}

test "copies that are equal for only some inputs are one output there, and always two hits" {
  (a, b) = (Record.of([("q", "a")]), Record.of([("q", "b")]))
  split = rule_table("split", [one_of("q", ["a", "b"]).fan_out([Record.of([]), a])])
  flat = flatten(split.then(rule_table("log", [anything().pass()])), roomy)
  expect printed(flat) == [`q in [a, b] => {} + {q=a}`]
  expect flat.table.run(a) == Set.of([a]) and flat.table.run(b) == Set.of([a, b])

  totals = flat.source_hits([5])
  expect totals["split"] == [5] and totals["log"] == [10]
}

test "counts for some other table are refused" {
  open = flatten(rule_table("open", [anything().pass()]), roomy)
  expect open.source_hits([]) fails :wrong_length(1)
  expect open.source_hits([1, 2]) fails :wrong_length(1)
}

test "a total never wraps around" {
  half: u64 = 1 << 63
  expect sample().source_hits([half - 1, 1])["logging"][1] == u64.max_value()
  expect sample().source_hits([half - 1, 2]) fails :too_many_hits
  expect sample().source_hits([half, 0]) fails :too_many_hits
}

test "translated counts are the ones that the original tables keep" (seed: u32) {
  var rng = random.new(seed)
  original = model.drawn(edit rng, "t", 1 + rng.below(8))
  expect_same_counts(edit rng, original)
}

test "a table that feeds itself adds up the counts of both its uses" (seed: u32) {
  var rng = random.new(seed)
  once = model.drawn(edit rng, "t", 1 + rng.below(2))
  original = model.Model.pair(:then, once, :pair(:beside, model.drawn(edit rng, "u", 1), once))
  expect_same_counts(edit rng, original)
}

// Sends the same random traffic through the original tables and the flat one.
fn expect_same_counts(edit rng: random.Rng, original: model.Model) {
  flat = flatten(model.built(original), roomy)

  var flat_hits = List.filled(flat.table.rows.size, u64(0)), expected = List<(Text, Int)>()
  for input in model.all_inputs() {
    for _ in 0..rng.below(3) {
      if flat.table.first_match(model.record_of(input)) is some(at) { flat_hits[at] += 1 }
      expected.append(model.run(original, input).hits())
    }
  }

  var translated = List<(Text, Int)>()
  for name, totals in flat.source_hits(flat_hits) {
    for row, total in totals { translated.grow_by(Int(total), (name, row)) }
  }

  expect translated.sorted() == expected.sorted()
}
