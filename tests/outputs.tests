import random
import ruletables { Record, anything, flatten, none_of, one_of, rule_table }
import ./checks { expect_same_outputs, printed }
import ./model { roomy }

test "an assignment decides a later table's test" {
  tagging = rule_table("tagging", [one_of("user", ["ann"]).assign([("tier", "gold")])])
  routing = rule_table("routing", [
    one_of("tier", ["free"]).assign([("to", "slow")]),
    one_of("tier", ["gold"]).assign([("to", "fast")]),
  ])

  expect printed(flatten(tagging.then(routing), roomy))
    == ["user in [ann] => \{tier=gold, to=fast}"]
}

test "each copy finds its own row in the next table" {
  copying = rule_table("copying", [anything().fan_out([Record.of([("to", "log")]), Record.of([])])])
  marking = rule_table("marking", [
    one_of("to", ["log"]).assign([("keep", "long")]),
    anything().assign([("keep", "short")]),
  ])

  expect flatten(copying.then(marking), roomy).table.run(Record.of([("to", "web")])) == Set.of([
    Record.of([("to", "log"), ("keep", "long")]),
    Record.of([("to", "web"), ("keep", "short")]),
  ])
}

test "tables side by side don't see each other's assignments" {
  left = rule_table("left", [anything().assign([("to", "a")])])
  right = rule_table("right", [none_of("to", ["a"]).assign([("seen", "yes")])])
  expect flatten(left.beside(right), roomy).table.run(Record.of([]))
    == Set.of([Record.of([("to", "a")]), Record.of([("seen", "yes")])])
}

test "a fallback doesn't revive what a row dropped" {
  blocking = rule_table("blocking", [one_of("user", ["eve"]).drop()])
  flat = flatten(blocking.or_else(rule_table("open", [anything().pass()])), roomy)
  expect printed(flat) == ["user in [eve] => drop", "anything => \{}"]
}

test "a sequence that has matched doesn't fall back" {
  staff = rule_table("staff", [one_of("user", ["ann"]).pass()])
  open = rule_table("open", [anything().pass()])
  flat = flatten(staff.then(rule_table("empty", [])).or_else(open), roomy)
  expect printed(flat) == ["user in [ann] => drop", "anything => \{}"]
}

test "an empty field isn't an absent one, in a large table either" {
  values: List<Text> = ["", "1", "2", "3", "4", "5", "6", "7", "8", "9"]
  cells = List.filled_by(1_000, n => {
    one_of("a", [values[n / 100]]).one_of("b", [values[n / 10 % 10]]).one_of("c", [values[n % 10]])
  })

  table = flatten(rule_table("cells", cells.map(cell => cell.pass())), 1_000_000).table
  expect table.rows.size == 1_000
  expect table.first_match(Record.of([("a", ""), ("b", "2"), ("c", "3")])) == 23
  expect table.first_match(Record.of([("b", "2"), ("c", "3")])) is none
}

test "the flat table yields what the original tables do" (seed: u32) {
  var rng = random.new(seed)
  original = model.drawn(edit rng, "t", 1 + rng.below(8))
  expect_same_outputs(flatten(model.built(original), roomy), original)
}

test "a flat table can stand in for its tables in a larger arrangement" (seed: u32, op: model.Op) {
  var rng = random.new(seed)
  (part, other) = (model.drawn(edit rng, "p", 3), model.drawn(edit rng, "o", 2))
  again = rule_table("flat", flatten(model.built(part), roomy).table.rows)
  flat = flatten(
    match op {
      :then => again.then(model.built(other))
      :beside => again.beside(model.built(other))
      :or_else => again.or_else(model.built(other))
    },
    roomy,
  )

  expect_same_outputs(flat, :pair(op, part, other))
}
