// Compares tables of ranges and subnets with the same tables spelled out, a value at a time. They
// have more rows than the model draws, and one field may hold both numbers and addresses.

import random
import ruletables { Record, flatten }
import ./model { Check, Fields, Model, Op, Rule }

// There are this many numbers from 0, and this many addresses from 10.0.0.0.
const width = 32

fn drawn_value(edit rng: random.Rng) -> Text {
  ["{rng.below(width)}", "10.0.0.{rng.below(width)}", "eve"][rng.below(5) / 2]
}

fn drawn_fields(edit rng: random.Rng, percent: Int) -> Fields {
  List.filled_by(3, _ => if rng.below(100) < percent { some(drawn_value(edit rng)) } else { none })
}

// Returns a check that may have ranges and subnets, and one that lists all their values.
fn drawn_checks(edit rng: random.Rng, field: Size) -> (Check, Check) {
  values = List.filled_by(rng.below(3), _ => drawn_value(edit rng))
  var short = Check { field, values, is_negated: rng.below(8) == 0 }, long = copy short
  for _ in 0..rng.below(3) {
    (first, bits) = (rng.below(width), rng.below(1 + rng.below(6)))
    if rng.below(2) == 0 {
      last = min(first + rng.below(1 << bits), width - 1)
      short.ranges.push((u64(first), u64(last)))
      for number in first..=last { long.values.push("{number}") }
    } else {
      start = (first >> bits) << bits
      short.subnets.push("10.0.0.{start}/{32 - bits}")
      for offset in 0..1 << bits { long.values.push("10.0.0.{start + offset}") }
    }
  }

  (short, long)
}

fn drawn_twins(edit rng: random.Rng, name: Str, tables: Int) -> (Model, Model) {
  if tables > 1 {
    left = drawn_twins(edit rng, name, tables - 1)
    right = drawn_twins(edit rng, "{name}{tables}", 1)
    op = Op.all[rng.below(3)]
    return (:pair(op, left.0, right.0), :pair(op, left.1, right.1))
  }

  fields = 1 + rng.below(2)
  rules = List.filled_by(rng.below(10 << rng.below(4)), _ => {
    checks = List.filled_by(1 + rng.below(2), _ => drawn_checks(edit rng, rng.below(fields)))
    copies = List.filled_by([0, 1, 1, 1, 2][rng.below(5)], _ => drawn_fields(edit rng, 15))
    (
      Rule { checks: checks.map(pair => pair.0), copies },
      Rule { checks: checks.map(pair => pair.1), copies },
    )
  })

  (:rules(name, rules.map(pair => pair.0)), :rules(name, rules.map(pair => pair.1)))
}

test "a range or subnet behaves as the list of all its values would" (seed: u32) {
  var rng = random.new(seed)
  (short, long) = drawn_twins(edit rng, "t", 1 + rng.below(3))
  spelled = flatten(model.built(long), 1 << 20)
  flat = flatten(model.built(short), spelled.table.rows.size)

  expect flat.origins == spelled.origins
  for at, example in spelled.examples {
    expect flat.table.first_match(example) == at
      and spelled.table.first_match(flat.examples[at]) == at
  }

  for _ in 0..30 {
    input = drawn_fields(edit rng, 90)
    expected = model.run(short, input).outputs.map(model.record_of)
    expect flat.table.run(model.record_of(input)) == Set.of(expected)
  }
}
