// A table is only remembered if it's costly, which the model's small tables seldom are.

import random
import ruletables { flatten }
import ./checks { expect_same_origins, expect_same_outputs, rows_needed }
import ./model { Model, roomy }

// Repeats each table's rows, so that most of them have to be ruled out.
fn padded(original: Model) -> Model {
  match original {
    :rules(name, rules) => :rules(name, rules.flat_map(rule => List.filled(12, rule)))
    :pair(op, left, right) => :pair(op, padded(left), padded(right))
  }
}

test "tables with many useless rows give the same ways, outputs and hits as the model" (seed: u32) {
  var rng = random.new(seed)
  original = padded(model.drawn(edit rng, "t", 2 + rng.below(6)))
  flat = flatten(model.built(original), roomy)
  expect_same_outputs(flat, original)
  expect_same_origins(flat, original)
  expect flat.table.rows.size == rows_needed(original)
}
