// A table is only remembered if it's costly, which the model's small tables seldom are.

import random
import ruletables { flatten }
import ./model { Model, roomy }

// Repeats each table's rows, so that most of them have to be ruled out.
fn padded(original: Model) -> Model {
  match original {
    :rules(name, rules) => :rules(name, rules.flat_map(rule => List.filled(12, rule)))
    :pair(op, left, right) => :pair(op, padded(left), padded(right))
  }
}

test "tables with many useless rows give the same ways, outputs and hits as the model" (seed: u32) {
  var rng = random.new(seed)
  original = padded(model.drawn(edit rng, "t", 2 + rng.below(6)))
  flat = flatten(model.built(original), roomy)

  var ways = Set<List<(Text, Int?)>>()
  for input in model.all_inputs() {
    (record, run) = (model.record_of(input), model.run(original, input))
    expect flat.table.run(record) == Set.of(run.outputs.map(model.record_of))
    at = flat.table.first_match(record) else continue
    hits = flat.origins[at].flat_map(origin => {
      List.filled(Int(origin.times), (origin.table, Int(origin.row)))
    })

    expect hits.sorted() == run.hits().sorted()
    ways.add(run.path)
  }

  expect flat.table.rows.size == ways.size
}
