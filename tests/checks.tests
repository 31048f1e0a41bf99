// What several files of tests ask of a flat table.

import ruletables { Flat }
import ./model { Model }

pub fn printed(flat: Flat) -> List<Text> { flat.table.rows.map(row => "{row}") }

// Every kind of input gets the model's outputs, and has a row just if the model matches it.
pub fn expect_same_outputs(flat: Flat, original: Model) {
  for input in model.all_inputs() {
    (record, expected) = (model.record_of(input), model.run(original, input))
    expect flat.table.run(record) == Set.of(expected.outputs.map(model.record_of))
    expect (flat.table.first_match(record) is not none) == expected.matched
  }
}

// The row of every kind of input names the source rows that it hits in the model, just as often.
pub fn expect_same_origins(flat: Flat, original: Model) {
  for input in model.all_inputs() {
    var named = List<(Text, Int)>()
    if flat.table.first_match(model.record_of(input)) is some(at) {
      for origin in flat.origins[at] {
        named.grow_by(Int(origin.times), (origin.table, origin.row))
      }
    }

    expect named.sorted() == model.run(original, input).hits().sorted()
  }
}

// How many different ways the inputs that the model matches go through it.
pub fn rows_needed(original: Model) -> Size {
  runs = model.all_inputs().map(input => model.run(original, input))
  Set.of(runs.filter(run => run.matched).map(run => run.path)).size
}
