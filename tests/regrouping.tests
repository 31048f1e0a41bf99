import random
import ruletables { Flat, Record, flatten }
import ./model { Model, Op, roomy }

// Joins the parts in their order, with brackets in random places.
fn grouped(edit rng: random.Rng, op: Op, parts: [Model]) -> Model {
  if parts is [only] { return only }
  cut = 1 + rng.below(parts.size - 1)
  :pair(op, grouped(edit rng, op, parts[..cut]), grouped(edit rng, op, parts[cut..]))
}

// The source rows' counts after one input, or none if no row matches it.
fn counts_after(flat: Flat, input: Record) -> Map<Text, List<u64>>? {
  var hits = List.filled(flat.table.rows.size, u64(0))
  hits[try flat.table.first_match(input)] = 1
  flat.source_hits(hits)
}

test "regrouping a chain changes no row, output or hit count" (seed: u32, op: Op) {
  var rng = random.new(seed)
  parts = List.filled_by(3 + rng.below(3), n => model.drawn(edit rng, "p{n}", 1 + rng.below(2)))
  one = flatten(model.built(grouped(edit rng, op, parts)), roomy)
  other = flatten(model.built(grouped(edit rng, op, parts)), one.table.rows.size)

  expect other.table.rows == one.table.rows and other.origins == one.origins
  for input in model.all_inputs().map(model.record_of) {
    expect other.table.run(input) == one.table.run(input)
    expect counts_after(other, input) == counts_after(one, input)
  }
}
