// Draws compositions whose time should follow their flat rows, and not the product of their parts.

import random
import ruletables { Condition, Join, anything, rule_table }
import ./parts { all_joined, broadcast, each_subnet, each_value, filter, names }
import ./timing { measure }

// Conditions on one field that don't overlap. They list either exact values or subnets.
fn apart(edit rng: random.Rng, field: Str, count: Int) -> List<Condition> {
  if rng.below(2) == 0 { each_value(field, field, count) } else { each_subnet(field, count) }
}

// Each of many tenants has a table of any size, and one join holds them all.
fn tenants(edit rng: random.Rng, join: Join) {
  paths = apart(edit rng, "path", 2 + rng.below(60))
  tables = names("tenant ", (2_000_000 / paths.size).isqrt()).map(name => {
    rows = paths.map(path => path.one_of("tenant", [name]).pass())
    rule_table(name, if join == :sequence { rows + [anything().pass()] } else { rows })
  })

  ways = tables.size * paths.size + if join == :sequence { 1 } else { 0 }
  measure("tenants of {paths.size} rows, {join.name}", all_joined(join, tables), ways)
}

// Each subscriber to a broadcast mutes one of a few topics.
fn mutes(edit rng: random.Rng) {
  topics = apart(edit rng, "topic", 5 + rng.below(20))
  subscribers = names("s", 15_000 + rng.below(5_000))
  muted = subscribers.map(name => topics[rng.below(topics.size)].one_of("to", [name]))
  arrangement = broadcast(subscribers.size).then(filter("mutes", muted))
  measure("mutes of {topics.size} topics", arrangement, topics.size + 1)
}

fn main() {
  for seed in 0..4 {
    var rng = random.new(seed)
    tenants(edit rng, Join.all[seed % 3])
    mutes(edit rng)
  }
}
