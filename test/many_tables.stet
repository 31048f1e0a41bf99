// Arrangements of hundreds or thousands of tables. Time should grow no faster than flat rows times
// tables.

import random
import ruletables { Join, anything, none_of, one_of, rule_table }
import tasks
import ./parts { all_joined, apart, each_value, filter, names, range, routes }
import ./timing { examine, hits, measure, misses, usual_limits }

fn fallbacks() {
  var chain = rule_table("empty", [])
  for n in 0..3_000 {
    chain = chain.or_else(rule_table("t{n}", [one_of("a", ["{n}"]).pass()]))
  }

  measure("many fallbacks", chain, 3_000)
}

// The first table drops everything, so this only tries the length of the chain.
fn long_chain() {
  var long = rule_table("closed", [anything().drop()])
  for n in 0..100_000 { long = long.then(rule_table("t{n}", [anything().pass()])) }
  measure("long chain", long, 1)
}

// Each of many tenants has a small table, and one join holds them all, in runs of any length.
fn drawn_small_tables(seed: Int, join: Join) {
  var rng = random.new(seed)
  tenants = names("tenant ", 1_500 + rng.below(200))
  tables = tenants.map(tenant => {
    own = one_of("tenant", [tenant])
    row = if rng.below(2) == 0 { own.drop() } else { own.assign([("seen", "yes")]) }
    rule_table(tenant, if join == :sequence { [row, anything().pass()] } else { [row] })
  })

  runs = tables.chunks(1 + rng.below(100)).map(run => all_joined(join, run))
  ways = tenants.size + if join == :sequence { 1 } else { 0 }
  measure("many tables, {join.name}", all_joined(join, runs), ways)
}

fn tenants() {
  tables = names("t", 500).map(name => {
    rule_table(name, each_value("path", "p", 33).map(path => path.one_of("tenant", [name]).pass()))
  })

  // Under limits, this takes over ten seconds, just as it does with 32 rows each.
  limits = tasks.Limits { ..usual_limits, cpu: :total(60s) }
  examine("tenants", all_joined(:side_by_side, tables), 16_500, limits: limits, is_right: flat => {
    hits(flat).values() == List.filled(500, List.filled(33, u64(1)))
      and misses(flat).values() == List.filled(500, u64(16_467))
  })
}

// Each of many tenants has a table of any size, and one join holds them all.
fn drawn_tenants(seed: Int, join: Join) {
  var rng = random.new(seed)
  paths = apart(edit rng, "path", 2 + rng.below(60))
  tables = names("tenant ", (2_000_000 / paths.size).isqrt()).map(name => {
    rows = paths.map(path => path.one_of("tenant", [name]).pass())
    rule_table(name, if join == :sequence { rows + [anything().pass()] } else { rows })
  })

  ways = tables.size * paths.size + if join == :sequence { 1 } else { 0 }
  measure("tenants of {paths.size} rows, {join.name}", all_joined(join, tables), ways)
}

fn checks() {
  count = 316
  var all = rule_table("open", [anything().pass()])
  for n in 0..count {
    rows = [none_of("f{n}", ["1"]).drop(), anything().assign([("checked {n}", "yes")])]
    all = all.then(rule_table("t{n}", rows))
  }

  measure("many checks", all, count + 1)
}

// Many checks that each need one of their own fields to be right, for one of a few kinds of input.
// They're in tables of any size, which may mark what they let through.
fn drawn_checks(seed: Int) {
  var rng = random.new(seed)
  kinds = names("kind ", rng.below(3))
  most_fields = 1 + rng.below(2)
  drops = names("check ", 800 + rng.below(100)).map(check => {
    var condition = if rng.choice(kinds) is some(kind) {
      one_of("kind", [kind])
    } else {
      anything()
    }

    for field in names("{check}.", 1 + rng.below(most_fields)) {
      condition = condition.none_of(field, ["ok"])
    }

    condition.drop()
  })

  marks = names("mark ", rng.below(2))
  tables = drops.chunks(1 << rng.below(11)).map(rows => {
    name = "{rows[0]}"
    rule_table(name, rows + [anything().assign(marks.map(mark => ("{mark} {name}", "yes")))])
  })

  measure("many checks, in {tables.size} tables", all_joined(:sequence, tables), drops.size + 1)
}

// Each table bans a range on a field of its own, for TCP alone. Every route then has bounds on all
// of those fields, as README.md says under Cost.
fn bans_for_tcp() {
  bans = List.filled_by(300, n => {
    filter("b{n}", [one_of("f{n}", ranges: [range(1, 5)]).one_of("proto", ["tcp"])])
  })

  paths = each_value("path", "p", 10_000)
  routing = rule_table("routes", routes(paths.map(path => path.one_of("proto", ["tcp"]))))
  known = rule_table("paths", paths.map(path => path.pass()))

  limits = tasks.Limits { ..usual_limits, memory: 400 << 20 }
  measure("bans for TCP", all_joined(:sequence, bans + [routing, known]), 10_301, limits)
}

fn main() {
  fallbacks()
  long_chain()
  tenants()
  checks()
  bans_for_tcp()

  for seed in 0..4 { drawn_small_tables(seed, Join.all[seed % 3]) }
  for seed in 0..4 { drawn_tenants(seed, Join.all[seed % 3]) }
  for seed in 31..35 { drawn_checks(seed) }
}
