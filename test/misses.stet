// Checks that asking for misses takes about as long as translating hits does, even where each flat
// row has one or two origins and misses hundreds of tables, and that keeping them takes little
// room.

import random
import ruletables { Arrangement, anything, flatten, one_of, rule_table }
import tasks
import ./parts { all_joined, names, region }
import ./timing { WrongAnswer, examine, hits, measure, misses, usual_limits }

const tables = 1_000

// This leaves room for a busy machine. A count for each row and table would be far beyond it.
const max_ratio = 10

data TooSlow { shape: Text }

// A table that only matches when the field's value is its own number.
fn own(field: Str, n: Int) -> Arrangement {
  rule_table("{field} {n}", [one_of(field, ["{n}"]).pass()])
}

fn best_time<E>(ask: fn() -> Size fails E) -> Duration {
  var best = 1h
  for _ in 0..10 {
    start = Clock.monotonic()
    _ = ask()
    best = min(best, Clock.monotonic() - start)
  }

  best
}

// With one hit on each flat row, the table "a N" should have `expected[N]` misses.
fn compare(shape: Str, arrangement: Arrangement, expected: [Int]) {
  flat = flatten(arrangement, 1_000_000)
  ones = List.filled(flat.table.rows.size, u64(1))
  missed = flat.source_misses(ones, unmatched: 0)
  for n, count in expected {
    if missed["a {n}"] != count { fail WrongAnswer { shape } }
  }

  for_hits = best_time(() => flat.source_hits(ones).size)
  for_misses = best_time(() => flat.source_misses(ones, unmatched: 0).size)
  Console.print("{shape}: hits in {for_hits.micros()} us, misses in {for_misses.micros()} us")
  if for_misses > for_hits * max_ratio { fail TooSlow { shape } }
}

fn two_regions() {
  fallbacks = List.filled_by(3_000, n => rule_table("f{n}", [one_of("key", ["k{n}"]).pass()]))
  east = region("east").then(all_joined(:fallback, fallbacks))
  west = region("west").then(all_joined(:fallback, fallbacks.reversed()))

  limits = tasks.Limits { cpu: :total(60s), memory: 24 << 20 }
  examine("two regions", east.or_else(west), 6_002, limits: limits, is_right: flat => {
    (hit, missed) = (hits(flat), misses(flat))
    names("f", 3_000).all(name => hit[name] == [2] and missed[name] == 3_001)
      and missed["east"] == 3_001
      and missed["west"] == 0
  })
}

// Each of a few regions tries the same fallbacks in an order of its own. A count for each row and
// table would take 50 MB or more.
fn drawn_orders(edit rng: random.Rng) {
  var fallbacks = List.filled_by(tables, n => own("a", n))
  regions = names("region ", 4 + rng.below(2)).map(name => {
    match rng.below(3) {
      0 => fallbacks.reverse()
      1 => fallbacks = fallbacks.group_by(_ => rng.below(10)).values().flat_map(run => run)
      else => rng.shuffle(edit fallbacks)
    }

    region(name).then(all_joined(:fallback, fallbacks))
  })

  all = all_joined(if rng.below(2) == 0 { :fallback } else { :side_by_side }, regions)
  limits = tasks.Limits { ..usual_limits, memory: 16 << 20 }
  measure("own orders", all, regions.size * (tables + 1), limits)
  compare("own orders", all, [])
}

fn main() {
  two_regions()
  for seed in 0..3 {
    var rng = random.new(seed)
    drawn_orders(edit rng)
  }

  all_own = List.filled_by(tables, n => own("a", n))
  fallbacks = all_joined(:fallback, all_own)
  later_tables = List.filled_by(tables, n => tables - 1 - n)
  compare("fallbacks", fallbacks, later_tables)
  compare("side by side", all_joined(:side_by_side, all_own), List.filled(tables, tables - 1))

  all = rule_table("all", [anything().pass()])
  defaulted = all_joined(:sequence, all_own.map(first => first.or_else(all)))
  compare("one default", defaulted, List.filled(tables, tables))

  guarded = all_joined(:fallback, List.filled_by(tables, n => own("a", n).then(own("b", n))))
  compare("guarded fallbacks", guarded, later_tables.map(count => 2 * count))

  // Neighboring flat rows go to tenants that are far apart.
  users = List.filled_by(3 * tables, n => {
    one_of("user", ["{n}"]).assign([("a", "{n * 617 % tables}")])
  })

  compare(
    "tenants",
    rule_table("users", users).then(fallbacks),
    later_tables.map(count => 3 * count),
  )

  lost = List.filled_by(100_000, n => one_of("user", ["{n}"]).assign([("a", "none")]))
  compare("many rows", rule_table("users", lost).then(own("a", 0)), [lost.size])
}
