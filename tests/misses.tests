import random
import ruletables {
  Arrangement, Flat, Range, Record, Subnet, anything, flatten, one_of, rule_table,
}
import ./model { roomy }

fn all() -> Arrangement { rule_table("all", [anything().pass()]) }

fn empty() -> Arrangement { rule_table("empty", []) }

fn tagging() -> Arrangement {
  rule_table("tagging", [
    one_of("user", ["eve"]).drop(),
    one_of("user", ["ann", "bo"]).assign([("tier", "gold")]),
    anything().assign([("tier", "free")]),
  ])
}

fn routing() -> Arrangement {
  rule_table("routing", [one_of("tier", ["gold"]).assign([("queue", "fast")])])
}

// Makes three copies, two of which miss "lanes".
fn split_into_lanes() -> Flat {
  copies = ["a", "b", "c"].map(lane => Record.of([("lane", lane)]))
  split = rule_table("split", [anything().fan_out(copies)])
  flatten(split.then(rule_table("lanes", [one_of("lane", ["a"]).pass()])), roomy)
}

// The answer as text, which also shows the order of its tables.
fn misses(flat: Flat, hits: [u64], unmatched: u64 = 0) -> Text {
  flat.source_misses(hits, unmatched).map((name, count) => "{name} {count}").join(", ")
}

test "an input that a sequence loses misses the table that lost it" {
  flat = flatten(tagging().then(routing()), roomy)
  expect misses(flat, [1, 20, 300]) == "tagging 0, routing 300"

  hits = flat.source_hits([1, 20, 300])
  expect hits["tagging"] == [1, 20, 300] and hits["routing"] == [20]
}

test "it's still a miss if a fallback takes the input" {
  slow = rule_table("slow", [anything().assign([("queue", "slow")])])
  flat = flatten(tagging().then(routing().or_else(slow)), roomy)
  expect misses(flat, [1, 20, 300]) == "tagging 0, routing 300, slow 0"
}

test "it's still a miss if a table beside it matches" {
  tapped = one_of("port", ranges: [Range(1, 1023)]).one_of("src", subnets: [Subnet("10.0.0.0/8")])
  flat = flatten(all().beside(rule_table("mirror", [tapped.assign([("out", "tap")])])), roomy)
  expect misses(flat, [5, 70]) == "all 0, mirror 70"
}

test "each copy counts, even if two are equal" {
  expect misses(split_into_lanes(), [10]) == "split 0, lanes 20"
  expect misses(flatten(all().beside(all()).then(empty()), roomy), [10]) == "all 0, empty 20"
}

test "a table that's used twice has one number" {
  bump = rule_table("bump", [one_of("x", ["1"]).assign([("x", "2")])])
  expect misses(flatten(bump.or_else(all()).then(bump), roomy), [1, 10]) == "bump 21, all 0"
}

test "a drop isn't a miss, and a table that nothing reached has none" {
  deny = rule_table("deny", [anything().drop()])
  expect misses(flatten(deny.then(routing()), roomy), [9]) == "deny 0, routing 0"
}

test "an input with no flat row misses just the tables that it reaches" {
  flat = flatten(routing().then(all()).or_else(empty().beside(routing())), roomy)
  expect misses(flat, [5], unmatched: 70) == "routing 140, all 0, empty 70"
  expect misses(flatten(empty(), 0), [], unmatched: 3) == "empty 3"
}

test "a last fallback gives the unmatched inputs a row to be counted by" {
  flat = flatten(routing().or_else(rule_table("lost", [anything().drop()])), roomy)
  expect misses(flat, [5, 70]) == "routing 70, lost 0"
}

test "counts for some other table are refused" {
  flat = flatten(tagging().then(routing()), roomy)
  expect flat.source_misses([1, 20], unmatched: 0) fails :wrong_length(3)
  expect flat.source_misses([1, 20, 300, 4], unmatched: 0) fails :wrong_length(3)
  expect flat.source_misses([1, 20, 300], unmatched: 4) fails :none_can_be_unmatched
}

test "a wrong length is reported ahead of inputs that can't be unmatched" {
  expect flatten(all(), roomy).source_misses([1, 2], unmatched: 4) fails :wrong_length(1)
}

test "a total never wraps around" {
  (flat, half) = (split_into_lanes(), u64(1) << 63)
  expect misses(flat, [half - 1]) == "split 0, lanes 18446744073709551614"
  expect flat.source_misses([half], unmatched: 0) fails :too_many_misses
  expect flat.source_hits([half]).values() == [[half], [half]]

  both = flatten(routing().beside(empty()), roomy)
  expect both.source_misses([half], unmatched: half - 1)["empty"] == u64.max_value()
  expect both.source_misses([half], unmatched: half) fails :too_many_misses
}

test "misses can be counted when hits don't fit" {
  flat = flatten(all().beside(all()).beside(empty()), roomy)
  expect flat.source_hits([u64.max_value()]) fails :too_many_hits
  expect misses(flat, [u64.max_value()]) == "all 0, empty 18446744073709551615"
}

test "a row whose misses don't fit is flattened, and only fails once it's been hit" {
  twice = rule_table("twice", [anything().fan_out([Record.of([]), Record.of([])])])
  var chain = routing()
  for _ in 0..63 { chain = chain.then(twice) }
  flat = flatten(chain.then(empty().beside(empty())).or_else(all()), roomy)

  expect flat.source_hits([1, 7])["twice"] == [(1 << 63) - 1]
  expect misses(flat, [0, 7]) == "routing 7, twice 0, empty 0, all 0"
  expect flat.source_misses([1, 7], unmatched: 0) fails :too_many_misses
}

test "the misses are the ones that the original tables count" (seed: u32) {
  var rng = random.new(seed)
  original = model.drawn(edit rng, "t", 1 + rng.below(8))
  flat = flatten(model.built(original), roomy)

  // Heavy traffic still fits the flat rows' counts, but may not fit a table's misses.
  most = if rng.below(2) == 0 { 3 } else { 1 << 56 }
  var hits = List.filled(flat.table.rows.size, u64(0)), unmatched: u64 = 0
  var expected = Map.of(model.names_in(original), name => (name, i128(0)))
  for input in model.all_inputs() {
    count = u64(most - rng.below(4))
    if flat.table.first_match(model.record_of(input)) is some(at) {
      hits[at] += count
    } else {
      unmatched += count
    }

    for name in model.run(original, input).misses() { expected[name] += count }
  }

  if expected.any((_, total) => total > u64.max_value()) {
    expect flat.source_misses(hits, unmatched) fails :too_many_misses
  } else {
    expect misses(flat, hits, unmatched)
      == expected.map((name, total) => "{name} {total}").join(", ")
  }
}
