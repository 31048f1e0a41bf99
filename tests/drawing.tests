// The other tests are only as good as the arrangements that are drawn for them.

import random
import ruletables { Listing, flatten }
import /core/index { max_small_set }
import ./model { Model, Op, roomy }

fn samples() -> List<Model> {
  var rng = random.new(1)
  List.filled_by(60, _ => model.drawn(edit rng, "t", 1 + rng.below(8)))
}

// The joins that have the same table on both sides.
fn joins_with_reuse(original: Model) -> List<Op> {
  :pair(op, left, right) = original else return []
  inner = joins_with_reuse(left) + joins_with_reuse(right)
  is_reused = model.names_in(left).any(name => model.names_in(right).has(name))
  if is_reused { inner + [op] } else { inner }
}

test "tables are used again across every kind of join" {
  expect Set.of(samples().flat_map(joins_with_reuse)) == Set.of(Op.all)
}

// What the samples' `one_of` tests list.
fn listings() -> List<Listing> {
  var all = List<Listing>()
  for original in samples() {
    for _, source in flatten(model.built(original), roomy).sources {
      for row in source.table.rows {
        for _, test in row.condition.tests {
          if test is :one_of(listing) { all.push(listing.value) }
        }
      }
    }
  }

  all
}

test "some sets are just small enough to be always indexed, and some are just too large" {
  exact = listings().filter(listing => listing.ranges().is_empty() and listing.subnets().is_empty())
  sizes = exact.map(listing => listing.values.size)
  expect sizes.has(max_small_set) and sizes.has(max_small_set + 1)
}

test "some lists mix values with wide ranges, and some with wide subnets" {
  mixed = listings().filter(listing => not listing.values.is_empty())
  expect mixed.any(listing => listing.ranges().any(range => range.last == u64.max_value()))
  expect mixed.any(listing => listing.subnets().any(subnet => subnet.length == 8))
}
