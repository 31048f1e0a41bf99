// How the weights of copies add up.

part of copies

// `after` is `before` with `count` more of one copy.
spec fn has_more(after: Copies, before: Copies, changes: Record, count: Int) -> Bool {
  (now, was) = (after.entry_list(), before.entry_list())
  if before.position(changes) is some(at) {
    now.size == was.size
      and now == was.with_item_at(at, now[at])
      and now[at].key == changes
      and now[at].value == was[at].value + count
  } else {
    now.last() is some(last) and now == was + [last] and last.key == changes and last.value == count
  }
}

proof fn weight_grows(gauge: Gauge, after: Copies, before: Copies, changes: Record, count: Int) {
  require has_more(after, before, changes, count)
  claim gauge.weighs(after) == gauge.weighs(before) + count * gauge.reads(changes.entries)
}

// `part` has some of the copies, each as often as `whole` does.
internal spec fn is_part_of(part: Copies, whole: Copies) -> Bool {
  every changes, count in part { whole.get(changes) == count }
}

// If one gauge reads each copy as `left` does, and adds what `right` does for some, so do the
// totals.
internal proof fn weights_add(both: Gauge, left: Gauge, right: Gauge, all: Copies, part: Copies) {
  require is_part_of(part, all)
  require every changes, _ in all {
    both.reads(changes.entries)
      == left.reads(changes.entries)
        + if part.has(changes) { right.reads(changes.entries) } else { 0 }
  }

  claim both.weighs(all) == left.weighs(all) + right.weighs(part)

  spec entries = all.entry_list()
  spec picked = part.entry_list()
  prove every entry in entries { picked.has(entry) == part.has(entry.key) }
  weight_of_part(right, entries, picked)
}

proof fn weight_of_part(gauge: Gauge, all: [MapEntry<Record, u64>], part: [MapEntry<Record, u64>]) {
  require all.all_distinct(entry => entry.key), part.all_distinct(entry => entry.key)
  require every entry in part { all.has(entry) }
  claim gauge.weighs_list(part)
    == all.sum(entry => if part.has(entry) { gauge.share(entry) } else { 0 })

  if part.last() is some(last) and all.find(last) is some(at) {
    spec earlier = part[..part.size - 1]
    weight_of_part(gauge, all, earlier)
    sum_differs_at(
      all,
      at,
      entry => if part.has(entry) { gauge.share(entry) } else { 0 },
      entry => if earlier.has(entry) { gauge.share(entry) } else { 0 },
    )
  }
}

internal proof fn weights_agree(a: Gauge, b: Gauge, copies: Copies) {
  require every changes, _ in copies { a.reads(changes.entries) == b.reads(changes.entries) }
  claim a.weighs(copies) == b.weighs(copies)
}

internal proof fn weight_is_positive(gauge: Gauge, entries: [MapEntry<Record, u64>]) {
  claim gauge.weighs_list(entries) >= 0
  claim every entry in entries { gauge.share(entry) <= gauge.weighs_list(entries) }

  if entries.size > 0 { weight_is_positive(gauge, entries[..entries.size - 1]) }
}

internal proof fn count_is_tallied(copies: Copies, changes: Record, input: Record) {
  claim (copies.get(changes) else 0) <= tally(input).weighs(copies)
}

proof fn merge_is_tallied(all: Copies, first: Copies, second: Copies, at: Int) {
  require 0 <= at < second.size
  require every gauge: Gauge {
    gauge.weighs(all) == gauge.weighs(first) + gauge.weighs_list(second.entry_list()[..at])
  }

  spec entries = second.entry_list()
  claim every input: Record {
    (all.get(entries[at].key) else 0) + entries[at].value
      <= tally(input).weighs(first) + tally(input).weighs(second)
  } by {
    prove tally(input).reads(entries[at].key.entries) == 1
  }
}
