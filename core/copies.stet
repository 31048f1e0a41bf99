// The copies of an input that are on their way through an arrangement.

part proofs/copies

import ./fields { changed }
import ./meaning { Counter, Tree, counted }
import ./problems { FlattenError }
import ./records { Entry, Record }

// Each copy is known by the assignments that it has had so far. Equal ones are counted and not
// listed, or a chain of tables that each double their input would take exponential time.
internal type Copies = Map<Record, u64>

internal spec fn are_positive(copies: Copies) -> Bool {
  every _, count in copies { count > 0 }
}

// A way to tell how many copies there are of each kind: make them of an input, run them through
// some tables, and read a counter.
internal spec data Gauge { input: Record, tree: Tree, counter: Counter }

internal spec fn Gauge.reads(self, changes: [Entry]) -> Int {
  opaque

  claim result >= 0

  counted(@counter, @tree, changed(@input.entries, changes))
}

internal spec fn Gauge.weighs(self, copies: Copies) -> Int { @weighs_list(copies.entry_list()) }

internal spec fn Gauge.weighs_list(self, entries: [MapEntry<Record, u64>]) -> Int {
  entries.sum(entry => @share(entry))
}

internal spec fn Gauge.share(self, entry: MapEntry<Record, u64>) -> Int {
  entry.value * @reads(entry.key.entries)
}

internal spec fn Gauge.on(self, tree: Tree) -> Gauge { Gauge { ..self, tree } }

// The same gauge, with some more tables in front of its own.
internal spec fn Gauge.after(self, first: Tree) -> Gauge { @on(:pair(:sequence, first, @tree)) }

// The gauge that reads 1 for every copy, and so weighs some copies by their number.
internal spec fn tally(input: Record) -> Gauge {
  Gauge { input, tree: :table("", []), counter: :lookups }
}

internal fn add(edit copies: Copies, changes: Record, count: u64) {
  claim if fails problem {
    problem is :too_many_copies and ((old copies).get(changes) else 0) + count > u64.max_value()
  }

  claim if succeeds {
    every key: Record { copies.has(key) == (key == changes or (old copies).has(key)) }
  }

  claim if succeeds {
    copies.get(changes) is some(total) and total == ((old copies).get(changes) else 0) + count
  }

  claim every key: Record { key == changes or copies.get(key) == (old copies).get(key) }
  claim if succeeds {
    every gauge: Gauge {
      gauge.weighs(copies) == gauge.weighs(old copies) + count * gauge.reads(changes.entries)
    }
  }

  edit total = copies.get_or_insert(changes, 0)
  total = total.checked_add(count) else fail FlattenError.too_many_copies
  prove every gauge: Gauge {
    gauge.weighs(copies) == gauge.weighs(old copies) + count * gauge.reads(changes.entries)
  } by {
    weight_grows(gauge, copies, old copies, changes, count)
  }
}

internal fn merged(first: Copies, second: Copies) -> Copies {
  claim if fails problem {
    problem is :too_many_copies and every input: Record {
      tally(input).weighs(first) + tally(input).weighs(second) > u64.max_value()
    }
  }

  claim if succeeds {
    every key: Record { result.has(key) == (first.has(key) or second.has(key)) }
  }

  claim if succeeds and are_positive(first) and are_positive(second) { are_positive(result) }
  claim if succeeds {
    every gauge: Gauge {
      gauge.weighs(result) == gauge.weighs(first) + gauge.weighs(second)
    }
  }

  var all = copy first
  for at in 0..second.size {
    invariant every key: Record {
      all.has(key) == (first.has(key) or second.keys()[..at].has(key))
    }

    invariant if are_positive(first) and are_positive(second) { are_positive(all) }

    // No copy so far has been lost, or counted twice.
    invariant every gauge: Gauge {
      gauge.weighs(all) == gauge.weighs(first) + gauge.weighs_list(second.entry_list()[..at])
    }

    proof merge_is_tallied(all, first, second, at)
    add(edit all, second.key_at(at), second.value_at(at))
  }

  all
}
