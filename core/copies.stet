// The copies of an input that are on their way through an arrangement.

import ./problems { FlattenError }
import ./records { Record }

// Each copy is known by the assignments that it has had so far. Equal ones are counted and not
// listed, or a chain of tables that each double their input would take exponential time.
internal type Copies = Map<Record, u64>

internal fn add(edit copies: Copies, changes: Record, count: u64) {
  claim if succeeds {
    every key: Record { copies.has(key) == (key == changes or (old copies).has(key)) }
  }

  edit total = copies.get_or_insert(changes, 0)
  total = total.checked_add(count) else fail FlattenError.too_many_copies
}

internal fn merged(first: Copies, second: Copies) -> Copies {
  claim if succeeds {
    every key: Record { result.has(key) == (first.has(key) or second.has(key)) }
  }

  var all = copy first
  for changes, count in second { add(edit all, changes, count) }
  all
}
