// Batches, in which the copies that a table can't tell apart go through it as one.

import ./arrangements { Source }
import ./copies { Copies, Gauge, add, are_positive }
import ./meaning { Tree }
import ./records { Record }
import ./tables { alike_hit_alike, look_alike }

// `all` has a copy for each batch, which counts for all of its members. `places` has the position
// there of each copy that arrived.
internal data Batches { all: Copies, places: List<Size> }

internal fn batches_of(arriving: Copies, source: Source) -> Batches {
  spec tree = Tree.table(source.name, source.table.rows)
  proved require are_positive(arriving)
  claim result.are_of(arriving, source)

  var all = Copies(), places = List<Size>()
  for turn in 0..arriving.size {
    invariant are_positive(all) and are_placed(arriving.keys()[..turn], places, all.keys(), source)
    invariant every gauge: Gauge {
      gauge.on(tree).weighs(all) == gauge.on(tree).weighs_list(arriving.entry_list()[..turn])
    }

    seen = source.table.view(arriving.key_at(turn))

    // Copies that are too many to count together may still be few enough apart.
    add(edit all, seen, arriving.value_at(turn)) catch _ {
      return one_by_one(arriving, proof_only(source))
    }

    prove every gauge: Gauge {
      gauge.on(tree).reads(seen.entries) == gauge.on(tree).reads(arriving.key_at(turn).entries)
    } by {
      alike_hit_alike(source.table.rows, arriving.key_at(turn), seen, gauge.input)
    }

    places.push(all.position(seen) else panic("it has just been added"))
  }

  Batches { all, places }
}

fn one_by_one(arriving: Copies, source: ProofOnly<Source>) -> Batches {
  proved require are_positive(arriving)
  claim result.are_of(arriving, source)

  Batches { all: arriving, places: List.filled_by(arriving.size, turn => Size(turn)) }
}

// The table treats each copy as it does its batch, and counts the same of both.
internal spec fn Batches.are_of(self, arriving: Copies, source: Source) -> Bool {
  tree = Tree.table(source.name, source.table.rows)
  are_positive(@all)
    and are_placed(arriving.keys(), @places, @all.keys(), source)
    and every gauge: Gauge {
      gauge.on(tree).weighs(@all) == gauge.on(tree).weighs(arriving)
    }
}

// Each copy has the place of a batch that looks like it, and no batch is empty.
spec fn are_placed(copies: [Record], places: [Size], batches: [Record], source: Source) -> Bool {
  places.size == copies.size
    and (every turn, place in places {
      place < batches.size and look_alike(source.table.rows, copies[turn], batches[place])
    })
    and every place in 0..batches.size { places.has(place) }
}
