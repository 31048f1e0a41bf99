// Why a visit for each batch does as well as one for each copy.

part of branches

// The region is what `within` would be if it had made these visits too.
spec fn is_as_after(region: Region, within: Region, visits: [Frozen<Visit>]) -> Bool {
  (every visit in visits { visit.is_implied_by(region.condition) })
    and (every input: Record {
      region.holds(input)
        == (within.holds(input) and every visit in visits { visit.is_made_by(input) })
    })
    and every counter: Counter {
      counted_in(region.visits, counter)
        == counted_in(within.visits, counter) + counted_in(visits, counter)
    }
}

// Each copy has a batch, and each batch hits one of the table's rows, or none.
spec fn are_hits_for(arriving: Copies, source: Source, places: [Size], hits: [Size?]) -> Bool {
  places.size == arriving.size
    and (every place in places { place < hits.size })
    and every hit in hits { hit is not some(at) or at < source.table.rows.size }
}

// The visits that the copies would have made one by one.
spec fn one_for_each(
  arriving: Copies,
  source: Frozen<Source>,
  places: [Size],
  hits: [Size?],
) -> List<Frozen<Visit>> {
  opaque

  claim are_visits_of(result, source, arriving)
  claim if are_hits_for(arriving, source, places, hits) {
    every turn, visit in result { visit.row == hits[places[turn]] }
  }

  entries = arriving.entry_list()
  range_list(0, entries.size).map(turn => {
    row = if places.get(turn) is some(place) and place < hits.size { hits[place] } else { none }
    Frozen.of(Visit { source, changes: entries[turn].key, count: entries[turn].value, row })
  })
}

proof fn batches_stand_for_copies(
  batches: Batches,
  region: Region,
  within: Region,
  source: Frozen<Source>,
  arriving: Copies,
  hits: [Size?],
) {
  spec made = region.visits[within.visits.size..]
  spec visits = one_for_each(arriving, source, batches.places, hits)
  spec tree = Tree.table(source.name, source.table.rows)

  require batches.are_of(arriving, source)
  require has_visited(region, within, source, batches.all.entry_list())
  require hits == made.map(visit => visit.row)

  claim are_hits_for(arriving, source, batches.places, hits)
  claim is_as_after(region, within, visits)

  prove are_visits_of(made, source, batches.all)
  prove every visit in made { visit.is_implied_by(region.condition) }
  prove every turn, visit in visits { is_like(visit, made[batches.places[turn]]) } by {
    alike_visit_alike(visit, made[batches.places[turn]])
  }

  region_holds(region, within, made)
  prove every input: Record {
    (every visit in made { visit.is_made_by(input) })
      == every visit in visits { visit.is_made_by(input) }
  } by {
    if made.find_where(visit => not visit.is_made_by(input)) is some(place) {
      prove batches.places.has(place)
      if batches.places.find(place) is some(turn) { prove not visits[turn].is_made_by(input) }
    }
  }

  prove every counter: Counter { counted_in(made, counter) == counted_in(visits, counter) } by {
    spec gauge = Gauge { input: region.example, tree, counter }
    visits_weigh(gauge, made, source, batches.all.entry_list())
    visits_weigh(gauge, visits, source, arriving.entry_list())
  }
}

spec fn is_like(a: Visit, b: Visit) -> Bool {
  (every input: Record { a.is_made_by(input) == b.is_made_by(input) }) and every region: Region {
    a.is_implied_by(region.condition) == b.is_implied_by(region.condition)
  }
}

proof fn alike_visit_alike(a: Visit, b: Visit) {
  require identical(a.source.table.rows, b.source.table.rows), a.row == b.row
  require look_alike(a.source.table.rows, a.changes, b.changes)
  claim is_like(a, b)

  prove every input: Record { a.is_made_by(input) == b.is_made_by(input) } by {
    alike_hit_alike(a.source.table.rows, a.changes, b.changes, input)
  }
}

// Inputs whose batches go different ways have copies that do.
proof fn batches_have_ways(
  batches: Batches,
  within: Region,
  source: Source,
  arriving: Copies,
  limit: Int,
) {
  spec tree = Tree.table(source.name, source.table.rows)

  require batches.are_of(arriving, source)

  claim if has_more_ways(within, tree, batches.all, limit) {
    has_more_ways(within, tree, arriving, limit)
  }

  prove every inputs: Inputs {
    if are_apart(inputs.all, within, tree, batches.all) {
      are_apart(inputs.all, within, tree, arriving)
    }
  } by {
    prove every at, b in inputs.all {
      every earlier in 0..at {
        not Twins { a: inputs.all[earlier], b, tree }.agree(arriving)
      }
    } by {
      batches_agree(Twins { a: inputs.all[earlier], b, tree }, batches, source, arriving)
    }
  }
}

proof fn batches_agree(twins: Twins, batches: Batches, source: Source, arriving: Copies) {
  require batches.are_of(arriving, source)
  require identical(twins.tree, :table(source.name, source.table.rows))
  claim if twins.agree(arriving) { twins.agree(batches.all) }

  prove every turn, place in batches.places {
    twins.agree_on(arriving.keys()[turn].entries)
      == twins.agree_on(batches.all.keys()[place].entries)
  } by {
    alike_hit_alike(source.table.rows, arriving.keys()[turn], batches.all.keys()[place], twins.a)
  }
}
