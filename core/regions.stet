// Regions, which are the sets of inputs that hit the same rows.
//
// Each table divides a region into parts (divisions.stet). It picks the rows that are worth trying
// (reaches.stet), and keeps a part if there's an example of it (search.stet). A memo saves doing
// that again for regions that the table can't tell apart (memos.stet).

part divisions, memos, reaches, search, trails, proofs/memos, proofs/regions, proofs/search

import ./arrangements { Source, is_known }
import ./conditions {
  Condition, Escape, Row, accepts_by_field, can_pass, fails_one, joined_accepts,
}
import ./efforts {
  Effort, effort_to_escape, effort_to_pass, effort_to_read, no_effort, piece_effort, row_effort,
  visit_effort,
}
import ./fields { changed, value_of }
import ./meaning { Counter, accepts, first_row }
import ./records { Entry, Record }
import ./tables { Reach, Table }

// The inputs that make all of these visits, of which `example` is one. They all match `condition`.
// So may other inputs, but those belong to regions that are listed earlier.
//
// Every region is copied for each table that's left, so a copy shares all that it holds.
internal type Region {
  internal readonly condition: Frozen<Condition>,
  internal readonly visits: ProofOnly<List<Frozen<Visit>>>,
  trail: Frozen<Trail>,
  internal readonly example: Frozen<Record>,
  kept: KeptBounds,

  // How many visits it has made, which is roughly what a search costs.
  depth: F64,
}
  claim identical(@trail.visits(), @visits)
  claim @holds(@example)
  claim are_implied(@visits, @condition) and suffice(@visits, @condition)
  claim is_made_from(@condition, @visits)
  claim every visit in @visits { visit.count > 0 }
  claim if @kept.bounds is some(bounds) { @is_within(bounds) }

// The region of all inputs, before they've come to any table.
internal fn Region.everything() -> Region {
  claim result.visits.is_empty() and result.condition.tests.is_empty()

  Region {
    condition: Frozen.of(Condition {}),
    visits: proof_only([]),
    trail: Frozen.of(:start),
    example: Frozen.of(Record.of([])),
    kept: KeptBounds { bounds: none, are_stale: false },
    depth: 0.0,
  }
}
