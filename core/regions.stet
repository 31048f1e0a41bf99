// Regions, which are the sets of inputs that hit the same rows.

import ./arrangements { Source }
import ./conditions { Condition }
import ./records { Record }

// `count` copies of the input, with `changes` made to them, come to a table and hit `row`, or none.
internal data Visit { source: Frozen<Source>, changes: Record, count: u64, row: Size? }

// The inputs that make all of these visits. They all match `condition`. So may other inputs, but
// those belong to regions that are listed earlier.
internal data Region { condition: Condition = Condition {}, visits: List<Frozen<Visit>> = [] }

// Divides a region by the row that some copies hit. The part in which they hit none comes last.
internal fn Region.divided(
  self,
  source: Frozen<Source>,
  changes: Record,
  count: u64,
) -> List<Region> {
  var parts = List<Region>()
  for at, row in source.table.rows {
    condition = @condition.followed_by(changes, row.condition) else continue
    parts.push(@part(condition, Visit { source, changes, count, row: at }))
  }

  parts.push(@part(@condition, Visit { source, changes, count, row: none }))
  parts
}

fn Region.part(self, take condition: Condition, take visit: Visit) -> Region {
  Region { condition, visits: @visits + [Frozen.of(visit)] }
}
