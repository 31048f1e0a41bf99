// The one table that stands in for an arrangement.

import ./arrangements { Arrangement }
import ./branches
import ./conditions { Condition, Row }
import ./records { Record }
import ./tables { Table }

pub type Flat { pub readonly table: Table }

pub fn Flat.of(arrangement: Arrangement) -> Flat {
  var found = branches.explore(arrangement, Condition {}, Set.of([Record.of([])]))

  // Inputs that the arrangement doesn't match always take the last branch, which needs no row.
  if found.last() is some(last) and not last.unmatched.is_empty() { _ = found.pop() }

  var rows = List<Row>()
  for branch in take found { rows.push(branch.condition.fan_out(branch.yielded.keys())) }
  Flat { table: Table(rows) }
}
