// Arrangements, which say how some named tables are to be run.

import ./conditions { Row }
import ./tables { Table }

pub data Source { name: Text, table: Table }

pub type Join = sequence | side_by_side | fallback

pub type Arrangement =
  | single(Frozen<Source>)
  | joined(Join, Frozen<Arrangement>, Frozen<Arrangement>)

pub fn of(name: Str, take rows: List<Row>) -> Arrangement {
  :single(Frozen.of(Source { name, table: Table(rows) }))
}

// Gives each output of this arrangement to `next`. The result matches the inputs that this one
// does.
pub fn Arrangement.then(take self, take next: Arrangement) -> Arrangement {
  :joined(:sequence, Frozen.of(self), Frozen.of(next))
}

// Gives the input to both, and yields the outputs of both. The result matches if either does.
pub fn Arrangement.beside(take self, take other: Arrangement) -> Arrangement {
  :joined(:side_by_side, Frozen.of(self), Frozen.of(other))
}

// Gives `fallback` the inputs that this arrangement doesn't match. What a row drops stays dropped.
pub fn Arrangement.or_else(take self, take fallback: Arrangement) -> Arrangement {
  :joined(:fallback, Frozen.of(self), Frozen.of(fallback))
}
