// Arrangements, which say how some named tables are to be run.

import ./conditions { Row }
import ./tables { Table }

pub data Source { name: Text, table: Table }

pub type Join = sequence | side_by_side | fallback

// A chain has a first part and some later ones, which are all joined in the same way. It keeps no
// brackets, so however it was grouped, it's the same value, and a long one isn't deep.
pub type Arrangement = single(Frozen<Source>) | chain(Join, Frozen<Arrangement>, List<Arrangement>)

pub fn of(name: Str, take rows: List<Row>) -> Arrangement {
  :single(Frozen.of(Source { name, table: Table(rows) }))
}

// Gives each output of this arrangement to `next`. The result matches what this one does.
pub fn Arrangement.then(take self, take next: Arrangement) -> Arrangement {
  joined(:sequence, self, next)
}

// Gives the input to both, and yields the outputs of both. The result matches if either does.
pub fn Arrangement.beside(take self, take other: Arrangement) -> Arrangement {
  joined(:side_by_side, self, other)
}

// Gives `fallback` the inputs that this arrangement doesn't match. What a row drops stays dropped.
pub fn Arrangement.or_else(take self, take fallback: Arrangement) -> Arrangement {
  joined(:fallback, self, fallback)
}

fn joined(join: Join, take left: Arrangement, take right: Arrangement) -> Arrangement {
  (first, before) = parts(join, left)
  (middle, after) = parts(join, right)
  :chain(join, Frozen.of(first), before + [middle] + after)
}

// Takes apart a chain that's joined in this way. Anything else is a chain of one part.
fn parts(join: Join, take arrangement: Arrangement) -> (Arrangement, List<Arrangement>) {
  match take arrangement {
    :chain(own, first, later) if own == join => (first.into_owned(), later)
    other => (other, [])
  }
}
