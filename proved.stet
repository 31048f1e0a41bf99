// Laws about several calls of the package.

import ./ruletables { Arrangement }

// However a chain is grouped, it's the very same value. So nothing that's done with it can differ:
// not its rows, their origins, its hit counts, or whether it fits a limit.
pub proof fn regrouping_changes_nothing(a: Arrangement, b: Arrangement, c: Arrangement) {
  claim identical(a.then(b).then(c), a.then(b.then(c)))
  claim identical(a.beside(b).beside(c), a.beside(b.beside(c)))
  claim identical(a.or_else(b).or_else(c), a.or_else(b.or_else(c)))
}
