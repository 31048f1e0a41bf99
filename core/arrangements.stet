// Arrangements, which say how some named tables are to be run.

part proofs/arrangements, proofs/sources, proofs/ways

import ./conditions { Row }
import ./meaning {
  Counter, Named, Tree, are_equal, behave_alike, chained, counted, go_alike, is_matched, outputs,
  passed_on, tables_in, tree_of,
}
import ./records { Entry, Record }
import ./tables { Table }

pub data Source { name: Text, table: Table }

pub type Join = sequence | side_by_side | fallback

// A chain has a first part and some later ones, which are all joined in the same way. It keeps no
// brackets, so however it was grouped, it's the same value, and a long one isn't deep.
pub type Arrangement = single(Frozen<Source>) | chain(Join, Frozen<Arrangement>, List<Arrangement>)

pub fn of(name: Str, take rows: List<Row>) -> Arrangement {
  claim identical(tree_of(result), :table(name, old rows))

  :single(Frozen.of(Source { name, table: Table(rows) }))
}

// `whole` does just what its two parts do when they're joined in this way.
pub spec fn is_join_of(
  whole: Arrangement,
  join: Join,
  left: Arrangement,
  right: Arrangement,
) -> Bool {
  pair = Tree.pair(join, tree_of(left), tree_of(right))
  (every input: Record { behave_alike(tree_of(whole), pair, input.entries) })
    and have_same_ways(tree_of(whole), pair)
}

spec fn have_same_ways(one: Tree, other: Tree) -> Bool {
  opaque
  every a: Record {
    every b: Record {
      go_alike(one, a.entries, b.entries) == go_alike(other, a.entries, b.entries)
    }
  }
}

// Gives each output of this arrangement to `next`. The result matches what this one does.
pub fn Arrangement.then(take self, take next: Arrangement) -> Arrangement {
  claim is_join_of(result, :sequence, old self, old next)

  joined(:sequence, self, next)
}

// Gives the input to both, and yields the outputs of both. The result matches if either does.
pub fn Arrangement.beside(take self, take other: Arrangement) -> Arrangement {
  claim is_join_of(result, :side_by_side, old self, old other)

  joined(:side_by_side, self, other)
}

// Gives `fallback` the inputs that this arrangement doesn't match. What a row drops stays dropped.
pub fn Arrangement.or_else(take self, take fallback: Arrangement) -> Arrangement {
  claim is_join_of(result, :fallback, old self, old fallback)

  joined(:fallback, self, fallback)
}

fn joined(join: Join, take left: Arrangement, take right: Arrangement) -> Arrangement {
  claim is_join_of(result, join, old left, old right)
  claim result is :chain(own, head, tail)
    and own == join
    and identical([head.value] + tail, links(join, old left) + links(join, old right))

  (first, before) = parts(join, left)
  (middle, after) = parts(join, right)
  prove identical(
    trees_of(before + [middle] + after),
    trees_of(before) + [tree_of(middle)] + trees_of(after),
  )
  prove every input: Record {
    behave_alike(
      chained(join, tree_of(first), trees_of(before + [middle] + after)),
      :pair(join, tree_of(old left), tree_of(old right)),
      input.entries,
    )
  } by {
    chains_join(
      join,
      tree_of(first),
      trees_of(before),
      tree_of(middle),
      trees_of(after),
      input.entries,
    )
  }

  proof chains_keep_ways(join, tree_of(first), trees_of(before), tree_of(middle), trees_of(after))

  :chain(join, Frozen.of(first), before + [middle] + after)
}

// Takes apart a chain that's joined in this way. Anything else is a chain of one part.
fn parts(join: Join, take arrangement: Arrangement) -> (Arrangement, List<Arrangement>) {
  claim identical(chained(join, tree_of(result.0), trees_of(result.1)), tree_of(old arrangement))
  claim identical([result.0] + result.1, links(join, old arrangement))

  match take arrangement {
    :chain(own, first, later) if own == join => (first.into_owned(), later)
    other => (other, [])
  }
}
