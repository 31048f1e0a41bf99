// Why brackets don't change which inputs go the same way.

part of arrangements

internal spec fn all_go_alike(tree: Tree, a: [List<Entry>], b: [List<Entry>]) -> Bool {
  a.size == b.size and every at in 0..a.size { go_alike(tree, a[at], b[at]) }
}

internal proof fn alike_yield_alike(tree: Tree, a: [Entry], b: [Entry]) {
  require go_alike(tree, a, b)
  claim outputs(tree, a).size == outputs(tree, b).size
    and is_matched(tree, a) == is_matched(tree, b)

  if tree is :pair(join, left, right) {
    spec of_a = passed_on(join, left, a)
    spec of_b = passed_on(join, left, b)
    alike_yield_alike(left, a, b)
    prove every at in 0..of_a.size {
      outputs(right, of_a[at]).size == outputs(right, of_b[at]).size
        and is_matched(right, of_a[at]) == is_matched(right, of_b[at])
    } by {
      alike_yield_alike(right, of_a[at], of_b[at])
    }

    outputs_pair_up(right, of_a, of_b)
  }
}

proof fn outputs_pair_up(tree: Tree, a: [List<Entry>], b: [List<Entry>]) {
  require a.size == b.size
  require every at in 0..a.size { outputs(tree, a[at]).size == outputs(tree, b[at]).size }
  claim a.flat_map(each => outputs(tree, each)).size == b.flat_map(each => outputs(tree, each)).size

  if a.size > 0 { outputs_pair_up(tree, a[..a.size - 1], b[..b.size - 1]) }
}

internal proof fn ways_of_pair(join: Join, left: Tree, right: Tree, a: [Entry], b: [Entry]) {
  claim go_alike(:pair(join, left, right), a, b)
    == (go_alike(left, a, b) and match join {
      :sequence => all_go_alike(right, outputs(left, a), outputs(left, b))
      :side_by_side => go_alike(right, a, b)
      :fallback => is_matched(left, a) or go_alike(right, a, b)
    })
}

proof fn ways_regroup(first: Tree, second: Tree, a: [List<Entry>], b: [List<Entry>]) {
  spec from_a = a.flat_map(each => outputs(first, each))
  spec from_b = b.flat_map(each => outputs(first, each))
  claim all_go_alike(:pair(:sequence, first, second), a, b)
    == (all_go_alike(first, a, b) and all_go_alike(second, from_a, from_b))

  if a.size == b.size and a.size > 0 {
    ways_regroup(first, second, a[1..], b[1..])
    if go_alike(first, a[0], b[0]) { alike_yield_alike(first, a[0], b[0]) }
  }
}

internal proof fn brackets_keep_ways(
  join: Join,
  x: Tree,
  y: Tree,
  z: Tree,
  a: [Entry],
  b: [Entry],
) {
  claim go_alike(:pair(join, :pair(join, x, y), z), a, b)
    == go_alike(:pair(join, x, :pair(join, y, z)), a, b)

  ways_regroup(y, z, outputs(x, a), outputs(x, b))
}

proof fn chains_keep_ways(join: Join, first: Tree, before: [Tree], middle: Tree, after: [Tree]) {
  spec left = chained(join, first, before)
  spec whole = chained(join, first, before + [middle] + after)
  spec pair = Tree.pair(join, left, chained(join, middle, after))
  claim have_same_ways(whole, pair)

  if after.last() is some(last) {
    spec shorter = after[..after.size - 1]
    spec right = chained(join, middle, shorter)
    chains_keep_ways(join, first, before, middle, shorter)
    prove every a: Record {
      every b: Record {
        go_alike(whole, a.entries, b.entries) == go_alike(pair, a.entries, b.entries)
      }
    } by {
      chains_join(join, first, before, middle, shorter, a.entries)
      brackets_keep_ways(join, left, right, last, a.entries, b.entries)
    }
  }
}
