// Why a chain needs no brackets.

part of arrangements

internal spec fn trees_of(parts: [Arrangement]) -> List<Tree> { parts.map(part => tree_of(part)) }

spec fn links(join: Join, arrangement: Arrangement) -> List<Arrangement> {
  if arrangement is :chain(own, first, later) and own == join {
    [first.value] + later
  } else {
    [arrangement]
  }
}

pub proof fn brackets_move(join: Join, a: Tree, b: Tree, c: Tree, input: [Entry]) {
  claim behave_alike(:pair(join, :pair(join, a, b), c), :pair(join, a, :pair(join, b, c)), input)

  sequences_regroup(outputs(a, input), b, c)
  prove every counter: Counter {
    counted(counter, :pair(join, :pair(join, a, b), c), input)
      == counted(counter, :pair(join, a, :pair(join, b, c)), input)
  } by {
    counts_regroup(counter, outputs(a, input), b, c)
  }
}

proof fn counts_regroup(counter: Counter, inputs: [List<Entry>], b: Tree, c: Tree) {
  claim inputs.sum(each => counted(counter, b, each))
      + inputs.flat_map(each => outputs(b, each)).sum(each => counted(counter, c, each))
    == inputs.sum(each => counted(counter, :pair(:sequence, b, c), each))
}

proof fn sequences_regroup(inputs: [List<Entry>], b: Tree, c: Tree) {
  claim inputs.flat_map(each => outputs(b, each)).flat_map(each => outputs(c, each))
    == inputs.flat_map(each => outputs(:pair(:sequence, b, c), each))
}

// Two chains that are written end to end behave as the pair of them does.
proof fn chains_join(
  join: Join,
  first: Tree,
  before: [Tree],
  middle: Tree,
  after: [Tree],
  input: [Entry],
) {
  spec left = chained(join, first, before)
  claim behave_alike(
    chained(join, first, before + [middle] + after),
    :pair(join, left, chained(join, middle, after)),
    input,
  )

  if after.last() is some(last) {
    spec shorter = after[..after.size - 1]
    chains_join(join, first, before, middle, shorter, input)
    brackets_move(join, left, chained(join, middle, shorter), last, input)
  }
}
