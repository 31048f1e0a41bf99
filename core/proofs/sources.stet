// What it means for a map of sources to have an arrangement's tables.

part of arrangements

// `sources` has each of the tables under its name, or an equal one.
internal spec fn has_all(sources: Map<Text, Frozen<Source>>, tables: [Named]) -> Bool {
  every named in tables {
    sources.get(named.name) is some(source) and are_equal(source.table.rows, named.rows)
  }
}

internal spec fn is_known(source: Source, sources: Map<Text, Frozen<Source>>) -> Bool {
  sources.get(source.name) is some(known) and are_equal(known.table.rows, source.table.rows)
}

internal proof fn chain_is_known(
  sources: Map<Text, Frozen<Source>>,
  join: Join,
  first: Tree,
  later: [Tree],
) {
  require has_all(sources, tables_in(chained(join, first, later)))
  claim has_all(sources, tables_in(first))
  claim every next in later { has_all(sources, tables_in(next)) }

  if later.size > 0 {
    chain_is_known(sources, join, first, later[..later.size - 1])
  }
}
