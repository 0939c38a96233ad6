// Lemmas that carry facts about sifting's flags over to the graph's ids.

part of rotationgraph

proof fn later_cycles_back_flags(
  graph: Graph,
  flags: Flags,
  whole: Scope,
  cycles: [Cycle],
  later_cycles: [Cycle],
  options: Options,
) {
  require graph.has_scope(whole), graph.is_sifted_by(flags, whole, cycles, options)
  require later_cycles.size == flags.later_walks.size
  require every i, walk in flags.later_walks {
    are_named(later_cycles[i].steps, walk.hops, whole.cameras, whole.edges)
      and identical(later_cycles[i].error, walk.error)
      and identical(later_cycles[i].limit, walk.limit)
  }

  claim every cycle in later_cycles {
    graph.is_measured(cycle, options) and graph.flags_an_edge(cycle)
  }

  claim every link, id in whole.edges {
    if flags.standings[link].is_flagged {
      graph.is_implicated(id, cycles) or graph.is_implicated(id, later_cycles)
    }
  }

  prove every i, walk in flags.later_walks {
    identical(graph.composed(later_cycles[i].steps), basis.composed(whole.network.links, walk.hops))
  } by {
    compose_alike(
      graph,
      whole.network.links,
      whole.cameras,
      whole.edges,
      walk.hops,
      later_cycles[i].steps,
    )
  }
}

// The links that the flags leave are the edges that aren't outliers.
proof fn keeps_the_unflagged(
  graph: Graph,
  flags: Flags,
  whole: Scope,
  all: Piece,
  outcome: Outcome,
) {
  require graph.has_scope(whole),
    identical(flags.network, whole.network),
    all.is_all_of(whole.network)
  require flags.leaves_unflagged(all, outcome.average.kept)
  require every link, id in whole.edges {
    outcome.outliers.has(id) == flags.standings[link].is_flagged
  }

  claim graph.averages_unflagged(outcome, whole)

  filter_alike(
    whole.edges,
    whole.edges,
    all.links,
    id => not outcome.outliers.has(id),
    link => flags.standings.get(link)?.is_flagged == false,
  )
}

// If each id has its number beside it, it still does once both lists are filtered alike.
proof fn filter_alike(
  edges: [EdgeId],
  ids: [EdgeId],
  numbers: [Size],
  f: fn(EdgeId) -> Bool,
  g: fn(Size) -> Bool,
) {
  require ids.size == numbers.size
  require every i, id in ids { edges.get(numbers[i]) == id and f(id) == g(numbers[i]) }
  claim ids.filter(f).size == numbers.filter(g).size
    and every i, id in ids.filter(f) { edges.get(numbers.filter(g)[i]) == id }

  if ids.size > 0 {
    filter_alike(edges, ids[..ids.size - 1], numbers[..ids.size - 1], f, g)
  }
}
