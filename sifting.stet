// Sifting, which goes on from the flagging that the basis gives.

part of rotationgraph

// Checks each connected part, and then revises the flags in passes.
fn Graph.sift(self, whole: Scope, cycles: [Cycle], options: Options) -> Outcome fails SolveError {
  proved require @has_scope(whole)
  proved require every cycle in cycles { @has_closed_walk(cycle.steps) }
  claim never panics except [counts.plus, rotations.renormalized]
  claim terminates
  claim if fails {
    (fails :not_converged)
      and last averaging.average(_, _, tolerance, max_rounds) returned none
      and identical(tolerance, options.tolerance)
      and max_rounds == options.max_rounds
  }

  claim if whole.edges.is_empty() and options.tolerance > 0.0 and options.max_rounds > 0 {
    succeeds
  }

  claim if succeeds {
    @backs(result, whole, cycles, options) and @averages_unflagged(result, whole)
  }

  claim if succeeds {
    result.average.is_settled(options.tolerance, options.max_rounds)
  }

  claim if succeeds {
    every number, link in whole.network.links {
      if result.outliers.has(whole.edges[number]) {
        not result.average.agrees_with(link, options.threshold)
      }
    }
  }

  var flags = @first_flags(whole, cycles, options)
  parts = pieces.split(whole.network, forest.breadth_first(whole.network))
  for part in parts {
    checks.check_trust(edit flags, part)
    checks.check_again(edit flags, part)
  }

  // Several parts get passes of their own first, so that the whole graph then needs just one,
  // however many the worst part took.
  is_split = parts.size > 1
  for part in take parts {
    invariant @is_sifted_by(flags, whole, cycles, options)

    if is_split and part.links.any(link => flags.is_flagged(link)) {
      revised = revision.run_passes(flags, part, options.tolerance, options.max_rounds)
      flags = (revised else fail :not_converged).flags
    }
  }

  all = Piece.all_of(whole.network)
  revised =
    revision.run_passes(flags, all, options.tolerance, options.max_rounds) else fail :not_converged
  spec last_flags = revised.flags
  outcome = @conclude(whole, cycles, revised.flags, revised.average, proof_only(options))
  proof keeps_the_unflagged(self, last_flags, whole, all, outcome)
  outcome
}

// Starts with the edges flagged that a plain solve would leave so.
fn Graph.first_flags(self, whole: Scope, cycles: [Cycle], options: Options) -> Flags {
  proved require @has_scope(whole)
  claim never panics
  claim @is_sifted_by(result, whole, cycles, options)

  outliers = @find_outliers(cycles, later_cycles: [])
  proof flags_the_implicated(self, outliers, cycles)
  standings = whole.edges.map(id => Standing(@trusts(id), is_flagged: outliers.has(id)))
  Flags(whole.network, standings, options.threshold, options.drift)
}

// Reports the flags by the graph's ids. An edge that a cycle implicates is either flagged or
// cleared.
fn Graph.conclude(
  self,
  whole: Scope,
  cycles: [Cycle],
  flags: Flags,
  take average: Average,
  options: ProofOnly<Options>,
) -> Outcome {
  proved require @has_scope(whole), @is_sifted_by(flags, whole, cycles, options)
  proved require every cycle in cycles { @has_closed_walk(cycle.steps) }
  claim never panics
  claim @backs(result, whole, cycles, options) and identical(result.average, old average)
  claim every link, id in whole.edges {
    result.outliers.has(id) == flags.standings[link].is_flagged
  }

  later_cycles = flags.later_walks.map(walk => cycle_of(walk, whole.cameras, whole.edges))
  proof later_cycles_back_flags(self, flags, whole, cycles, later_cycles, options)
  flagged = flagged_edges(flags, whole.edges)
  prove every id: EdgeId {
    if flagged.has(id) { @is_implicated(id, cycles + later_cycles) }
  }

  var outliers = @find_outliers(cycles, later_cycles)
  proof flags_the_implicated(self, outliers, cycles + later_cycles)
  prove every id: EdgeId {
    if outliers.has(id) { whole.edges.has(id) }
  }

  cleared = whole.edges.filter(id => outliers.has(id) and not flagged.has(id))
  prove every id: EdgeId {
    cleared.has(id) == (outliers.has(id) and not flagged.has(id))
  }

  outliers.retain((id, _) => flagged.has(id))
  prove every id: EdgeId { outliers.has(id) == flagged.has(id) }
  Outcome { later_cycles, outliers, cleared, average }
}

fn flagged_edges(flags: Flags, edges: [EdgeId]) -> Set<EdgeId> {
  proved require are_distinct(edges), edges.size == flags.standings.size
  claim never panics
  claim every id: EdgeId {
    if result.has(id) { edges.has(id) }
  }

  claim every link, id in edges { result.has(id) == flags.standings[link].is_flagged }

  var flagged = Set<EdgeId>()
  for link, id in edges {
    invariant every other: EdgeId {
      if flagged.has(other) { edges[..link].has(other) }
    }

    invariant every done in 0..link { flagged.has(edges[done]) == flags.standings[done].is_flagged }

    if flags.is_flagged(link) { flagged.add(id) }
  }

  flagged
}

// The flags are those of this graph and these options, and began with what the basis implicates.
spec fn Graph.is_sifted_by(
  self,
  flags: Flags,
  whole: Scope,
  cycles: [Cycle],
  options: Options,
) -> Bool {
  identical(flags.network, whole.network)
    and identical(flags.threshold, options.threshold)
    and identical(flags.drift, options.drift)
    and flags.first_standings.size == whole.edges.size
    and every link, standing in flags.first_standings {
      standing.is_trusted == @trusts(whole.edges[link])
        and if standing.is_suspect { @is_implicated(whole.edges[link], cycles) }
    }
}
