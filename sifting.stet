// Sifting, which goes on from the flagging that the basis gives.

part of rotationgraph

// Checks each connected part, and then revises the flags in passes.
fn Graph.sift(self, whole: Scope, cycles: [Cycle], options: Options) -> Outcome fails SolveError {
  proved require @has_scope(whole)
  claim never panics except [counts.plus, rotations.renormalized]
  claim terminates

  var flags = @first_flags(whole, cycles, options)
  parts = pieces.split(whole.network, forest.breadth_first(whole.network))
  for part in parts {
    checks.check_trust(edit flags, part)
    checks.check_again(edit flags, part)
  }

  // Several parts get passes of their own first, so that the whole graph then needs just one,
  // however many the worst part took.
  is_split = parts.size > 1
  for part in take parts {
    if is_split and part.links.any(link => flags.is_flagged(link)) {
      revised = revision.run_passes(flags, part, options.tolerance, options.max_rounds)
      flags = (revised else fail :not_converged).flags
    }
  }

  all = Piece.all_of(whole.network)
  revised =
    revision.run_passes(flags, all, options.tolerance, options.max_rounds) else fail :not_converged
  @conclude(whole, cycles, revised.flags, revised.average)
}

// Starts with the edges flagged that a plain solve would leave so.
fn Graph.first_flags(self, whole: Scope, cycles: [Cycle], options: Options) -> Flags {
  proved require @has_scope(whole)
  claim never panics
  claim @is_sifted_by(result, whole, cycles, options)

  outliers = @find_outliers(cycles, later_cycles: [])
  proof flags_the_implicated(self, outliers, cycles)
  standings = whole.edges.map(id => Standing(@trusts(id), is_flagged: outliers.has(id)))
  Flags(whole.network, standings, options.threshold, options.drift)
}

// Reports the flags by the graph's ids. An edge that a cycle implicates is either flagged or
// cleared.
fn Graph.conclude(
  self,
  whole: Scope,
  cycles: [Cycle],
  flags: Flags,
  take average: Average,
) -> Outcome {
  later_cycles = flags.later_walks.map(walk => cycle_of(walk, whole.cameras, whole.edges))
  var flagged = Set<EdgeId>()
  for link, id in whole.edges {
    if flags.is_flagged(link) { flagged.add(id) }
  }

  var outliers = @find_outliers(cycles, later_cycles)
  cleared = whole.edges.filter(id => outliers.has(id) and not flagged.has(id))
  outliers.retain((id, _) => flagged.has(id))
  Outcome { later_cycles, outliers, cleared, average }
}

spec fn Graph.has_scope(self, scope: Scope) -> Bool {
  are_distinct(scope.cameras)
    and are_distinct(scope.edges)
    and scope.network.camera_count() == scope.cameras.size
    and @is_numbered(scope.network.links, scope.cameras, scope.edges)
}

// The flags are those of this graph and these options, and began with what the basis implicates.
spec fn Graph.is_sifted_by(
  self,
  flags: Flags,
  whole: Scope,
  cycles: [Cycle],
  options: Options,
) -> Bool {
  identical(flags.network, whole.network)
    and identical(flags.threshold, options.threshold)
    and identical(flags.drift, options.drift)
    and flags.first_standings.size == whole.edges.size
    and every link, standing in flags.first_standings {
      standing.is_trusted == @trusts(whole.edges[link])
        and if standing.is_suspect { @is_implicated(whole.edges[link], cycles) }
    }
}
