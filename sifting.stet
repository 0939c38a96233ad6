// Sifting, which goes on from the flagging that the basis gives.

part of rotationgraph

// How often an edge can be flagged. Flagging one edge can clear another and so on in a circle, and
// this is what ends that.
const max_flaggings = 8

// An untrusted edge on a failing cycle, which is the only kind that can be flagged.
type Suspect {
  is_flagged: Bool = false,
  flaggings_left: Size = max_flaggings,
  // Whether it's too far from a trusted edge between the same two cameras.
  is_contradicted: Bool = false,
}

// The cycles that will be reported, and the edges that they implicate.
type Findings {
  cycles: [Cycle],
  later_cycles: List<Cycle> = [],
  suspects: Map<EdgeId, Suspect> = Map(),
}

// Starts from the basis, with its outliers flagged.
fn Findings.new(cycles: [Cycle], outliers: Map<EdgeId, List<Size>>) -> Findings {
  claim never panics
  claim identical(result.cycles, cycles) and result.later_cycles.is_empty()
  claim every id: EdgeId {
    result.suspects.has(id) == outliers.has(id) and result.is_flagged(id) == outliers.has(id)
  }

  var findings = Findings { cycles }
  for id, _ in outliers {
    findings.suspects[id] = Suspect { is_flagged: true, flaggings_left: max_flaggings - 1 }
  }

  findings
}

fn Findings.is_flagged(self, id: EdgeId) -> Bool {
  @suspects.get(id) is some(suspect) and suspect.is_flagged
}

fn Findings.unflagged(self, edges: [EdgeId]) -> List<EdgeId> {
  claim every id: EdgeId { result.has(id) == (edges.has(id) and not @is_flagged(id)) }
  claim if are_distinct(edges) { are_distinct(result) }

  edges.filter(id => not @is_flagged(id))
}

// Returns false unless the edge is a suspect that's unflagged, and can still be flagged.
fn Findings.flag(edit self, id: EdgeId) -> ignorable Bool {
  edit suspect = @suspects.get(id) else return false
  if suspect.is_flagged or suspect.flaggings_left == 0 { return false }
  suspect.is_flagged = true
  suspect.flaggings_left -= 1
  true
}

// Returns false if the edge wasn't flagged.
fn Findings.clear(edit self, id: EdgeId) -> Bool {
  edit suspect = @suspects.get(id) else return false
  replace(edit suspect.is_flagged, false)
}

// Adds a failing cycle to the later ones, and makes its untrusted edges suspects.
fn Graph.report(self, take cycle: Cycle, edit findings: Findings, options: Options) {
  proved require @backs(findings, options), @is_measured(cycle, options), @flags_an_edge(cycle)
  claim @backs(findings, options)
  claim every id: EdgeId {
    findings.is_flagged(id) == (old findings).is_flagged(id)
      and findings.changes_left(id) == (old findings).changes_left(id)
  }

  for step in cycle.steps {
    if not @trusts(step.edge) { _ = findings.suspects.get_or_insert(step.edge, Suspect {}) }
  }

  findings.later_cycles.push(cycle)
}

// Checks each connected part, and then revises the flags in passes.
fn Graph.sift(self, whole: Scope, cycles: [Cycle], options: Options) -> Outcome fails SolveError {
  proved require @has_scope(whole)
  claim never panics except [counts.plus, rotations.renormalized]
  claim terminates
  claim if fails {
    (fails :not_converged)
      and last averaging.average(_, _, tolerance, max_rounds) returned none
      and identical(tolerance, options.tolerance)
      and max_rounds == options.max_rounds
  }

  var findings = Findings(cycles, @find_outliers(cycles))
  parts = @split(whole)
  for part in parts {
    @check_trust(part, edit findings, options)
    @check_again(part, edit findings, options)
  }

  // Several parts get passes of their own first, so that the whole graph then needs just one,
  // however many the worst part took.
  for part in parts {
    if parts.size > 1 and part.edges.any(id => findings.is_flagged(id)) {
      _ = @run_passes(part, edit findings, options)
    }
  }

  average = @run_passes(whole, edit findings, options)
  (outliers, cleared) = @conclude(findings, whole.edges, options)
  Outcome { later_cycles: findings.later_cycles, outliers, cleared, average }
}

// Returns the edges that end up flagged, with their cycles, and those that were cleared.
fn Graph.conclude(
  self,
  findings: Findings,
  edges: [EdgeId],
  options: Options,
) -> (Map<EdgeId, List<Size>>, List<EdgeId>) {
  proved require @backs(findings, options)
  proved require every id: EdgeId {
    if @is_implicated(id, findings.cycles + findings.later_cycles) { edges.has(id) }
  }

  claim never panics
  claim @reports_failing_cycles(result.0, findings.cycles + findings.later_cycles, result.1)
  claim every id: EdgeId { result.0.has(id) == findings.is_flagged(id) }
  claim every id: EdgeId {
    result.1.has(id)
      == (@is_implicated(id, findings.cycles + findings.later_cycles)
        and not findings.is_flagged(id))
  }

  claim every id: EdgeId {
    if result.0.has(id) { @is_implicated(id, findings.cycles + findings.later_cycles) }
  }

  claim result.1 == edges.filter(id => result.1.has(id))

  var outliers = @find_outliers(copy findings.cycles + findings.later_cycles)
  proof flags_the_implicated(self, outliers, findings.cycles + findings.later_cycles)
  cleared = edges.filter(id => outliers.has(id) and not findings.is_flagged(id))
  prove every id: EdgeId {
    cleared.has(id) == (outliers.has(id) and not findings.is_flagged(id))
  }

  outliers.retain((id, _) => findings.is_flagged(id))
  (outliers, cleared)
}

// Returns the connected parts that have edges, counting the flagged ones.
fn Graph.split(self, scope: Scope) -> List<Scope> {
  proved require @has_scope(scope)
  claim never panics except [counts.plus]
  claim every part in result { @has_scope(part) }
  claim if scope.edges.is_empty() { result.is_empty() }

  pieces.split(scope.network, forest.breadth_first(scope.network)).map(piece => Scope {
    cameras: piece.cameras.map(number => scope.cameras[number]),
    edges: piece.links.map(number => scope.edges[number]),
    network: piece.network,
  })
}

// Flags each edge that a trusted one contradicts.
fn Graph.check_trust(self, scope: Scope, edit findings: Findings, options: Options) {
  proved require @has_scope(scope), @backs(findings, options)
  claim never panics
  claim @backs(findings, options)

  is_trusted = scope.edges.map(id => @trusts(id))
  walks = contradictions.find(scope.network, is_trusted, options.threshold, options.drift)
  for walk in walks {
    cycle = @cycle_in(scope, walk, options)
    id = cycle.steps[0].edge
    if not findings.suspects.has(id) and @flags_an_edge(cycle) {
      @report(cycle, edit findings, options)
    }

    findings.flag(id)
    if edit findings.suspects.get(id) is some(suspect) { suspect.is_contradicted = true }
  }
}

fn Graph.cycle_in(self, scope: Scope, walk: Walk, options: Options) -> Cycle {
  proved require @has_scope(scope)
  proved require walk.is_measured(scope.network.links, options.threshold, options.drift)
  claim never panics
  claim @is_measured(result, options)
    and identical(result.error, walk.error)
    and identical(result.limit, walk.limit)

  cycle = cycle_of(walk, scope.cameras, scope.edges)
  proof compose_alike(self, scope.network.links, scope.cameras, scope.edges, walk.hops, cycle.steps)
  cycle
}

// Checks the unflagged edges by a basis of their own, and so on until a check flags nothing.
fn Graph.check_again(self, scope: Scope, edit findings: Findings, options: Options) {
  proved require @has_scope(scope), @backs(findings, options)
  claim never panics except [counts.plus]
  claim terminates
  claim @backs(findings, options)

  var checked_count = scope.edges.size
  loop {
    decreases checked_count

    kept = findings.unflagged(scope.edges)
    if kept.size >= checked_count { return }
    checked_count = kept.size
    for cycle in take @cycles_of(@numbered(scope.cameras, kept), scope.cameras, kept, options) {
      if not @flags_an_edge(cycle) { continue }
      edges = cycle.steps.map(step => step.edge)
      @report(cycle, edit findings, options)
      for id in edges { findings.flag(id) }
    }
  }
}

fn Graph.flags_an_edge(self, cycle: Cycle) -> Bool {
  cycle.error > cycle.limit and cycle.steps.any(step => not @trusts(step.edge))
}

// Averages the unflagged edges and revises the flags, until a pass changes none.
fn Graph.run_passes(self, scope: Scope, edit findings: Findings, options: Options) -> Average
    fails SolveError {
  proved require @has_scope(scope), @backs(findings, options)
  claim never panics except [counts.plus, rotations.renormalized]
  claim terminates
  claim if fails {
    (fails :not_converged)
      and last averaging.average(_, _, tolerance, max_rounds) returned none
      and identical(tolerance, options.tolerance)
      and max_rounds == options.max_rounds
  }

  claim if scope.edges.is_empty() and options.tolerance > 0.0 and options.max_rounds > 0 {
    succeeds
  }

  claim @backs(findings, options)
  claim if succeeds {
    @is_numbered(result.kept.links, scope.cameras, findings.unflagged(scope.edges))
      and result.kept.camera_count() == scope.cameras.size
      and result.trees.spans(result.kept)
      and result.orientations.size == scope.cameras.size
      and result.trees.fixes_roots(result.orientations)
  }

  claim if succeeds {
    kept = @numbered(scope.cameras, findings.unflagged(scope.edges))
    identical(
      averaging.average(kept, forest.heaviest(kept), options.tolerance, options.max_rounds),
      some(result.orientations),
    )
  }

  claim if succeeds {
    every number, link in scope.network.links {
      if findings.is_flagged(scope.edges[number])
          and result.trees.roots[link.from] == result.trees.roots[link.to] {
        not (link.residual(result.orientations) <= options.threshold)
      }
    }
  }

  loop {
    invariant @backs(findings, options)
    decreases scope.edges.sum(id => findings.changes_left(id))

    spec before = findings
    kept = @numbered(scope.cameras, findings.unflagged(scope.edges))
    average = Average.of(kept, options.tolerance, options.max_rounds) else fail :not_converged
    Average { trees, orientations, .. } = average
    standings = scope.edges.map(id => @standing_of(id, findings))
    if revise(scope, standings, trees, orientations, edit findings, options) {
      proof runs_down(findings, before, scope.edges)
      continue
    }

    ruling =
      rulings.rule(scope.network, standings, trees, orientations, options.threshold, options.drift)
    if not @carry_out(ruling, scope, edit findings, options) {
      prove identical(findings.unflagged(scope.edges), before.unflagged(scope.edges)) by {
        filter_same(scope.edges, id => not findings.is_flagged(id), id => not before.is_flagged(id))
      }

      return average
    }

    proof runs_down(findings, before, scope.edges)
  }
}

fn Graph.standing_of(self, id: EdgeId, findings: Findings) -> Standing {
  suspect = findings.suspects.get(id)
  Standing {
    is_trusted: @trusts(id),
    is_flagged: suspect?.is_flagged == true,
    is_suspect: suspect is not none,
    flaggings_left: suspect?.flaggings_left else max_flaggings,
  }
}

// Returns whether that changed a flag.
fn Graph.carry_out(
  self,
  ruling: Ruling,
  scope: Scope,
  edit findings: Findings,
  options: Options,
) -> Bool {
  proved require @has_scope(scope), @backs(findings, options)
  proved require every change in ruling.changes { change.link < scope.edges.size }
  proved require every walk in ruling.walks {
    walk.is_measured(scope.network.links, options.threshold, options.drift)
  }

  claim never panics
  claim @backs(findings, options)
  claim findings.follows(old findings, scope.edges, result)

  for walk in ruling.walks {
    cycle = @cycle_in(scope, walk, options)
    if @flags_an_edge(cycle) { @report(cycle, edit findings, options) }
  }

  var is_changed = false
  for change in ruling.changes {
    id = scope.edges[change.link]
    if (if change.is_flagged { findings.flag(id) } else { findings.clear(id) }) {
      is_changed = true
    }
  }

  is_changed
}

// Clears the edges that agree with the answer or join two parts, and flags the contradicted ones
// that don't agree. Returns whether that changed a flag. `trees` and `orientations` are what the
// unflagged edges give.
fn revise(
  scope: Scope,
  standings: [Standing],
  trees: Forest,
  orientations: [Rotation],
  edit findings: Findings,
  options: Options,
) -> Bool {
  proved require are_distinct(scope.edges), scope.edges.size == scope.network.links.size
  proved require standings.size == scope.edges.size, trees.has_cameras(scope.network.camera_count())
  proved require orientations.size == scope.network.camera_count()
  claim never panics except [rotations.renormalized]
  claim every id: EdgeId { findings.suspects.has(id) == (old findings).suspects.has(id) }
  claim findings.follows(old findings, scope.edges, result)
  claim every number, link in scope.network.links {
    if (old findings).is_flagged(scope.edges[number])
        and trees.roots[link.from] == trees.roots[link.to] {
      findings.is_flagged(scope.edges[number]) != (link.residual(orientations) <= options.threshold)
    }
  }

  is_supporter =
    joins.find_supporters(scope.network, standings, trees, orientations, options.threshold)
  var is_changed = false
  for number, link in scope.network.links {
    invariant every later in number..scope.edges.size {
      findings.is_flagged(scope.edges[later]) == (old findings).is_flagged(scope.edges[later])
    }

    invariant every done, earlier in scope.network.links[..number] {
      if (old findings).is_flagged(scope.edges[done])
          and trees.roots[earlier.from] == trees.roots[earlier.to] {
        findings.is_flagged(scope.edges[done])
          != (earlier.residual(orientations) <= options.threshold)
      }
    }

    id = scope.edges[number]
    is_contradicted = (findings.suspects.get(id) else continue).is_contradicted
    agrees = if trees.roots[link.from] == trees.roots[link.to] {
      link.residual(orientations) <= options.threshold
    } else {
      is_supporter[number]
    }

    if (if agrees { findings.clear(id) } else { is_contradicted and findings.flag(id) }) {
      is_changed = true
    }
  }

  is_changed
}

spec fn Graph.has_scope(self, scope: Scope) -> Bool {
  are_distinct(scope.cameras)
    and are_distinct(scope.edges)
    and scope.network.camera_count() == scope.cameras.size
    and @is_numbered(scope.network.links, scope.cameras, scope.edges)
}

// Each later cycle fails and has an untrusted edge, and each suspect is on a cycle that does.
spec fn Graph.backs(self, findings: Findings, options: Options) -> Bool {
  (every cycle in findings.later_cycles { @is_measured(cycle, options) and @flags_an_edge(cycle) })
    and every id: EdgeId {
      if findings.suspects.has(id) {
        @is_implicated(id, findings.cycles) or @is_implicated(id, findings.later_cycles)
      }
    }
}

// How many more times an edge can be flagged or cleared.
spec fn Findings.changes_left(self, id: EdgeId) -> Int {
  suspect = @suspects.get(id) else return 2 * max_flaggings
  2 * suspect.flaggings_left + Int(suspect.is_flagged)
}

// Since `before`, either one of these edges has used up a change, or no flag has changed.
spec fn Findings.follows(self, before: Findings, edges: [EdgeId], is_changed: Bool) -> Bool {
  (every id: EdgeId { @changes_left(id) <= before.changes_left(id) })
    and if is_changed {
      any id in edges { @changes_left(id) < before.changes_left(id) }
    } else {
      every id: EdgeId { @is_flagged(id) == before.is_flagged(id) }
    }
}
