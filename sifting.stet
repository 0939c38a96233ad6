// Sifting, which goes on from the flagging that the basis gives.

part of rotationgraph

// How often an edge can be flagged. Flagging one edge can clear another and so on in a circle, and
// this is what ends that.
const max_flaggings = 8

// An untrusted edge on a failing cycle, which is the only kind that can be flagged.
type Suspect {
  is_flagged: Bool = false,
  flaggings_left: Size = max_flaggings,
  // Whether it's too far from a trusted edge between the same two cameras.
  is_contradicted: Bool = false,
}

// The cycles that will be reported, and the edges that they implicate.
type Findings {
  cycles: List<Cycle>,
  later_cycles: List<Cycle> = [],
  suspects: Map<EdgeId, Suspect> = Map(),
}

// Some cameras and all their edges, which `network` numbers in this order.
type Scope { cameras: List<CameraId>, edges: List<EdgeId>, network: Network }

fn Findings.is_flagged(self, id: EdgeId) -> Bool {
  @suspects.get(id) is some(suspect) and suspect.is_flagged
}

fn Findings.unflagged(self, edges: [EdgeId]) -> List<EdgeId> {
  edges.filter(id => not @is_flagged(id))
}

// Returns false unless the edge is a suspect that's unflagged, and can still be flagged.
fn Findings.flag(edit self, id: EdgeId) -> ignorable Bool {
  edit suspect = @suspects.get(id) else return false
  if suspect.is_flagged or suspect.flaggings_left == 0 { return false }
  suspect.is_flagged = true
  suspect.flaggings_left -= 1
  true
}

// Returns false if the edge wasn't flagged.
fn Findings.clear(edit self, id: EdgeId) -> Bool {
  edit suspect = @suspects.get(id) else return false
  replace(edit suspect.is_flagged, false)
}

// Adds a failing cycle to the later ones, and makes its untrusted edges suspects.
fn Graph.report(self, take cycle: Cycle, edit findings: Findings) {
  for step in cycle.steps {
    if not @trusts(step.edge) { _ = findings.suspects.get_or_insert(step.edge, Suspect {}) }
  }

  findings.later_cycles.push(cycle)
}

// Checks each connected part by itself. If there are several, it also makes each one's passes, so
// that the whole graph then needs just one, however many the worst part took.
fn Graph.sift_parts(self, whole: Scope, edit findings: Findings, options: Options)
    fails SolveError {
  parts = whole.parts()
  for part in parts {
    @check_trust(part, edit findings, options)
    @check_again(part, edit findings, options)
  }

  if parts.size == 1 { return }
  for part in parts {
    if part.edges.any(id => findings.is_flagged(id)) {
      _ = @run_passes(part, edit findings, options)
    }
  }
}

// Returns the connected parts that have edges, counting the flagged ones.
fn Scope.parts(self) -> List<Scope> {
  pieces.split(@network, forest.breadth_first(@network)).map(piece => Scope {
    cameras: piece.cameras.map(number => @cameras[number]),
    edges: piece.links.map(number => @edges[number]),
    network: piece.network,
  })
}

// Flags each edge that a trusted one contradicts.
fn Graph.check_trust(self, scope: Scope, edit findings: Findings, options: Options) {
  is_trusted = scope.edges.map(id => @trusts(id))
  walks = contradictions.find(scope.network, is_trusted, options.threshold, options.drift)
  for walk in walks {
    cycle = cycle_of(walk, scope.cameras, scope.edges)
    id = cycle.steps[0].edge
    if not findings.suspects.has(id) { @report(cycle, edit findings) }
    findings.flag(id)
    if edit findings.suspects.get(id) is some(suspect) { suspect.is_contradicted = true }
  }
}

// Checks the unflagged edges by a basis of their own, and so on until a check flags nothing.
fn Graph.check_again(self, scope: Scope, edit findings: Findings, options: Options) {
  var checked_count = scope.edges.size
  loop {
    decreases checked_count

    kept = findings.unflagged(scope.edges)
    if kept.size >= checked_count { return }
    checked_count = kept.size
    for cycle in take @cycles_of(@numbered(scope.cameras, kept), scope.cameras, kept, options) {
      if not @flags_an_edge(cycle) { continue }
      edges = cycle.steps.map(step => step.edge)
      @report(cycle, edit findings)
      for id in edges { findings.flag(id) }
    }
  }
}

fn Graph.flags_an_edge(self, cycle: Cycle) -> Bool {
  cycle.error > cycle.limit and cycle.steps.any(step => not @trusts(step.edge))
}

// Averages the unflagged edges. When sifting, it then revises the flags and starts again, until a
// pass changes none.
fn Graph.run_passes(
  self,
  scope: Scope,
  edit findings: Findings,
  options: Options,
) -> (Forest, List<Rotation>) fails SolveError {
  loop {
    kept = @numbered(scope.cameras, findings.unflagged(scope.edges))
    trees = forest.heaviest(kept)
    orientations =
      averaging.average(kept, trees, options.tolerance, options.max_rounds) else fail :not_converged

    if not options.sift { return (trees, orientations) }
    standings = scope.edges.map(id => @standing_of(id, findings))
    if revise(scope, standings, trees, orientations, edit findings, options) { continue }
    ruling =
      rulings.rule(scope.network, standings, trees, orientations, options.threshold, options.drift)
    if not @carry_out(ruling, scope, edit findings) { return (trees, orientations) }
  }
}

fn Graph.standing_of(self, id: EdgeId, findings: Findings) -> Standing {
  suspect = findings.suspects.get(id)
  Standing {
    is_trusted: @trusts(id),
    is_flagged: suspect?.is_flagged == true,
    is_suspect: suspect is not none,
    is_worn_out: suspect?.flaggings_left == 0,
  }
}

// Returns whether that changed a flag.
fn Graph.carry_out(self, ruling: Ruling, scope: Scope, edit findings: Findings) -> Bool {
  for walk in ruling.walks {
    cycle = cycle_of(walk, scope.cameras, scope.edges)
    if @flags_an_edge(cycle) { @report(cycle, edit findings) }
  }

  var is_changed = false
  for number, id in scope.edges {
    if ruling.is_flagged[number] == findings.is_flagged(id) { continue }
    if (if ruling.is_flagged[number] { findings.flag(id) } else { findings.clear(id) }) {
      is_changed = true
    }
  }

  is_changed
}

// Clears the edges that agree with the answer or join two parts, and flags the contradicted ones
// that don't agree. Returns whether that changed a flag. `trees` and `orientations` are what the
// unflagged edges give.
fn revise(
  scope: Scope,
  standings: [Standing],
  trees: Forest,
  orientations: [Rotation],
  edit findings: Findings,
  options: Options,
) -> Bool {
  claim every number, link in scope.network.links {
    if (old findings).is_flagged(scope.edges[number])
        and trees.roots[link.from] == trees.roots[link.to] {
      findings.is_flagged(scope.edges[number]) != (link.residual(orientations) <= options.threshold)
    }
  }

  is_supporter =
    joins.find_supporters(scope.network, standings, trees, orientations, options.threshold)
  var is_changed = false
  for number, link in scope.network.links {
    id = scope.edges[number]
    is_contradicted = (findings.suspects.get(id) else continue).is_contradicted
    agrees = if trees.roots[link.from] == trees.roots[link.to] {
      link.residual(orientations) <= options.threshold
    } else {
      is_supporter[number]
    }

    if (if agrees { findings.clear(id) } else { is_contradicted and findings.flag(id) }) {
      is_changed = true
    }
  }

  is_changed
}
