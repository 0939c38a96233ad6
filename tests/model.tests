// Compares sifting with a slow version that follows the rules word for word. That one gets its
// bases and averages from plain solves of copies of the graph, and shares no other code. It stops
// if something is outvoted or in a near tie, since the rules then allow several answers.

import rotationgraph { Cycle, Edge, EdgeId, Graph, Options, Rotation, Solution, Step }
import vectors { vec3 }
import ./drawn { creeping_graph, disputed_graph, repetitive_graph }
import ./lookups { edge_of, orientation_of, part_of }
import ./outcomes { contradicting, has_outvoted }
import ./scenes { angle_between }

fn without(take graph: Graph, edges: [EdgeId]) -> Graph {
  for edge in edges { graph.remove_edge(edge) }
  graph
}

fn edges_flagged_by(graph: Graph, cycle: Cycle, options: Options) -> List<EdgeId> {
  limit = max(options.threshold, options.drift * F64(cycle.steps.size).sqrt())
  expect cycle.limit == limit
  if cycle.error <= limit { return [] }
  cycle.steps.map(step => step.edge).filter(id => not edge_of(graph, id).is_trusted)
}

// Returns the cycle along an untrusted edge and back by the first trusted one that contradicts it.
fn contradiction_of(graph: Graph, id: EdgeId, options: Options) -> Cycle? {
  edge = edge_of(graph, id)
  trusted = try contradicting(graph, id, options)
  other = edge_of(graph, trusted)
  back = if other.from == edge.to { other.rotation } else { other.rotation.inverse() }
  Cycle {
    steps: [
      Step { edge: id, from: edge.from, to: edge.to },
      Step { edge: trusted, from: edge.to, to: edge.from },
    ],
    error: edge.rotation.times(back).to_rotation_vector().length(),
    limit: max(options.threshold, options.drift * 2.0.sqrt()),
  }
}

// Only the cycles are wanted, so the averaging is told to stop at once.
fn basis_of(graph: Graph, options: Options) -> List<Cycle> {
  graph.solve(Options { ..options, sift: false, tolerance: F64.infinity(), max_rounds: 1 }).cycles
}

fn residual_of(state: Solution, edge: Edge) -> F64? {
  if part_of(state, edge.from) != part_of(state, edge.to) { return none }
  estimate = orientation_of(state.orientations, edge.from).times(edge.rotation)
  angle_between(estimate, orientation_of(state.orientations, edge.to))
}

// Returns where the edge puts part b's frame in part a's, or none if it isn't between them.
fn placement(state: Solution, edge: Edge, a: Int, b: Int) -> Rotation? {
  (from, to) =
    (orientation_of(state.orientations, edge.from), orientation_of(state.orientations, edge.to))
  parts = (part_of(state, edge.from), part_of(state, edge.to))
  if parts == (a, b) { return from.times(edge.rotation).times(to.inverse()) }
  if parts == (b, a) {
    return to.times(edge.rotation.inverse()).times(from.inverse())
  }

  none
}

data Proposal { position: Int, supporters: List<EdgeId> }

fn proposal_between(graph: Graph, state: Solution, a: Int, b: Int, threshold: F64) -> Proposal? {
  edges = graph.edges()
  between =
    edges.filter_map(id => placement(state, edge_of(graph, id), a, b).map(says => (id, says)))
  proposals = between.map(((id, says)) => Proposal {
    position: edges.find(id) else panic("the edge is listed"),
    supporters: between
      .filter(((other, also)) => other == id or angle_between(says, also) <= threshold)
      .map(((other, _)) => other),
  })

  best = try proposals.min_by(proposal => (-proposal.supporters.size, proposal.position))
  rivals = proposals.filter(proposal => not best.supporters.has(edges[proposal.position]))
  count = best.supporters.size
  if count >= 2 and rivals.all(rival => count > rival.supporters.size) { best } else { none }
}

// Returns where the supporters put part b's frame in part a's, on average.
fn mean_placement(
  graph: Graph,
  state: Solution,
  supporters: [EdgeId],
  winner: EdgeId,
  a: Int,
  b: Int,
) -> Rotation {
  guess = placement(state, edge_of(graph, winner), a, b) else panic("it's between the parts")
  var sum = vec3(0.0, 0.0, 0.0)
  for id in supporters {
    says = placement(state, edge_of(graph, id), a, b) else panic("it's between the parts")
    sum += guess.inverse().times(says).to_rotation_vector()
  }

  guess.times(Rotation.from_rotation_vector(sum / F64(supporters.size)))
}

// Joins parts as rigid wholes, and returns the supporters.
fn join_in_round(graph: Graph, edit state: Solution, threshold: F64) -> List<EdgeId> {
  var proposals = List<Proposal>(), cleared = List<EdgeId>()
  for b in 0..state.parts.size {
    for a in 0..b {
      if proposal_between(graph, state, a, b, threshold) is some(found) { proposals.push(found) }
    }
  }

  for join in proposals.sorted_by(proposal => (-proposal.supporters.size, proposal.position)) {
    winner = graph.edges()[join.position]
    (a, b) =
      (part_of(state, edge_of(graph, winner).from), part_of(state, edge_of(graph, winner).to))
    if a == b { continue }
    frame = mean_placement(graph, state, join.supporters, winner, a, b)
    for camera in copy state.parts[b].cameras {
      state.orientations[camera] = frame.times(orientation_of(state.orientations, camera))
      state.parts[a].cameras.push(camera)
    }

    state.parts.remove(b)
    cleared.extend(join.supporters)
  }

  cleared
}

fn cleared_in_pass(
  graph: Graph,
  take state: Solution,
  flagged: [EdgeId],
  threshold: F64,
) -> List<EdgeId> {
  var cleared = flagged.filter(
    id => residual_of(state, edge_of(graph, id)) is some(angle) and angle <= threshold
  )
  loop {
    supporters = join_in_round(graph, edit state, threshold)
    if supporters.is_empty() { return cleared }
    cleared.extend(supporters)
  }
}

fn average_without(graph: Graph, flagged: [EdgeId], options: Options) -> Solution {
  without(graph, flagged).solve(Options { ..options, sift: false, threshold: F64.infinity() })
}

// Returns the average once a pass changes no flag.
fn run_passes(graph: Graph, edit flagged: List<EdgeId>, options: Options) -> Solution {
  contradicted = graph.edges().filter(id => contradicting(graph, id, options) is not none)
  var flaggings = copy contradicted
  loop {
    state = average_without(graph, flagged, options)
    cleared = cleared_in_pass(graph, state, flagged, options.threshold)
    strays = contradicted.filter(id => {
      not flagged.has(id)
        and flaggings.count(other => other == id) < 8
        and residual_of(state, edge_of(graph, id)) is some(angle)
        and angle > options.threshold
    })

    if cleared.is_empty() and strays.is_empty() { return state }
    flagged.retain(id => not cleared.has(id))
    flagged.extend(strays)
    flaggings.extend(strays)
  }
}

// Returns a solution's flagged edges as its outliers, for those who need no more than that.
fn with_flagged(take state: Solution, flagged: [EdgeId]) -> Solution {
  Solution { ..state, outliers: Map.of(flagged, id => (id, List<Size>())) }
}

fn sift_slowly(graph: Graph, options: Options) -> Solution {
  cycles = basis_of(graph, options)
  var flagged = cycles.flat_map(cycle => edges_flagged_by(graph, cycle, options))
  var later_cycles = List<Cycle>()
  for id in graph.edges() {
    cycle = contradiction_of(graph, id, options) else continue
    if not flagged.has(id) { later_cycles.push(cycle) }
    flagged.push(id)
  }

  loop {
    flagging = basis_of(without(graph, flagged), options)
      .filter(cycle => not edges_flagged_by(graph, cycle, options).is_empty())
    if flagging.is_empty() { break }
    flagged.extend(flagging.flat_map(cycle => edges_flagged_by(graph, cycle, options)))
    later_cycles.extend(flagging)
  }

  whole = graph.solve(Options { threshold: F64.infinity(), tolerance: F64.infinity() })
  later_cycles.sort_by(cycle => part_of(whole, cycle.steps[0].from))

  ever_flagged = copy flagged
  state = run_passes(graph, edit flagged, options)
  var outliers = Map<EdgeId, List<Size>>(), residuals = Map<EdgeId, F64>()
  for position, cycle in cycles + later_cycles {
    for id in edges_flagged_by(graph, cycle, options) {
      if flagged.has(id) { outliers.get_or_insert(id, []).push(position) }
    }
  }

  for id in graph.edges() {
    if residual_of(state, edge_of(graph, id)) is some(angle) { residuals[id] = angle }
  }

  cleared = graph.edges().filter(id => ever_flagged.has(id) and not flagged.has(id))
  Solution { ..state, residuals, cycles, later_cycles, outliers, cleared }
}

// Returns true if an isolated camera has two sides, of two edges or more, that are near enough for
// noise to explain. No cycle here has more than twelve edges.
fn has_near_tie(graph: Graph, state: Solution, threshold: F64) -> Bool {
  for camera in state.isolated_cameras() {
    for part in 0..state.parts.size {
      lone = part_of(state, camera)
      places = graph.edges().filter_map(id => placement(state, edge_of(graph, id), part, lone))
      backed = places.filter(a => places.count(b => angle_between(a, b) <= threshold) >= 2)
      if backed.any(a => backed.any(b => threshold < angle_between(a, b) <= 3.5 * threshold)) {
        return true
      }
    }
  }

  false
}

// Sifting goes on from `start`, and ends at the average of the unflagged edges. There, each camera
// and group has gone where most of its edges agree, unless they tie or that would outvote another.
fn expect_allowed_answer(graph: Graph, options: Options, start: Solution) {
  found = graph.solve(options)
  expect found.cycles == start.cycles
  expect found.later_cycles.first_items(start.later_cycles.size) == start.later_cycles

  var flagged = found.outliers.keys()
  state = average_without(graph, flagged, options)
  expect found.orientations == state.orientations and found.parts == state.parts

  next = run_passes(graph, edit flagged, options)
  expect next == state or has_outvoted(graph, with_flagged(next, flagged), options.threshold)
}

fn expect_same_answers(graph: Graph, options: Options) {
  expected = sift_slowly(graph, options) catch :not_converged {
    expect graph.solve(options) fails :not_converged
    return
  }

  if has_outvoted(graph, expected, options.threshold)
      or has_near_tie(graph, expected, options.threshold) {
    expect_allowed_answer(graph, Options { ..options, max_rounds: 1000 }, expected)
    return
  }

  found = graph.solve(options)
  expect found == Solution { ..expected, residuals: found.residuals }
  expect found.residuals.keys() == expected.residuals.keys()
  for id, angle in found.residuals {
    expect expected.residuals.get(id) is some(other) and (angle - other).abs() < 1e-12
    if found.outliers.has(id) { expect angle > options.threshold }
  }
}

test "sifting follows its rules" (seed: u32, has_drift: Bool) {
  drift = if has_drift { 3.0.to_radians() } else { 0.0 }
  expect_same_answers(disputed_graph(seed), Options { sift: true, drift })
}

test "sifting follows its rules where errors creep, and where matches repeat" (seed: u32) {
  expect_same_answers(repetitive_graph(seed), Options { sift: true })
  expect_same_answers(creeping_graph(seed), Options { sift: true })
}

test "sifting ends even if each join gets another camera outvoted, in a circle" {
  expect_same_answers(disputed_graph(25700), Options { sift: true })
}

test "sifting ends even if a contradicted edge only fits the answer while it's flagged" {
  // The trusted edges are far apart, so the average jumps from one resting place to another.
  expect_same_answers(disputed_graph(525321225), Options { sift: true })
}

test "a camera isn't put back by the edges of a group that has just been cut loose" {
  expect_same_answers(disputed_graph(395388236), Options { sift: true })
}

test "each averaging gets max_rounds, and any that runs out fails the solve" (seed: u32) {
  expect_same_answers(disputed_graph(seed), Options { sift: true, max_rounds: 1 + seed % 5 })
}
