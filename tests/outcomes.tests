// What has to be true after sifting, whatever its steps are. This is worked out from the answer and
// the graph alone.

import rotationgraph { CameraId, Edge, EdgeId, Graph, Options, Rotation, Solution }
import ./drawn { creeping_graph, disputed_graph, repetitive_graph }
import ./lookups { edge_of, orientation_of, part_of }
import ./scenes { angle_between }

// Returns the other edge's rotation in this one's direction, if they join the same two cameras.
fn rotation_beside(edge: Edge, other: Edge) -> Rotation? {
  if (other.from, other.to) == (edge.from, edge.to) { return other.rotation }
  if (other.to, other.from) == (edge.from, edge.to) { return other.rotation.inverse() }
  none
}

// Returns the first trusted edge between an untrusted one's cameras that's too far from it.
pub fn contradicting(graph: Graph, id: EdgeId, options: Options) -> EdgeId? {
  edge = edge_of(graph, id)
  if edge.is_trusted { return none }
  limit = max(options.threshold, options.drift * 2.0.sqrt())
  graph.edges().first_where(other => {
    edge_of(graph, other).is_trusted
      and rotation_beside(edge, edge_of(graph, other)) is some(rotation)
      and angle_between(edge.rotation, rotation) > limit
  })
}

fn expect_trust_upheld(graph: Graph, options: Options, solution: Solution) {
  for id in graph.edges() {
    if contradicting(graph, id, options) is none { continue }
    residual = solution.residuals.get(id) else panic("a trusted edge joins its cameras")
    expect solution.outliers.has(id) == (residual > options.threshold)
  }
}

// Returns the cameras that these edges connect to the first.
fn reached(first: CameraId, edges: [Edge]) -> Set<CameraId> {
  var found = Set.of([first])
  while edges.first_where(edge => found.has(edge.from) != found.has(edge.to)) is some(edge) {
    found.extend([edge.from, edge.to])
  }

  found
}

// Returns each camera, and each group that's tied to the rest of its part through just one pair.
fn groups_of(graph: Graph, unflagged: [Edge]) -> List<Set<CameraId>> {
  var groups = graph.cameras().map(camera => Set.of([camera]))
  for edge in unflagged {
    side = reached(edge.from, unflagged.filter(other => rotation_beside(edge, other) is none))
    if not side.has(edge.to) { groups.push(side) }
  }

  groups
}

// Returns true if the edges that tie some camera or group to its part are outvoted.
pub fn has_outvoted(graph: Graph, solution: Solution, threshold: F64) -> Bool {
  flagged = solution.outliers.keys().map(id => edge_of(graph, id))
  unflagged =
    graph.edges().filter(id => not solution.outliers.has(id)).map(id => edge_of(graph, id))
  for group in groups_of(graph, unflagged) {
    ties = unflagged.filter(edge => group.has(edge.from) != group.has(edge.to))
    if ties.is_empty() or ties.any(edge => edge.is_trusted) { continue }

    var turns = List<Rotation>()
    for edge in flagged {
      if group.has(edge.from) == group.has(edge.to) { continue }
      if part_of(solution, edge.from) != part_of(solution, edge.to) { continue }
      (from, to) = (
        orientation_of(solution.orientations, edge.from),
        orientation_of(solution.orientations, edge.to),
      )
      turn = from.times(edge.rotation).times(to.inverse())
      turns.push(if group.has(edge.to) { turn } else { turn.inverse() })
    }

    if turns.any(
      turn => turns.count(other => angle_between(turn, other) <= threshold) >= ties.size
    ) {
      return true
    }
  }

  false
}

test "an edge that a trusted one contradicts is flagged, unless it fits the answer" (
  seed: u32,
  has_drift: Bool,
) {
  graph = creeping_graph(seed)
  options = Options { sift: true, drift: if has_drift { 5.0.to_radians() } else { 0.0 } }
  expect_trust_upheld(graph, options, graph.solve(options))
}

test "sifting leaves no camera or group outvoted" (seed: u32, has_drift: Bool) {
  options = Options { sift: true, drift: if has_drift { 20.0.to_radians() } else { 0.0 } }
  for graph in [disputed_graph(seed), repetitive_graph(seed), creeping_graph(seed)] {
    expect not has_outvoted(graph, graph.solve(options), options.threshold)
  }
}
