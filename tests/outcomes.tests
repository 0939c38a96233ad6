// What has to be true after sifting, whatever its steps are. This is worked out from the answer and
// the graph alone.

import rotationgraph { Edge, EdgeId, Graph, Options, Rotation, Solution }
import ./scenes { Scene, angle_between }

pub fn edge_of(graph: Graph, id: EdgeId) -> Edge {
  graph.edge(id) else panic("the edge is present")
}

// Returns the other edge's rotation in this one's direction, if they join the same two cameras.
fn rotation_beside(edge: Edge, other: Edge) -> Rotation? {
  if (other.from, other.to) == (edge.from, edge.to) { return other.rotation }
  if (other.to, other.from) == (edge.from, edge.to) { return other.rotation.inverse() }
  none
}

// Returns the first trusted edge between an untrusted one's cameras that's too far from it.
pub fn contradicting(graph: Graph, id: EdgeId, options: Options) -> EdgeId? {
  edge = edge_of(graph, id)
  if edge.is_trusted { return none }
  limit = max(options.threshold, options.drift * 2.0.sqrt())
  graph.edges().first_where(other => {
    edge_of(graph, other).is_trusted
      and rotation_beside(edge, edge_of(graph, other)) is some(rotation)
      and angle_between(edge.rotation, rotation) > limit
  })
}

fn expect_trust_upheld(graph: Graph, options: Options, solution: Solution) {
  for id in graph.edges() {
    if contradicting(graph, id, options) is none { continue }
    residual = solution.residuals.get(id) else panic("a trusted edge joins its cameras")
    expect solution.outliers.has(id) == (residual > options.threshold)
  }
}

// Each pair's error wanders in steps that are under the threshold.
pub fn creeping_graph(seed: Int) -> Graph {
  var scene = Scene(4, seed), errors = Map<(Size, Size), F64>()
  for _ in 0..scene.rng.below(40) {
    from = scene.rng.below(3)
    to = from + 1 + scene.rng.below(3 - from)
    edit error = errors.get_or_insert((from, to), 0.0)
    error += 6.0 * scene.rng.float() - 1.5
    is_trusted = scene.rng.chance(0.15)
    if scene.rng.chance(0.5) {
      scene.turn(from, to, error, is_trusted)
    } else {
      scene.turn(to, from, -error, is_trusted)
    }
  }

  scene.graph
}

test "an edge that a trusted one contradicts is flagged, unless it fits the answer" (
  seed: u32,
  has_drift: Bool,
) {
  graph = creeping_graph(seed)
  options = Options { sift: true, drift: if has_drift { 5.0.to_radians() } else { 0.0 } }
  expect_trust_upheld(graph, options, graph.solve(options))
}
