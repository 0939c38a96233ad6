// What has to be true after sifting, whatever its steps are. This is worked out from the answer and
// the graph alone.

import math { tau }
import rotationgraph { CameraId, Edge, EdgeId, Graph, Options, Rotation, Solution }
import ./scenes { Scene, about_z, angle_between }

pub fn edge_of(graph: Graph, id: EdgeId) -> Edge {
  graph.edge(id) else panic("the edge is present")
}

pub fn orientation_of(state: Solution, camera: CameraId) -> Rotation {
  state.orientations.get(camera) else panic("every camera is oriented")
}

pub fn part_of(state: Solution, camera: CameraId) -> Int {
  state.parts.find_where(part => part.cameras.has(camera)) else panic("every camera is in a part")
}

// Returns the other edge's rotation in this one's direction, if they join the same two cameras.
fn rotation_beside(edge: Edge, other: Edge) -> Rotation? {
  if (other.from, other.to) == (edge.from, edge.to) { return other.rotation }
  if (other.to, other.from) == (edge.from, edge.to) { return other.rotation.inverse() }
  none
}

// Returns the first trusted edge between an untrusted one's cameras that's too far from it.
pub fn contradicting(graph: Graph, id: EdgeId, options: Options) -> EdgeId? {
  edge = edge_of(graph, id)
  if edge.is_trusted { return none }
  limit = max(options.threshold, options.drift * 2.0.sqrt())
  graph.edges().first_where(other => {
    edge_of(graph, other).is_trusted
      and rotation_beside(edge, edge_of(graph, other)) is some(rotation)
      and angle_between(edge.rotation, rotation) > limit
  })
}

fn expect_trust_upheld(graph: Graph, options: Options, solution: Solution) {
  for id in graph.edges() {
    if contradicting(graph, id, options) is none { continue }
    residual = solution.residuals.get(id) else panic("a trusted edge joins its cameras")
    expect solution.outliers.has(id) == (residual > options.threshold)
  }
}

// Returns the cameras that these edges connect to the first.
fn reached(first: CameraId, edges: [Edge]) -> Set<CameraId> {
  var found = Set.of([first])
  while edges.first_where(edge => found.has(edge.from) != found.has(edge.to)) is some(edge) {
    found.extend([edge.from, edge.to])
  }

  found
}

// Returns each camera, and each group that's tied to the rest of its part through just one pair.
fn groups_of(graph: Graph, unflagged: [Edge]) -> List<Set<CameraId>> {
  var groups = graph.cameras().map(camera => Set.of([camera]))
  for edge in unflagged {
    side = reached(edge.from, unflagged.filter(other => rotation_beside(edge, other) is none))
    if not side.has(edge.to) { groups.push(side) }
  }

  groups
}

// Returns true if the edges that tie some camera or group to its part are outvoted.
pub fn has_outvoted(graph: Graph, solution: Solution, threshold: F64) -> Bool {
  flagged = solution.outliers.keys().map(id => edge_of(graph, id))
  unflagged =
    graph.edges().filter(id => not solution.outliers.has(id)).map(id => edge_of(graph, id))
  for group in groups_of(graph, unflagged) {
    ties = unflagged.filter(edge => group.has(edge.from) != group.has(edge.to))
    if ties.is_empty() or ties.any(edge => edge.is_trusted) { continue }

    var turns = List<Rotation>()
    for edge in flagged {
      if group.has(edge.from) == group.has(edge.to) { continue }
      if part_of(solution, edge.from) != part_of(solution, edge.to) { continue }
      (from, to) = (orientation_of(solution, edge.from), orientation_of(solution, edge.to))
      turn = from.times(edge.rotation).times(to.inverse())
      turns.push(if group.has(edge.to) { turn } else { turn.inverse() })
    }

    if turns.any(
      turn => turns.count(other => angle_between(turn, other) <= threshold) >= ties.size
    ) {
      return true
    }
  }

  false
}

// Wrong edges are out in only a few ways, so they often agree. The noise is near the threshold, so
// an edge's supporters often don't support each other.
pub fn disputed_graph(seed: Int) -> Graph {
  var scene = Scene(10, seed)
  count = 2 + scene.rng.below(9)
  (wrong_share, trusted_share) = (0.7 * scene.rng.float(), 0.4 * scene.rng.float() - 0.2)
  noise = 0.1 * scene.rng.float()
  for _ in 0..scene.rng.below(50) {
    from = scene.rng.below(count)
    to = (from + 1 + scene.rng.below(count - 1)) % count
    mistake = if scene.rng.chance(wrong_share) { F64(scene.rng.below(5) - 2) * 0.7 } else { 0.0 }
    whole_turns = tau * F64(scene.rng.below(2))  // This only changes the quaternion's sign.
    rotation = scene.truth[from].inverse()
      .times(about_z(mistake + whole_turns + noise * (scene.rng.float() - 0.5)))
      .times(scene.truth[to])
    scene.graph.add_edge(
      scene.cameras[from],
      scene.cameras[to],
      rotation,
      weight: 0.1 + scene.rng.float(),
      is_trusted: scene.rng.float() < trusted_share,
    )
  }

  // A removal puts the graph's own storage out of order.
  if scene.graph.edges().first() is some(first) { scene.graph.remove_edge(first) }
  scene.graph
}

// A few cameras hang together loosely, and each match may come several times, in any order.
pub fn repetitive_graph(seed: Int) -> Graph {
  var scene = Scene(12, seed), matches = List<(Size, Size, F64)>()
  (count, wrong_share) = (3 + scene.rng.below(10), 0.5 * scene.rng.float())
  for _ in 0..scene.rng.below(2 * count) {
    from = scene.rng.below(count)
    to = (from + 1 + scene.rng.below(2)) % count
    mistake = if scene.rng.chance(wrong_share) { 40.0 * F64(scene.rng.below(5) - 2) } else { 0.0 }
    matches.grow_by(1 + scene.rng.below(3), (from, to, mistake + scene.rng.float()))
  }

  scene.rng.shuffle(edit matches)
  for (from, to, degrees) in matches { scene.turn(from, to, degrees) }
  scene.graph
}

// Each pair's error wanders in steps that are under the threshold.
pub fn creeping_graph(seed: Int) -> Graph {
  var scene = Scene(4, seed), errors = Map<(Size, Size), F64>()
  for _ in 0..scene.rng.below(40) {
    from = scene.rng.below(3)
    to = from + 1 + scene.rng.below(3 - from)
    edit error = errors.get_or_insert((from, to), 0.0)
    error += 6.0 * scene.rng.float() - 1.5
    is_trusted = scene.rng.chance(0.15)
    if scene.rng.chance(0.5) {
      scene.turn(from, to, error, is_trusted)
    } else {
      scene.turn(to, from, -error, is_trusted)
    }
  }

  scene.graph
}

test "an edge that a trusted one contradicts is flagged, unless it fits the answer" (
  seed: u32,
  has_drift: Bool,
) {
  graph = creeping_graph(seed)
  options = Options { sift: true, drift: if has_drift { 5.0.to_radians() } else { 0.0 } }
  expect_trust_upheld(graph, options, graph.solve(options))
}

test "sifting leaves no camera or group outvoted" (seed: u32, has_drift: Bool) {
  options = Options { sift: true, drift: if has_drift { 20.0.to_radians() } else { 0.0 } }
  for graph in [disputed_graph(seed), repetitive_graph(seed), creeping_graph(seed)] {
    expect not has_outvoted(graph, graph.solve(options), options.threshold)
  }
}
