import rotationgraph { CameraId, Graph, Options, Rotation, Solution }
import vectors { vec3 }
import extra/space { Quat }
import ./lookups { edge_of, orientation_of }
import ./scenes {
  Number, Pairs, Scene, about_z, angle_between, identity, weighted_squared_error, without_loops,
}

test "two measurements of one pair meet at their weighted mean, at any scale of weights" {
  scale = each(1.0, 5e307, 5e-324)
  var graph = Graph.new()
  a = graph.add_camera()
  b = graph.add_camera()
  heavy = graph.add_edge(a, b, about_z(0.50), weight: 3.0 * scale)
  light = graph.add_edge(b, a, about_z(-0.54), weight: scale)

  solution = graph.solve()
  expect solution.orientations.get(a) == identity
  expect solution.orientations.get(b) is some(found) and angle_between(found, about_z(0.51)) < 1e-9
  expect solution.residuals.get(heavy) is some(angle) and (angle - 0.01).abs() < 1e-9
  expect solution.residuals.get(light) is some(angle) and (angle - 0.03).abs() < 1e-9
}

test "a quaternion and its negative are the same measurement, even at half a turn" {
  var graph = Graph.new()
  a = graph.add_camera()
  b = graph.add_camera()
  graph.add_edge(a, b, about_z(179.0.to_radians()))
  graph.add_edge(a, b, about_z((-179.0).to_radians()))
  expect graph.solve().orientations.get(b) is some(found)
    and angle_between(found, about_z(180.0.to_radians())) < 1e-9
}

test "a loop's error is shared equally among its edges" {
  count = each(6, 3000)
  var scene = Scene(count, seed: 2)
  for camera in 1..count { scene.measure(camera - 1, camera) }
  scene.measure(count - 1, 0, error: 0.06)
  expect scene.graph.solve().residuals.all((_, angle) => (angle - 0.06 / F64(count)).abs() < 1e-10)
}

test "a very heavy edge takes none of a loop's error, and the rest share it" {
  var scene = Scene(6, seed: 2)
  heavy = scene.measure(2, 3, weight: 1e9)
  for camera in [1, 2, 4, 5] { scene.measure(camera - 1, camera) }
  scene.measure(5, 0, error: 0.05)
  for edge, angle in scene.graph.solve().residuals {
    expect (angle - if edge == heavy { 0.0 } else { 0.01 }).abs() < 1e-6
  }
}

test "two cameras that a very heavy edge joins are moved together by the light ones" {
  heavy = each(1.0, 1e3, 1e6, 1e11, 1e12, 1e13, 1e20, 1e308)
  var graph = Graph.new()
  cameras = List.filled_by(4, _ => graph.add_camera())
  for from, (degrees, weight) in [(10.0, 2.0), (10.0, heavy), (10.0, 1.0), (-26.0, 1.0)] {
    graph.add_edge(cameras[from], cameras[(from + 1) % 4], about_z(degrees.to_radians()), weight)
  }

  // The loop is out by 4 degrees, and an edge's share of that goes by one over its weight.
  expected = 10.0 - 4.0 * 0.5 / (2.5 + 1.0 / heavy)
  expect graph.solve().orientations.get(cameras[1]) is some(found)
    and angle_between(found, about_z(expected.to_radians())) < 1e-9
}

test "a loop's error is shared by one over each weight, however far apart they are" (
  seed: u8,
  decades: u8,
) {
  var scene = Scene(12, seed)
  weights = List.filled_by(12, _ => 10.0.pow(F64(decades) * (2.0 * scene.rng.float() - 1.0)))
  for from, weight in weights {
    scene.measure(from, (from + 1) % 12, error: if from == 0 { 0.05 } else { 0.0 }, weight)
  }

  residuals = scene.graph.solve().residuals.values()
  total = weights.sum(weight => 1.0 / weight)
  for number, weight in weights {
    expect (residuals[number] - 0.05 / (weight * total)).abs() < 1e-9
  }
}

test "a wide graph settles in a few rounds" {
  var strip = Scene(200, seed: 4), grid = Scene(400, seed: 4)
  strip.measure_strip(reach: 4, error: 0.01)
  grid.measure_grid(width: 20, error: 0.01)
  expect strip.graph.solve(Options { max_rounds: 8 }) succeeds
  expect grid.graph.solve(Options { max_rounds: 8 }) succeeds
}

test "a wide graph settles in a few rounds, however far apart its weights are" {
  decades = each(4.0, 20.0, 300.0)
  var scene = Scene(200, seed: 4)
  for from in 0..200 {
    for reach in [1, 15] {
      weight = 10.0.pow(decades * scene.rng.float())
      scene.measure(from, (from + reach) % 200, error: 0.001, weight)
    }
  }

  expect scene.graph.solve(Options { max_rounds: 8 }) succeeds
}

test "one heavy edge doesn't slow the settling of many that weigh about the same" {
  var scene = Scene(101, seed: 4)
  scene.measure(0, 100, weight: 10.0.powi(each(1..8)))
  for from in 0..100 {
    scene.measure(from, (from + 1) % 100, error: 0.001, weight: 0.5 + scene.rng.float())
  }

  expect scene.graph.solve(Options { max_rounds: 4 }) succeeds
}

test "orientations that haven't settled aren't returned" {
  var scene = Scene(3, seed: 3)
  for camera in 0..3 { scene.measure(camera, (camera + 1) % 3, error: 0.01) }
  expect scene.graph.solve(Options { max_rounds: 1 }) fails :not_converged
  expect scene.graph.solve(Options { tolerance: 1e-300 }) fails :not_converged
  expect scene.graph.solve(Options { max_rounds: 1, tolerance: 0.1 }) succeeds
}

test "nothing settles in no rounds, even with no edges" {
  graph = Scene(each(0, 2), seed: 1).graph
  options = Options { sift: each(false, true), max_rounds: 0 }
  expect graph.solve(options) fails :not_converged
  expect graph.solve(Options { ..options, max_rounds: 1 }) succeeds
  expect graph.solve(Options { ..options, drift: -1.0 }) fails :invalid_drift
}

test "a tolerance has to be above zero" {
  expect Graph.new()
    .solve(Options { tolerance: each(0.0, -1.0, 0.0 / 0.0) }) fails :invalid_tolerance
}

test "no small turn of a camera makes the orientations fit better" (generated: Pairs, seed: u8) {
  var scene = Scene(9, seed)
  for (from, to) in without_loops(generated) {
    scene.measure(from, to, error: 0.009, weight: 0.5 + scene.rng.float())
  }

  solution = scene.graph.solve()
  least = weighted_squared_error(scene.graph, solution.orientations)
  for camera, orientation in solution.orientations {
    for axis in [vec3(1.0, 0.0, 0.0), vec3(0.0, 1.0, 0.0), vec3(0.0, 0.0, 1.0)] {
      for angle in [1e-6, -1e-6] {
        var turned = copy solution.orientations
        turned[camera] = orientation.times(Quat.from_rotation_vector(axis * angle))
        expect weighted_squared_error(scene.graph, turned) >= least
      }
    }
  }
}

// The spec's own method: starting from the truth, move each camera but the first to the average of
// its neighbours' estimates, many times over. Every camera has to be connected to the first.
fn average_plainly(scene: Scene) -> Map<CameraId, Rotation> {
  var orientations = Map<CameraId, Rotation>()
  for number, camera in scene.cameras { orientations[camera] = scene.true_rotation(0, number) }
  for _ in 0..500 {
    for camera in scene.cameras[1..] {
      orientations[camera] = neighbours_average(scene.graph, orientations, camera)
    }
  }

  orientations
}

fn neighbours_average(
  graph: Graph,
  orientations: Map<CameraId, Rotation>,
  camera: CameraId,
) -> Rotation {
  own = orientation_of(orientations, camera)
  var sum = vec3(0.0, 0.0, 0.0), total_weight = 0.0
  for id in graph.edges() {
    edge = edge_of(graph, id)
    if edge.from != camera and edge.to != camera { continue }
    (other, rotation) = if edge.to == camera {
      (edge.from, edge.rotation)
    } else {
      (edge.to, edge.rotation.inverse())
    }

    estimate = orientation_of(orientations, other).times(rotation)
    sum += own.inverse().times(estimate).to_rotation_vector() * edge.weight
    total_weight += edge.weight
  }

  own.times(Quat.from_rotation_vector(sum / total_weight))
}

test "the answer is the one that plain averaging reaches" {
  var scene = Scene(6, seed: each(1..4))
  scene.measure_grid(width: 3, error: 0.2)
  scene.measure(5, 0, error: 0.2, weight: 2.5)
  found = scene.graph.solve(Options { threshold: F64.infinity() }).orientations
  for camera, expected in average_plainly(scene) {
    expect found.get(camera) is some(orientation) and angle_between(orientation, expected) < 1e-9
  }
}

test "each camera and group ends at its neighbours' average, however far apart the weights are" (
  generated: Pairs,
  seed: u8,
  decades: u8,
) {
  expect_averages(generated, seed, decades)
}

test "cameras settle when their links are far lighter than others in their part" {
  expect_averages(
    [(1, 0), (0, 1), (0, 1), (3, 2), (0, 1), (0, 1), (0, 1), (2, 0), (0, 1), (1, 0), (3, 2)],
    seed: 249,
    decades: 56,
  )
}

fn expect_averages(pairs: Pairs, seed: u8, decades: u8) {
  var scene = Scene(9, seed)
  for (from, to) in without_loops(pairs) {
    scene.measure(from, to, error: 0.009, weight: 10.0.powi(scene.rng.below(Int(decades) + 1)))
  }

  solution = scene.graph.solve()
  for camera, orientation in solution.orientations {
    if solution.isolated_cameras().has(camera) { continue }
    expect angle_between(
      orientation,
      neighbours_average(scene.graph, solution.orientations, camera),
    ) < 1e-9
  }

  expect_balanced_groups(scene, solution)
}

// Cameras that a heavy edge joins are each at their neighbours' average wherever the pair is. So
// this takes every set of cameras, and averages the turns that the edges leaving it ask for.
fn expect_balanced_groups(scene: Scene, solution: Solution) {
  set_count = 1 << scene.cameras.size
  var sums = List.filled(set_count, vec3(0.0, 0.0, 0.0)), weights = List.filled(set_count, 0.0)
  for id in scene.graph.edges() {
    if solution.outliers.has(id) { continue }
    edge = edge_of(scene.graph, id)
    from = orientation_of(solution.orientations, edge.from)
    to = orientation_of(solution.orientations, edge.to)
    pull = from.times(edge.rotation).times(to.inverse()).to_rotation_vector() * edge.weight
    from_bit = 1 << (scene.cameras.find(edge.from) else panic("the camera is in the scene"))
    to_bit = 1 << (scene.cameras.find(edge.to) else panic("the camera is in the scene"))
    for set in 0..set_count {
      if ((set & from_bit) == 0) == ((set & to_bit) == 0) { continue }
      sums[set] += if (set & to_bit) == 0 { pull * -1.0 } else { pull }
      weights[set] += edge.weight
    }
  }

  for set, weight in weights {
    if weight > 0.0 { expect (sums[set] / weight).length() < 1e-9 }
  }
}

test "errors so small that their squares round to zero are harmless" {
  for exponent in -1640..-1590 {
    var graph = Graph.new()
    cameras = List.filled_by(4, _ => graph.add_camera())
    for (from, to) in [(0, 1), (1, 2), (2, 3), (3, 1), (1, 3), (2, 3)] {
      graph.add_edge(cameras[from], cameras[to], about_z(10.0.pow(F64(exponent) / 10.0)))
    }

    expect graph.solve().residuals.all((_, angle) => angle < 1e-150)
  }
}

// A rotation and a weight that may be any floats at all.
data WildEdge { from: Number, to: Number, parts: [F64; 4], weight: F64 }

test "any edges that a graph accepts give rotations and angles, and never a NaN" (
  edges: List<WildEdge>,
  is_flagging: Bool,
) {
  var scene = Scene(9, seed: 1)
  for edge in edges {
    (from, to) = (scene.cameras[edge.from], scene.cameras[edge.to])
    _ = scene.graph.add_edge(from, to, Quat { parts: edge.parts }, edge.weight.abs()) catch _ {}
  }

  solution =
    scene.graph.solve(Options { threshold: if is_flagging { 0.1 } else { F64.infinity() } })
  for _, orientation in solution.orientations {
    expect (orientation.parts.sum(part => part * part) - 1.0).abs() < 1e-12
  }

  expect solution.residuals.all((_, angle) => 0.0 <= angle < 3.1416)
  expect solution.cycles.all(cycle => 0.0 <= cycle.error < 3.1416)
}
