import rotationgraph { Graph, Options }
import extra/space { Quat }
import ./scenes { Number, Pairs, Scene, about_z, identity, lowest_connected, without_loops }

test "a triangle that doesn't close loses all its edges, but an edge on no cycle is kept" {
  var scene = Scene(4, seed: 1)
  triangle = [scene.measure(0, 1), scene.measure(1, 2, error: 1.0), scene.measure(2, 0)]
  tail = scene.measure(3, 2, error: 2.0)

  solution = scene.graph.solve()
  expect solution.outliers == Map.of(triangle, edge => (edge, List<Size>.filled(1, 0)))
  expect solution.isolated_cameras() == scene.cameras[..2]
  expect solution.parts.map(part => part.fixed) == scene.cameras[..3]
  expect solution.orientations.get(scene.cameras[2]) == identity
  expect solution.residuals.keys() == [tail]
}

test "outliers are listed in the order that the cycles reach them" {
  var scene = Scene(3, seed: 1)
  [a, b, c] = scene.cameras else panic("there are three cameras")
  ab = scene.turn(0, 1, 30.0)
  bc = scene.turn(1, 2, 30.0)
  ac = scene.turn(0, 2, 100.0)

  solution = scene.graph.solve()
  expect solution.cycles is [cycle] and cycle.steps.map(step => step.from) == [b, c, a]
  expect solution.outliers.keys() == [bc, ac, ab]
  expect solution.outliers.all((_, positions) => positions == [0])
  expect solution.residuals.is_empty()
}

test "a cycle fails only if it's over the threshold, and not at it" {
  var scene = Scene(2, seed: 1)
  scene.measure(0, 1)
  scene.measure(0, 1, error: 0.3)
  error = scene.graph.solve().cycles[0].error
  expect scene.graph.solve(Options { threshold: error }).outliers.is_empty()
  expect scene.graph.solve(Options { threshold: error - 1e-15 }).outliers.size == 2
}

test "the default threshold is five degrees" {
  (degrees, flagged) = each((4.99, 0), (5.01, 2))
  var scene = Scene(2, seed: 1)
  scene.measure(0, 1)
  scene.measure(0, 1, error: degrees.to_radians())
  expect scene.graph.solve().outliers.size == flagged
}

test "a threshold can't be negative" {
  expect Graph.new().solve(Options { threshold: each(-0.1, 0.0 / 0.0) }) fails :invalid_threshold
  expect Graph.new().solve(Options { threshold: each(0.0, F64.infinity()) }) succeeds
}

test "one wrong edge on any cycle is flagged, and spoils no orientation" (
  generated: Pairs,
  from: Number,
  to: Number,
  seed: u8,
) {
  pairs = without_loops(generated)
  firsts = lowest_connected(9, pairs)
  if from == to or firsts[from] != firsts[to] { return }

  var scene = Scene(9, seed)
  wrong = scene.measure(from, to, error: 1.0, weight: 1000.0)
  for (a, b) in pairs { scene.measure(a, b) }

  solution = scene.graph.solve()
  expect solution.outliers.has(wrong)
  for edge, angle in solution.residuals {
    expect (angle - if edge == wrong { 1.0 } else { 0.0 }).abs() < 1e-12
  }
}

test "among cameras that all see each other, a wrong edge costs few good ones, wherever it is" {
  count = 10
  wrong_pair = (each(0..count), each(0..count))
  if wrong_pair.0 >= wrong_pair.1 { return }

  var scene = Scene(count, seed: 5)
  for to in 0..count {
    for from in 0..to {
      scene.measure(from, to, error: if (from, to) == wrong_pair { 1.0 } else { 0.0 })
    }
  }

  solution = scene.graph.solve()
  expect 3 <= solution.outliers.size <= 5
  expect solution.parts.size == 1
}

fn noisy_scene(pairs: Pairs, seed: u8) -> Scene {
  var scene = Scene(9, seed)
  for (from, to) in without_loops(pairs) {
    scene.measure(
      from,
      to,
      error: if scene.rng.chance(0.15) { 3.0 * scene.rng.float() } else { 0.01 },
    )
  }

  scene
}

test "an edge is reported with exactly the failing cycles that it lies on" (
  pairs: Pairs,
  seed: u8,
) {
  graph = noisy_scene(pairs, seed).graph
  solution = graph.solve(Options { threshold: 0.1 })
  for edge in graph.edges() {
    var failing = List<Size>()
    for position, cycle in solution.cycles {
      if cycle.error > 0.1 and cycle.steps.any(step => step.edge == edge) { failing.push(position) }
    }

    expect solution.outliers.get(edge) == if failing.is_empty() { none } else { some(failing) }
  }
}

test "flagged edges have no more effect than if they were removed" (pairs: Pairs, seed: u8) {
  var graph = noisy_scene(pairs, seed).graph
  solution = graph.solve()
  for edge, _ in solution.outliers { graph.remove_edge(edge) }
  without = graph.solve(Options { threshold: F64.infinity() })
  expect without.orientations == solution.orientations and without.parts == solution.parts
}

test "a wrong edge is flagged, even on a long loop of very short quaternions" {
  count = 2000
  var graph = Graph.new()
  cameras = List.filled_by(count, _ => graph.add_camera())
  for camera in 1..count {
    graph.add_edge(cameras[camera - 1], cameras[camera], Quat { parts: [0.0, 0.0, 0.0, 1.6e-162] })
  }

  wrong = graph.add_edge(cameras[count - 1], cameras[0], about_z(1.0))
  expect graph.solve().outliers.has(wrong)
}

test "wrong edges that agree with each other are found by removing what's flagged and solving again" {
  var scene = Scene(300, seed: 1)
  scene.measure_strip(reach: 5, error: 0.0)
  for k in 0..5 { scene.measure_route([295 + k, k], drift: 1.0, weight: 1.0) }

  var solution = scene.graph.solve()
  while not solution.outliers.is_empty() {
    for edge, _ in solution.outliers { scene.graph.remove_edge(edge) }
    solution = scene.graph.solve()
  }

  expect solution.residuals.size > 1000 and solution.residuals.all((_, angle) => angle < 1e-9)
}
