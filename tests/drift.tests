// The drift option, which gives longer cycles higher limits.

import rotationgraph { Graph, Options }
import ./scenes { Pairs, Scene, is_degrees, without_loops }

// The loop is 8 degrees out.
fn loop_of_100() -> Graph {
  var scene = Scene(100, seed: 1)
  for camera in 0..100 { scene.turn(camera, (camera + 1) % 100, 3.68) }
  scene.graph
}

test "a loop that's further out than its drift allows is flagged" {
  solution = loop_of_100().solve(Options { drift: 0.7.to_radians() })
  expect solution.cycles is [cycle]
    and is_degrees(cycle.error, 8.0)
    and is_degrees(cycle.limit, 7.0)
  expect solution.outliers.size == 100
}

test "a loop within its drift is kept, and its edges share the error" {
  solution = loop_of_100().solve(Options { drift: 1.0.to_radians() })
  expect solution.cycles is [cycle] and is_degrees(cycle.limit, 10.0)
  expect solution.outliers.is_empty() and solution.residuals.size == 100
  expect solution.residuals.all((_, angle) => is_degrees(angle, 0.08))
}

test "a short cycle's limit is still the threshold" {
  var scene = Scene(3, seed: 1)
  scene.turn(0, 1, 30.0)
  scene.turn(1, 2, 30.0)
  scene.turn(0, 2, 64.0)
  solution = scene.graph.solve(Options { drift: 1.0.to_radians() })
  expect solution.cycles is [cycle]
    and is_degrees(cycle.error, 4.0)
    and is_degrees(cycle.limit, 5.0)
  expect solution.outliers.is_empty()
}

test "a cycle fails only if it's over its limit, and not at it" {
  var scene = Scene(4, seed: 1)
  scene.measure_route([0, 1, 2, 3, 0], drift: 0.1, weight: 1.0)
  error = scene.graph.solve().cycles[0].error
  expect scene.graph.solve(Options { drift: error / 2.0 }).outliers.is_empty()
  expect scene.graph.solve(Options { drift: error / 2.0 - 1e-15 }).outliers.size == 4
}

test "a drift can't be negative, and is checked after the threshold and the tolerance" {
  drift = each((-1.0).to_radians(), 0.0 / 0.0)
  expect Graph.new().solve(Options { drift }) fails :invalid_drift
  expect Graph.new().solve(Options { drift, threshold: -1.0 }) fails :invalid_threshold
  expect Graph.new().solve(Options { drift, tolerance: 0.0 }) fails :invalid_tolerance
}

test "an infinite drift passes every cycle, as an infinite threshold does" (
  pairs: Pairs,
  seed: u8,
) {
  var scene = Scene(9, seed)
  for (from, to) in without_loops(pairs) { scene.measure(from, to, error: 0.2) }
  expect scene.graph.solve(Options { drift: F64.infinity() })
    == scene.graph.solve(Options { threshold: F64.infinity() })
}

test "sifting can't get a long loop back, so it needs a drift too" {
  expect loop_of_100().solve(Options { sift: true }).parts.size == 100
  expect loop_of_100().solve(Options { sift: true, drift: 1.0.to_radians() }).parts.size == 1
}
