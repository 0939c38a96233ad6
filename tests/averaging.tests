import rotationgraph { CameraId, Graph, Options, Rotation }
import vectors { vec3 }
import extra/space { Quat }
import ./scenes { Pairs, Scene, about_z, angle_between, identity, without_loops }

test "two measurements of one pair meet at their weighted mean, at any scale of weights" {
  scale = each(1.0, 5e307, 5e-324)
  var graph = Graph.new()
  a = graph.add_camera()
  b = graph.add_camera()
  heavy = graph.add_edge(a, b, about_z(0.50), weight: 3.0 * scale)
  light = graph.add_edge(b, a, about_z(-0.54), weight: scale)

  solution = graph.solve()
  expect solution.orientations.get(a) == identity
  expect solution.orientations.get(b) is some(found) and angle_between(found, about_z(0.51)) < 1e-9
  expect solution.residuals.get(heavy) is some(angle) and (angle - 0.01).abs() < 1e-9
  expect solution.residuals.get(light) is some(angle) and (angle - 0.03).abs() < 1e-9
}

test "a quaternion and its negative are the same measurement, even at half a turn" {
  var graph = Graph.new()
  a = graph.add_camera()
  b = graph.add_camera()
  graph.add_edge(a, b, about_z(179.0.to_radians()))
  graph.add_edge(a, b, about_z((-179.0).to_radians()))
  expect graph.solve().orientations.get(b) is some(found)
    and angle_between(found, about_z(180.0.to_radians())) < 1e-9
}

test "a loop's error is shared equally among its edges" {
  count = 6
  var scene = Scene(count, seed: 2)
  for camera in 1..count { scene.measure(camera - 1, camera) }
  scene.measure(count - 1, 0, error: 0.06)
  expect scene.graph.solve().residuals.all((_, angle) => (angle - 0.06 / F64(count)).abs() < 1e-8)
}

test "orientations that haven't settled aren't returned" {
  var scene = Scene(3, seed: 3)
  for camera in 0..3 { scene.measure(camera, (camera + 1) % 3, error: 0.01) }
  expect scene.graph.solve(Options { max_rounds: 1 }) fails :not_converged
  expect scene.graph.solve(Options { tolerance: 1e-300 }) fails :not_converged
  expect scene.graph.solve(Options { max_rounds: 1, tolerance: 0.1 }) succeeds
}

test "a tolerance has to be above zero" {
  expect Graph.new()
    .solve(Options { tolerance: each(0.0, -1.0, 0.0 / 0.0) }) fails :invalid_tolerance
}

fn weighted_squared_error(graph: Graph, orientations: Map<CameraId, Rotation>) -> F64 {
  var total = 0.0
  for id in graph.edges() {
    edge = graph.edge(id) else panic("a listed edge is present")
    from = orientations.get(edge.from) else panic("every camera is oriented")
    to = orientations.get(edge.to) else panic("every camera is oriented")
    total += edge.weight * angle_between(from.times(edge.rotation), to).powi(2)
  }

  total
}

test "no small turn of a camera makes the orientations fit better" (generated: Pairs, seed: u8) {
  var scene = Scene(9, seed)
  for (from, to) in without_loops(generated) {
    scene.measure(from, to, error: 0.009, weight: 0.5 + scene.rng.float())
  }

  solution = scene.graph.solve()
  least = weighted_squared_error(scene.graph, solution.orientations)
  for camera, orientation in solution.orientations {
    for axis in [vec3(1.0, 0.0, 0.0), vec3(0.0, 1.0, 0.0), vec3(0.0, 0.0, 1.0)] {
      for angle in [1e-6, -1e-6] {
        var turned = copy solution.orientations
        turned[camera] = orientation.times(Quat.from_rotation_vector(axis * angle))
        expect weighted_squared_error(scene.graph, turned) >= least
      }
    }
  }
}
