import rotationgraph { Graph, Part }
import vectors { vec3 }
import extra/space { Quat }
import ./scenes { Pairs, Scene, about_z, angle_between, identity, lowest_connected, without_loops }

test "an empty graph has an empty solution" {
  solution = Graph.new().solve()
  expect solution.orientations.is_empty() and solution.parts.is_empty()
}

test "an edge's rotation is applied in the frame of its first camera" {
  var graph = Graph.new()
  a = graph.add_camera()
  b = graph.add_camera()
  c = graph.add_camera()
  graph.add_edge(a, b, about_z(90.0.to_radians()))
  graph.add_edge(b, c, Quat.from_rotation_vector(vec3(90.0.to_radians(), 0.0, 0.0)))

  // Camera c's z axis is b's -y, which is a's x.
  expect graph.solve().orientations.get(c) is some(orientation)
    and (orientation.rotate(vec3(0.0, 0.0, 1.0)) - vec3(1.0, 0.0, 0.0)).length() < 1e-12
}

test "the earliest camera that's left is the fixed one, even if a later one reuses a slot" {
  var scene = Scene(4, seed: 1)
  scene.measure(3, 1)
  scene.graph.remove_camera(scene.cameras[0])
  late = scene.graph.add_camera()
  scene.graph.add_edge(late, scene.cameras[3], about_z(1.0))

  solution = scene.graph.solve()
  expect solution.parts == [
    Part { fixed: scene.cameras[1], cameras: [scene.cameras[1], scene.cameras[3], late] },
    Part { fixed: scene.cameras[2], cameras: [scene.cameras[2]] },
  ]

  expect solution.orientations.get(scene.cameras[1]) == identity
  expect solution.isolated_cameras() == [scene.cameras[2]]
}

test "exact edges give the true orientations, relative to each part's first camera" (
  generated: Pairs,
  seed: u8,
) {
  pairs = without_loops(generated)
  var scene = Scene(9, seed)
  for (from, to) in pairs { scene.measure(from, to, weight: 0.1 + scene.rng.float()) }
  solution = scene.graph.solve()

  firsts = lowest_connected(9, pairs)
  for number, first in firsts {
    camera = scene.cameras[number]
    expect solution.orientations.get(camera) is some(found)
      and angle_between(found, scene.true_rotation(first, number)) < 1e-12
    if first == number { expect solution.orientations.get(camera) == identity }
    expect solution.parts.filter(part => part.cameras.has(camera)).map(part => part.fixed)
      == [scene.cameras[first]]
    expect solution.isolated_cameras().has(camera)
      == not pairs.any(((a, b)) => a == number or b == number)
  }

  expect solution.orientations.keys() == scene.cameras
  expect solution.parts.map(part => part.fixed) == Set.of(firsts).map(first => scene.cameras[first])
  expect solution.residuals.keys() == scene.graph.edges()
  expect solution.residuals.all((_, angle) => angle < 1e-12)
}

// Parts that shared any step of the averaging would differ in their last digits, and the slowest
// would set the number of steps for all.
test "each part is averaged just as if it were alone" (generated: Pairs, seed: u8, decades: u8) {
  pairs = without_loops(generated)
  var scene = Scene(9, seed)
  for (from, to) in pairs {
    scene.measure(from, to, error: 0.009, weight: 10.0.powi(scene.rng.below(Int(decades) + 1)))
  }

  together = scene.graph.solve()
  for part in together.parts {
    var alone = copy scene.graph
    for camera in scene.cameras {
      if not part.cameras.has(camera) { alone.remove_camera(camera) }
    }

    for camera, orientation in alone.solve().orientations {
      expect together.orientations.get(camera) == orientation
    }
  }
}
