// How sifting joins parts that flagging has split.

import rotationgraph { EdgeId, Options }
import ./scenes { Scene, about_z, is_degrees }

const sifting = Options { sift: true }

test "a tie joins nothing, and one more edge breaks it" {
  var scene = Scene(2, seed: 1)
  edges = scene.turns(0, 1, [10.0, 11.0, 50.0, 52.0])
  tied = scene.graph.solve(sifting)
  expect tied.outliers.size == 4 and tied.residuals.is_empty()
  expect tied.isolated_cameras() == scene.cameras

  scene.turn(0, 1, 12.0)
  solution = scene.graph.solve(sifting)
  expect solution.parts.size == 1 and scene.faces(solution, [0.0, 11.0])
  expect Set.of(solution.outliers.keys()) == Set.of(edges[2..])
  expect is_degrees(solution.residuals.get(edges[2]), 39.0)
  expect is_degrees(solution.residuals.get(edges[3]), 41.0)
}

test "supporters count alike, whatever their weights, directions and signs, and then by weight" {
  var scene = Scene(2, seed: 1)
  (a, b) = (scene.cameras[0], scene.cameras[1])
  first = scene.graph.add_edge(a, b, about_z(10.0.to_radians()), weight: 3.0)
  second = scene.graph.add_edge(b, a, about_z(346.0.to_radians()))
  scene.graph.add_edge(a, b, about_z(90.0.to_radians()), weight: 1000.0)
  scene.graph.add_edge(a, b, about_z(130.0.to_radians()), weight: 1000.0)
  expect scene.graph.solve().parts.size == 2

  solution = scene.graph.solve(sifting)
  expect solution.cleared == [first, second] and scene.faces(solution, [0.0, 11.0])
}

test "edges that say just the same support each other at a threshold of zero" {
  var scene = Scene(2, seed: 1)
  edges = scene.turns(0, 1, [10.0, 10.0, 50.0, 90.0])
  expect scene.graph.solve(Options { ..sifting, threshold: 0.0 }).cleared == edges[..2]
}

// The three sides of this triangle can't all be right. Returns the edges that agree on each.
fn add_triangle(edit scene: Scene, counts: [Size; 3]) -> List<List<EdgeId>> {
  sides = [(0, 1, 30.0), (1, 2, 30.0), (0, 2, 100.0)]
  agreeing = List.filled_by(3, side => {
    (from, to, degrees) = sides[side]
    scene.turns(from, to, List.filled(counts[side], degrees))
  })

  for (from, to, _) in sides { scene.turns(from, to, [-60.0, -90.0, -120.0]) }
  agreeing
}

test "a join is skipped if stronger ones have connected its parts" {
  is_last_stronger = each(false, true)
  var scene = Scene(3, seed: 1)
  sides = add_triangle(edit scene, if is_last_stronger { [3, 2, 3] } else { [3, 3, 2] })

  solution = scene.graph.solve(sifting)
  expect solution.cleared == sides[0] + sides[if is_last_stronger { 2 } else { 1 }]
  expect scene.faces(solution, [0.0, 30.0, if is_last_stronger { 100.0 } else { 60.0 }])
}

test "a camera is left apart if its join ties with one that was skipped" {
  var scene = Scene(3, seed: 1)
  sides = add_triangle(edit scene, [2, 2, 3])
  expect scene.graph.solve().parts.size == 3

  solution = scene.graph.solve(sifting)
  expect solution.cleared == sides[2] and solution.isolated_cameras() == [scene.cameras[1]]
}
