// How sifting joins parts that flagging has split.

import rotationgraph { EdgeId, Options }
import ./scenes { Scene, about_z, is_degrees }

const sifting = Options { sift: true }

// Adds an edge for each angle. Those that the tests give all end up on failing cycles.
fn turns(edit scene: Scene, from: Size, to: Size, angles: [F64]) -> ignorable List<EdgeId> {
  angles.map(degrees => scene.turn(from, to, degrees))
}

test "a tie joins nothing, and one more edge breaks it" {
  var scene = Scene(2, seed: 1)
  edges = turns(edit scene, 0, 1, [10.0, 11.0, 50.0, 52.0])
  tied = scene.graph.solve(sifting)
  expect tied.outliers.size == 4 and tied.residuals.is_empty()
  expect tied.isolated_cameras() == scene.cameras

  scene.turn(0, 1, 12.0)
  solution = scene.graph.solve(sifting)
  expect solution.parts.size == 1 and scene.faces(solution, [0.0, 11.0])
  expect Set.of(solution.outliers.keys()) == Set.of(edges[2..])
  expect is_degrees(solution.residuals.get(edges[2]), 39.0)
  expect is_degrees(solution.residuals.get(edges[3]), 41.0)
}

test "supporters count alike, whatever their weights, directions and signs, and then by weight" {
  var scene = Scene(2, seed: 1)
  (a, b) = (scene.cameras[0], scene.cameras[1])
  first = scene.graph.add_edge(a, b, about_z(10.0.to_radians()), weight: 3.0)
  second = scene.graph.add_edge(b, a, about_z(346.0.to_radians()))
  scene.graph.add_edge(a, b, about_z(90.0.to_radians()), weight: 1000.0)
  scene.graph.add_edge(a, b, about_z(130.0.to_radians()), weight: 1000.0)
  expect scene.graph.solve().parts.size == 2

  solution = scene.graph.solve(sifting)
  expect solution.cleared == [first, second] and scene.faces(solution, [0.0, 11.0])
}

test "edges that say just the same support each other at a threshold of zero" {
  var scene = Scene(2, seed: 1)
  edges = turns(edit scene, 0, 1, [10.0, 10.0, 50.0, 90.0])
  expect scene.graph.solve(Options { ..sifting, threshold: 0.0 }).cleared == edges[..2]
}

// The three sides of this triangle can't all be right. Returns the edges that agree on each.
fn add_triangle(edit scene: Scene, counts: [Size; 3]) -> List<List<EdgeId>> {
  sides = [(0, 1, 30.0), (1, 2, 30.0), (0, 2, 100.0)]
  agreeing = List.filled_by(3, side => {
    (from, to, degrees) = sides[side]
    turns(edit scene, from, to, List.filled(counts[side], degrees))
  })

  for (from, to, _) in sides { turns(edit scene, from, to, [-60.0, -90.0, -120.0]) }
  agreeing
}

test "a join is skipped if stronger ones have connected its parts" {
  is_last_stronger = each(false, true)
  var scene = Scene(3, seed: 1)
  sides = add_triangle(edit scene, if is_last_stronger { [3, 2, 3] } else { [3, 3, 2] })

  solution = scene.graph.solve(sifting)
  expect solution.cleared == sides[0] + sides[if is_last_stronger { 2 } else { 1 }]
  expect scene.faces(solution, [0.0, 30.0, if is_last_stronger { 100.0 } else { 60.0 }])
}

test "a camera is left apart if its join ties with one that was skipped" {
  var scene = Scene(3, seed: 1)
  sides = add_triangle(edit scene, [2, 2, 3])
  expect scene.graph.solve().parts.size == 3

  solution = scene.graph.solve(sifting)
  expect solution.cleared == sides[2] and solution.isolated_cameras() == [scene.cameras[1]]
}

test "wrong edges that agree outvote fewer good ones" {
  var scene = Scene(2, seed: 1)
  good = turns(edit scene, 0, 1, [10.0, 10.0])
  turns(edit scene, 0, 1, [50.0, 50.0, 50.0])

  solution = scene.graph.solve(sifting)
  expect Set.of(solution.outliers.keys()) == Set.of(good) and scene.faces(solution, [0.0, 50.0])
}

fn add_survey(edit scene: Scene, first: Size) -> List<EdgeId> {
  [
    (0, 2, 0.0),
    (0, 3, 0.0),
    (0, 4, -100.0),
    (1, 2, 0.0),
    (1, 3, 0.0),
    (1, 4, 0.0),
    (2, 3, 60.0),
    (2, 4, 0.0),
    (3, 4, 0.0),
  ].map(((from, to, degrees)) => scene.turn(first + from, first + to, degrees))
}

test "a survey's wrong edges are still outvoted when all its edges come twice" {
  is_merged = each(false, true)
  var scene = Scene(if is_merged { 10 } else { 5 }, seed: 1)
  originals = add_survey(edit scene, first: 0)
  copies = add_survey(edit scene, first: if is_merged { 5 } else { 0 })
  for number, duplicate in scene.cameras[5..] {
    scene.graph.merge_camera(duplicate, into: scene.cameras[number])
  }

  solution = scene.graph.solve(sifting)
  expect solution.parts.size == 1 and scene.faces(solution, [0.0; 5])
  expect Set.of(solution.outliers.keys())
    == Set.of([originals[2], originals[6], copies[2], copies[6]])
}

// Returns the angles in the order with this number. The first is the one that they're given in.
fn in_order(take angles: List<F64>, order: Int) -> List<F64> {
  var rest = order
  List.filled_by(angles.size, _ => {
    position = rest % angles.size
    rest /= angles.size
    angles.remove(position)
  })
}

test "three edges beat two and two, in any order" {
  for order in 0..5040 {
    var scene = Scene(2, seed: 1), wrong = Set<EdgeId>()
    for degrees in in_order([10.0, 11.0, 12.0, 50.0, 52.0, 90.0, 91.0], order) {
      edge = scene.turn(0, 1, degrees)
      if degrees >= 50.0 { wrong.add(edge) }
    }

    solution = scene.graph.solve(sifting)
    expect Set.of(solution.outliers.keys()) == wrong and scene.faces(solution, [0.0, 11.0])
  }
}

test "two edges tie with two, in any order" {
  for order in 0..120 {
    var scene = Scene(2, seed: 1)
    turns(edit scene, 0, 1, in_order([10.0, 11.0, 50.0, 90.0, 91.0], order))
    solution = scene.graph.solve(sifting)
    expect solution.outliers.size == 5 and solution.isolated_cameras() == scene.cameras
  }
}

test "a camera goes with its three good edges, and not with two wrong ones that came first" {
  var scene = Scene(6, seed: 1)
  for (from, to) in [(0, 1), (0, 2), (1, 2), (1, 3), (2, 3), (2, 4), (3, 4), (4, 5)] {
    scene.turn(from, to, 0.0)
  }

  wrong = [scene.turn(3, 5, 60.0), scene.turn(1, 5, 60.0)]
  scene.turn(0, 5, 0.0)
  scene.turn(2, 5, 0.0)

  solution = scene.graph.solve(sifting)
  expect solution.parts.size == 1 and scene.faces(solution, [0.0; 6])
  expect Set.of(solution.outliers.keys()) == Set.of(wrong)
  expect wrong.all(edge => is_degrees(solution.residuals.get(edge), 60.0))
}
