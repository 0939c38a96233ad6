// What becomes of a camera or a group that's outvoted.

import rotationgraph { EdgeId, Options }
import ./scenes { Scene }

const sifting = Options { sift: true }

// Adds edges about the z axis in a random order, and returns those that aren't of 0 degrees.
fn add_shuffled(edit scene: Scene, take edges: List<(Size, Size, F64)>) -> Set<EdgeId> {
  scene.rng.shuffle(edit edges)
  var wrong = Set<EdgeId>()
  for (from, to, degrees) in edges {
    edge = scene.turn(from, to, degrees)
    if degrees != 0.0 { wrong.add(edge) }
  }

  wrong
}

test "a group that hangs by one pair goes where most of its edges agree" (seed: u16) {
  // Trusted edges hold each half together. No camera has more than one of the three good edges.
  var scene = Scene(6, seed)
  for (from, to) in [(0, 1), (1, 2), (3, 4), (4, 5)] { scene.turn(from, to, 0.0, is_trusted: true) }
  wrong = add_shuffled(edit scene, [
    (2, 3, 60.0),
    (2, 3, 60.0),
    (0, 3, 0.0),
    (4, 1, 0.0),
    (2, 5, 0.0),
    (0, 5, 120.0),
    (1, 5, -90.0),
  ])

  solution = scene.graph.solve(sifting)
  expect Set.of(solution.outliers.keys()) == wrong and scene.faces(solution, [0.0; 6])
}

test "a camera that only hangs from an outvoted one goes with it" (seed: u16) {
  var scene = Scene(7, seed)
  for from in 0..4 { scene.turn(from, from + 1, 0.0, is_trusted: true) }
  wrong = add_shuffled(edit scene, [
    (3, 5, 60.0),
    (4, 5, 60.0),
    (0, 5, 0.0),
    (1, 5, 0.0),
    (2, 5, 0.0),
    (5, 6, 0.0),
  ])

  solution = scene.graph.solve(sifting)
  expect solution.parts.size == 1
  expect Set.of(solution.outliers.keys()) == wrong and scene.faces(solution, [0.0; 7])
}

test "a trusted edge can't be outvoted" {
  var scene = Scene(2, seed: 1)
  scene.turn(0, 1, 50.0, is_trusted: true)
  for _ in 0..5 { scene.turn(0, 1, 0.0) }

  solution = scene.graph.solve(sifting)
  expect solution.outliers.size == 5 and scene.faces(solution, [0.0, 50.0])
}

test "an outvoted edge that's on no failing cycle isn't flagged, and its rivals are cleared" {
  // The loop is 8 degrees out, which the drift allows. A wrong edge gets its far side flagged.
  var scene = Scene(101, seed: 1)
  for camera in 0..101 {
    if camera != 50 { scene.turn(camera, (camera + 1) % 101, 0.0) }
  }

  closure = scene.turn(50, 51, 8.0)
  wrong = scene.turn(50, 51, 90.0)
  options = Options { drift: 1.0.to_radians() }
  expect Set.of(scene.graph.solve(options).outliers.keys()) == Set.of([closure, wrong])

  solution = scene.graph.solve(Options { ..options, sift: true })
  expect solution.parts.size == 1
  expect solution.outliers.keys() == [wrong] and solution.cleared == [closure]
}

test "a camera in a loop's gap is joined to both sides only if the loop's noise explains the gap" {
  // Each edge of the chain is 1 degree out, so 100 of them can be expected to gather 10.
  (gap, part_count) = each((9.0, 1), (11.0, 2))
  var scene = Scene(102, seed: 1)
  for camera in 0..100 {
    for degrees in [1.0, -1.0] { scene.turn(camera, camera + 1, degrees, is_trusted: true) }
  }

  for degrees in [0.0, 0.0, 90.0] { scene.turn(0, 101, degrees) }
  for degrees in [gap, gap, -90.0] { scene.turn(100, 101, degrees) }

  solution = scene.graph.solve(sifting)
  expect solution.parts.size == part_count
  expect solution.outliers.size == if part_count == 1 { 2 } else { 6 }
}
