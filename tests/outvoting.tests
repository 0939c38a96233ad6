// What becomes of a camera or a group that's outvoted.

import rotationgraph { EdgeId, Options }
import ./scenes { Scene, about_z, is_degrees }

const sifting = Options { sift: true }

test "wrong edges that agree outvote fewer good ones" {
  var scene = Scene(2, seed: 1)
  good = scene.turns(0, 1, [10.0, 10.0])
  scene.turns(0, 1, [50.0, 50.0, 50.0])

  solution = scene.graph.solve(sifting)
  expect Set.of(solution.outliers.keys()) == Set.of(good) and scene.faces(solution, [0.0, 50.0])
}

fn add_survey(edit scene: Scene, first: Size) -> List<EdgeId> {
  [
    (0, 2, 0.0),
    (0, 3, 0.0),
    (0, 4, -100.0),
    (1, 2, 0.0),
    (1, 3, 0.0),
    (1, 4, 0.0),
    (2, 3, 60.0),
    (2, 4, 0.0),
    (3, 4, 0.0),
  ].map(((from, to, degrees)) => scene.turn(first + from, first + to, degrees))
}

test "a survey's wrong edges are still outvoted when all its edges come twice" {
  is_merged = each(false, true)
  var scene = Scene(if is_merged { 10 } else { 5 }, seed: 1)
  originals = add_survey(edit scene, first: 0)
  copies = add_survey(edit scene, first: if is_merged { 5 } else { 0 })
  for number, duplicate in scene.cameras[5..] {
    scene.graph.merge_camera(duplicate, into: scene.cameras[number])
  }

  solution = scene.graph.solve(sifting)
  expect solution.parts.size == 1 and scene.faces(solution, [0.0; 5])
  expect Set.of(solution.outliers.keys())
    == Set.of([originals[2], originals[6], copies[2], copies[6]])
}

// Returns the items in the order with this number. The first is the one that they're given in.
fn in_order<T>(take items: List<T>, order: Int) -> List<T> {
  var rest = order
  List.filled_by(items.size, _ => {
    position = rest % items.size
    rest /= items.size
    items.remove(position)
  })
}

test "three edges beat two and two, in any order" {
  for order in 0..5040 {
    var scene = Scene(2, seed: 1), wrong = Set<EdgeId>()
    for degrees in in_order([10.0, 11.0, 12.0, 50.0, 52.0, 90.0, 91.0], order) {
      edge = scene.turn(0, 1, degrees)
      if degrees >= 50.0 { wrong.add(edge) }
    }

    solution = scene.graph.solve(sifting)
    expect Set.of(solution.outliers.keys()) == wrong and scene.faces(solution, [0.0, 11.0])
  }
}

test "two edges tie with two, in any order" {
  for order in 0..120 {
    var scene = Scene(2, seed: 1)
    scene.turns(0, 1, in_order([10.0, 11.0, 50.0, 90.0, 91.0], order))
    solution = scene.graph.solve(sifting)
    expect solution.outliers.size == 5 and solution.isolated_cameras() == scene.cameras
  }
}

test "two trusted pairs stay apart if the edges between them tie, in any order" {
  edges: List<(Size, Size, F64, Bool)> = [
    (0, 1, 0.0, true),
    (2, 3, 0.0, true),
    (1, 2, 60.0, false),
    (1, 2, 60.0, false),
    (0, 2, 0.0, false),
    (1, 3, 0.0, false),
  ]

  for order in 0..720 {
    var scene = Scene(4, seed: 1), untrusted = Set<EdgeId>()
    for (from, to, degrees, is_trusted) in in_order(edges, order) {
      edge = scene.turn(from, to, degrees, is_trusted)
      if not is_trusted { untrusted.add(edge) }
    }

    solution = scene.graph.solve(sifting)
    expect Set.of(solution.outliers.keys()) == untrusted
    expect not untrusted.any(edge => solution.residuals.has(edge))
    expect solution.parts is [first, second]
      and first.cameras == scene.cameras[..2]
      and second.cameras == scene.cameras[2..]
    expect solution.isolated_cameras().is_empty()
  }
}

test "a camera goes with its three good edges, and not with two wrong ones that came first" {
  weight = each(1.0, 1000.0)
  var scene = Scene(6, seed: 1)
  for (from, to) in [(0, 1), (0, 2), (1, 2), (1, 3), (2, 3), (2, 4), (3, 4), (4, 5)] {
    scene.turn(from, to, 0.0)
  }

  wrong = [3, 1].map(from => {
    scene.graph.add_edge(scene.cameras[from], scene.cameras[5], about_z(60.0.to_radians()), weight)
  })

  scene.turn(0, 5, 0.0)
  scene.turn(2, 5, 0.0)

  solution = scene.graph.solve(sifting)
  expect solution.parts.size == 1 and scene.faces(solution, [0.0; 6])
  expect Set.of(solution.outliers.keys()) == Set.of(wrong)
  expect wrong.all(edge => is_degrees(solution.residuals.get(edge), 60.0))
}

// Adds edges about the z axis in a random order, and returns those that aren't of 0 degrees.
fn add_shuffled(edit scene: Scene, take edges: List<(Size, Size, F64)>) -> Set<EdgeId> {
  scene.rng.shuffle(edit edges)
  var wrong = Set<EdgeId>()
  for (from, to, degrees) in edges {
    edge = scene.turn(from, to, degrees)
    if degrees != 0.0 { wrong.add(edge) }
  }

  wrong
}

test "a group that hangs by one pair goes where most of its edges agree" (seed: u16) {
  // Trusted edges hold each half together. No camera has more than one of the three good edges.
  var scene = Scene(6, seed)
  for (from, to) in [(0, 1), (1, 2), (3, 4), (4, 5)] { scene.turn(from, to, 0.0, is_trusted: true) }
  wrong = add_shuffled(edit scene, [
    (2, 3, 60.0),
    (2, 3, 60.0),
    (0, 3, 0.0),
    (4, 1, 0.0),
    (2, 5, 0.0),
    (0, 5, 120.0),
    (1, 5, -90.0),
  ])

  solution = scene.graph.solve(sifting)
  expect Set.of(solution.outliers.keys()) == wrong and scene.faces(solution, [0.0; 6])
}

test "a camera that only hangs from an outvoted one goes with it" (seed: u16) {
  var scene = Scene(7, seed)
  for from in 0..4 { scene.turn(from, from + 1, 0.0, is_trusted: true) }
  wrong = add_shuffled(edit scene, [
    (3, 5, 60.0),
    (4, 5, 60.0),
    (0, 5, 0.0),
    (1, 5, 0.0),
    (2, 5, 0.0),
    (5, 6, 0.0),
  ])

  solution = scene.graph.solve(sifting)
  expect solution.parts.size == 1
  expect Set.of(solution.outliers.keys()) == wrong and scene.faces(solution, [0.0; 7])
}

test "a trusted edge can't be outvoted" {
  var scene = Scene(2, seed: 1)
  scene.turn(0, 1, 50.0, is_trusted: true)
  for _ in 0..5 { scene.turn(0, 1, 0.0) }

  solution = scene.graph.solve(sifting)
  expect solution.outliers.size == 5 and scene.faces(solution, [0.0, 50.0])
}

test "an outvoted edge that's on no failing cycle isn't flagged, and its rivals are cleared" {
  // The loop is 8 degrees out, which the drift allows. A wrong edge gets its far side flagged.
  var scene = Scene(101, seed: 1)
  for camera in 0..101 {
    if camera != 50 { scene.turn(camera, (camera + 1) % 101, 0.0) }
  }

  closure = scene.turn(50, 51, 8.0)
  wrong = scene.turn(50, 51, 90.0)
  options = Options { drift: 1.0.to_radians() }
  expect Set.of(scene.graph.solve(options).outliers.keys()) == Set.of([closure, wrong])

  solution = scene.graph.solve(Options { ..options, sift: true })
  expect solution.parts.size == 1
  expect solution.outliers.keys() == [wrong] and solution.cleared == [closure]
}
