import rotationgraph { EdgeId, Options, Step }
import ./scenes { Pairs, Scene, is_degrees, without_loops }

test "an edge is only trusted if it was added so" {
  var scene = Scene(2, seed: 1)
  trusted = scene.measure(0, 1, is_trusted: true)
  plain = scene.graph.add_edge(scene.cameras[0], scene.cameras[1], scene.truth[0])
  expect scene.graph.edge(trusted)?.is_trusted == true
  expect scene.graph.edge(plain)?.is_trusted == false
}

test "a failing cycle's blame falls on its untrusted edge" {
  var scene = Scene(3, seed: 1)
  scene.turn(0, 1, 30.0, is_trusted: true)
  scene.turn(1, 2, 30.0, is_trusted: true)
  wrong = scene.turn(0, 2, 100.0)

  solution = scene.graph.solve(Options { sift: each(false, true) })
  expect solution.outliers.keys() == [wrong] and is_degrees(solution.residuals.get(wrong), 40.0)
  expect scene.faces(solution, [0.0, 30.0, 60.0])
}

test "a failing cycle of trusted edges is reported, and they share its error" {
  var scene = Scene(3, seed: 1)
  scene.turn(0, 1, 30.0, is_trusted: true)
  scene.turn(1, 2, 30.0, is_trusted: true)
  scene.turn(0, 2, 100.0, is_trusted: true)

  solution = scene.graph.solve(Options { sift: each(false, true) })
  expect solution.cycles is [cycle] and is_degrees(cycle.error, 40.0)
  expect solution.outliers.is_empty() and solution.residuals.size == 3
  expect solution.residuals.all((_, angle) => is_degrees(angle, 40.0 / 3.0))
}

test "trust spares an edge, and changes neither the cycles nor the averaging" (
  pairs: Pairs,
  seed: u8,
) {
  var plain = Scene(9, seed), mixed = Scene(9, seed)
  for number, (from, to) in without_loops(pairs) {
    error = if number % 4 == 0 { 0.3 } else { 0.01 }
    plain.measure(from, to, error)
    mixed.measure(from, to, error, is_trusted: (number + seed) % 3 == 0)
  }

  var expected = plain.graph.solve()
  expected.outliers.retain((edge, _) => mixed.graph.edge(edge)?.is_trusted == false)
  found = mixed.graph.solve()
  expect found.cycles == expected.cycles and found.outliers == expected.outliers

  unflagged = Options { threshold: F64.infinity() }
  expect mixed.graph.solve(unflagged) == plain.graph.solve(unflagged)
}

test "errors that creep are flagged against a trusted edge, in any order" {
  var scene = Scene(2, seed: each(0..40))
  var angles = List.filled_by(11, step => 4.0 * F64(step))
  if each(false, true) { scene.rng.shuffle(edit angles) }
  var wrong = Set<EdgeId>()
  for degrees in angles {
    edge = scene.turn(0, 1, degrees, is_trusted: degrees == 0.0)
    if degrees >= 8.0 { wrong.add(edge) }
  }

  solution = scene.graph.solve(Options { sift: true })
  expect Set.of(solution.outliers.keys()) == wrong and scene.faces(solution, [0.0, 2.0])
}

test "a contradicted edge that fits the answer is cleared, and a drift can spare it altogether" {
  var scene = Scene(2, seed: 1)
  [a, b] = scene.cameras else panic("there are two cameras")
  trusted = scene.turn(0, 1, 0.0, is_trusted: true)
  scene.turns(0, 1, [4.0; 4])
  far = scene.turn(0, 1, 7.0)

  solution = scene.graph.solve(Options { sift: true })
  expect scene.faces(solution, [0.0, 23.0 / 6.0])
  expect solution.outliers.is_empty() and solution.cleared == [far]
  expect solution.later_cycles is [cycle]
    and cycle.steps == [Step { edge: far, from: a, to: b }, Step { edge: trusted, from: b, to: a }]
    and is_degrees(cycle.error, 7.0)

  spared = scene.graph.solve(Options { sift: true, drift: 5.0.to_radians() })
  expect scene.faces(spared, [0.0, 23.0 / 6.0])
  expect spared.outliers.is_empty() and spared.cleared.is_empty() and spared.later_cycles.is_empty()
}
