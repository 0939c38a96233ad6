import rotationgraph { Options }
import ./scenes { Scene, angle_between, is_degrees }

const sifting = Options { sift: true }

test "the good edges of a failing cycle are cleared" {
  var scene = Scene(4, seed: 1)
  ab = scene.turn(0, 1, 30.0)
  ac = scene.turn(0, 2, 100.0)
  scene.turn(0, 3, 90.0)
  bc = scene.turn(1, 2, 30.0)
  scene.turn(1, 3, 60.0)
  scene.turn(2, 3, 30.0)

  plain = scene.graph.solve()
  expect Set.of(plain.outliers.keys()) == Set.of([ab, ac, bc]) and plain.cleared.is_empty()

  solution = scene.graph.solve(sifting)
  expect solution.cycles.size == 3 and solution.cycles == plain.cycles
  expect solution.outliers.keys() == [ac] and is_degrees(solution.residuals.get(ac), 40.0)
  expect solution.cleared == [ab, bc] and scene.faces(solution, [0.0, 30.0, 60.0, 90.0])
}

test "nothing says which edge of a lone loop is wrong" {
  var scene = Scene(3, seed: 1)
  scene.turn(0, 1, 30.0)
  scene.turn(1, 2, 30.0)
  scene.turn(0, 2, 100.0)

  solution = scene.graph.solve(sifting)
  expect solution.outliers.size == 3 and solution.cleared.is_empty()
}

test "an edge is cleared if its residual is at the threshold, and not over it" {
  var scene = Scene(2, seed: 1)
  scene.turn(0, 1, 0.0, is_trusted: true)
  near = scene.turn(0, 1, 3.0)
  scene.turn(0, 1, 90.0)
  residual = scene.graph.solve().residuals.get(near) else panic("the trusted edge joins them")

  expect scene.graph.solve(Options { ..sifting, threshold: residual }).cleared == [near]
  expect scene.graph.solve(Options { ..sifting, threshold: residual - 1e-15 }).cleared.is_empty()
}

test "just the five matches of a false loop closure are flagged, mostly by later cycles" {
  var scene = Scene(300, seed: 1)
  scene.measure_strip(reach: 5, error: 0.0)
  wrong = scene.close_falsely(60.0)

  solution = scene.graph.solve(sifting)
  expect solution.cycles.size == 1191 and solution.cycles == scene.graph.solve().cycles
  expect Set.of(solution.outliers.keys()) == Set.of(wrong)
  expect wrong.all(edge => is_degrees(solution.residuals.get(edge), 60.0))
  for number, camera in scene.cameras {
    expect solution.orientations.get(camera) is some(found)
      and angle_between(found, scene.true_rotation(0, number)) < 1e-9
  }

  expect wrong.count(edge => solution.outliers.get(edge) is some([first, ..]) and first >= 1191)
    >= 4
  for edge, positions in solution.outliers {
    for position in positions {
      cycle = solution.cycle_at(position)
      expect cycle.error > cycle.limit and cycle.steps.any(step => step.edge == edge)
    }
  }
}

test "a later cycle of trusted edges flags nothing, and isn't reported" {
  var scene = Scene(2, seed: 1)
  scene.turn(0, 1, 0.0, is_trusted: true)
  scene.turn(0, 1, 20.0, is_trusted: true)
  wrong = scene.turn(0, 1, 90.0)

  solution = scene.graph.solve(sifting)
  expect solution.outliers.keys() == [wrong] and solution.later_cycles.is_empty()
}

test "later cycles are listed a part at a time, in the order of the parts' first cameras" {
  var scene = Scene(4, seed: 1)
  scene.turn(2, 3, 0.0, is_trusted: true)
  scene.turn(2, 3, 4.0)
  far_cd = scene.turn(2, 3, 8.0)
  scene.turn(0, 1, 0.0, is_trusted: true)
  scene.turn(0, 1, 4.0)
  far_ab = scene.turn(0, 1, 8.5)

  solution = scene.graph.solve(sifting)
  expect solution.parts.size == 2 and scene.faces(solution, [0.0, 2.0, 0.0, 2.0])
  expect solution.cycles.size == 4
  expect solution.later_cycles is [first, second]
    and is_degrees(first.error, 8.5)
    and is_degrees(second.error, 8.0)
  expect solution.outliers.keys() == [far_ab, far_cd] and solution.outliers.values() == [[4], [5]]
}
