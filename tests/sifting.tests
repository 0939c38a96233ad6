import rotationgraph { Options }
import ./scenes { Scene }

const sifting = Options { sift: true }

test "later cycles catch all five matches of a false loop closure" {
  var scene = Scene(300, seed: 1)
  scene.measure_strip(reach: 5, error: 0.0)
  wrong = scene.close_falsely(60.0)

  solution = scene.graph.solve(sifting)
  expect solution.cycles.size == 1191 and solution.cycles == scene.graph.solve().cycles
  expect wrong.all(edge => solution.outliers.has(edge))
  expect wrong.count(edge => solution.outliers.get(edge) is some([first, ..]) and first >= 1191)
    >= 4
  for edge, positions in solution.outliers {
    for position in positions {
      cycle = solution.cycle_at(position)
      expect cycle.error > cycle.limit and cycle.steps.any(step => step.edge == edge)
    }
  }
}

test "a later cycle of trusted edges flags nothing, and isn't reported" {
  var scene = Scene(2, seed: 1)
  scene.turn(0, 1, 0.0, is_trusted: true)
  scene.turn(0, 1, 20.0, is_trusted: true)
  wrong = scene.turn(0, 1, 90.0)

  solution = scene.graph.solve(sifting)
  expect solution.outliers.keys() == [wrong] and solution.later_cycles.is_empty()
}
