// A camera in the gap that noise opens where a long loop is cut.

import rotationgraph { Options }
import ./scenes { Scene }

const sifting = Options { sift: true }

test "a camera in a loop's gap is joined to both sides only if the loop's noise explains the gap" {
  // Each edge of the chain is 1 degree out, so 100 of them can be expected to gather 10.
  (gap, part_count) = each((9.0, 1), (11.0, 2))
  var scene = Scene(102, seed: 1)
  for camera in 0..100 {
    for degrees in [1.0, -1.0] { scene.turn(camera, camera + 1, degrees, is_trusted: true) }
  }

  for degrees in [0.0, 0.0, 90.0] { scene.turn(0, 101, degrees) }
  for degrees in [gap, gap, -90.0] { scene.turn(100, 101, degrees) }

  solution = scene.graph.solve(sifting)
  expect solution.parts.size == part_count
  expect solution.outliers.size == if part_count == 1 { 2 } else { 6 }
}
