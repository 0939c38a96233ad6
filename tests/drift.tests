// Graphs whose small errors add up to over half a turn. They have many places where each camera is
// at its neighbours' average, and most of those are far from the truth.

import rotationgraph { Options }
import ./scenes { Scene, angle_between, weighted_squared_error }

test "a robot that drifts as it goes out and back is put right by lighter edges across its route" {
  var scene = Scene(160, seed: 1)
  scene.measure_route(List.filled_by(160, camera => camera), drift: 1.5.to_radians(), weight: 2.0)
  for camera in 0..79 { scene.measure(camera, 159 - camera, error: 0.001) }

  solution = scene.graph.solve()
  expect solution.outliers.is_empty()
  for number, found in solution.orientations.values() {
    expect angle_between(found, scene.true_rotation(0, number)).to_degrees() < 5.0
  }
}

const width = 12

// The order in which a survey visits the cells of a square grid.
type Route = rows | inward | outward

fn Route.cells(self) -> List<Size> {
  var cells = List<Size>.filled_by(width * width, cell => cell)
  cells.sort_by(cell => {
    (x, y) = (cell % width, cell / width)
    ring = min(min(x, y), width - 1 - max(x, y))
    if self == :rows {
      (y, if y % 2 == 0 { x } else { -x })
    } else {
      (ring, if x >= y { x + y } else { 4 * width - x - y })
    }
  })

  if self == :outward { cells.reverse() }
  cells
}

// A cycle gathers the drift of at most three edges, so it stays under this threshold.
type Degrees = Int where 8 <= it <= 16

const options = Options { threshold: 50.0.to_radians() }

type Doublings = Int where -2 <= it <= 6

test "however a route winds and drifts, the answer fits its edges as well as the truth does" (
  route: Route,
  drift: Degrees,
  doublings: Doublings,
  seed: u8,
) {
  var scene = Scene(width * width, seed)
  cells = route.cells()
  scene.measure_route(cells, F64(drift).to_radians(), weight: 2.0.powi(doublings))
  for later, a in cells {
    for b in cells[..max(later - 1, 0)] {
      distance = (a % width - b % width).abs() + (a / width - b / width).abs()
      if distance == 1 { scene.measure(a, b, error: 0.001) }
    }
  }

  solution = scene.graph.solve(options)
  truth = Map.of(cells, cell => (scene.cameras[cell], scene.truth[cell]))
  expect solution.outliers.is_empty()
  expect weighted_squared_error(scene.graph, solution.orientations)
    <= weighted_squared_error(scene.graph, truth)
}
