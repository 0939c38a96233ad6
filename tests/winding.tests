// Graphs whose small errors add up to over half a turn, so that a bad first guess winds a whole
// turn into a cycle. They have many places where each camera is at its neighbours' average, and
// most of those are far from the truth.

import rotationgraph { Options }
import ./scenes { Scene, weighted_squared_error }

// The first 160 cameras are a robot's, which goes out and comes back. Its route drifts, and lighter
// edges join the two legs.
fn measure_round_trip(edit scene: Scene, scale: F64 = 1.0) {
  route = List<Size>.filled_by(160, camera => camera)
  scene.measure_route(route, drift: 1.5.to_radians(), weight: 2.0 * scale)
  for camera in 0..79 {
    scene.measure(camera, 159 - camera, error: 0.001, weight: scale)
  }
}

test "a robot that drifts as it goes out and back is put right by lighter edges across its route" {
  var scene = Scene(160, seed: 1)
  measure_round_trip(edit scene, scale: each(1.0, 5e307, 5e-324))
  solution = scene.graph.solve()
  expect solution.outliers.is_empty()
  expect scene.degrees_out(solution, scene.cameras[..160]) < 5.0
}

test "two robots that set out side by side and drift apart are put right, with equal weights" {
  var scene = Scene(161, seed: 1)
  for (first, degrees) in [(1, 1.5), (81, -1.5)] {
    route = List<Size>.filled_by(81, step => if step == 0 { 0 } else { first + step - 1 })
    scene.measure_route(route, drift: degrees.to_radians(), weight: 1.0)
  }

  for camera in 1..=80 { scene.measure(camera, camera + 80, error: 0.001) }
  expect scene.degrees_out(scene.graph.solve(), scene.cameras) < 5.0
}

test "a very heavy cycle doesn't keep a drifting route from being put right" {
  var scene = Scene(160, seed: each(1..9))
  measure_round_trip(edit scene)
  for _ in 0..3 { scene.measure(100, 101, error: 0.01, weight: 1e40) }
  expect scene.degrees_out(scene.graph.solve(), scene.cameras[..160]) < 5.0
}

test "wrong edges that are very light don't wind up a ring, even beside a part that drifts" {
  var scene = Scene(190, seed: 1)
  measure_round_trip(edit scene)
  for step in 0..30 { scene.measure(160 + step, 160 + (step + 1) % 30) }
  scene.measure_route([160, 170], drift: 120.0.to_radians(), weight: 1e-6)
  scene.measure_route([160, 180], drift: 240.0.to_radians(), weight: 1e-6)

  solution = scene.graph.solve(Options { threshold: F64.infinity() })
  expect scene.degrees_out(solution, scene.cameras[..160]) < 5.0
  expect scene.degrees_out(solution, scene.cameras[160..]) < 0.01
}

const width = 12

// The order in which a survey visits the cells of a square grid.
type Route = rows | inward | outward

fn Route.cells(self) -> List<Size> {
  var cells = List<Size>.filled_by(width * width, cell => cell)
  cells.sort_by(cell => {
    (x, y) = (cell % width, cell / width)
    ring = min(min(x, y), width - 1 - max(x, y))
    if self == :rows {
      (y, if y % 2 == 0 { x } else { -x })
    } else {
      (ring, if x >= y { x + y } else { 4 * width - x - y })
    }
  })

  if self == :outward { cells.reverse() }
  cells
}

type Degrees = Int where 8 <= it <= 16
type Doublings = Int where -2 <= it <= 6

// A cycle gathers the drift of at most three edges, so none fails.
const threshold = 50.0.to_radians()

test "however a route winds and drifts, the answer fits its edges as well as the truth does" (
  route: Route,
  drift: Degrees,
  doublings: Doublings,
  seed: u8,
) {
  // Some of these have a whole range of answers that fit almost equally well, and creep along it.
  expect_good_fit(route, drift, doublings, seed, Options { threshold, tolerance: 1e-4 })
}

test "a survey that the edges barely pin down settles fully if it's given more rounds" {
  expect_good_fit(:outward, 15, doublings: 2, seed: 0, Options { threshold, max_rounds: 2000 })
}

fn expect_good_fit(route: Route, drift: Degrees, doublings: Doublings, seed: u8, options: Options) {
  var scene = Scene(width * width, seed)
  cells = route.cells()
  scene.measure_route(cells, F64(drift).to_radians(), weight: 2.0.powi(doublings))
  for later, a in cells {
    for b in cells[..max(later - 1, 0)] {
      distance = (a % width - b % width).abs() + (a / width - b / width).abs()
      if distance == 1 { scene.measure(a, b, error: 0.001) }
    }
  }

  solution = scene.graph.solve(options)
  truth = Map.of(cells, cell => (scene.cameras[cell], scene.truth[cell]))
  expect solution.outliers.is_empty()
  expect weighted_squared_error(scene.graph, solution.orientations)
    <= weighted_squared_error(scene.graph, truth)
}
