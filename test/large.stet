// Solves graphs of realistic sizes and shapes, and compares the answers with the truth.

import random
import rotationgraph { CameraId, EdgeId, Graph, Rotation, Solution }
import vectors { Vec3, vec3 }
import extra/space { Quat }
import ../tests/lookups { edge_of, orientation_of }

type Pair = (Int, Int)

// Joins each camera of a loop to the next `reach`, as on a robot that returns to its start.
fn loop_pairs(count: Size, reach: Size) -> List<Pair> {
  List.filled_by(count * reach, i => (i / reach, (i / reach + i % reach + 1) % count))
}

fn chain_pairs(count: Size) -> List<Pair> { List.filled_by(count - 1, i => (i, i + 1)) }

fn grid_pairs(width: Size) -> List<Pair> {
  var pairs = List<Pair>()
  for camera in 0..width * width {
    if camera % width > 0 { pairs.push((camera - 1, camera)) }
    if camera >= width { pairs.push((camera - width, camera)) }
  }

  pairs
}

// Joins each camera to `degree` others at random, as in a collection of tourists' photos.
fn random_pairs(count: Size, degree: Size) -> List<Pair> {
  var rng = random.new(1)
  List.filled_by(count * degree, i => (i / degree, (i / degree + 1 + rng.below(count - 1)) % count))
}

fn random_turn(edit rng: random.Rng, angle: F64) -> Rotation {
  axis = vec3(rng.normal(), rng.normal(), rng.normal())
  Quat.from_axis_angle(axis, angle) else panic("a random axis isn't zero")
}

// Returns true if each camera is at the weighted average of its neighbours' estimates. Unlike the
// distance from the truth, that doesn't depend on the noise.
fn is_settled(graph: Graph, solution: Solution) -> Bool {
  var pulls = Map<CameraId, Vec3<F64>>(), weights = Map<CameraId, F64>()
  for id in graph.edges() {
    if solution.outliers.has(id) { continue }
    edge = edge_of(graph, id)
    from = orientation_of(solution.orientations, edge.from)
    to = orientation_of(solution.orientations, edge.to)
    turn = from.times(edge.rotation).times(to.inverse()).to_rotation_vector()
    for (camera, sign) in [(edge.to, 1.0), (edge.from, -1.0)] {
      pulls.get_or_insert(camera, Vec3<F64>.zero()) += turn * (sign * edge.weight)
      weights.get_or_insert(camera, 0.0) += edge.weight
    }
  }

  pulls.all((camera, pull) => weights.get(camera) is some(weight) and pull.length() / weight < 1e-9)
}

// Returns true if every wrong edge is flagged, the orientations have settled, nearly all the
// cameras stay in one part, and those are within `max_degrees` of the truth. How close they can
// come is set by the noise and the graph's shape, and not by the solver.
fn is_solved(
  name: Str,
  count: Size,
  pairs: [Pair],
  noise: F64,
  wrong_share: F64,
  max_degrees: F64 = 1.0,
) -> Bool {
  var graph = Graph.new(), rng = random.new(2), wrong = List<EdgeId>()
  cameras = List.filled_by(count, _ => graph.add_camera())
  truth = Map.of(cameras, camera => (camera, random_turn(edit rng, 3.14 * rng.float())))
  rotations = truth.values()
  for (from, to) in pairs {
    is_wrong = rng.chance(wrong_share)
    error = random_turn(edit rng, if is_wrong { 0.5 + 2.5 * rng.float() } else { noise })
    rotation = rotations[from].inverse().times(rotations[to]).times(error)
    edge = graph.add_edge(cameras[from], cameras[to], rotation, weight: 1.0 + 9.0 * rng.float())
    if is_wrong { wrong.push(edge) }
  }

  start = Clock.monotonic()
  solution = graph.solve()
  elapsed = Clock.monotonic() - start

  largest = solution.parts.max_by(part => part.cameras.size) else panic("there are cameras")
  frame = truth.get(largest.fixed) else panic("every camera has a true orientation")
  var worst = 0.0
  for camera in largest.cameras {
    found = orientation_of(solution.orientations, camera)
    expected = truth.get(camera) else panic("every camera has a true orientation")
    worst = max(worst, expected.inverse().times(frame).times(found).to_rotation_vector().length())
  }

  Console.print(
    "{name}: {count} cameras and {pairs.size} edges in {elapsed}, {wrong.size} wrong, {solution.outliers.size} flagged, out by at most {worst.to_degrees().to_fixed(2)} degrees"
  )
  wrong.all(edge => solution.outliers.has(edge))
    and is_settled(graph, solution)
    and largest.cameras.size >= count * 99 / 100
    and worst < max_degrees.to_radians()
}

fn main() -> u8 {
  results = [
    // Nothing corrects a chain's drift, which is about 0.01 degrees times the root of its length.
    is_solved(
      "chain",
      100_000,
      chain_pairs(100_000),
      noise: 0.01.to_radians(),
      wrong_share: 0.0,
      max_degrees: 2.0 * 0.01 * 100_000.0.sqrt(),
    ),
    is_solved("single loop", 100_000, loop_pairs(100_000, 1), noise: 1e-5, wrong_share: 0.0),
    is_solved("video loop", 3000, loop_pairs(3000, 5), noise: 1e-3, wrong_share: 0.0),
    is_solved("grid", 10_000, grid_pairs(100), noise: 3e-3, wrong_share: 0.002),
    is_solved("photos", 10_000, random_pairs(10_000, 10), noise: 3e-3, wrong_share: 0.02),
  ]

  if results.all(is_right => is_right) { 0 } else { 1 }
}
