// Solves graphs of realistic sizes and shapes, and compares the answers with the truth.

import random
import rotationgraph { CameraId, Graph, Options, Solution }
import vectors { Vec3 }
import ../tests/lookups { edge_of, orientation_of }
import ../tests/runs { exit_code, score }
import ../tests/scenes { Scene, random_turn }
import ../tests/shapes { Pair, chain_pairs, grid_pairs, loop_pairs, photo_pairs }

// Returns true if each camera is at the weighted average of its neighbours' estimates. Unlike the
// distance from the truth, that doesn't depend on the noise.
fn is_settled(graph: Graph, solution: Solution) -> Bool {
  var pulls = Map<CameraId, Vec3<F64>>(), weights = Map<CameraId, F64>()
  for id in graph.edges() {
    if solution.outliers.has(id) { continue }
    edge = edge_of(graph, id)
    from = orientation_of(solution.orientations, edge.from)
    to = orientation_of(solution.orientations, edge.to)
    turn = from.times(edge.rotation).times(to.inverse()).to_rotation_vector()
    for (camera, sign) in [(edge.to, 1.0), (edge.from, -1.0)] {
      pulls.get_or_insert(camera, Vec3<F64>.zero()) += turn * (sign * edge.weight)
      weights.get_or_insert(camera, 0.0) += edge.weight
    }
  }

  pulls.all((camera, pull) => weights.get(camera) is some(weight) and pull.length() / weight < 1e-9)
}

// Returns true if every wrong edge is flagged, the orientations have settled, nearly all the
// cameras stay in one part, and those are within `max_degrees` of the truth. How close they can
// come is set by the noise and the graph's shape, and not by the solver.
fn is_solved(
  name: Str,
  count: Size,
  pairs: [Pair],
  noise: F64,
  wrong_share: F64,
  max_degrees: F64 = 1.0,
) -> Bool {
  var scene = Scene(count, seed: 2)
  for (from, to) in pairs {
    is_wrong = scene.rng.chance(wrong_share)
    angle = if is_wrong { 0.5 + 2.5 * scene.rng.float() } else { noise }
    error = random_turn(edit scene.rng, angle)
    edge = scene.add_edge(from, to, error, weight: 1.0 + 9.0 * scene.rng.float())
    if is_wrong { scene.wrong.push(edge) }
  }

  found = score(name, scene, Options {})
  found.missed == 0
    and is_settled(scene.graph, found.solution)
    and found.largest_part >= count * 99 / 100
    and found.degrees_out < max_degrees
}

fn main() -> u8 {
  var rng = random.new(1)
  exit_code([
    // Nothing corrects a chain's drift, which is about 0.01 degrees times the root of its length.
    is_solved(
      "chain",
      100_000,
      chain_pairs(100_000),
      noise: 0.01.to_radians(),
      wrong_share: 0.0,
      max_degrees: 2.0 * 0.01 * 100_000.0.sqrt(),
    ),
    is_solved("single loop", 100_000, loop_pairs(100_000, 1), noise: 1e-5, wrong_share: 0.0),
    is_solved("video loop", 3000, loop_pairs(3000, 5), noise: 1e-3, wrong_share: 0.0),
    is_solved("grid", 10_000, grid_pairs(10_000, 100), noise: 3e-3, wrong_share: 0.002),
    is_solved("photos", 10_000, photo_pairs(10_000, 10, edit rng), noise: 3e-3, wrong_share: 0.02),
  ])
}
