// Times and scores the solves of the large runs in test/ and bench/.

import rotationgraph { Graph, Options, Solution }
import ./scenes { Scene }

pub fn timed(graph: Graph, options: Options) -> (Solution, Duration) {
  start = Clock.monotonic()
  solution = graph.solve(options)
  (solution, Clock.monotonic() - start)
}

// `degrees_out` is how far from the truth the worst camera of the largest part is.
pub data Score {
  solution: Solution,
  elapsed: Duration,
  largest_part: Size,
  missed: Int,
  good_flagged: Int,
  degrees_out: F64,
}

// Solves a scene, and prints how the answer compares with the truth.
pub fn score(name: Str, scene: Scene, options: Options) -> Score {
  (solution, elapsed) = timed(scene.graph, options)
  largest = solution.parts.max_by(part => part.cameras.size) else panic("there are cameras")
  degrees_out = scene.degrees_out(solution, largest.cameras)
  missed = scene.wrong.count(edge => not solution.outliers.has(edge))
  good_flagged = solution.outliers.size - (scene.wrong.size - missed)
  Console.print(
    "{name}: {elapsed}, {solution.parts.size} parts, {missed} of {scene.wrong.size} wrong edges missed, {good_flagged} good ones flagged, out by at most {degrees_out.to_fixed(2)} degrees"
  )
  Score { largest_part: largest.cameras.size, solution, elapsed, missed, good_flagged, degrees_out }
}

pub fn exit_code(results: [Bool]) -> u8 {
  if results.all(is_right => is_right) { 0 } else { 1 }
}
