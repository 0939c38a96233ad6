// Sifts graphs of realistic sizes and shapes, and compares the answers with the truth.

import random
import rotationgraph { CameraId, EdgeId, Graph, Options, Rotation, Solution }
import vectors { vec3 }
import extra/space { Quat }

// `noise` is the root mean square of a good edge's error.
type Survey {
  graph: Graph,
  cameras: List<CameraId>,
  truth: List<Rotation>,
  noise: F64,
  wrong: List<EdgeId> = [],
  rng: random.Rng,
}

fn Survey.new(camera_count: Size, noise_degrees: F64, seed: Int) -> Survey {
  var graph = Graph.new(), rng = random.new(seed)
  cameras = List.filled_by(camera_count, _ => graph.add_camera())
  truth = List.filled_by(camera_count, _ => random_turn(edit rng, 0.0, 180.0))
  Survey { graph, cameras, truth, noise: noise_degrees.to_radians(), rng }
}

fn random_turn(edit rng: random.Rng, least_degrees: F64, most_degrees: F64) -> Rotation {
  axis = vec3(rng.normal(), rng.normal(), rng.normal())
  degrees = least_degrees + (most_degrees - least_degrees) * rng.float()
  Quat.from_axis_angle(axis, degrees.to_radians()) else panic("a random axis isn't zero")
}

fn Survey.measure(edit self, from: Size, to: Size, wrong_share: F64, is_trusted: Bool = false) {
  is_wrong = @rng.chance(wrong_share)
  error = if is_wrong {
    random_turn(edit @rng, 20.0, 180.0)
  } else {
    Quat.from_rotation_vector(
      vec3(@rng.normal(), @rng.normal(), @rng.normal()) * (@noise / 3.0.sqrt())
    )
  }

  rotation = @truth[from].inverse().times(@truth[to]).times(error)
  edge = @graph.add_edge(@cameras[from], @cameras[to], rotation, is_trusted: is_trusted)
  if is_wrong { @wrong.push(edge) }
}

// `degrees_out` is how far from the truth the worst camera of the largest part is.
type Outcome {
  part_count: Size,
  largest_part: Size,
  missed: Int,
  good_flagged: Int,
  degrees_out: F64,
  elapsed: Duration,
}

fn Survey.sift(self, name: Str, drift_degrees: F64 = 0.0) -> Outcome {
  start = Clock.monotonic()
  solution = @graph.solve(Options { sift: true, drift: drift_degrees.to_radians() })
  elapsed = Clock.monotonic() - start

  largest = solution.parts.max_by(part => part.cameras.size) else panic("there are cameras")
  truth = Map.of_pairs(List.filled_by(@cameras.size, i => (@cameras[i], @truth[i])))
  frame = truth.get(largest.fixed) else panic("every camera has a true orientation")
  var worst = 0.0
  for camera in largest.cameras {
    found = solution.orientations.get(camera) else panic("every camera is oriented")
    expected = truth.get(camera) else panic("every camera has a true orientation")
    worst = max(worst, expected.inverse().times(frame).times(found).to_rotation_vector().length())
  }

  missed = @wrong.count(edge => not solution.outliers.has(edge))
  good_flagged = solution.outliers.size - (@wrong.size - missed)
  Console.print(
    "{name}: {elapsed}, {solution.parts.size} parts, {missed} of {@wrong.size} wrong edges missed, {good_flagged} good ones flagged, out by at most {worst.to_degrees().to_fixed(2)} degrees"
  )
  Outcome {
    part_count: solution.parts.size,
    largest_part: largest.cameras.size,
    missed,
    good_flagged,
    degrees_out: worst.to_degrees(),
    elapsed,
  }
}

// Each of 500 photos in a square is joined to its 20 nearest.
fn sifts_photos(seed: Int) -> Bool {
  var survey = Survey(500, noise_degrees: 1.0, seed), pairs = Set<(Size, Size)>()
  places = List.filled_by(500, _ => vec3(survey.rng.float(), survey.rng.float(), 0.0))
  numbers = List<Size>.filled_by(500, number => number)
  for from, place in places {
    nearest = numbers.sorted_by(to => (places[to] - place).length())
    for to in nearest[1..=20] { pairs.add((min(from, to), max(from, to))) }
  }

  for (from, to) in pairs { survey.measure(from, to, wrong_share: 0.3) }
  outcome = survey.sift("photos")
  outcome.part_count == 1
    and outcome.missed == 0
    and outcome.good_flagged * 100 < pairs.size - survey.wrong.size
    and outcome.degrees_out < 2.0
}

// A robot with trusted odometry goes four times around a loop of 500 poses.
fn sifts_robot(seed: Int) -> Bool {
  var survey = Survey(2000, noise_degrees: 0.3, seed)
  for pose in 1..2000 {
    survey.measure(pose - 1, pose, wrong_share: 0.0, is_trusted: true)
  }

  for pose in 500..2000 by 20 { survey.measure(pose, pose - 500, wrong_share: 0.2) }
  outcome = survey.sift("robot", drift_degrees: 0.6)
  outcome.part_count == 1 and outcome.missed == 0 and outcome.good_flagged == 0
}

// With no trust and no drift, honest noise would break this run into hundreds of parts.
fn keeps_clean_run(seed: Int) -> Bool {
  var survey = Survey(2000, noise_degrees: 0.3, seed)
  for pose in 1..2000 { survey.measure(pose - 1, pose, wrong_share: 0.0) }
  for pose in 500..2000 by 20 { survey.measure(pose, pose - 500, wrong_share: 0.0) }
  outcome = survey.sift("clean run", drift_degrees: 0.6)
  outcome.part_count == 1 and outcome.good_flagged == 0
}

// A plain solve flags 99% of these edges.
fn sifts_collection(seed: Int) -> Bool {
  var survey = Survey(10_000, noise_degrees: 0.5, seed)
  for _ in 0..100_000 {
    from = survey.rng.below(10_000)
    survey.measure(from, (from + 1 + survey.rng.below(9999)) % 10_000, wrong_share: 0.3)
  }

  outcome = survey.sift("collection")
  outcome.missed == 0 and outcome.largest_part >= 9900 and outcome.elapsed < 10s
}

fn main() -> u8 {
  results = [
    sifts_photos(seed: 1),
    sifts_robot(seed: 1),
    keeps_clean_run(seed: 1),
    sifts_collection(seed: 1),
  ]
  if results.all(is_right => is_right) { 0 } else { 1 }
}
