// Sifts graphs of realistic sizes and shapes, and compares the answers with the truth.

import random
import rotationgraph { CameraId, EdgeId, Graph, Options, Rotation, Solution }
import vectors { vec3 }
import extra/space { Quat }
import ../tests/lookups { edge_of, orientation_of }

// `noise` is the root mean square of a good edge's error.
type Survey {
  graph: Graph,
  cameras: List<CameraId>,
  truth: List<Rotation>,
  noise: F64,
  wrong: List<EdgeId> = [],
  rng: random.Rng,
}

fn Survey.new(camera_count: Size, noise_degrees: F64, seed: Int) -> Survey {
  var graph = Graph.new(), rng = random.new(seed)
  cameras = List.filled_by(camera_count, _ => graph.add_camera())
  truth = List.filled_by(camera_count, _ => random_turn(edit rng, 0.0, 180.0))
  Survey { graph, cameras, truth, noise: noise_degrees.to_radians(), rng }
}

fn random_turn(edit rng: random.Rng, least_degrees: F64, most_degrees: F64) -> Rotation {
  axis = vec3(rng.normal(), rng.normal(), rng.normal())
  degrees = least_degrees + (most_degrees - least_degrees) * rng.float()
  Quat.from_axis_angle(axis, degrees.to_radians()) else panic("a random axis isn't zero")
}

fn Survey.measure(edit self, from: Size, to: Size, wrong_share: F64, is_trusted: Bool = false) {
  is_wrong = @rng.chance(wrong_share)
  error = if is_wrong {
    random_turn(edit @rng, 20.0, 180.0)
  } else {
    Quat.from_rotation_vector(
      vec3(@rng.normal(), @rng.normal(), @rng.normal()) * (@noise / 3.0.sqrt())
    )
  }

  rotation = @truth[from].inverse().times(@truth[to]).times(error)
  edge = @graph.add_edge(@cameras[from], @cameras[to], rotation, is_trusted: is_trusted)
  if is_wrong { @wrong.push(edge) }
}

// `degrees_out` is how far from the truth the worst camera of the largest part is.
type Outcome {
  part_count: Size,
  largest_part: Size,
  missed: Int,
  good_flagged: Int,
  degrees_out: F64,
  elapsed: Duration,
}

fn Survey.sift(self, name: Str, drift_degrees: F64 = 0.0) -> Outcome {
  start = Clock.monotonic()
  solution = @graph.solve(Options { sift: true, drift: drift_degrees.to_radians() })
  elapsed = Clock.monotonic() - start

  largest = solution.parts.max_by(part => part.cameras.size) else panic("there are cameras")
  truth = Map.of_pairs(List.filled_by(@cameras.size, i => (@cameras[i], @truth[i])))
  frame = truth.get(largest.fixed) else panic("every camera has a true orientation")
  var worst = 0.0
  for camera in largest.cameras {
    found = orientation_of(solution.orientations, camera)
    expected = truth.get(camera) else panic("every camera has a true orientation")
    worst = max(worst, expected.inverse().times(frame).times(found).to_rotation_vector().length())
  }

  missed = @wrong.count(edge => not solution.outliers.has(edge))
  good_flagged = solution.outliers.size - (@wrong.size - missed)
  Console.print(
    "{name}: {elapsed}, {solution.parts.size} parts, {missed} of {@wrong.size} wrong edges missed, {good_flagged} good ones flagged, out by at most {worst.to_degrees().to_fixed(2)} degrees"
  )
  Outcome {
    part_count: solution.parts.size,
    largest_part: largest.cameras.size,
    missed,
    good_flagged,
    degrees_out: worst.to_degrees(),
    elapsed,
  }
}

// Scatters 500 photos over a square, and joins each to its 20 nearest. Returns how far east each
// is.
fn Survey.measure_photos(edit self) -> List<F64> {
  places = List.filled_by(500, _ => vec3(@rng.float(), @rng.float(), 0.0))
  numbers = List<Size>.filled_by(500, number => number)
  var pairs = Set<(Size, Size)>()
  for from, place in places {
    nearest = numbers.sorted_by(to => (places[to] - place).length())
    for to in nearest[1..=20] { pairs.add((min(from, to), max(from, to))) }
  }

  for (from, to) in pairs { @measure(from, to, wrong_share: 0.3) }
  places.map(place => place.x)
}

fn Survey.is_right_about_photos(self, name: Str) -> Bool {
  outcome = @sift(name)
  outcome.part_count == 1
    and outcome.missed == 0
    and outcome.good_flagged * 100 < @graph.edges().size - @wrong.size
    and outcome.degrees_out < 2.0
}

fn sifts_photos(seed: Int) -> Bool {
  var survey = Survey(500, noise_degrees: 1.0, seed)
  _ = survey.measure_photos()
  survey.is_right_about_photos("photos")
}

// One survey has the 300 photos furthest west, and another the 300 furthest east. So the middle 100
// come twice, and so do the matches among them.
fn sifts_merged_photos(seed: Int) -> Bool {
  var source = Survey(500, noise_degrees: 1.0, seed)
  eastings = source.measure_photos()
  west_to_east = List<Size>.filled_by(500, number => number).sorted_by(number => eastings[number])
  wrong = Set.of(source.wrong)

  var merged = Survey { ..source, graph: Graph.new(), cameras: [], truth: [], wrong: [] }
  var originals = Map<Size, CameraId>()
  for photos in [west_to_east[..300], west_to_east[200..]] {
    var cameras = Map<CameraId, CameraId>()
    for photo in photos.sorted() { cameras[source.cameras[photo]] = merged.graph.add_camera() }
    for id in source.graph.edges() {
      edge = edge_of(source.graph, id)
      if cameras.get(edge.from) is some(from) and cameras.get(edge.to) is some(to) {
        added = merged.graph.add_edge(from, to, edge.rotation)
        if wrong.has(id) { merged.wrong.push(added) }
      }
    }

    for photo in photos {
      camera = cameras.get(source.cameras[photo]) else panic("each photo was added")
      if originals.get(photo) is some(original) {
        merged.graph.merge_camera(camera, into: original)
      } else {
        originals[photo] = camera
        merged.cameras.push(camera)
        merged.truth.push(source.truth[photo])
      }
    }
  }

  merged.is_right_about_photos("merged photos")
}

// A robot with trusted odometry goes four times around a loop of 500 poses.
fn sifts_robot(seed: Int) -> Bool {
  var survey = Survey(2000, noise_degrees: 0.3, seed)
  for pose in 1..2000 {
    survey.measure(pose - 1, pose, wrong_share: 0.0, is_trusted: true)
  }

  for pose in 500..2000 by 20 { survey.measure(pose, pose - 500, wrong_share: 0.2) }
  outcome = survey.sift("robot", drift_degrees: 0.6)
  outcome.part_count == 1 and outcome.missed == 0 and outcome.good_flagged == 0
}

// With no trust and no drift, honest noise would break this run into hundreds of parts.
fn keeps_clean_run(seed: Int) -> Bool {
  var survey = Survey(2000, noise_degrees: 0.3, seed)
  for pose in 1..2000 { survey.measure(pose - 1, pose, wrong_share: 0.0) }
  for pose in 500..2000 by 20 { survey.measure(pose, pose - 500, wrong_share: 0.0) }
  outcome = survey.sift("clean run", drift_degrees: 0.6)
  outcome.part_count == 1 and outcome.good_flagged == 0
}

// A plain solve flags 99% of these edges.
fn sifts_collection(seed: Int) -> Bool {
  var survey = Survey(10_000, noise_degrees: 0.5, seed)
  for _ in 0..100_000 {
    from = survey.rng.below(10_000)
    survey.measure(from, (from + 1 + survey.rng.below(9999)) % 10_000, wrong_share: 0.3)
  }

  outcome = survey.sift("collection")
  outcome.missed == 0 and outcome.largest_part >= 9900 and outcome.elapsed < 10s
}

fn main() -> u8 {
  merged_count = List.filled_by(20, seed => sifts_merged_photos(seed)).count(is_right => is_right)
  Console.print("merged photos: {merged_count} of 20 right")
  results = [
    sifts_photos(seed: 1),
    merged_count >= 19,
    sifts_robot(seed: 1),
    keeps_clean_run(seed: 1),
    sifts_collection(seed: 1),
  ]
  if results.all(is_right => is_right) { 0 } else { 1 }
}
