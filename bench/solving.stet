// Times solves of large graphs. test/solving.sh builds and runs it.

import random
import rotationgraph { CameraId, Graph, Options, Rotation, Solution }
import vectors { vec3 }

const sifting = Options { sift: true }

// Cameras that all face the same way, and noisy edges between them.
type Survey { graph: Graph = Graph.new(), rng: random.Rng }

fn Survey.new(seed: Int) -> Survey { Survey { rng: random.new(seed) } }

fn Survey.add_cameras(edit self, count: Size) -> List<CameraId> {
  List.filled_by(count, _ => @graph.add_camera())
}

// `noise` is the root mean square of the edge's error, in degrees.
fn Survey.measure(edit self, from: CameraId, to: CameraId, noise: F64) {
  error = vec3(@rng.normal(), @rng.normal(), @rng.normal()) * (noise.to_radians() / 3.0.sqrt())
  @graph.add_edge(from, to, Rotation.from_rotation_vector(error))
}

// Joins each frame of a loop to the next five.
fn Survey.add_loop(edit self, count: Size, noise: F64) {
  frames = @add_cameras(count)
  for a in 0..count {
    for b in a + 1..=a + 5 { @measure(frames[a], frames[b % count], noise) }
  }
}

fn Survey.add_chain(edit self, count: Size, noise: F64) {
  cameras = @add_cameras(count)
  for i in 1..count { @measure(cameras[i - 1], cameras[i], noise) }
}

// Joins each frame to the next `reach`, and returns the frames.
fn Survey.add_video(edit self, count: Size, reach: Size, noise: F64) -> List<CameraId> {
  frames = @add_cameras(count)
  for a in 0..count {
    for b in a + 1..min(a + reach + 1, count) { @measure(frames[a], frames[b], noise) }
  }

  frames
}

// Matches each photo with ten at random. 30% of the matches are wrong, and each comes twice.
fn Survey.add_repeated_photos(edit self, count: Size) {
  photos = @add_cameras(count)
  for number in 0..10 * count {
    (from, to) = (number / 10, (number / 10 + 1 + @rng.below(count - 1)) % count)
    error = vec3(@rng.normal(), @rng.normal(), @rng.normal())
      * if @rng.chance(0.3) { 1.5 } else { 0.005 }
    for _ in 0..2 {
      @graph.add_edge(photos[from], photos[to], Rotation.from_rotation_vector(error))
    }
  }
}

fn about_z(degrees: F64) -> Rotation {
  Rotation.from_rotation_vector(vec3(0.0, 0.0, degrees.to_radians()))
}

fn timed(graph: Graph, options: Options) -> (Solution, Duration) {
  start = Clock.monotonic()
  solution = graph.solve(options)
  (solution, Clock.monotonic() - start)
}

fn solves_loop_beside_chain() -> Bool {
  var ring = Survey(seed: 1), chain = Survey(seed: 2)
  ring.add_loop(10_000, noise: 0.05)
  chain.add_chain(100_000, noise: 0.05)
  var both = Survey { graph: ring.graph, rng: random.new(2) }
  both.add_chain(100_000, noise: 0.05)

  apart = timed(ring.graph, Options {}).1 + timed(chain.graph, Options {}).1
  (solution, together) = timed(both.graph, Options {})
  Console.print("a loop and a chain: {apart} apart, and {together} together")
  solution.parts.size == 2 and solution.outliers.is_empty() and together < apart * 2
}

// The clean loop is slow to average, and the photos need many passes.
fn sifts_loop_beside_photos() -> Bool {
  var ring = Survey(seed: 1), photos = Survey(seed: 2)
  ring.add_loop(5000, noise: 0.01)
  photos.add_repeated_photos(1000)
  var both = Survey { graph: ring.graph, rng: random.new(2) }
  both.add_repeated_photos(1000)

  apart = timed(ring.graph, sifting).1 + timed(photos.graph, sifting).1
  (solution, together) = timed(both.graph, sifting)
  Console.print("a loop and photos: {apart} apart, and {together} together")
  solution.parts.size == 2 and together < apart * 2
}

fn sifts_false_closure() -> Bool {
  var survey = Survey(seed: 1)
  frames = survey.add_cameras(5000)
  for a in 0..5000 {
    for b in a + 1..min(a + 6, 5000) {
      survey.graph.add_edge(frames[a], frames[b], about_z(0.01 * F64((a + b) % 3 - 1)))
    }
  }

  for i in 0..20 {
    survey.graph.add_edge(frames[i], frames[4980 + i], about_z(60.0))
  }

  (solution, elapsed) = timed(survey.graph, sifting)
  Console.print(
    "a false closure: {elapsed}, {solution.parts.size} parts, {solution.outliers.size} flagged"
  )
  elapsed < 5s
    and solution.outliers.size <= 20
    and solution.parts.any(part => part.cameras.size >= 4999)
}

fn sifts_true_closure(seed: Int) -> Bool {
  var survey = Survey(seed)
  frames = survey.add_video(2500, reach: 5, noise: 1.0)
  for i in 0..20 { survey.measure(frames[i], frames[2480 + i], noise: 1.0) }
  (solution, elapsed) = timed(survey.graph, sifting)
  Console.print(
    "a true closure: {elapsed}, {solution.parts.size} parts, {solution.outliers.size} flagged"
  )
  elapsed < 3s
    and solution.parts.size == 1
    and solution.outliers.size * 100 < survey.graph.edges().size
}

// The time to average a video grows with the square of its length. So that of sifting does too, if
// it's never more than a few times as much.
fn sifts_any_video(seed: Int) -> Bool {
  var survey = Survey(seed)
  (count, reach) = (2000 + survey.rng.below(1000), 2 + survey.rng.below(5))
  noise = 10.0.pow(-2.0 * survey.rng.float())
  frames = survey.add_video(count, reach, noise)
  for _ in 0..=survey.rng.below(3) {
    (from, to) = (survey.rng.below(200), count - 200 + survey.rng.below(150))
    degrees = if survey.rng.chance(0.3) { 0.0 } else { 180.0 * survey.rng.float() }
    for i in 0..survey.rng.below(40) {
      survey.graph.add_edge(frames[from + i], frames[to + i], about_z(degrees))
    }
  }

  averaging = timed(survey.graph, Options { threshold: F64.infinity() }).1
  elapsed = timed(survey.graph, sifting).1
  Console.print("video {seed}: {averaging} to average, and {elapsed} to sift")
  elapsed < averaging * 10 + 1s
}

// Matches each of `length` frames with `width` others, by edges that all say the same.
type Closure { from: Int, to: Int, length: Int, degrees: F64, width: Int }

// Where closures overlap, the break between two stretches can slide along by a frame at a time.
fn sifts_long_closures(seed: Int) -> Bool {
  var survey = Survey(seed)
  reach = 2 + survey.rng.below(5)
  noise = 10.0.pow(-2.0 * survey.rng.float())
  closures = List.filled_by(1 + survey.rng.below(4), _ => Closure {
    from: (600.0 * survey.rng.float()).to_int_clamped(0, 600),
    to: (800.0 + 600.0 * survey.rng.float()).to_int_clamped(800, 1400),
    length: (580.0 * survey.rng.float()).to_int_clamped(0, 580),
    degrees: if survey.rng.chance(0.4) { 0.0 } else { 180.0 * survey.rng.float() },
    width: 1 + survey.rng.below(2),
  })

  frames = survey.add_video(2000, reach, noise)
  for closure in closures {
    for i in 0..closure.length {
      for to in frames[closure.to + i..][..closure.width] {
        survey.graph.add_edge(frames[closure.from + i], to, about_z(closure.degrees))
      }
    }
  }

  elapsed = timed(survey.graph, sifting).1
  Console.print("long closures {seed}: {elapsed}")
  elapsed < 3s
}

fn main() -> u8 {
  var results: List<Bool> = [
    solves_loop_beside_chain(),
    sifts_loop_beside_photos(),
    sifts_false_closure(),
  ]
  for seed in 1..=10 { results.push(sifts_true_closure(seed)) }
  for seed in 10..=15 { results.push(sifts_long_closures(seed)) }
  for seed in 1..=12 { results.push(sifts_any_video(seed)) }
  if results.all(is_right => is_right) { 0 } else { 1 }
}
