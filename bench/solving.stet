// Times solves of large graphs. test/timing.sh builds and runs it.

import random
import rotationgraph { Options }
import ../tests/runs { exit_code, timed }
import ../tests/scenes { Scene, noise }
import ../tests/shapes { chain_pairs, loop_pairs, photo_pairs, video_pairs }

const sifting = Options { sift: true }

// Matches each photo with ten at random. 30% of the matches are wrong, and each comes twice.
fn add_repeated_photos(edit scene: Scene, count: Size) {
  first = scene.add_aligned_cameras(count)
  for (from, to) in photo_pairs(count, 10, edit scene.rng) {
    degrees = if scene.rng.chance(0.3) { 150.0 } else { 0.5 }
    error = noise(edit scene.rng, degrees)
    for _ in 0..2 { scene.add_edge(first + from, first + to, error) }
  }
}

fn solves_loop_beside_chain() -> Bool {
  var ring = Scene(0, seed: 1), chain = Scene(0, seed: 2)
  ring.add_part(10_000, loop_pairs(10_000, reach: 5), noise_degrees: 0.05)
  chain.add_part(100_000, chain_pairs(100_000), noise_degrees: 0.05)
  var both = Scene { ..ring, rng: random.new(2) }
  both.add_part(100_000, chain_pairs(100_000), noise_degrees: 0.05)

  apart = timed(ring.graph, Options {}).1 + timed(chain.graph, Options {}).1
  (solution, together) = timed(both.graph, Options {})
  Console.print("a loop and a chain: {apart} apart, and {together} together")
  solution.parts.size == 2 and solution.outliers.is_empty() and together < apart * 2
}

// The clean loop is slow to average, and the photos need many passes.
fn sifts_loop_beside_photos() -> Bool {
  var ring = Scene(0, seed: 1), photos = Scene(0, seed: 2)
  ring.add_part(5000, loop_pairs(5000, reach: 5), noise_degrees: 0.01)
  add_repeated_photos(edit photos, 1000)
  var both = Scene { ..ring, rng: random.new(2) }
  add_repeated_photos(edit both, 1000)

  apart = timed(ring.graph, sifting).1 + timed(photos.graph, sifting).1
  (solution, together) = timed(both.graph, sifting)
  Console.print("a loop and photos: {apart} apart, and {together} together")
  solution.parts.size == 2 and together < apart * 2
}

fn sifts_false_closure() -> Bool {
  var scene = Scene(0, seed: 1)
  scene.add_aligned_cameras(5000)
  for (a, b) in video_pairs(5000, reach: 5) { scene.turn(a, b, 0.01 * F64((a + b) % 3 - 1)) }
  for i in 0..20 { scene.turn(i, 4980 + i, 60.0) }

  (solution, elapsed) = timed(scene.graph, sifting)
  Console.print(
    "a false closure: {elapsed}, {solution.parts.size} parts, {solution.outliers.size} flagged"
  )
  elapsed < 5s
    and solution.outliers.size <= 20
    and solution.parts.any(part => part.cameras.size >= 4999)
}

fn sifts_true_closure(seed: Int) -> Bool {
  var scene = Scene(0, seed)
  scene.add_part(2500, video_pairs(2500, reach: 5), noise_degrees: 1.0)
  for i in 0..20 { scene.survey([(i, 2480 + i)], noise_degrees: 1.0) }
  (solution, elapsed) = timed(scene.graph, sifting)
  Console.print(
    "a true closure: {elapsed}, {solution.parts.size} parts, {solution.outliers.size} flagged"
  )
  elapsed < 3s
    and solution.parts.size == 1
    and solution.outliers.size * 100 < scene.graph.edges().size
}

// The time to average a video grows with the square of its length. So that of sifting does too, if
// it's never more than a few times as much.
fn sifts_any_video(seed: Int) -> Bool {
  var scene = Scene(0, seed)
  (count, reach) = (2000 + scene.rng.below(1000), 2 + scene.rng.below(5))
  noise_degrees = 10.0.pow(-2.0 * scene.rng.float())
  scene.add_part(count, video_pairs(count, reach), noise_degrees)
  for _ in 0..=scene.rng.below(3) {
    (from, to) = (scene.rng.below(200), count - 200 + scene.rng.below(150))
    degrees = if scene.rng.chance(0.3) { 0.0 } else { 180.0 * scene.rng.float() }
    for i in 0..scene.rng.below(40) { scene.turn(from + i, to + i, degrees) }
  }

  averaging = timed(scene.graph, Options { threshold: F64.infinity() }).1
  elapsed = timed(scene.graph, sifting).1
  Console.print("video {seed}: {averaging} to average, and {elapsed} to sift")
  elapsed < averaging * 10 + 1s
}

// Matches each of `length` frames with `width` others, by edges that all say the same.
type Closure { from: Int, to: Int, length: Int, degrees: F64, width: Int }

// Where closures overlap, the break between two stretches can slide along by a frame at a time.
fn sifts_long_closures(seed: Int) -> Bool {
  var scene = Scene(0, seed)
  reach = 2 + scene.rng.below(5)
  noise_degrees = 10.0.pow(-2.0 * scene.rng.float())
  closures = List.filled_by(1 + scene.rng.below(4), _ => Closure {
    from: (600.0 * scene.rng.float()).to_int_clamped(0, 600),
    to: (800.0 + 600.0 * scene.rng.float()).to_int_clamped(800, 1400),
    length: (580.0 * scene.rng.float()).to_int_clamped(0, 580),
    degrees: if scene.rng.chance(0.4) { 0.0 } else { 180.0 * scene.rng.float() },
    width: 1 + scene.rng.below(2),
  })

  scene.add_part(2000, video_pairs(2000, reach), noise_degrees)
  for closure in closures {
    for i in 0..closure.length {
      for across in 0..closure.width {
        scene.turn(closure.from + i, closure.to + i + across, closure.degrees)
      }
    }
  }

  elapsed = timed(scene.graph, sifting).1
  Console.print("long closures {seed}: {elapsed}")
  elapsed < 3s
}

fn main() -> u8 {
  var results: List<Bool> = [
    solves_loop_beside_chain(),
    sifts_loop_beside_photos(),
    sifts_false_closure(),
  ]
  for seed in 1..=10 { results.push(sifts_true_closure(seed)) }
  for seed in 10..=15 { results.push(sifts_long_closures(seed)) }
  for seed in 1..=12 { results.push(sifts_any_video(seed)) }
  exit_code(results)
}
