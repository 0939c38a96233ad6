// Which cameras are joined to which, in the kinds of graph that real surveys give.

import random
import vectors { Vec3 }

pub type Pair = (Size, Size)

// Joins each frame to the next `reach`.
pub fn video_pairs(count: Size, reach: Size) -> List<Pair> {
  var pairs = List<Pair>()
  for from in 0..count {
    for to in from + 1..min(from + reach + 1, count) { pairs.push((from, to)) }
  }

  pairs
}

pub fn chain_pairs(count: Size) -> List<Pair> { video_pairs(count, reach: 1) }

// Joins each camera of a loop to the next `reach`, as on a robot that returns to its start.
pub fn loop_pairs(count: Size, reach: Size) -> List<Pair> {
  List<Pair>.filled_by(count * reach, i => (i / reach, (i / reach + i % reach + 1) % count))
}

// Lays the cameras out in rows, and joins each to the ones beside it.
pub fn grid_pairs(count: Size, width: Size) -> List<Pair> {
  var pairs = List<Pair>()
  for camera in 0..count {
    if camera % width > 0 { pairs.push((camera - 1, camera)) }
    if camera >= width { pairs.push((camera, camera - width)) }
  }

  pairs
}

// Joins each camera to `degree` others at random, as in a collection of tourists' photos.
pub fn photo_pairs(count: Size, degree: Size, edit rng: random.Rng) -> List<Pair> {
  List.filled_by(count * degree, i => pair_from(i / degree, count, edit rng))
}

// Picks both cameras of each pair at random, so that some cameras get few edges.
pub fn random_pairs(count: Size, pair_count: Size, edit rng: random.Rng) -> List<Pair> {
  List.filled_by(pair_count, _ => pair_from(rng.below(count), count, edit rng))
}

fn pair_from(from: Size, count: Size, edit rng: random.Rng) -> Pair {
  (from, (from + 1 + rng.below(count - 1)) % count)
}

// Joins each place to its `degree` nearest, with one edge between any two.
pub fn nearest_pairs(places: [Vec3<F64>], degree: Size) -> List<Pair> {
  numbers = List<Size>.filled_by(places.size, number => number)
  var pairs = Set<Pair>()
  for from, place in places {
    nearest = numbers.sorted_by(to => (places[to] - place).length())
    for to in nearest[1..=degree] { pairs.add((min(from, to), max(from, to))) }
  }

  pairs.keys()
}
