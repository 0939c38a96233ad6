// Small graphs that are drawn from a seed, and are hard to sift. Some tests in model.tests name a
// seed, so a change to what's drawn here, or to the order of the draws, needs new seeds there.

import math { tau }
import rotationgraph { Graph }
import ./scenes { Scene, about_z }

// Wrong edges are out in only a few ways, so they often agree. The noise is near the threshold, so
// an edge's supporters often don't support each other.
pub fn disputed_graph(seed: Int) -> Graph {
  var scene = Scene(10, seed)
  count = 2 + scene.rng.below(9)
  (wrong_share, trusted_share) = (0.7 * scene.rng.float(), 0.4 * scene.rng.float() - 0.2)
  noise = 0.1 * scene.rng.float()
  for _ in 0..scene.rng.below(50) {
    from = scene.rng.below(count)
    to = (from + 1 + scene.rng.below(count - 1)) % count
    mistake = if scene.rng.chance(wrong_share) { F64(scene.rng.below(5) - 2) * 0.7 } else { 0.0 }
    whole_turns = tau * F64(scene.rng.below(2))  // This only changes the quaternion's sign.
    rotation = scene.truth[from].inverse()
      .times(about_z(mistake + whole_turns + noise * (scene.rng.float() - 0.5)))
      .times(scene.truth[to])
    scene.graph.add_edge(
      scene.cameras[from],
      scene.cameras[to],
      rotation,
      weight: 0.1 + scene.rng.float(),
      is_trusted: scene.rng.float() < trusted_share,
    )
  }

  // A removal puts the graph's own storage out of order.
  if scene.graph.edges().first() is some(first) { scene.graph.remove_edge(first) }
  scene.graph
}

// A few cameras hang together loosely, and each match may come several times, in any order.
pub fn repetitive_graph(seed: Int) -> Graph {
  var scene = Scene(12, seed), matches = List<(Size, Size, F64)>()
  (count, wrong_share) = (3 + scene.rng.below(10), 0.5 * scene.rng.float())
  for _ in 0..scene.rng.below(2 * count) {
    from = scene.rng.below(count)
    to = (from + 1 + scene.rng.below(2)) % count
    mistake = if scene.rng.chance(wrong_share) { 40.0 * F64(scene.rng.below(5) - 2) } else { 0.0 }
    matches.grow_by(1 + scene.rng.below(3), (from, to, mistake + scene.rng.float()))
  }

  scene.rng.shuffle(edit matches)
  for (from, to, degrees) in matches { scene.turn(from, to, degrees) }
  scene.graph
}

// Each pair's error wanders in steps that are under the threshold.
pub fn creeping_graph(seed: Int) -> Graph {
  var scene = Scene(4, seed), errors = Map<(Size, Size), F64>()
  for _ in 0..scene.rng.below(40) {
    from = scene.rng.below(3)
    to = from + 1 + scene.rng.below(3 - from)
    edit error = errors.get_or_insert((from, to), 0.0)
    error += 6.0 * scene.rng.float() - 1.5
    is_trusted = scene.rng.chance(0.15)
    if scene.rng.chance(0.5) {
      scene.turn(from, to, error, is_trusted)
    } else {
      scene.turn(to, from, -error, is_trusted)
    }
  }

  scene.graph
}
