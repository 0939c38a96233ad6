// Finds the orientations that agree best with a network's links.

import vectors { Vec3 }
import extra/space { Quat }
import ./forest { Forest }
import ./network { Network }
import ./rotations { corrected, correction, renormalized }

// Returns orientations in which each root has the identity, and each other camera is at the
// weighted average of its neighbours' estimates. Returns none if they don't settle in `max_rounds`.
pub fn average(
  network: Network,
  forest: Forest,
  tolerance: F64,
  max_rounds: Size,
) -> List<Quat<F64>>? {
  var orientations = chain(network, forest)
  for _ in 0..max_rounds {
    if sweep(network, forest, edit orientations) < tolerance { return orientations }
  }

  none
}

// Returns the orientations that the forest's links give, with the identity at each root.
fn chain(network: Network, forest: Forest) -> List<Quat<F64>> {
  var orientations = List.filled(network.camera_count(), Quat<F64>.identity())
  for camera in forest.order {
    branch = forest.branches[camera] else continue
    orientations[camera] =
      renormalized(orientations[branch.from].times(network.rotation_along(branch)))
  }

  orientations
}

// Moves each camera but the roots in turn to the average of its neighbours' estimates, and returns
// the largest angle that any moved by.
fn sweep(network: Network, forest: Forest, edit orientations: [Quat<F64>]) -> F64 {
  var largest = 0.0
  for camera in forest.order {
    if forest.branches[camera] is none { continue }
    change = mean_correction(network, orientations, camera)
    orientations[camera] = corrected(orientations[camera], change)
    largest = max(largest, change.length())
  }

  largest
}

// Returns the weighted mean of the corrections that a camera's neighbours ask for.
fn mean_correction(network: Network, orientations: [Quat<F64>], camera: Size) -> Vec3<F64> {
  // Weights are taken relative to the heaviest, so that their sum can't overflow or vanish.
  var heaviest = 0.0
  for hop in network.exits[camera] { heaviest = max(heaviest, network.links[hop.link].weight) }

  var sum = Vec3<F64>.zero(), total_weight = 0.0
  for hop in network.exits[camera] {
    estimate = orientations[hop.to].times(network.rotation_along(hop.reversed()))
    weight = network.links[hop.link].weight / heaviest
    sum += correction(orientations[camera], estimate) * weight
    total_weight += weight
  }

  sum / total_weight
}
