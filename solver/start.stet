// Two first guesses at the orientations, and the choice between what they lead to.
//
// Averaging only goes downhill. If a guess is out by over half a turn across some link, that link
// pulls the wrong way around, and the cameras can settle with a whole turn wound into a cycle.

import math { pi }
import vectors { Vec3 }
import extra/space { Quat }
import ./forest { Forest }
import ./network { Link, Network }
import ./rotations { corrected, correction, renormalized }

// Returns the orientations that the forest's links give. With the heaviest forest, no light link
// can spoil them. But errors add up along it, however far it winds between two neighbours.
pub fn chain(network: Network, trees: Forest) -> List<Quat<F64>> {
  proved require trees.fits(network)
  claim never panics except [renormalized]
  claim result.size == network.camera_count() and trees.fixes_roots(result)

  var orientations = List.filled(network.camera_count(), Quat<F64>.identity())
  for camera in trees.order {
    branch = trees.branches[camera] else continue
    orientations[camera] =
      renormalized(orientations[branch.from].times(network.rotation_along(branch)))
  }

  orientations
}

// Places each camera in the forest's order, at the plain average of its placed neighbours'
// estimates. With a breadth-first forest, that keeps neighbours together as errors add up. But a
// wrong link misleads it, however light that is.
pub fn spread(network: Network, trees: Forest) -> List<Quat<F64>> {
  proved require trees.fits(network)
  claim never panics except [renormalized]
  claim result.size == network.camera_count() and trees.fixes_roots(result)

  var orientations = List.filled(network.camera_count(), Quat<F64>.identity())
  var is_placed = List.filled(network.camera_count(), false)
  for camera in trees.order {
    is_placed[camera] = true
    branch = trees.branches[camera] else continue
    guess = orientations[branch.from].times(network.rotation_along(branch))
    var sum = Vec3<F64>.zero(), count = 0.0
    for hop in network.exits[camera] {
      if not is_placed[hop.to] { continue }
      sum += correction(guess, network.estimate_back(hop, orientations))
      count += 1.0
    }

    orientations[camera] = corrected(guess, sum / count)
  }

  orientations
}

// Returns true if no link is anywhere near pulling the wrong way around.
pub fn is_safe(network: Network, orientations: [Quat<F64>]) -> Bool {
  proved require orientations.size == network.camera_count()
  claim never panics

  network.links.all(link => link.residual(orientations) < pi / 2.0)
}

// Returns true if two guesses are safe and near each other. They then wind each cycle the same way,
// and lead to the same answer.
pub fn are_alike(network: Network, orientations: [Quat<F64>], second: [Quat<F64>]) -> Bool {
  proved require orientations.size == network.camera_count(), second.size == orientations.size
  claim never panics

  for camera, orientation in orientations {
    if correction(orientation, second[camera]).length() >= pi / 2.0 { return false }
  }

  is_safe(network, orientations) and is_safe(network, second)
}

// A link whose residuals differ by less than this has no say, so that a very heavy link's rounding
// errors can't outweigh the light ones.
const least_difference = 1e-6

// Takes the second guess at a part's orientations if it has the smaller weighted squared error.
pub fn keep_better(network: Network, edit orientations: [Quat<F64>], second: [Quat<F64>]) {
  proved require orientations.size == network.camera_count(), second.size == orientations.size
  claim never panics
  claim identical(orientations, old orientations) or identical(orientations, second)

  disputed = network.links.filter(link => {
    (link.residual(orientations) - link.residual(second)).abs() >= least_difference
  })

  // Weights are taken relative to the heaviest, so that their sum can't overflow or vanish.
  var heaviest = 0.0, gain = 0.0
  for link in disputed { heaviest = max(heaviest, link.weight) }
  for link in disputed {
    saving = link.residual(orientations).powi(2) - link.residual(second).powi(2)
    gain += saving * (link.weight / heaviest)
  }

  if gain > 0.0 { orientations.copy_from(second) }
}
