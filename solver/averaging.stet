// Finds the orientations that agree best with a network's links.

import vectors { Vec3 }
import extra/space { Quat }
import ./forest { Forest }
import ./joint
import ./network { Network }
import ./rotations { corrected, correction, renormalized }

// Returns orientations in which each root has the identity, and each other camera is at the
// weighted average of its neighbours' estimates. Returns none if they don't settle in `max_rounds`.
pub fn average(
  network: Network,
  forest: Forest,
  tolerance: F64,
  max_rounds: Size,
) -> List<Quat<F64>>? {
  proved require forest.fits(network)
  claim never panics except [renormalized]

  // It only answers after a round that moves less than the tolerance, and only gives up after
  // `max_rounds` rounds that don't.
  claim if result is not none { last run_round returned change and change < tolerance }
  claim if result is none {
    run_round.calls.size == max_rounds
      and every run_round returned change { not (change < tolerance) }
  }

  claim if network.links.is_empty() and tolerance > 0.0 and max_rounds > 0 { result is not none }
  claim if result is some(found) {
    found.size == network.camera_count() and fixes_roots(forest, found)
  }

  var orientations = chain(network, forest)
  scales = joint.scales(network, forest)
  for _ in 0..max_rounds {
    if run_round(network, forest, scales, tolerance, edit orientations) < tolerance {
      return orientations
    }
  }

  none
}

// Returns the orientations that the forest's links give, with the identity at each root.
fn chain(network: Network, forest: Forest) -> List<Quat<F64>> {
  proved require forest.fits(network)
  claim never panics except [renormalized]
  claim result.size == network.camera_count() and fixes_roots(forest, result)

  var orientations = List.filled(network.camera_count(), Quat<F64>.identity())
  for camera in forest.order {
    branch = forest.branches[camera] else continue
    orientations[camera] =
      renormalized(orientations[branch.from].times(network.rotation_along(branch)))
  }

  orientations
}

// Returns an angle that no camera moved by more than.
fn run_round(
  network: Network,
  forest: Forest,
  scales: [F64],
  tolerance: F64,
  edit orientations: [Quat<F64>],
) -> F64 {
  proved require forest.fits(network), orientations.size == network.camera_count()
  claim never panics except [renormalized]
  claim if network.links.is_empty() and scales.is_empty() { result == 0.0 }
  claim if fixes_roots(forest, old orientations) { fixes_roots(forest, orientations) }

  // The joint steps do most of the work. The sweep then shows whether each camera is at its
  // neighbours' average, since it's accurate whatever the weights are.
  var change = 0.0

  // Steps that are skipped add up to under the tolerance.
  negligible = tolerance / F64(scales.size)
  for scale in scales {
    change += correct_all(network, forest, scale, negligible, edit orientations)
  }

  change + sweep(network, forest, edit orientations)
}

// Corrects all the cameras but the roots together, and returns the largest angle that any moved by.
fn correct_all(
  network: Network,
  forest: Forest,
  scale: F64,
  negligible: F64,
  edit orientations: [Quat<F64>],
) -> F64 {
  proved require forest.fits(network), orientations.size == network.camera_count()
  claim never panics except [renormalized]
  claim if fixes_roots(forest, old orientations) { fixes_roots(forest, orientations) }

  changes = joint.corrections(network, forest, orientations, scale, negligible) else return 0.0
  var largest = 0.0
  for camera, change in changes {
    if forest.branches[camera] is none { continue }
    orientations[camera] = corrected(orientations[camera], change)
    largest = max(largest, change.length())
  }

  largest
}

// Moves each camera but the roots in turn to the average of its neighbours' estimates, and returns
// the largest angle that any moved by.
fn sweep(network: Network, forest: Forest, edit orientations: [Quat<F64>]) -> F64 {
  proved require forest.fits(network), orientations.size == network.camera_count()
  claim never panics except [renormalized]
  claim if network.links.is_empty() { result == 0.0 }
  claim if fixes_roots(forest, old orientations) { fixes_roots(forest, orientations) }

  var largest = 0.0
  for camera in forest.order {
    if forest.branches[camera] is none { continue }
    change = mean_correction(network, orientations, camera)
    orientations[camera] = corrected(orientations[camera], change)
    largest = max(largest, change.length())
  }

  largest
}

// Returns the weighted mean of the corrections that a camera's neighbours ask for.
fn mean_correction(network: Network, orientations: [Quat<F64>], camera: Size) -> Vec3<F64> {
  proved require camera < network.camera_count(), orientations.size == network.camera_count()
  claim never panics

  // Weights are taken relative to the heaviest, so that their sum can't overflow or vanish.
  heaviest = network.heaviest_at(camera)
  var sum = Vec3<F64>.zero(), total_weight = 0.0
  for hop in network.exits[camera] {
    estimate = orientations[hop.to].times(network.rotation_along(hop.reversed()))
    weight = network.links[hop.link].weight / heaviest
    sum += correction(orientations[camera], estimate) * weight
    total_weight += weight
  }

  sum / total_weight
}

pub spec fn fixes_roots(forest: Forest, orientations: [Quat<F64>]) -> Bool {
  every camera in 0..min(orientations.size, forest.branches.size) {
    if forest.branches[camera] is none { identical(orientations[camera], Quat<F64>.identity()) }
  }
}
