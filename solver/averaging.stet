// Finds the orientations that agree best with a network's links.

import vectors { Vec3 }
import extra/space { Quat }
import ./counts
import ./forest { Forest }
import ./joint
import ./network { Link, Network }
import ./pieces
import ./rotations { corrected, correction, renormalized }
import ./start

// The rounds that each of two first guesses gets before they're compared.
const trial_rounds = 8

// The parts and orientations that some links give. `kept` has just those links.
pub data Average { kept: Network, trees: Forest, orientations: List<Quat<F64>> }

// Returns none if any part doesn't settle in `max_rounds`.
pub fn Average.of(take kept: Network, tolerance: F64, max_rounds: Size) -> Average? {
  claim never panics except [renormalized, counts.plus]
  claim if result is some(found) {
    identical(found.kept, old kept) and found.is_settled(tolerance, max_rounds)
  }

  claim if result is none {
    last average(_, _, asked_tolerance, asked_rounds) returned none
      and identical(asked_tolerance, tolerance)
      and asked_rounds == max_rounds
  }

  claim if (old kept).links.is_empty() and tolerance > 0.0 and max_rounds > 0 { result is not none }

  trees = forest.heaviest(kept)
  orientations = try average(kept, trees, tolerance, max_rounds)
  Average { kept, trees, orientations }
}

// The trees are the parts of the kept links, and the orientations are what `average` gives them.
pub spec fn Average.is_settled(self, tolerance: F64, max_rounds: Size) -> Bool {
  @trees.spans(@kept)
    and @orientations.size == @kept.camera_count()
    and @trees.fixes_roots(@orientations)
    and forest.heaviest(@kept) returns _
    and identical(forest.heaviest(@kept), @trees)
    and average(@kept, @trees, tolerance, max_rounds) returns _
    and identical(average(@kept, @trees, tolerance, max_rounds), some(@orientations))
}

// The link is within one part, and its residual is at most the threshold.
pub spec fn Average.agrees_with(self, link: Link, threshold: F64) -> Bool {
  max(link.from, link.to) < @orientations.size
    and @trees.roots.get(link.from) == @trees.roots.get(link.to)
    and link.residual(@orientations) <= threshold
}

// Returns orientations in which each root has the identity, and each other camera is at the
// weighted average of its neighbours' estimates. Returns none if any part doesn't settle in
// `max_rounds`.
pub fn average(
  network: Network,
  trees: Forest,
  tolerance: F64,
  max_rounds: Size,
) -> List<Quat<F64>>? {
  proved require trees.spans(network)
  claim never panics except [renormalized, counts.plus]

  // It only answers once every part has settled, and only gives up when one doesn't.
  claim every average_part(_, _, asked_tolerance, asked_rounds, _) returned is_settled {
    identical(asked_tolerance, tolerance)
      and asked_rounds == max_rounds
      and (is_settled or result is none)
  }

  claim if result is not none { average_part.calls.size == pieces.split(network, trees).size }
  claim if result is none and max_rounds > 0 { last average_part returned false }
  claim if network.links.is_empty() and tolerance > 0.0 and max_rounds > 0 { result is not none }
  claim if result is some(found) {
    found.size == network.camera_count() and trees.fixes_roots(found)
  }

  // Only a round can show that orientations have settled, so with no rounds there's no answer. A
  // network with no links has no part to run out of them, and would otherwise get one.
  if max_rounds == 0 { return none }
  var orientations = start.chain(network, trees)

  // One unsafe link gets every part two guesses. A part whose own links are safe can still gain a
  // better fit or a few rounds from that, so deciding it for each part would change answers.
  tries_two_guesses = not start.is_safe(network, orientations)
  for piece in pieces.split(network, trees) {
    var own = piece.cameras.map(camera => orientations[camera])
    if not average_part(piece.network, tries_two_guesses, tolerance, max_rounds, edit own) {
      return none
    }

    for position, camera in piece.cameras {
      if trees.branches[camera] is not none { orientations[camera] = own[position] }
    }
  }

  orientations
}

// Settles a connected network from a first guess, or from a second if that leads to a better fit.
// Returns false if it doesn't settle.
fn average_part(
  network: Network,
  tries_two_guesses: Bool,
  tolerance: F64,
  max_rounds: Size,
  edit orientations: [Quat<F64>],
) -> Bool {
  proved require orientations.size == network.camera_count()
  claim never panics except [renormalized, counts.plus]
  claim last settle(_, _, asked_tolerance, asked_rounds, _) returned is_settled
    and identical(asked_tolerance, tolerance)
    and asked_rounds == max_rounds
    and is_settled == result

  trees = forest.heaviest(network)
  if tries_two_guesses {
    var second = start.spread(network, forest.breadth_first(network))
    are_alike = start.are_alike(network, orientations, second)
    _ = settle(network, trees, tolerance, trial_rounds, edit orientations)
    if not are_alike {
      _ = settle(network, trees, tolerance, trial_rounds, edit second)
      start.keep_better(network, edit orientations, second)
    }
  }

  settle(network, trees, tolerance, max_rounds, edit orientations)
}

// Returns false if the orientations are still moving after `max_rounds`.
fn settle(
  network: Network,
  trees: Forest,
  tolerance: F64,
  max_rounds: Size,
  edit orientations: [Quat<F64>],
) -> Bool {
  proved require trees.fits(network), orientations.size == network.camera_count()
  claim never panics except [renormalized]

  // It only answers after a round that moves less than the tolerance, and only gives up after
  // `max_rounds` rounds that don't.
  claim if result { last run_round returned change and change < tolerance }
  claim if not result {
    run_round.calls.size == max_rounds
      and every run_round returned change { not (change < tolerance) }
  }

  claim if trees.fixes_roots(old orientations) { trees.fixes_roots(orientations) }

  scales = joint.scales(network, trees)
  for _ in 0..max_rounds {
    if run_round(network, trees, scales, tolerance, edit orientations) < tolerance { return true }
  }

  false
}

// Returns an angle that no camera moved by more than.
fn run_round(
  network: Network,
  trees: Forest,
  scales: [F64],
  tolerance: F64,
  edit orientations: [Quat<F64>],
) -> F64 {
  proved require trees.fits(network), orientations.size == network.camera_count()
  claim never panics except [renormalized]
  claim if trees.fixes_roots(old orientations) { trees.fixes_roots(orientations) }

  // The joint steps do most of the work. The sweep then shows whether each camera is at its
  // neighbours' average, since it's accurate whatever the weights are.
  var change = 0.0

  // Steps that are skipped add up to under the tolerance.
  negligible = tolerance / F64(scales.size)
  for scale in scales {
    change += correct_all(network, trees, scale, negligible, edit orientations)
  }

  change + sweep(network, trees, edit orientations)
}

// Corrects all the cameras but the roots together, and returns the largest angle that any moved by.
fn correct_all(
  network: Network,
  trees: Forest,
  scale: F64,
  negligible: F64,
  edit orientations: [Quat<F64>],
) -> F64 {
  proved require trees.fits(network), orientations.size == network.camera_count()
  claim never panics except [renormalized]
  claim if trees.fixes_roots(old orientations) { trees.fixes_roots(orientations) }

  changes = joint.corrections(network, trees, orientations, scale, negligible) else return 0.0
  var largest = 0.0
  for camera, change in changes {
    if trees.branches[camera] is none { continue }
    orientations[camera] = corrected(orientations[camera], change)
    largest = max(largest, change.length())
  }

  largest
}

// Moves each camera but the roots in turn to the average of its neighbours' estimates, and returns
// the largest angle that any moved by.
fn sweep(network: Network, trees: Forest, edit orientations: [Quat<F64>]) -> F64 {
  proved require trees.fits(network), orientations.size == network.camera_count()
  claim never panics except [renormalized]
  claim if trees.fixes_roots(old orientations) { trees.fixes_roots(orientations) }

  var largest = 0.0
  for camera in trees.order {
    if trees.branches[camera] is none { continue }
    change = mean_correction(network, orientations, camera)
    orientations[camera] = corrected(orientations[camera], change)
    largest = max(largest, change.length())
  }

  largest
}

// Returns the weighted mean of the corrections that a camera's neighbours ask for.
fn mean_correction(network: Network, orientations: [Quat<F64>], camera: Size) -> Vec3<F64> {
  proved require camera < network.camera_count(), orientations.size == network.camera_count()
  claim never panics

  // Weights are taken relative to the heaviest, so that their sum can't overflow or vanish.
  heaviest = network.heaviest_at(camera)
  var sum = Vec3<F64>.zero(), total_weight = 0.0
  for hop in network.exits[camera] {
    estimate = network.estimate_back(hop, orientations)
    weight = network.links[hop.link].weight / heaviest
    sum += correction(orientations[camera], estimate) * weight
    total_weight += weight
  }

  sum / total_weight
}
