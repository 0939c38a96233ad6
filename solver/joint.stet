// Averages all the cameras at once.
//
// Averaging one camera at a time moves an error by only a link or so in each sweep, so a loop of n
// cameras needs about n^2 sweeps. But small corrections add like vectors, which makes "each camera
// is at the weighted mean of its neighbours' estimates" a system of linear equations. It's the
// system of a network of springs, one for each link, and conjugate gradients solves it here.
//
// That method sums over the whole network, so it can't see weights that are many orders of
// magnitude apart. So each call works at one scale of weight. It bends only the branches of the
// heaviest forest that are near that scale, and turns the cameras between them as rigid groups. No
// link between two groups is heavier than the scale, and the links inside a group are left out, so
// a heavy link's rounding errors can't drown the pull of a light one.

import vectors { Vec3 }
import extra/space { Quat }
import ./forest { Forest }
import ./network { Network }

type Vector = Vec3<F64>

// The equations are only an approximation, so there's no gain in solving them more closely.
const relative_accuracy = 1e-3

// Each scale is at most this share of the one before.
const scale_step = 1e-3

// A branch bends if it weighs from this share of the scale up to all of it. That spans two steps,
// so that branches of similar weights always bend together at some scale.
const lightest_bent = scale_step * scale_step

// A link between two groups. `weight` is relative to the scale.
type Spring { from: Size, to: Size, weight: F64 }

// The branch that a group hangs by. `weight` is relative to the scale.
type Stem { parent: Size, weight: F64 }

// The factors that eliminate a group from its parent's equation. Both are 0 if it's held still.
type Row { parent: Size, parent_share: F64, inverse_stiffness: F64 }

// `groups` has each camera's group, and each group has a stem and a row. A group is numbered after
// its parent. Group 0 has all the roots, and is held still.
type System { groups: List<Size>, springs: List<Spring>, stems: List<Stem>, rows: List<Row> }
  claim every group in @groups { group < @rows.size }
  claim every spring in @springs { spring.from < @rows.size and spring.to < @rows.size }
  claim @stems.size == @rows.size and every stem in @stems { stem.parent < @rows.size }
  claim every row in @rows { row.parent < @rows.size }

// Returns the scales that it takes to bend every branch of the heaviest forest, from the top down.
pub fn scales(network: Network, trees: Forest) -> List<F64> {
  proved require trees.fits(network)
  claim never panics

  var weights = List<F64>()
  for branch in trees.branches {
    if branch is some(hop) { weights.push(network.links[hop.link].weight) }
  }

  weights.sort_by(weight => -weight)
  var chosen = List<F64>()
  for weight in weights {
    if chosen.last() is some(scale) and weight / scale > scale_step { continue }
    chosen.push(weight)
  }

  chosen
}

// Returns a correction for each camera that brings its group at this scale close to the average of
// that group's neighbours, or none if it's clear that none would reach the angle `negligible`.
// `trees` has to be the heaviest forest.
pub fn corrections(
  network: Network,
  trees: Forest,
  orientations: [Quat<F64>],
  scale: F64,
  negligible: F64,
) -> List<Vector>? {
  proved require trees.fits(network), orientations.size == network.camera_count()
  claim never panics
  claim if result is some(changes) { changes.size == orientations.size }

  system = System(network, trees, scale)
  var forces = List.filled(system.rows.size, Vector.zero())
  for link in network.links {
    (from, to) = (system.groups[link.from], system.groups[link.to])
    if from == to { continue }
    force = link.disagreement(orientations) * (link.weight / scale)
    forces[to] += force
    forces[from] -= force
  }

  if system.bound_on_moves(forces) < negligible { return none }
  moves = system.solve(forces)
  system.groups.map(group => moves[group])
}

fn System.new(network: Network, trees: Forest, scale: F64) -> System {
  proved require trees.fits(network)
  claim never panics
  claim result.groups.size == network.camera_count()

  var groups = List<Size>.filled(network.camera_count(), 0)
  var stems: List<Stem> = [Stem { parent: 0, weight: 0.0 }]
  for camera in trees.order {
    invariant every group in groups { group < stems.size }

    branch = trees.branches[camera] else continue
    weight = network.links[branch.link].weight / scale
    if lightest_bent <= weight <= 1.0 {
      stems.push(Stem { parent: groups[branch.from], weight })
      groups[camera] = stems.size - 1
    } else {
      groups[camera] = groups[branch.from]
    }
  }

  var springs = List<Spring>(), ties = List.filled(stems.size, 0.0)
  for number, link in network.links {
    invariant every spring in springs { spring.from < stems.size and spring.to < stems.size }

    (from, to) = (groups[link.from], groups[link.to])
    if from == to { continue }
    weight = link.weight / scale
    springs.push(Spring { from, to, weight })
    if not trees.is_branch[number] {
      ties[from] += weight
      ties[to] += weight
    }
  }

  rows = eliminate(stems, ties)
  System { groups, springs, stems, rows }
}

// Factors a simpler system, in which each spring outside the forest ties its two groups to where
// they are and not to each other. That one can be solved exactly, by a pass up the trees and back.
fn eliminate(stems: [Stem], take ties: List<F64>) -> List<Row> {
  proved require ties.size == stems.size, every stem in stems { stem.parent < stems.size }
  claim never panics
  claim result.size == stems.size and every row in result { row.parent < stems.size }

  var rows = List.filled(stems.size, Row { parent: 0, parent_share: 0.0, inverse_stiffness: 0.0 })
  for group in reverse 1..stems.size {
    stem = stems[group]
    inverse_stiffness = 1.0 / (stem.weight + ties[group])
    parent_share = stem.weight * inverse_stiffness
    ties[stem.parent] += parent_share * ties[group]
    rows[group] = Row { parent: stem.parent, parent_share, inverse_stiffness }
  }

  rows
}

// Returns an angle that these forces can't move any group by more than. It adds up how far the
// stems would bend if they bore the forces alone, and the other springs can only stiffen them.
fn System.bound_on_moves(self, take forces: List<Vector>) -> F64 {
  proved require forces.size == @rows.size
  claim never panics

  var total = 0.0
  for group in reverse 1..@stems.size {
    stem = @stems[group]
    forces[stem.parent] += forces[group]
    total += forces[group].length() / stem.weight
  }

  total
}

// Returns the moves that balance these forces.
fn System.solve(self, take forces: List<Vector>) -> List<Vector> {
  proved require forces.size == @rows.size
  claim never panics
  claim result.size == @rows.size

  count = forces.size
  var moves = List.filled(count, Vector.zero())
  var guess = copy moves, resistance = copy moves
  @guess_moves(forces, edit guess)
  var direction = copy guess, energy = dot(forces, guess)
  enough = energy * relative_accuracy * relative_accuracy

  // Without rounding errors, this many steps would always be enough.
  for _ in 0..3 * count {
    if energy <= enough { break }
    @resist(direction, edit resistance)
    stiffness = dot(direction, resistance)
    if stiffness <= 0.0 { break }  // The forces are so small that their squares round to zero.
    step = energy / stiffness
    for group in 0..count {
      moves[group] += direction[group] * step
      forces[group] -= resistance[group] * step
    }

    @guess_moves(forces, edit guess)
    earlier_energy = replace(edit energy, dot(forces, guess))
    momentum = energy / earlier_energy
    for group in 0..count {
      direction[group] = guess[group] + direction[group] * momentum
    }
  }

  moves
}

// Finds the forces that it takes to move the groups by `moves`.
fn System.resist(self, moves: [Vector], edit forces: [Vector]) {
  for edit force in forces { force = Vector.zero() }
  for spring in @springs {
    force = (moves[spring.to] - moves[spring.from]) * spring.weight
    forces[spring.to] += force
    forces[spring.from] -= force
  }
}

// Finds how these forces would move the groups of the simpler system.
fn System.guess_moves(self, forces: [Vector], edit moves: [Vector]) {
  moves.copy_from(forces)
  for group, row in reverse @rows { moves[row.parent] += moves[group] * row.parent_share }
  for group, row in @rows {
    moves[group] = moves[group] * row.inverse_stiffness + moves[row.parent] * row.parent_share
  }
}

fn dot(a: [Vector], b: [Vector]) -> F64 {
  var sum = 0.0
  for group, vector in a { sum += vector.dot(b[group]) }
  sum
}
