// Averages all the cameras at once.
//
// Averaging one camera at a time moves an error by only a link or so in each sweep, so a loop of n
// cameras needs about n^2 sweeps. But small corrections add like vectors, which makes "each camera
// is at the weighted mean of its neighbours' estimates" a system of linear equations. It's the
// system of a network of springs, one for each link, and conjugate gradients solves it here.
//
// That method sums over the whole network, so it can't see weights that are many orders of
// magnitude apart. Each call works near one scale of weight, and leaves other cameras almost still.

import vectors { Vec3 }
import extra/space { Quat }
import ./forest { Forest }
import ./network { Network }

type Vector = Vec3<F64>

// The equations are only an approximation, so there's no gain in solving them more closely.
const relative_accuracy = 1e-3

// A camera is held still if it has a link this many times heavier than the scale.
const max_weight = 1e6

// Each camera is also tied to where it is, by this share of its links' weight or of the scale.
// Otherwise rounding errors could swing cameras that are only held by very light links. This
// can't be more than averaging's `rounding_error`, or such cameras would creep for many rounds.
const damping = 1e-14

// `weight` is relative to the scale.
type Spring { from: Size, to: Size, weight: F64 }

// The factors that eliminate a camera from its parent's equation. Both are 0 if it's held still.
type Row { camera: Size, parent: Size, parent_share: F64, inverse_stiffness: F64 }

type System { springs: List<Spring>, ties: List<F64>, leaves_first: List<Row> }

// Returns a correction for each camera that brings it close to its neighbours' average, if its
// heaviest link weighs about `scale`.
pub fn corrections(
  network: Network,
  forest: Forest,
  orientations: [Quat<F64>],
  scale: F64,
) -> List<Vector> {
  system = System(network, forest, scale)
  var forces = List.filled(orientations.size, Vector.zero())
  for number, link in network.links {
    force = link.disagreement(orientations) * system.springs[number].weight
    forces[link.to] += force
    forces[link.from] -= force
  }

  system.solve(forces)
}

fn System.new(network: Network, forest: Forest, scale: F64) -> System {
  // The cap only prevents overflow, since it applies between cameras that are both held still.
  springs = network.links.map(link => Spring {
    from: link.from,
    to: link.to,
    weight: min(link.weight / scale, max_weight),
  })

  var ties = List.filled(network.camera_count(), damping)
  for spring in springs {
    ties[spring.from] += damping * spring.weight
    ties[spring.to] += damping * spring.weight
  }

  leaves_first =
    eliminate(springs, ties, forest, camera => network.heaviest_at(camera) / scale > max_weight)
  System { springs, ties, leaves_first }
}

// Factors a simpler system, in which each spring outside the forest ties its two cameras to where
// they are and not to each other. That one can be solved exactly, by a pass up the trees and back.
fn eliminate(
  springs: [Spring],
  take ties: List<F64>,
  forest: Forest,
  is_held: fn(Size) -> Bool,
) -> List<Row> {
  for number, spring in springs {
    if forest.is_branch[number] { continue }
    ties[spring.from] += spring.weight
    ties[spring.to] += spring.weight
  }

  var rows = List<Row>()
  for camera in reverse forest.order {
    var row = Row { camera, parent: camera, parent_share: 0.0, inverse_stiffness: 0.0 }
    if forest.branches[camera] is some(branch) {
      weight = springs[branch.link].weight
      if is_held(camera) {
        ties[branch.from] += weight
      } else {
        row.parent = branch.from
        row.inverse_stiffness = 1.0 / (weight + ties[camera])
        row.parent_share = weight * row.inverse_stiffness
        ties[branch.from] += row.parent_share * ties[camera]
      }
    }

    rows.push(row)
  }

  rows
}

// Returns the moves that balance these forces.
fn System.solve(self, take forces: List<Vector>) -> List<Vector> {
  count = forces.size
  var moves = List.filled(count, Vector.zero())
  var guess = copy moves, resistance = copy moves
  @guess_moves(forces, edit guess)
  var direction = copy guess, energy = dot(forces, guess)
  enough = energy * relative_accuracy * relative_accuracy

  // Without rounding errors, this many steps would always be enough.
  for _ in 0..3 * count {
    if energy <= enough { break }
    @resist(direction, edit resistance)
    step = energy / dot(direction, resistance)
    for camera in 0..count {
      moves[camera] += direction[camera] * step
      forces[camera] -= resistance[camera] * step
    }

    @guess_moves(forces, edit guess)
    earlier_energy = replace(edit energy, dot(forces, guess))
    momentum = energy / earlier_energy
    for camera in 0..count {
      direction[camera] = guess[camera] + direction[camera] * momentum
    }
  }

  moves
}

// Finds the forces that it takes to move the cameras by `moves`.
fn System.resist(self, moves: [Vector], edit forces: [Vector]) {
  for camera, tie in @ties { forces[camera] = moves[camera] * tie }
  for spring in @springs {
    force = (moves[spring.to] - moves[spring.from]) * spring.weight
    forces[spring.to] += force
    forces[spring.from] -= force
  }
}

// Finds how these forces would move the cameras of the simpler system.
fn System.guess_moves(self, forces: [Vector], edit moves: [Vector]) {
  moves.copy_from(forces)
  for row in @leaves_first { moves[row.parent] += moves[row.camera] * row.parent_share }
  for row in reverse @leaves_first {
    moves[row.camera] =
      moves[row.camera] * row.inverse_stiffness + moves[row.parent] * row.parent_share
  }
}

fn dot(a: [Vector], b: [Vector]) -> F64 {
  var sum = 0.0
  for camera, vector in a { sum += vector.dot(b[camera]) }
  sum
}
