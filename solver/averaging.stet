// Finds the orientations that agree best with a network's links.

import extra/space { Quat }
import ./forest { Forest }
import ./network { Network }
import ./rotations { renormalized }

// Returns the orientations that the forest's links give, with the identity at each root.
pub fn chain(network: Network, forest: Forest) -> List<Quat<F64>> {
  var orientations = List.filled(network.camera_count(), Quat<F64>.identity())
  for camera in forest.order {
    branch = forest.branches[camera] else continue
    orientations[camera] =
      renormalized(orientations[branch.from].times(network.rotation_along(branch)))
  }

  orientations
}
