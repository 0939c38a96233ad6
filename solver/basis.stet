// Walks a cycle basis of a network, and measures how far each cycle is from closing.
//
// Each link outside a spanning forest (a chord) gets one cycle, which returns by a shortest path
// through the forest and the earlier chords. No earlier cycle has that chord, so the cycles are
// independent. Returning through the forest alone would be simpler, but its cycles can be as long
// as the network is wide, and a long cycle gathers more noise and implicates more links.

import extra/space { Quat }
import ./forest { Forest }
import ./network { Hop, Network }
import ./paths { PathFinder }

// A closed walk, and the angle of the rotation that its links compose to.
pub data Walk { hops: List<Hop>, error: F64 }

pub fn walk_cycles(network: Network) -> List<Walk> {
  trees = forest.breadth_first(network)
  var finder = PathFinder(network.camera_count())
  for branch in trees.branches {
    if branch is some(hop) { finder.open(hop) }
  }

  var walks = List<Walk>()
  for chord in chords_outward(network, trees) {
    var hops = finder.shortest(chord.to, chord.from) else panic("the forest joins a chord's ends")
    hops.insert(0, chord)
    walks.push(Walk { hops, error: closing_error(network, hops) })
    finder.open(chord)
  }

  walks
}

// Returns the chords from the roots outward, so that each has earlier ones nearby to return by.
fn chords_outward(network: Network, trees: Forest) -> List<Hop> {
  var ranks = List.filled(network.camera_count(), 0)
  for rank, camera in trees.order { ranks[camera] = rank }

  var chords = List<Hop>()
  for number, link in network.links {
    if not trees.is_branch[number] {
      chords.push(Hop { link: number, from: link.from, to: link.to })
    }
  }

  chords.sort_by(hop => (max(ranks[hop.from], ranks[hop.to]), min(ranks[hop.from], ranks[hop.to])))
  chords
}

fn closing_error(network: Network, hops: [Hop]) -> F64 {
  var total = Quat<F64>.identity()
  for hop in hops { total = total.times(network.rotation_along(hop)) }
  total.to_rotation_vector().length()
}
