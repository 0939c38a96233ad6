// Spanning forests, which have a tree for each connected part of a network.

import ./network { Hop, Link, Network }

pub data Forest {
  // Every camera, one part after another, and each after its parent.
  order: List<Size>,
  // The hop from each camera's parent to it, or none for a root.
  branches: List<Hop?>,
  // The root of each camera's tree, which is the lowest-numbered camera of its part.
  roots: List<Size>,
  // Whether each link is in the forest.
  is_branch: List<Bool>,
}

// Returns the forest whose links have the greatest total weight.
pub fn heaviest(network: Network) -> Forest { grow(network, link => link.weight) }

// Returns a forest that reaches each camera by the fewest hops from its root.
pub fn breadth_first(network: Network) -> Forest { grow(network, _ => 1.0) }

// A link that could be the next to join a tree. Of equal priorities, the earliest found goes first.
type Candidate { hop: Hop, priority: F64, serial: Int }

fn goes_before(a: Candidate, b: Candidate) -> Bool {
  a.priority > b.priority or (a.priority == b.priority and a.serial < b.serial)
}

// This is Prim's algorithm. Priorities have to be above zero.
fn grow(network: Network, priority_of: fn(Link) -> F64) -> Forest {
  count = network.camera_count()
  var order = List<Size>()
  var branches = List<Hop?>.filled(count, none)
  var roots = List<Size>.filled(count, 0)
  var is_placed = List.filled(count, false), best_priority = List.filled(count, 0.0)
  var is_branch = List.filled(network.links.size, false)
  var candidates = Heap<Candidate>(), serial = 0

  for root in 0..count {
    var camera: Size = root
    while not is_placed[camera] {
      is_placed[camera] = true
      roots[camera] = root
      order.push(camera)
      for hop in network.exits[camera] {
        priority = priority_of(network.links[hop.link])
        if not is_placed[hop.to] and priority > best_priority[hop.to] {
          best_priority[hop.to] = priority
          serial += 1
          candidates.push(Candidate { hop, priority, serial }, goes_before)
        }
      }

      while candidates.pop(goes_before) is some(next) {
        if is_placed[next.hop.to] { continue }
        camera = next.hop.to
        branches[camera] = next.hop
        is_branch[next.hop.link] = true
        break
      }
    }
  }

  Forest { order, branches, roots, is_branch }
}
