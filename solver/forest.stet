// Spanning forests, which have a tree for each connected part of a network.

import ./network { Hop, Link, Network }

pub data Forest {
  // Every camera, one part after another, and each after its parent.
  order: List<Size>,
  // The hop from each camera's parent to it, or none for a root.
  branches: List<Hop?>,
  // The root of each camera's tree, which is the lowest-numbered camera of its part.
  roots: List<Size>,
  // Whether each link is in the forest.
  is_branch: List<Bool>,
}

// Returns the forest whose links have the greatest total weight.
pub fn heaviest(network: Network) -> Forest { grow(network, link => link.weight) }

// Returns a forest that reaches each camera by the fewest hops from its root.
pub fn breadth_first(network: Network) -> Forest { grow(network, _ => 1.0) }

// A link that could be the next to join a tree. Of equal priorities, the earliest found goes first.
type Candidate { hop: Hop, priority: F64, serial: Int }

fn goes_before(a: Candidate, b: Candidate) -> Bool {
  a.priority > b.priority or (a.priority == b.priority and a.serial < b.serial)
}

// This is Prim's algorithm. Priorities have to be above zero.
fn grow(network: Network, priority_of: fn(Link) -> F64) -> Forest {
  claim result.fits(network)

  count = network.camera_count()
  var forest = Forest {
    order: [],
    branches: List<Hop?>.filled(count, none),
    roots: List<Size>.filled_by(count, camera => camera),
    is_branch: List.filled(network.links.size, false),
  }

  var is_placed = List.filled(count, false), best_priority = List.filled(count, 0.0)
  var candidates = Heap<Candidate>(), serial = 0
  for root in 0..count {
    invariant leave_placed_cameras(candidates.items(), network, is_placed)

    if is_placed[root] { continue }
    var camera: Size = root
    is_placed[root] = true
    loop {
      invariant forest.fits(network) and forest.covers_only(network, is_placed)
      invariant is_placed[camera] and is_placed[root] and forest.branches[root] is none

      forest.order.push(camera)
      for hop in network.exits[camera] {
        priority = priority_of(network.links[hop.link])
        if not is_placed[hop.to] and priority > best_priority[hop.to] {
          best_priority[hop.to] = priority
          serial += 1
          candidates.push(Candidate { hop, priority, serial }, goes_before)
        }
      }

      branch = next_branch(edit candidates, is_placed) else break
      camera = branch.to
      is_placed[camera] = true
      forest.roots[camera] = root
      forest.branches[camera] = branch
      forest.is_branch[branch.link] = true
    }
  }

  forest
}

fn next_branch(edit candidates: Heap<Candidate>, is_placed: [Bool]) -> Hop? {
  claim if result is some(hop) { is_placed.get(hop.to) == false }
  claim if result is some(hop) {
    any candidate in (old candidates).items() { candidate.hop == hop }
  }

  claim every candidate in candidates.items() {
    any earlier in (old candidates).items() { earlier.hop == candidate.hop }
  }

  while candidates.pop(goes_before) is some(next) {
    if not is_placed[next.hop.to] { return next.hop }
  }

  none
}

// The lists have an item for each camera or link, each branch is a different link, and no root has
// a parent.
pub spec fn Forest.fits(self, network: Network) -> Bool {
  @roots.size == network.camera_count()
    and @branches.size == network.camera_count()
    and @is_branch.size == network.links.size
    and @is_branch.count(is_used => is_used) == network.camera_count() - @tree_count()
    and (every branch in @branches {
      if branch is some(hop) { hop.follows(network.links) }
    })
    and every root in @roots { root < @branches.size and @branches[root] is none }
}

pub spec fn Forest.tree_count(self) -> Int { @branches.count(branch => branch is none) }

// No tree has reached a camera that isn't placed, or taken one of its links.
spec fn Forest.covers_only(self, network: Network, is_placed: [Bool]) -> Bool {
  (every number, link in network.links {
    if @is_branch.get(number) == true {
      is_placed.get(link.from) == true and is_placed.get(link.to) == true
    }
  })
    and is_placed.size == @roots.size
    and is_placed.size == @branches.size
    and every camera, root in @roots {
      if is_placed[camera] {
        is_placed.get(root) == true
      } else {
        root == camera and @branches[camera] is none
      }
    }
}

spec fn leave_placed_cameras(candidates: [Candidate], network: Network, is_placed: [Bool]) -> Bool {
  every candidate in candidates {
    candidate.hop.follows(network.links) and is_placed.get(candidate.hop.from) == true
  }
}
