// Spanning forests, which have a tree for each connected part of a network.

part proofs/forest

import extra/space { Quat }
import ./counts
import ./network { Hop, Link, Network }

pub data Forest {
  // Every camera, one part after another, and each after its parent.
  order: List<Size>,
  // The hop from each camera's parent to it, or none for a root.
  branches: List<Hop?>,
  // The root of each camera's tree, which is the lowest-numbered camera of its part.
  roots: List<Size>,
  // Whether each link is in the forest.
  is_branch: List<Bool>,
  // A number that falls from each camera to its parent, so that parents lead to a root.
  depths: ProofOnly<List<Size>>,
}

// Returns the forest whose links have the greatest total weight.
pub fn heaviest(network: Network) -> Forest {
  claim result.spans(network)

  grow(network, link => link.weight)
}

// Returns a forest that reaches each camera by the fewest hops from its root.
pub fn breadth_first(network: Network) -> Forest {
  claim result.spans(network)

  grow(network, _ => 1.0)
}

// A link that could be the next to join a tree. Of equal priorities, the earliest found goes first.
type Candidate { hop: Hop, priority: F64, serial: Int }

fn goes_before(a: Candidate, b: Candidate) -> Bool {
  a.priority > b.priority or (a.priority == b.priority and a.serial < b.serial)
}

// This is Prim's algorithm.
fn grow(network: Network, priority_of: fn(Link) -> F64) -> Forest {
  proved require every link in network.links { priority_of(link) > 0.0 }
  claim never panics except [counts.plus]
  claim terminates
  claim result.spans(network)

  count = network.camera_count()
  var trees = Forest {
    order: [],
    branches: List<Hop?>.filled(count, none),
    roots: List<Size>.filled_by(count, camera => camera),
    is_branch: List.filled(network.links.size, false),
    depths: proof_only(List<Size>.filled(count, 0)),
  }

  var is_placed = List.filled(count, false), best_priority = List.filled(count, 0.0)
  var candidates = Heap<Candidate>(), serial = 0
  for root in 0..count {
    invariant trees.fits(network) and trees.covers_only(network, is_placed)
    invariant every depth in trees.depths { depth <= trees.order.size }
    invariant every earlier in 0..root { is_placed[earlier] }
    invariant candidates.items().size == 0
    invariant every link in network.links { is_placed[link.from] == is_placed[link.to] }
    invariant are_queued(candidates.items(), best_priority, is_placed)

    if is_placed[root] { continue }
    var camera: Size = root
    is_placed[root] = true
    loop {
      invariant trees.fits(network) and trees.covers_only(network, is_placed)
      invariant every depth in trees.depths { depth <= trees.order.size }
      invariant is_placed[camera] and trees.roots[camera] == root
      invariant every earlier in 0..=root { is_placed[earlier] }
      invariant trees.leave_tree(candidates.items(), network, is_placed, root)
      invariant are_queued(candidates.items(), best_priority, is_placed)
      invariant every link in network.links {
        trees.has_seen(link.from, link.to, camera, best_priority, is_placed)
          and trees.has_seen(link.to, link.from, camera, best_priority, is_placed)
      }

      decreases is_placed.count(is_done => not is_done)

      trees.order.push(camera)
      spec earlier_priority = best_priority
      for done, hop in network.exits[camera] {
        invariant trees.leave_tree(candidates.items(), network, is_placed, root)
        invariant are_queued(candidates.items(), best_priority, is_placed)
        invariant every other in 0..count {
          if earlier_priority[other] > 0.0 { best_priority[other] > 0.0 }
        }

        invariant every seen in network.exits[camera][..done] {
          is_placed[seen.to] or best_priority[seen.to] > 0.0
        }

        priority = priority_of(network.links[hop.link])
        if not is_placed[hop.to] and priority > best_priority[hop.to] {
          best_priority[hop.to] = priority
          serial = counts.plus(serial, 1)
          candidates.push(Candidate { hop, priority, serial }, goes_before)
        }
      }

      branch = next_branch(edit candidates, is_placed) else break
      camera = branch.to
      is_placed[camera] = true
      trees.roots[camera] = root
      trees.branches[camera] = branch
      trees.is_branch[branch.link] = true
      trees.depths = proof_only(trees.depths.with_item_at(camera, trees.order.size))
    }
  }

  trees
}

fn next_branch(edit candidates: Heap<Candidate>, is_placed: [Bool]) -> Hop? {
  claim if result is some(hop) { is_placed.get(hop.to) == false }
  claim if result is some(hop) {
    any candidate in (old candidates).items() { candidate.hop == hop }
  }

  claim if result is none { candidates.items().size == 0 }
  claim every candidate in candidates.items() {
    any earlier in (old candidates).items() { earlier.hop == candidate.hop }
  }

  // The only other candidates that are dropped are those that lead to placed cameras.
  claim every camera in 0..is_placed.size {
    if offers((old candidates).items(), camera) and not is_placed[camera] {
      offers(candidates.items(), camera) or result?.to == camera
    }
  }

  while candidates.pop(goes_before) is some(next) {
    if not is_placed[next.hop.to] { return next.hop }
  }

  none
}

// The trees are the connected parts: no link joins two of them.
pub spec fn Forest.spans(self, network: Network) -> Bool {
  @fits(network) and every link in network.links { @roots[link.from] == @roots[link.to] }
}

// The branches are links of the network, and join each camera to the lowest one of its tree.
pub spec fn Forest.fits(self, network: Network) -> Bool {
  @roots.size == network.camera_count()
    and @branches.size == network.camera_count()
    and @depths.size == network.camera_count()
    and @is_branch.size == network.links.size
    and (every camera in @order { camera < @roots.size })
    and (every camera, root in @roots { root <= camera and @branches[root] is none })
    and (every camera, branch in @branches {
      if branch is some(hop) {
        hop.to == camera
          and hop.follows(network.links)
          and @is_branch[hop.link]
          and @roots[hop.from] == @roots[camera]
          and @depths[hop.from] < @depths[camera]
      } else {
        @roots[camera] == camera
      }
    })
    and every number, link in network.links {
      if @is_branch[number] { @hangs_by(link.from, number) or @hangs_by(link.to, number) }
    }
}

// The forest is over this many cameras, though it may be of another network's links.
pub spec fn Forest.has_cameras(self, count: Int) -> Bool {
  @roots.size == count
    and @branches.size == count
    and (every camera in @order { camera < count })
    and (every root in @roots { root < count })
    and every branch in @branches {
      if branch is some(hop) { hop.from < count }
    }
}

// Each root has the identity.
pub spec fn Forest.fixes_roots(self, orientations: [Quat<F64>]) -> Bool {
  every camera in 0..min(orientations.size, @branches.size) {
    if @branches[camera] is none { identical(orientations[camera], Quat<F64>.identity()) }
  }
}

pub spec fn Forest.hangs_by(self, camera: Int, link: Int) -> Bool {
  @branches.get(camera) is some(some(hop)) and hop.link == link
}

pub spec fn Forest.is_under(self, root: Int, camera: Int) -> Bool { @roots.get(camera) == root }

// No tree has reached a camera that isn't placed, and no link joins two trees that are.
spec fn Forest.covers_only(self, network: Network, is_placed: [Bool]) -> Bool {
  @fits(network)
    and is_placed.size == @roots.size
    and (every link in network.links {
      if is_placed[link.from] and is_placed[link.to] { @roots[link.from] == @roots[link.to] }
    })
    and every camera, branch in @branches {
      if branch is some(hop) {
        is_placed[camera] and is_placed[hop.from] and is_placed[@roots[camera]]
      }
    }
}

// Each candidate leaves a camera of this root's tree.
spec fn Forest.leave_tree(
  self,
  candidates: [Candidate],
  network: Network,
  is_placed: [Bool],
  root: Int,
) -> Bool {
  every candidate in candidates {
    candidate.hop.follows(network.links)
      and is_placed.get(candidate.hop.from) == true
      and @roots.get(candidate.hop.from) == root
  }
}

// A link from a placed camera to an unplaced one leaves the tree that's growing, and has been
// looked at unless it leaves the newest camera.
spec fn Forest.has_seen(
  self,
  from: Size,
  to: Size,
  newest: Size,
  best_priority: [F64],
  is_placed: [Bool],
) -> Bool {
  if is_placed.get(from) == true and is_placed.get(to) == false and from != newest {
    @roots.get(from) == @roots.get(newest) and best_priority.get(to) is some(best) and best > 0.0
  }
}

// Each unplaced camera that has been given a priority has a candidate.
spec fn are_queued(candidates: [Candidate], best_priority: [F64], is_placed: [Bool]) -> Bool {
  best_priority.size == is_placed.size and every camera, best in best_priority {
    best >= 0.0 and if best > 0.0 and not is_placed[camera] { offers(candidates, camera) }
  }
}

spec fn offers(candidates: [Candidate], camera: Int) -> Bool {
  any candidate in candidates { candidate.hop.to == camera }
}
