// Joins parts of a network, where the links between them agree on how one sits in the other.
//
// A video that has fallen apart grows back by a frame or so in each round of joins. So a round
// averages nothing, and only looks at the links that the round before has moved.

import extra/space { Quat }
import ./flags { Standing }
import ./forest { Forest }
import ./network { Hop, Network }
import ./rotations { renormalized }
import ./votes { Majority }

// Two parts, with the lower number first. A part's number is that of one of its cameras.
type Pair = (Size, Size)

// The parts as the joins so far have left them.
type Assembly {
  // Each camera's part, and each part's cameras.
  parts: List<Size>,
  members: List<List<Size>>,
  orientations: List<Quat<F64>>,
  // The hops from the second part of each pair to the first.
  between: Map<Pair, List<Hop>> = Map(),
  // The pairs that have gained a link since their last vote.
  unvoted: Set<Pair> = Set(),
}

// Makes rounds of joins until there are none to make, and returns whether each link supports one.
// The parts start as the forest's trees, and `network` also has the links between them.
pub fn find_supporters(
  network: Network,
  standings: [Standing],
  trees: Forest,
  orientations: [Quat<F64>],
  threshold: F64,
) -> List<Bool> {
  proved require trees.roots.size == network.camera_count(), orientations.size == trees.roots.size
  proved require every root in trees.roots { root < trees.roots.size }
  proved require standings.size == network.links.size
  claim never panics except [renormalized]
  claim terminates
  claim result.size == network.links.size

  var assembly = Assembly(network, trees, orientations)
  var is_supporter = List.filled(network.links.size, false)

  // Each round leaves fewer parts.
  for _ in 0..network.camera_count() {
    joins = assembly.hold_votes(network, threshold)
    if joins.is_empty() { break }
    for join in joins {
      // The parts were compared two at a time, so a loop of joins might not close.
      if assembly.parts[join.winner.from] == assembly.parts[join.winner.to] { continue }

      // Such a join couldn't be undone if it were outvoted.
      if join.supporters.any(hop => standings[hop.link].is_worn_out()) { continue }
      assembly.make(network, join)
      for hop in join.supporters { is_supporter[hop.link] = true }
    }
  }

  is_supporter
}

fn Assembly.new(network: Network, trees: Forest, orientations: [Quat<F64>]) -> Assembly {
  proved require trees.roots.size == network.camera_count(), orientations.size == trees.roots.size
  proved require every root in trees.roots { root < trees.roots.size }
  claim never panics
  claim result.fits(network)

  var members = List.filled(network.camera_count(), List<Size>())
  for camera, root in trees.roots { members[root].push(camera) }

  var assembly = Assembly { parts: trees.roots, members, orientations: copy orientations }
  for number, link in network.links {
    assembly.file(network, Hop { link: number, from: link.from, to: link.to })
  }

  assembly
}

// Lists a link under the parts that it's between, if there are two.
fn Assembly.file(edit self, network: Network, hop: Hop) {
  proved require @fits(network), hop.follows(network.links)
  claim never panics
  claim @fits(network)

  (from, to) = (@parts[hop.from], @parts[hop.to])
  if from == to { return }
  pair = (min(from, to), max(from, to))
  @between.get_or_insert(pair, []).push(if from > to { hop } else { hop.reversed() })
  @unvoted.add(pair)
}

// Returns the joins that the unvoted pairs choose, in the order that they're to be made.
fn Assembly.hold_votes(edit self, network: Network, threshold: F64) -> List<Majority> {
  proved require @fits(network)
  claim never panics
  claim @fits(network) and every join in result { join.fits(network) }

  var joins = List<Majority>()
  for pair in replace(edit @unvoted, Set()) {
    hops = (@between.get(pair) else continue).sorted_by(hop => hop.link)
    if votes.hold(network, hops, @orientations, threshold) is some(join) { joins.push(join) }
  }

  joins.sort_by(join => (-join.supporters.size, join.winner.link))
  joins
}

// Moves the smaller of a join's two parts into the other, so that no camera is moved often.
fn Assembly.make(edit self, network: Network, join: Majority) {
  proved require @fits(network), join.fits(network)
  claim never panics except [renormalized]
  claim @fits(network)

  (from, to) = (@parts[join.winner.from], @parts[join.winner.to])
  turn = votes.mean_turn(network, join.winner, join.supporters, @orientations)
  if @members[from].size <= @members[to].size {
    @move(network, from, to, turn)
  } else {
    @move(network, to, from, turn.inverse())
  }
}

fn Assembly.move(edit self, network: Network, part: Size, into: Size, turn: Quat<F64>) {
  proved require @fits(network), part < @parts.size, into < @parts.size
  claim never panics except [renormalized]
  claim @fits(network)

  cameras = replace(edit @members[part], [])
  for camera in cameras {
    @parts[camera] = into
    @orientations[camera] = renormalized(turn.times(@orientations[camera]))
  }

  for camera in cameras {
    for hop in network.exits[camera] {
      other = @parts[hop.to]
      _ = @between.swap_remove((min(part, other), max(part, other)))
      @file(network, hop)
    }
  }

  @members[into].append(cameras)
}

spec fn Assembly.fits(self, network: Network) -> Bool {
  @parts.size == network.camera_count()
    and @members.size == @parts.size
    and @orientations.size == @parts.size
    and (every part in @parts { part < @parts.size })
    and (every cameras in @members {
      every camera in cameras { camera < @parts.size }
    })
    and every _, hops in @between { network.has_hops(hops) }
}
