// Joins parts of a network, where the links between them agree on how one sits in the other.
//
// A video that has fallen apart grows back by a frame or so in each round of joins. So a round
// averages nothing, and only looks at the links that the round before has moved.

import extra/space { Quat }
import ./network { Hop, Network }
import ./pass { Pass }
import ./rotations { renormalized }
import ./votes { Majority }

// Two parts, with the lower number first. A part's number is that of one of its cameras.
type Pair = (Size, Size)

// The parts as the joins so far have left them.
type Assembly {
  network: read Network,
  // Each camera's part, and each part's cameras.
  parts: List<Size>,
  members: List<List<Size>>,
  orientations: List<Quat<F64>>,
  // The hops from the second part of each pair to the first.
  between: Map<Pair, List<Hop>> = Map(),
  // The pairs that have gained a link since their last vote.
  unvoted: Set<Pair> = Set(),
}
  claim @parts.size == @network.camera_count()
  claim @members.size == @parts.size and @orientations.size == @parts.size
  claim every part in @parts { part < @parts.size }
  claim every cameras in @members {
    every camera in cameras { camera < @parts.size }
  }
  claim every _, hops in @between { @network.has_hops(hops) }

// Makes rounds of joins until there are none to make, and returns whether each link supports one.
// The parts start as the pass's trees.
pub fn find_supporters(pass: Pass) -> List<Bool> {
  claim never panics except [renormalized]
  claim terminates
  claim result.size == pass.network.links.size

  var assembly = Assembly(pass)
  var is_supporter = List.filled(pass.network.links.size, false)

  // Each round leaves fewer parts.
  for _ in 0..pass.parts.size {
    joins = assembly.hold_votes(pass.threshold())
    if joins.is_empty() { break }
    for join in joins {
      // The parts were compared two at a time, so a loop of joins might not close.
      if assembly.parts[join.winner.from] == assembly.parts[join.winner.to] { continue }
      if not pass.can_join_by(join.supporters) { continue }
      assembly.make(join)
      for hop in join.supporters { is_supporter[hop.link] = true }
    }
  }

  is_supporter
}

fn Assembly.new(pass: Pass) -> Assembly {
  claim never panics
  claim identical(result.network, pass.network)

  network = pass.network
  var members = List.filled(network.camera_count(), List<Size>())
  for camera, root in pass.trees.roots { members[root].push(camera) }

  var assembly = Assembly {
    network,
    parts: pass.trees.roots,
    members,
    orientations: pass.orientations,
  }

  for number, link in network.links {
    assembly.file(Hop { link: number, from: link.from, to: link.to })
  }

  assembly
}

// Lists a link under the parts that it's between, if there are two.
fn Assembly.file(edit self, hop: Hop) {
  proved require hop.follows(@network.links)
  claim never panics

  (from, to) = (@parts[hop.from], @parts[hop.to])
  if from == to { return }
  pair = (min(from, to), max(from, to))
  @between.get_or_insert(pair, []).push(if from > to { hop } else { hop.reversed() })
  @unvoted.add(pair)
}

// Returns the joins that the unvoted pairs choose, in the order that they're to be made.
fn Assembly.hold_votes(edit self, threshold: F64) -> List<Majority> {
  claim never panics
  claim every join in result { join.fits(@network) }

  var joins = List<Majority>()
  for pair in replace(edit @unvoted, Set()) {
    hops = (@between.get(pair) else continue).sorted_by(hop => hop.link)
    if votes.hold(@network, hops, @orientations, threshold) is some(join) { joins.push(join) }
  }

  joins.sort_by(join => (-join.supporters.size, join.winner.link))
  joins
}

// Moves the smaller of a join's two parts into the other, so that no camera is moved often.
fn Assembly.make(edit self, join: Majority) {
  proved require join.fits(@network)
  claim never panics except [renormalized]

  (from, to) = (@parts[join.winner.from], @parts[join.winner.to])
  turn = votes.mean_turn(@network, join.winner, join.supporters, @orientations)
  if @members[from].size <= @members[to].size {
    @move(from, to, turn)
  } else {
    @move(to, from, turn.inverse())
  }
}

fn Assembly.move(edit self, part: Size, into: Size, turn: Quat<F64>) {
  proved require part < @parts.size, into < @parts.size
  claim never panics except [renormalized]

  cameras = replace(edit @members[part], [])
  for camera in cameras {
    @parts[camera] = into
    @orientations[camera] = renormalized(turn.times(@orientations[camera]))
  }

  for camera in cameras {
    for hop in @network.exits[camera] {
      other = @parts[hop.to]
      _ = @between.swap_remove((min(part, other), max(part, other)))
      @file(hop)
    }
  }

  @members[into].append(cameras)
}
