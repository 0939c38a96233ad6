// One pass of sifting over a piece: the average that it judges by, and the flags that it revises.

import extra/space { Quat }
import ./averaging { Average }
import ./basis { Walk }
import ./counts
import ./flags { Flags, Standing }
import ./forest { Forest }
import ./network { Hop, Network, is_walk }
import ./paths { Filter, PathFinder }
import ./pieces { Piece }
import ./rotations { renormalized }
import ./votes { Vote }

// Cameras and links have their numbers in the piece, apart from inside `flags`.
pub type Pass {
  pub readonly flags: Flags,
  pub readonly piece: read Piece,
  pub readonly network: read Network,
  // The trees of the links that were unflagged when the pass began.
  pub readonly trees: read Forest,
  // The average of those links, apart from any cameras that the pass has placed.
  pub readonly orientations: List<Quat<F64>>,
  // The root of each camera's tree, or none while it's loose, with no unflagged links.
  pub readonly parts: List<Size?>,
  // The flags as they were when the pass began.
  pub readonly flags_before: ProofOnly<Flags>,
  changes_left_before: Int,
  finder: PathFinder,
}
  claim @piece.is_from(@flags.network) and identical(@network, @piece.network)
  claim @flags.follows(@flags_before) and @changes_left_before == @flags_before.changes_left
  claim @parts.size == @network.camera_count() and @orientations.size == @parts.size
  claim @trees.has_cameras(@parts.size)
  claim identical(@finder.links, @network.links[..]) and @finder.marks.size == @parts.size

// `average` is what the piece's unflagged links give.
pub fn Pass.new(take flags: Flags, piece: Piece, average: Average) -> Pass {
  proved require piece.is_from(flags.network), average.trees.has_cameras(piece.cameras.size)
  proved require average.orientations.size == piece.cameras.size
  claim never panics
  claim identical(result.flags_before, old flags) and identical(result.piece, piece)
  claim identical(result.trees, average.trees)
  claim identical(result.orientations, average.orientations)

  var finder = PathFinder(piece.network.camera_count(), piece.network.links)
  for number, link in piece.network.links {
    finder.open(Hop { link: number, from: link.from, to: link.to })
  }

  parts = List<Size?>.filled_by(piece.cameras.size, camera => {
    is_loose = piece.network.exits[camera].all(hop => flags.is_flagged(piece.links[hop.link]))
    if is_loose { none } else { average.trees.roots[camera] }
  })

  changes_left_before = flags.changes_left
  Pass {
    flags_before: proof_only(flags),
    flags,
    piece,
    network: piece.network,
    trees: average.trees,
    orientations: average.orientations,
    parts,
    changes_left_before,
    finder,
  }
}

pub fn Pass.into_flags(take self) -> Flags { take @flags }

// Returns true once the pass has flagged or cleared a link, even if it has undone that.
pub fn Pass.has_changed(self) -> Bool { @flags.changes_left < @changes_left_before }

pub fn Pass.threshold(self) -> F64 { @flags.threshold }

pub fn Pass.standing(self, link: Size) -> Standing {
  proved require link < @network.links.size

  @flags.standings[@piece.links[link]]
}

pub fn Pass.residual(self, link: Size) -> F64 {
  proved require link < @network.links.size

  @network.links[link].residual(@orientations)
}

pub fn Pass.vote(self, hop: Hop) -> Vote {
  proved require hop.follows(@network.links)

  Vote(@network, hop, @orientations)
}

pub fn Pass.flag(edit self, link: Size) {
  proved require link < @network.links.size

  @flags.flag(@piece.links[link])
}

pub fn Pass.clear(edit self, link: Size) {
  proved require link < @network.links.size

  @flags.clear(@piece.links[link])
}

pub fn Pass.report(edit self, walk: Walk) {
  proved require walk.is_measured(@network.links, @flags.threshold, @flags.drift), walk.is_failing()

  @flags.report(@piece, walk)
}

// Returns false if one of these links couldn't be flagged again, should it be outvoted.
pub fn Pass.can_join_by(self, hops: [Hop]) -> Bool {
  proved require @network.has_hops(hops)

  not hops.any(hop => @standing(hop.link).is_worn_out())
}

pub fn Pass.mark_loose(edit self, camera: Size) { @parts[camera] = none }

// Turns a loose camera, and puts it in a part.
pub fn Pass.place(edit self, camera: Size, part: Size, turn: Quat<F64>) {
  @orientations[camera] = renormalized(turn.times(@orientations[camera]))
  @parts[camera] = part
}

// Returns the hops from a camera to each part, if it's loose.
pub fn Pass.loose_hops(self, camera: Size) -> Map<Size, List<Hop>> {
  proved require camera < @network.camera_count()
  claim never panics
  claim every _, hops in result { @network.has_hops(hops) }

  var by_part = Map<Size, List<Hop>>()
  if @parts[camera] is not none { return by_part }
  for hop in @network.exits[camera] {
    if @parts[hop.to] is some(part) { by_part.get_or_insert(part, []).push(hop) }
  }

  by_part
}

// Returns a shortest way along unflagged links. `avoided` is in the order of its links.
pub fn Pass.way(edit self, from: Size, to: Size, avoided: [Hop] = []) -> List<Hop>? {
  proved require from < @network.camera_count(), to < @network.camera_count()
  claim never panics except [counts.plus]
  claim if result is some(hops) {
    if from == to { hops.is_empty() } else { is_walk(@network.links, hops, from, to) }
  }

  if from == to { return [] }
  filter = Unflagged { standings: @flags.standings, numbers: @piece.links, avoided }
  @finder.shortest(from, to, @parts.size, filter)
}

// Returns a cycle that goes out by one hop and comes back against another, and is otherwise along
// such ways.
pub fn Pass.cycle(edit self, out: Hop, back: Hop, avoided: [Hop] = []) -> Walk? {
  proved require out.follows(@network.links), back.follows(@network.links)
  claim never panics except [counts.plus]
  claim if result is some(walk) {
    walk.is_measured(@network.links, @flags.threshold, @flags.drift)
  }

  var hops: List<Hop> = [out]
  hops.append(try @way(out.to, back.to, avoided))
  hops.push(back.reversed())
  hops.append(try @way(back.from, out.from, avoided))
  basis.measure(@network, hops, @flags.threshold, @flags.drift)
}

// Lets through a piece's unflagged links, apart from the avoided ones. `numbers` says where each
// link is in `standings`.
type Unflagged { standings: [Standing], numbers: [Size], avoided: [Hop] }
  claim every number in @numbers { number < @standings.size }

Unflagged is Filter {
  spec fn link_count(self) -> Int { @numbers.size }

  spec fn allows(self, link: Size) -> Bool {
    link < @numbers.size and not @standings[@numbers[link]].is_flagged and not @avoids(link)
  }

  fn passes(self, link: Size) -> Bool {
    not @standings[@numbers[link]].is_flagged and not @avoids(link)
  }
}

fn Unflagged.avoids(self, link: Size) -> Bool {
  @avoided.get(@avoided.partition_point(hop => hop.link < link))?.link == link
}
