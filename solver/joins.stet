// Joins parts of a network, where the links between them agree on how one sits in the other.

import extra/space { Quat }
import ./forest { Forest }
import ./network { Network }

// What a link between two parts says: that `frame` rotates vectors from the frame of the part with
// the higher root into that of the other.
type Vote { link: Size, frame: Quat<F64> }

// `link` is the one that won the vote between the parts with these roots.
type Join { roots: (Size, Size), link: Size, supporters: List<Size> }

// Returns whether each link supports a join that's made. The parts are the forest's trees, and
// `network` also has the links between them.
pub fn find_supporters(
  network: Network,
  trees: Forest,
  orientations: [Quat<F64>],
  threshold: F64,
) -> List<Bool> {
  proved require trees.roots.size == network.camera_count(), orientations.size == trees.roots.size
  proved require every root in trees.roots { root < trees.roots.size }
  claim never panics
  claim terminates
  claim result.size == network.links.size

  // Unit quaternions that are this far apart differ by the threshold. Every pair of votes is
  // compared, and a distance is much quicker to find than an angle.
  reach = 2.0 * (threshold / 4.0).sin()
  var joins = List<Join>()
  for roots, votes in gather_votes(network, trees, orientations) {
    invariant every join in joins { join.is_within(network) }

    winner = votes[find_winner(votes, reach) else continue]
    supporters = votes.filter(vote => vote.supports(winner, reach)).map(vote => vote.link)
    joins.push(Join { roots, link: winner.link, supporters })
  }

  // The frames were compared two parts at a time, so a loop of joins might not close.
  joins.sort_by(join => (-join.supporters.size, join.link))
  var parents = List<Size>.filled_by(network.camera_count(), camera => camera)
  var is_supporter = List.filled(network.links.size, false)
  for join in joins {
    (a, b) = (find_top(edit parents, join.roots.0), find_top(edit parents, join.roots.1))
    if a == b { continue }
    parents[max(a, b)] = min(a, b)
    for link in join.supporters { is_supporter[link] = true }
  }

  is_supporter
}

// Returns the votes between each two parts, by their roots, and in the order of the links.
fn gather_votes(
  network: Network,
  trees: Forest,
  orientations: [Quat<F64>],
) -> Map<(Size, Size), List<Vote>> {
  proved require trees.roots.size == network.camera_count(), orientations.size == trees.roots.size
  proved require every root in trees.roots { root < trees.roots.size }
  claim never panics
  claim every roots, between in result {
    roots.0 < roots.1 < network.camera_count()
      and every vote in between { vote.link < network.links.size }
  }

  var votes = Map<(Size, Size), List<Vote>>()
  for number, link in network.links {
    (from, to) = (trees.roots[link.from], trees.roots[link.to])
    if from == to { continue }
    frame = orientations[link.from].times(link.rotation).times(orientations[link.to].inverse())
    vote = Vote { link: number, frame: if from < to { frame } else { frame.inverse() } }
    votes.get_or_insert((min(from, to), max(from, to)), []).push(vote)
  }

  votes
}

// Returns the position of the first vote with most supporters, if it has at least two, and more
// than each vote that doesn't support it.
fn find_winner(votes: [Vote], reach: F64) -> Size? {
  claim never panics
  claim if result is some(position) { wins(votes, position, reach) }
  claim if result is none {
    every position in 0..votes.size { not wins(votes, position, reach) }
  }

  supporter_counts = votes.map(vote => votes.count(other => other.supports(vote, reach)))
  best = try supporter_counts.find_max_by(count => count)
  if supporter_counts[best] < 2 { return none }
  for position, vote in votes {
    if supporter_counts[position] == supporter_counts[best]
        and not vote.supports(votes[best], reach) {
      return none
    }
  }

  best
}

fn Vote.supports(self, other: Vote, reach: F64) -> Bool {
  // A quaternion and its negative are the same rotation.
  var apart = 0.0, apart_if_negated = 0.0
  for i in 0..4 {
    apart += (@frame.parts[i] - other.frame.parts[i]).powi(2)
    apart_if_negated += (@frame.parts[i] + other.frame.parts[i]).powi(2)
  }

  apart <= reach * reach or apart_if_negated <= reach * reach
}

// Returns the lowest root that joins have connected this one to, and shortens the way there. The
// graph package's UnionFind would put a limit on the number of cameras.
fn find_top(edit parents: [Size], root: Size) -> Size {
  proved require root < parents.size, lead_down(parents)
  claim never panics
  claim terminates
  claim result <= root and lead_down(parents)

  var top = root
  while parents[top] != top {
    decreases top

    parents[top] = parents[parents[top]]
    top = parents[top]
  }

  top
}

spec fn supporter_count(votes: [Vote], vote: Vote, reach: F64) -> Int {
  votes.count(other => other.supports(vote, reach))
}

// The vote has at least two supporters. No vote has more, and any that has as many comes later and
// supports it.
spec fn wins(votes: [Vote], position: Int, reach: F64) -> Bool {
  votes.get(position) is some(winner)
    and supporter_count(votes, winner, reach) >= 2
    and every other, vote in votes {
      supporter_count(votes, vote, reach) < supporter_count(votes, winner, reach)
        or (supporter_count(votes, vote, reach) == supporter_count(votes, winner, reach)
          and other >= position
          and vote.supports(winner, reach))
    }
}

spec fn Join.is_within(self, network: Network) -> Bool {
  @roots.0 < @roots.1 < network.camera_count()
    and every link in @supporters { link < network.links.size }
}

spec fn lead_down(parents: [Size]) -> Bool {
  every root, parent in parents { parent <= root }
}
