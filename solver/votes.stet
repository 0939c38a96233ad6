// What links say about where some cameras belong, and which of them agree.
//
// `Vote.supports` alone says who supports whom, but supporters are counted for two questions:
// - Should two parts be joined? `hold` compares every pair of votes, and is proved to count them
//   right. The parts share no frame yet, so no place is nearer than another. A tie joins nothing,
//   and of leaders that support each other the earliest wins.
// - Where else might cameras that have a place belong? A `Tally` keeps its counts as votes come and
//   go, which nested groups need for speed. A tie doesn't save an outvoted camera, so there's
//   always a leader, and it's the one that asks for the least turn.

import vectors { Vec3 }
import extra/space { Quat }
import ./network { Hop, Network }
import ./rotations { corrected, correction, renormalized }

// One link alone joins nothing, since no other confirms it.
pub const least_supporters = 2

// What a link says of the cameras that its hop leaves: that they should all be turned by `turn`.
pub data Vote { hop: Hop, turn: Quat<F64> }

pub fn Vote.new(network: Network, hop: Hop, orientations: [Quat<F64>]) -> Vote {
  proved require hop.follows(network.links), orientations.size == network.camera_count()
  claim never panics
  claim result.hop == hop

  estimate = network.estimate_back(hop, orientations)
  Vote { hop, turn: estimate.times(orientations[hop.from].inverse()) }
}

// Returns the plain average of the turns that these hops vote for, which are all near `guide`'s.
pub fn mean_turn(
  network: Network,
  guide: Hop,
  hops: [Hop],
  orientations: [Quat<F64>],
) -> Quat<F64> {
  proved require guide.follows(network.links), network.has_hops(hops)
  proved require orientations.size == network.camera_count()
  claim never panics except [renormalized]

  guess = Vote(network, guide, orientations).turn
  var sum = Vec3<F64>.zero()
  for hop in hops {
    sum += correction(guess, Vote(network, hop, orientations).turn)
  }

  corrected(guess, sum / F64(hops.size))
}

// Returns how far apart two unit quaternions are if they differ by the threshold. Every pair of
// votes is compared, and a distance is much quicker to find than an angle.
pub fn reach_of(threshold: F64) -> F64 { 2.0 * (threshold / 4.0).sin() }

pub fn Vote.supports(self, other: Vote, reach: F64) -> Bool {
  // A quaternion and its negative are the same rotation.
  var apart = 0.0, apart_if_negated = 0.0
  for i in 0..4 {
    apart += (@turn.parts[i] - other.turn.parts[i]).powi(2)
    apart_if_negated += (@turn.parts[i] + other.turn.parts[i]).powi(2)
  }

  apart <= reach * reach or apart_if_negated <= reach * reach
}

// The hop that won a vote, and all those that support it.
pub data Majority { winner: Hop, supporters: List<Hop> }

// Holds a vote among hops that all lead from one part to another, in the order of their links.
pub fn hold(network: Network, hops: [Hop], orientations: [Quat<F64>], threshold: F64) -> Majority? {
  proved require network.has_hops(hops), orientations.size == network.camera_count()
  claim never panics
  claim if result is some(majority) { majority.fits(network) }

  reach = reach_of(threshold)
  cast = hops.map(hop => Vote(network, hop, orientations))
  prove every vote in cast { vote.hop.follows(network.links) }
  winner = cast[try find_winner(cast, reach)]
  supporters = cast.filter(vote => vote.supports(winner, reach)).map(vote => vote.hop)
  Majority { winner: winner.hop, supporters }
}

// Returns the position of the first vote with most supporters, if it has at least two, and more
// than each vote that doesn't support it.
fn find_winner(votes: [Vote], reach: F64) -> Size? {
  claim never panics
  claim if result is some(position) { wins(votes, position, reach) }
  claim if result is none {
    every position in 0..votes.size { not wins(votes, position, reach) }
  }

  supporter_counts = votes.map(vote => votes.count(other => other.supports(vote, reach)))
  best = try supporter_counts.find_max_by(count => count)
  if supporter_counts[best] < least_supporters { return none }
  for position, vote in votes {
    if supporter_counts[position] == supporter_counts[best]
        and not vote.supports(votes[best], reach) {
      return none
    }
  }

  best
}

pub spec fn Majority.fits(self, network: Network) -> Bool {
  @winner.follows(network.links) and network.has_hops(@supporters)
}

spec fn supporter_count(votes: [Vote], vote: Vote, reach: F64) -> Int {
  votes.count(other => other.supports(vote, reach))
}

// The vote has at least two supporters. No vote has more, and any that has as many comes later and
// supports it.
spec fn wins(votes: [Vote], position: Int, reach: F64) -> Bool {
  votes.get(position) is some(winner)
    and supporter_count(votes, winner, reach) >= 2
    and every other, vote in votes {
      supporter_count(votes, vote, reach) < supporter_count(votes, winner, reach)
        or (supporter_count(votes, vote, reach) == supporter_count(votes, winner, reach)
          and other >= position
          and vote.supports(winner, reach))
    }
}
