// Keeps count of each vote's supporters as votes come and go, which is much quicker than counting
// them afresh for each of many nested groups. votes.stet says how this differs from a vote between
// two parts.

import ./counts
import ./network { Hop, Network }
import ./votes { Vote }

type Entry { vote: Vote, supporter_count: Int }

// Votes are filed in a grid, by the sizes of their quaternions' first three parts. So a vote is
// only compared with those in the cells around it.
type Cell = (Int, Int, Int)

// No part of a unit quaternion is over 1, so no vote is filed past this index. A search that would
// go off either end of the grid stops there.
const last_index = 100

// This keeps the grid to that size when the threshold is near zero.
const least_cell_width = 1.0 / F64(last_index)

pub type Tally { reach: F64, cells: Map<Cell, List<Entry>> = Map(), cast: Map<Size, Vote> = Map() }

pub fn Tally.new(threshold: F64) -> Tally {
  claim every network: Network { result.is_over(network) }

  Tally { reach: votes.reach_of(threshold) }
}

// Adds a vote of a link that leaves a group. If the link has one already, both of its ends are now
// in the group, and so that's removed instead.
pub fn Tally.toggle(edit self, vote: Vote) {
  claim never panics except [counts.plus]
  claim every network: Network {
    if (old self).is_over(network) and vote.hop.follows(network.links) { @is_over(network) }
  }

  link = vote.hop.link
  if @cast.swap_remove(link) is some(earlier) {
    if edit @cells.get(@cell_near(earlier, 0.0)) is some(entries) {
      entries.retain(entry => entry.vote.hop.link != link)
    }

    _ = @add_to_supporters(earlier, -1)
  } else {
    supporter_count = counts.plus(@add_to_supporters(vote, 1), 1)
    cell = @cell_near(vote, 0.0)
    @cells.get_or_insert(cell, []).push(Entry { vote, supporter_count })
    @cast[link] = vote
  }
}

// Changes the count of each vote that supports this one, and returns how many there are.
fn Tally.add_to_supporters(edit self, vote: Vote, change: Int) -> Int {
  claim never panics except [counts.plus]

  (low, high) = (@cell_near(vote, -@reach), @cell_near(vote, @reach))
  var found = 0
  for x in low.0..=high.0 {
    for y in low.1..=high.1 {
      for z in low.2..=high.2 {
        edit entries = @cells.get((x, y, z)) else continue
        for edit entry in entries {
          if not entry.vote.supports(vote, @reach) { continue }
          entry.supporter_count = counts.plus(entry.supporter_count, change)
          found = counts.plus(found, 1)
        }
      }
    }
  }

  found
}

// Returns the cell that's this far from a vote along each axis.
fn Tally.cell_near(self, vote: Vote, offset: F64) -> Cell {
  width = max(2.0 * @reach, least_cell_width)
  [x, y, z, _] = vote.turn.parts
  (index_of(x, offset, width), index_of(y, offset, width), index_of(z, offset, width))
}

fn index_of(part: F64, offset: F64, width: F64) -> Int {
  ((part.abs() + offset) / width).to_int_clamped(0, last_index)
}

// Takes in another group's votes. It goes through the smaller tally, so that no vote moves often.
pub fn Tally.absorb(edit self, take other: Tally) {
  claim never panics except [counts.plus]
  claim every network: Network {
    if (old self).is_over(network) and (old other).is_over(network) { @is_over(network) }
  }

  if other.cast.size > @cast.size { swap(edit self, edit other) }
  for _, vote in other.cast { @toggle(vote) }
}

// Returns the supporters of the vote that has most, or of the one that asks for the least turn if
// several do. Returns none if they're fewer than `least`.
pub fn Tally.leaders(self, least: Size) -> List<Hop>? {
  claim never panics
  claim if result is some(hops) {
    hops.size >= least and every network: Network {
      if @is_over(network) { network.has_hops(hops) }
    }
  }

  var best: Entry? = none
  for _, entries in @cells {
    for entry in entries {
      if best is some(other) and entry.rank() <= other.rank() { continue }
      best = entry
    }
  }

  leader = (try best).vote
  supporters =
    @cast.filter_map((_, vote) => if vote.supports(leader, @reach) { vote.hop } else { none })
  if supporters.size >= least { supporters } else { none }
}

// A quaternion's last part is larger the less that it turns.
fn Entry.rank(self) -> (Int, F64) { (@supporter_count, @vote.turn.parts[3].abs()) }

// Each vote is of one of this network's links.
pub spec fn Tally.is_over(self, network: Network) -> Bool {
  every _, vote in @cast { vote.hop.follows(network.links) }
}
