// Walks a cycle basis of a network, and measures how far each cycle is from closing.
//
// Each link outside a spanning forest (a chord) gets one cycle, which returns by a short path
// through the forest and the earlier chords. No earlier cycle has that chord, so the cycles are
// independent. Returning through the forest alone would be simpler, but its cycles can be as long
// as the network is wide, and a long cycle gathers more noise and implicates more links.

part proofs/basis

import extra/space { Quat }
import ./counts
import ./forest { Forest }
import ./network { Hop, Link, Network, is_walk }
import ./paths { Filter, PathFinder }

// The extra hops that it takes to go around a link of a square grid.
const max_detour = 2

// A closed walk, the angle of the rotation that its links compose to, and the most that may be.
pub data Walk { hops: List<Hop>, error: F64, limit: F64 }

pub fn Walk.is_failing(self) -> Bool { @error > @limit }

pub fn measure(network: Network, take hops: List<Hop>, threshold: F64, drift: F64) -> Walk {
  proved require hops.first() is some(first)
    and is_walk(network.links, hops, first.from, first.from)
  claim never panics
  claim result.hops == old hops and result.is_measured(network.links, threshold, drift)

  error = closing_error(network, hops)

  // Independent errors add up as the square root of their number.
  limit = max(threshold, drift * F64(hops.size).sqrt())
  Walk { hops, error, limit }
}

// A breadth-first forest keeps the cycles short.
pub fn walk_cycles(network: Network, trees: Forest, threshold: F64, drift: F64) -> List<Walk> {
  proved require trees.spans(network)
  claim never panics except [counts.plus]
  claim terminates
  claim every walk in result { walk.is_measured(network.links, threshold, drift) }
  claim have_own_links(result)
  claim every root: Size {
    result.count(walk => walk.starts_under(trees, root)) == trees.chord_count(network.links, root)
  }

  var finder = PathFinder(network.camera_count(), network.links)
  for done, branch in trees.branches {
    invariant has_open(finder, trees.branches[..done])

    // Only branches are opened here, so every chord starts out closed.
    invariant every link, is_open in finder.is_open {
      if is_open { trees.is_branch[link] }
    }

    if branch is some(hop) { finder.open(hop) }
  }

  // How many failing cycles each link has been on since it was last on a passing one.
  var suspicion = List.filled(network.links.size, 0), walks = List<Walk>()
  chords = chords_outward(network, trees)
  for done, chord in chords {
    // A chord is closed until its turn, and walks only return by open links, so it's new to them.
    invariant have_own_links(walks)
    invariant every later in done..chords.size { not finder.is_open[chords[later].link] }
    invariant every walk in walks { finder.are_open(walk.hops) }
    invariant every root: Size {
      walks.count(walk => walk.starts_under(trees, root))
        == chords[..done].count(other => trees.is_under(root, other.from))
    }

    proof forest_joins_ends(finder, trees, network, chord)
    var hops = way_back(edit finder, chord, suspicion)
    hops.insert(0, chord)
    walk = measure(network, hops, threshold, drift)
    for hop in walk.hops {
      suspicion[hop.link] = if walk.is_failing() { counts.plus(suspicion[hop.link], 1) } else { 0 }
    }

    walks.push(walk)
    finder.open(chord)
  }

  walks
}

// Lets through the links whose suspicion is below the limit, or all of them if there's no limit.
type LessSuspect { suspicion: [Int], limit: Int? }

LessSuspect is Filter {
  spec fn link_count(self) -> Int { @suspicion.size }

  spec fn allows(self, link: Size) -> Bool {
    link < @suspicion.size and if @limit is some(limit) { @suspicion[link] < limit }
  }

  fn passes(self, link: Size) -> Bool {
    if @limit is some(limit) { @suspicion[link] < limit } else { true }
  }
}

// Returns a path from a chord's end to its start. Every cycle through a bad link gets its good
// links flagged too, so the path makes a short detour if that avoids the most suspect ones.
fn way_back(edit finder: PathFinder, chord: Hop, suspicion: [Int]) -> List<Hop> {
  proved require chord.from != chord.to, chord.follows(finder.links)
  proved require suspicion.size == finder.links.size, finder.joins(chord.to, chord.from)
  claim never panics except [counts.plus]
  claim terminates
  claim is_walk(finder.links, result, chord.to, chord.from) and finder.are_open(result)

  var filter = LessSuspect { suspicion, limit: none }
  var path = finder.shortest(chord.to, chord.from, finder.marks.size, filter)
    else panic("the forest joins a chord's ends")

  max_hops = path.size + max_detour
  var worst = worst_suspicion(path, suspicion)
  while worst > 0 {
    decreases worst

    filter.limit = worst
    path = finder.shortest(chord.to, chord.from, max_hops, filter) else break
    worst = worst_suspicion(path, suspicion)
  }

  path
}

fn worst_suspicion(path: [Hop], suspicion: [Int]) -> Int {
  proved require every hop in path { hop.link < suspicion.size }
  claim result == 0 or any hop in path { suspicion[hop.link] == result }

  var worst = 0
  for hop in path { worst = max(worst, suspicion[hop.link]) }
  worst
}

// Returns the chords from the roots outward, so that each has earlier ones nearby to return by.
fn chords_outward(network: Network, trees: Forest) -> List<Hop> {
  proved require trees.fits(network)
  claim every chord in result {
    chord.follows(network.links) and not trees.is_branch[chord.link]
  }

  claim have_distinct_links(result)
  claim every root: Size {
    result.count(chord => trees.is_under(root, chord.from))
      == trees.chord_count(network.links, root)
  }

  var ranks = List.filled(network.camera_count(), 0)
  for rank, camera in trees.order { ranks[camera] = rank }

  var chords = List<Hop>()
  for number, link in network.links {
    invariant have_distinct_links(chords) and every chord in chords { chord.link < number }
    invariant every root: Size {
      chords.count(chord => trees.is_under(root, chord.from))
        == range_list(0, number).count(other => {
          trees.is_branch.get(other) == false and trees.has_link(network.links, root, other)
        })
    }

    if not trees.is_branch[number] {
      chords.push(Hop { link: number, from: link.from, to: link.to })
    }
  }

  chords.sort_by(hop => (max(ranks[hop.from], ranks[hop.to]), min(ranks[hop.from], ranks[hop.to])))
  chords
}

fn closing_error(network: Network, hops: [Hop]) -> F64 {
  proved require every hop in hops { hop.link < network.links.size }
  claim never panics
  claim identical(result, composed(network.links, hops).to_rotation_vector().length())

  var total = Quat<F64>.identity()
  for done, hop in hops {
    invariant identical(total, composed(network.links, hops[..done]))

    total = total.times(network.rotation_along(hop))
  }

  total.to_rotation_vector().length()
}

pub spec fn Walk.is_closed(self, links: [Link]) -> Bool {
  @hops.first() is some(first) and is_walk(links, @hops, first.from, first.from)
}

// The walk is closed, and has the right error and limit.
pub spec fn Walk.is_measured(self, links: [Link], threshold: F64, drift: F64) -> Bool {
  @is_closed(links)
    and identical(@error, composed(links, @hops).to_rotation_vector().length())
    and identical(@limit, max(threshold, drift * F64(@hops.size).sqrt()))
}

pub spec fn Walk.crosses(self, link: Int) -> Bool {
  any hop in @hops { hop.link == link }
}

pub spec fn Walk.starts_under(self, trees: Forest, root: Int) -> Bool {
  @hops.first() is some(first) and trees.is_under(root, first.from)
}

spec fn have_distinct_links(hops: [Hop]) -> Bool {
  every i in 0..hops.size {
    every j in 0..hops.size { i == j or hops[i].link != hops[j].link }
  }
}

// The product of the hops' rotations, each inverted if its hop goes against its link.
pub spec fn composed(links: [Link], hops: [Hop]) -> Quat<F64> {
  hop = hops.last() else return Quat<F64>.identity()
  link = links.get(hop.link) else return Quat<F64>.identity()
  rotation = if hop.from == link.from { link.rotation } else { link.rotation.inverse() }
  composed(links, hops[..hops.size - 1]).times(rotation)
}

// Each walk starts with a link that it doesn't cross again, and that no earlier walk crosses.
pub spec fn have_own_links(walks: [Walk]) -> Bool {
  every position, walk in walks {
    walk.hops.first() is some(first)
      and (every hop in walk.hops[1..] { hop.link != first.link })
      and every earlier in walks[..position] {
        every hop in earlier.hops { hop.link != first.link }
      }
  }
}
