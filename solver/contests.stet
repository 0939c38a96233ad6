// Finds the cameras that are outvoted, and the outvoted groups that hang by one pair of cameras.

import ./counts
import ./network { Hop, Network }
import ./pass { Pass }
import ./tally { Tally }

// A camera or group that's outvoted. Each hop leads from it to the rest of its part.
pub data Contest {
  // All its unflagged links, in order.
  unflagged: List<Hop>,
  // At least as many flagged links, which agree on another place.
  rivals: List<Hop>,
  // How many more flagged links agree on that place than there are unflagged ones.
  margin: Int,
}

pub spec fn Contest.fits(self, network: Network) -> Bool {
  network.has_hops(@unflagged) and network.has_hops(@rivals)
}

// Returns none unless the camera is outvoted.
pub fn of_camera(pass: Pass, camera: Size) -> Contest? {
  proved require camera < pass.parts.size
  claim never panics except [counts.plus]
  claim if result is some(contest) { contest.fits(pass.network) }

  unflagged = pass.network.exits[camera].filter(hop => not pass.standing(hop.link).is_flagged)

  // A camera with one neighbour is counted among the groups.
  if unflagged.all(hop => hop.to == unflagged[0].to) or has_trusted(pass, unflagged) { return none }
  if pass.network.exits[camera].size < 2 * unflagged.size { return none }

  var tally = Tally(pass.threshold())
  for hop in pass.network.exits[camera] {
    invariant tally.is_over(pass.network)

    if pass.parts[hop.to] == pass.parts[camera] and objects(pass, hop) {
      tally.toggle(pass.vote(hop))
    }
  }

  rivals = try tally.leaders(unflagged.size)
  Contest { unflagged, rivals, margin: rivals.size - unflagged.size }
}

// Returns the outvoted groups, with the widest margins first. The trees are those of the unflagged
// links, and a group is a camera and all that's below it. The other side of its pair would have the
// same votes, reversed.
pub fn of_groups(pass: Pass) -> List<Contest> {
  claim never panics except [counts.plus]
  claim every contest in result { contest.fits(pass.network) }

  tops = find_tops(pass)

  // From the leaves up, each group's tally comes to have the links that leave it.
  var tallies = List.filled(pass.parts.size, Tally(pass.threshold())), contests = List<Contest>()
  for camera in reverse pass.trees.order {
    invariant every tally in tallies { tally.is_over(pass.network) }
    invariant every contest in contests { contest.fits(pass.network) }

    top = tops[camera]
    parent = (pass.trees.branches[top] else continue).from
    for hop in pass.network.exits[camera] {
      invariant every tally in tallies { tally.is_over(pass.network) }

      if tops[hop.to] != top
          and pass.trees.roots[hop.to] == pass.trees.roots[camera]
          and objects(pass, hop) {
        tallies[top].toggle(pass.vote(hop))
      }
    }

    if camera != top { continue }
    tally = replace(edit tallies[top], Tally(pass.threshold()))
    prove tally.is_over(pass.network)
    unflagged = unflagged_between(pass, top, parent)
    if of_group(unflagged, tally, pass.network) is some(contest) { contests.push(contest) }
    if tops[parent] != pass.trees.roots[top] { tallies[tops[parent]].absorb(tally) }
  }

  contests.sort_by(contest => -contest.margin)
  contests
}

// Returns none unless the tally of a group's flagged links outvotes its unflagged ones.
fn of_group(take unflagged: List<Hop>, tally: Tally, network: Network) -> Contest? {
  proved require network.has_hops(unflagged), tally.is_over(network)
  claim never panics
  claim if result is some(contest) { contest.fits(network) }

  all_rivals = try tally.leaders(unflagged.size)
  prove network.has_hops(all_rivals)
  margin = all_rivals.size - unflagged.size

  // The same links can outvote every group along a chain, so just enough of them are kept.
  rivals = copy all_rivals.first_items(unflagged.size + 1)
  Contest { unflagged, rivals, margin }
}

// Returns true if a link within a part is flagged, and asks for another place.
fn objects(pass: Pass, hop: Hop) -> Bool {
  proved require hop.follows(pass.network.links)

  pass.standing(hop.link).is_flagged and pass.residual(hop.link) > pass.threshold()
}

// Returns the top camera of the smallest group that each camera is in, or else its root.
fn find_tops(pass: Pass) -> List<Size> {
  claim never panics except [counts.plus]
  claim result.size == pass.parts.size and every top in result { top < result.size }

  var tops = List<Size>.filled_by(pass.parts.size, camera => camera)
  hangs_alone = find_lone_branches(pass)
  for camera in pass.trees.order {
    parent = (pass.trees.branches[camera] else continue).from
    if not hangs_alone[camera] or has_trusted(pass, unflagged_between(pass, camera, parent)) {
      tops[camera] = tops[parent]
    }
  }

  tops
}

// Returns whether each camera, with all that's below it, is only tied on by its links to its
// parent.
fn find_lone_branches(pass: Pass) -> List<Bool> {
  claim never panics except [counts.plus]
  claim result.size == pass.parts.size

  count = pass.parts.size
  var sizes = List.filled(count, 1)
  for camera in reverse pass.trees.order {
    parent = (pass.trees.branches[camera] else continue).from
    sizes[parent] = counts.plus(sizes[parent], sizes[camera])
  }

  // Each tree is ranked so that a camera and those below it have the ranks from its own to its end.
  var ranks = List.filled(count, 0), ends = List.filled(count, 1)
  for camera in pass.trees.order {
    parent = (pass.trees.branches[camera] else continue).from
    ranks[camera] = ends[parent]
    ends[camera] = counts.plus(ranks[camera], 1)
    ends[parent] = counts.plus(ends[parent], sizes[camera])
  }

  // The lowest and highest ranks that their other links reach.
  var lowest = copy ranks, highest = copy ranks
  for camera in reverse pass.trees.order {
    parent = (pass.trees.branches[camera] else continue).from
    for hop in pass.network.exits[camera] {
      if hop.to == parent or pass.standing(hop.link).is_flagged { continue }
      lowest[camera] = min(lowest[camera], ranks[hop.to])
      highest[camera] = max(highest[camera], ranks[hop.to])
    }

    lowest[parent] = min(lowest[parent], lowest[camera])
    highest[parent] = max(highest[parent], highest[camera])
  }

  List.filled_by(count, camera => {
    lowest[camera] >= ranks[camera] and highest[camera] < ends[camera]
  })
}

fn unflagged_between(pass: Pass, from: Size, to: Size) -> List<Hop> {
  proved require from < pass.parts.size
  claim never panics
  claim pass.network.has_hops(result)

  pass.network.exits[from].filter(hop => hop.to == to and not pass.standing(hop.link).is_flagged)
}

fn has_trusted(pass: Pass, hops: [Hop]) -> Bool {
  proved require pass.network.has_hops(hops)

  hops.any(hop => pass.standing(hop.link).is_trusted)
}
