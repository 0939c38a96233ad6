// Finds the cameras that are outvoted, and the outvoted groups that hang by one pair of cameras.

import extra/space { Quat }
import ./counts
import ./flags { Standing }
import ./forest { Forest }
import ./network { Hop, Network }
import ./tally { Tally }
import ./votes { Vote }

// A camera or group that's outvoted. Each hop leads from it to the rest of its part.
pub data Contest {
  // All the unflagged links.
  holders: List<Hop>,
  // At least as many flagged links, which agree on another place.
  rivals: List<Hop>,
  // How many more flagged links agree on that place than there are holders.
  margin: Int,
}

pub spec fn Contest.fits(self, network: Network) -> Bool {
  network.has_hops(@holders) and network.has_hops(@rivals)
}

// Returns none unless the camera is outvoted. `parts` has each camera's part, if it's in one.
pub fn of_camera(
  network: Network,
  standings: [Standing],
  parts: [Size?],
  orientations: [Quat<F64>],
  camera: Size,
  threshold: F64,
) -> Contest? {
  proved require standings.size == network.links.size, parts.size == network.camera_count()
  proved require orientations.size == parts.size, camera < parts.size
  claim never panics except [counts.plus]
  claim if result is some(contest) { contest.fits(network) }

  holders = network.exits[camera].filter(hop => not standings[hop.link].is_flagged)

  // A camera with one neighbour is counted among the groups.
  if holders.all(hop => hop.to == holders[0].to) or has_trusted(holders, standings) { return none }
  if network.exits[camera].size < 2 * holders.size { return none }

  var tally = Tally(threshold)
  for hop in network.exits[camera] {
    invariant tally.is_over(network)

    if parts[hop.to] == parts[camera]
        and objects(hop, network, standings, orientations, threshold) {
      tally.toggle(Vote(network, hop, orientations))
    }
  }

  rivals = try tally.leaders(holders.size)
  Contest { holders, rivals, margin: rivals.size - holders.size }
}

// Returns the outvoted groups, with the widest margins first. The trees are those of the unflagged
// links, and a group is a camera and all that's below it. The other side of its pair would have the
// same votes, reversed.
pub fn of_groups(
  network: Network,
  standings: [Standing],
  trees: Forest,
  orientations: [Quat<F64>],
  threshold: F64,
) -> List<Contest> {
  proved require standings.size == network.links.size, trees.has_cameras(network.camera_count())
  proved require orientations.size == network.camera_count()
  claim never panics except [counts.plus]
  claim every contest in result { contest.fits(network) }

  tops = find_tops(network, standings, trees)

  // From the leaves up, each group's tally comes to have the links that leave it.
  var tallies = List.filled(network.camera_count(), Tally(threshold)), contests = List<Contest>()
  for camera in reverse trees.order {
    invariant every tally in tallies { tally.is_over(network) }
    invariant every contest in contests { contest.fits(network) }

    top = tops[camera]
    parent = (trees.branches[top] else continue).from
    for hop in network.exits[camera] {
      invariant every tally in tallies { tally.is_over(network) }

      if tops[hop.to] != top
          and trees.roots[hop.to] == trees.roots[camera]
          and objects(hop, network, standings, orientations, threshold) {
        tallies[top].toggle(Vote(network, hop, orientations))
      }
    }

    if camera != top { continue }
    tally = replace(edit tallies[top], Tally(threshold))
    prove tally.is_over(network)
    holders = holders_between(top, parent, network, standings)
    if of_group(holders, tally, network) is some(contest) { contests.push(contest) }
    if tops[parent] != trees.roots[top] { tallies[tops[parent]].absorb(tally) }
  }

  contests.sort_by(contest => -contest.margin)
  contests
}

// Returns none unless the tally of a group's flagged links outvotes its holders.
fn of_group(take holders: List<Hop>, tally: Tally, network: Network) -> Contest? {
  proved require network.has_hops(holders), tally.is_over(network)
  claim never panics
  claim if result is some(contest) { contest.fits(network) }

  all_rivals = try tally.leaders(holders.size)
  prove network.has_hops(all_rivals)
  margin = all_rivals.size - holders.size

  // The same links can outvote every group along a chain, so just enough of them are kept.
  rivals = copy all_rivals.first_items(holders.size + 1)
  Contest { holders, rivals, margin }
}

// Returns the two largest sets of these hops that agree, if they're of one size and at least two.
pub fn tied_sides(
  network: Network,
  hops: [Hop],
  orientations: [Quat<F64>],
  threshold: F64,
) -> (List<Hop>, List<Hop>)? {
  proved require network.has_hops(hops), orientations.size == network.camera_count()
  claim never panics except [counts.plus]
  claim if result is some((one, other)) {
    one.size > 0 and other.size > 0 and network.has_hops(one) and network.has_hops(other)
  }

  if hops.size < 4 { return none }
  var tally = Tally(threshold)
  for hop in hops { tally.toggle(Vote(network, hop, orientations)) }
  prove tally.is_over(network)
  one = try tally.leaders(2)
  for hop in one { tally.toggle(Vote(network, hop, orientations)) }
  prove tally.is_over(network)
  other = try tally.leaders(one.size)
  (one, other)
}

// Returns true if a link within a part is flagged, and asks for another place.
fn objects(
  hop: Hop,
  network: Network,
  standings: [Standing],
  orientations: [Quat<F64>],
  threshold: F64,
) -> Bool {
  proved require standings.size == network.links.size, orientations.size == network.camera_count()
  proved require hop.follows(network.links)
  claim never panics

  standings[hop.link].is_flagged and network.links[hop.link].residual(orientations) > threshold
}

// Returns the top camera of the smallest group that each camera is in, or else its root.
fn find_tops(network: Network, standings: [Standing], trees: Forest) -> List<Size> {
  proved require standings.size == network.links.size, trees.has_cameras(network.camera_count())
  claim never panics except [counts.plus]
  claim result.size == network.camera_count() and every top in result { top < result.size }

  var tops = List<Size>.filled_by(network.camera_count(), camera => camera)
  hangs_alone = find_lone_branches(network, standings, trees)
  for camera in trees.order {
    parent = (trees.branches[camera] else continue).from
    if not hangs_alone[camera]
        or has_trusted(holders_between(camera, parent, network, standings), standings) {
      tops[camera] = tops[parent]
    }
  }

  tops
}

// Returns whether each camera, with all that's below it, is only tied on by its links to its
// parent.
fn find_lone_branches(network: Network, standings: [Standing], trees: Forest) -> List<Bool> {
  proved require standings.size == network.links.size, trees.has_cameras(network.camera_count())
  claim never panics except [counts.plus]
  claim result.size == network.camera_count()

  count = network.camera_count()
  var sizes = List.filled(count, 1)
  for camera in reverse trees.order {
    parent = (trees.branches[camera] else continue).from
    sizes[parent] = counts.plus(sizes[parent], sizes[camera])
  }

  // Each tree is ranked so that a camera and those below it have the ranks from its own to its end.
  var ranks = List.filled(count, 0), ends = List.filled(count, 1)
  for camera in trees.order {
    parent = (trees.branches[camera] else continue).from
    ranks[camera] = ends[parent]
    ends[camera] = counts.plus(ranks[camera], 1)
    ends[parent] = counts.plus(ends[parent], sizes[camera])
  }

  // The lowest and highest ranks that their other links reach.
  var lowest = copy ranks, highest = copy ranks
  for camera in reverse trees.order {
    parent = (trees.branches[camera] else continue).from
    for hop in network.exits[camera] {
      if hop.to == parent or standings[hop.link].is_flagged { continue }
      lowest[camera] = min(lowest[camera], ranks[hop.to])
      highest[camera] = max(highest[camera], ranks[hop.to])
    }

    lowest[parent] = min(lowest[parent], lowest[camera])
    highest[parent] = max(highest[parent], highest[camera])
  }

  List.filled_by(count, camera => {
    lowest[camera] >= ranks[camera] and highest[camera] < ends[camera]
  })
}

fn holders_between(from: Size, to: Size, network: Network, standings: [Standing]) -> List<Hop> {
  proved require from < network.camera_count(), standings.size == network.links.size
  claim never panics
  claim network.has_hops(result)

  network.exits[from].filter(hop => hop.to == to and not standings[hop.link].is_flagged)
}

fn has_trusted(hops: [Hop], standings: [Standing]) -> Bool {
  hops.any(hop => standings[hop.link].is_trusted)
}
