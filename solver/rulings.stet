// Changes flags so that nothing stays outvoted. A link can only be flagged if it's on a failing
// cycle, so this also finds those.

import extra/space { Quat }
import ./basis { Walk }
import ./contests { Contest }
import ./counts
import ./flags { Standing }
import ./forest { Forest }
import ./network { Hop, Network, is_walk }
import ./paths { Filter, PathFinder }
import ./rotations { correction, renormalized }
import ./votes { Majority }

pub data Change { link: Size, is_flagged: Bool }

// The changes to make, in order, and a failing cycle through each link that they flag, unless it's
// a suspect already.
pub data Ruling { changes: List<Change> = [], walks: List<Walk> = [] }

// The links and cameras as the contests so far have left them.
type Hearing {
  network: read Network,
  threshold: F64,
  drift: F64,
  standings: List<Standing>,
  orientations: List<Quat<F64>>,
  // The root of each camera's tree, or none while it's loose, with no unflagged links.
  parts: List<Size?>,
  ruling: Ruling = Ruling {},
  finder: PathFinder,
  // Whether each link was a rival of a group, or is known to lie between two parts by now.
  is_spent: List<Bool>,
}
  claim @standings.size == @network.links.size and @orientations.size == @network.camera_count()
  claim @is_spent.size == @standings.size
  claim identical(@finder.links, @network.links[..]) and @finder.marks.size == @orientations.size
  claim @parts.size == @orientations.size
  claim every change in @ruling.changes { change.link < @standings.size }
  claim every walk in @ruling.walks { walk.is_measured(@network.links, @threshold, @drift) }

// `trees` and `orientations` are what the unflagged links give.
pub fn rule(
  network: Network,
  standings: [Standing],
  trees: Forest,
  orientations: [Quat<F64>],
  threshold: F64,
  drift: F64,
) -> Ruling {
  proved require standings.size == network.links.size, trees.has_cameras(network.camera_count())
  proved require orientations.size == network.camera_count()
  claim never panics except [counts.plus, renormalized]
  claim terminates
  claim every change in result.changes { change.link < network.links.size }
  claim every walk in result.walks { walk.is_measured(network.links, threshold, drift) }

  var hearing = Hearing(network, standings, trees.roots, orientations, threshold, drift)
  groups = contests.of_groups(network, standings, trees, orientations, threshold)

  // A tie is only heard when there are no wins, since a win may break it.
  for least_margin in [1, 0] {
    for contest in groups {
      if contest.margin >= least_margin { hearing.hear_group(contest) }
    }

    hearing.hear_cameras(least_margin)
    if not hearing.ruling.changes.is_empty() { return hearing.ruling }
  }

  for camera in 0..network.camera_count() { hearing.hear_gap(camera) }
  hearing.ruling
}

fn Hearing.new(
  network: Network,
  standings: [Standing],
  roots: [Size],
  orientations: [Quat<F64>],
  threshold: F64,
  drift: F64,
) -> Hearing {
  proved require roots.size == network.camera_count()
  proved require standings.size == network.links.size, orientations.size == network.camera_count()
  claim never panics
  claim identical(result.network, network)
  claim identical(result.threshold, threshold) and identical(result.drift, drift)

  var finder = PathFinder(network.camera_count(), network.links)
  for number, link in network.links {
    finder.open(Hop { link: number, from: link.from, to: link.to })
  }

  Hearing {
    network,
    threshold,
    drift,
    standings: copy standings,
    orientations: copy orientations,
    parts: List<Size?>.filled_by(roots.size, camera => {
      if network.exits[camera].all(hop => standings[hop.link].is_flagged) {
        none
      } else {
        roots[camera]
      }
    }),
    finder,
    is_spent: List.filled(network.links.size, false),
  }
}

// Cuts a group loose, so that the next votes between parts place it or leave it apart.
fn Hearing.hear_group(edit self, contest: Contest) {
  proved require contest.fits(@network)
  claim never panics except [counts.plus]

  if not @still_count(contest.rivals) { return }
  for hop in contest.rivals { @is_spent[hop.link] = true }
  _ = @cut_loose(contest)
}

// Cuts each outvoted camera loose, and places it where most of its links agree. That can change the
// count for a neighbour, and so on along a whole video, so those are heard again in the same pass.
fn Hearing.hear_cameras(edit self, least_margin: Int) {
  claim never panics except [counts.plus, renormalized]
  claim terminates

  count = @network.camera_count()
  var waiting = Deque<Size>(), is_waiting = @parts.map(part => part is not none)
  for camera in 0..count {
    if is_waiting[camera] { waiting.push_back(camera) }
  }

  // Each camera can be cut loose once in a pass, and placed once.
  var can_cut = List.filled(count, true), can_place = List.filled(count, true)
  while waiting.pop_front() is some(camera) {
    invariant every other in waiting { other < count }
    decreases (can_cut.count(can => can) + can_place.count(can => can), waiting.size)

    is_waiting[camera] = false
    is_cut = can_cut[camera] and @cut_camera(camera, least_margin)
    if is_cut { can_cut[camera] = false }
    is_placed = can_place[camera] and @place(camera)
    if is_placed { can_place[camera] = false }
    if not (is_cut or is_placed) { continue }
    for hop in @network.exits[camera] {
      if not replace(edit is_waiting[hop.to], true) { waiting.push_back(hop.to) }
    }
  }
}

// Returns false unless the camera is outvoted by this margin.
fn Hearing.cut_camera(edit self, camera: Size, least_margin: Int) -> Bool {
  proved require camera < @network.camera_count()
  claim never panics except [counts.plus]

  contest = contests.of_camera(@network, @standings, @parts, @orientations, camera, @threshold)
    else return false
  if contest.margin < least_margin or not @still_count(contest.rivals) { return false }
  if @cut_loose(contest) { @parts[camera] = none }
  true
}

// Joins a loose camera to a part, as a vote between parts would. Returns false if there's none to
// join.
fn Hearing.place(edit self, camera: Size) -> Bool {
  proved require camera < @network.camera_count()
  claim never panics except [counts.plus, renormalized]

  for part, hops in @loose_hops(camera) {
    Majority { winner, supporters } =
      votes.hold(@network, hops, @orientations, @threshold) else continue

    // An earlier cut may have split the part.
    if supporters.any(hop => @way(winner.to, hop.to) is none) { continue }
    if not @clear_for_now(supporters) { continue }
    turn = votes.mean_turn(@network, winner, supporters, @orientations)
    @orientations[camera] = renormalized(turn.times(@orientations[camera]))
    @parts[camera] = part
    return true
  }

  false
}

// Honest noise opens a gap wherever a long loop is cut, and a camera in that gap has a tie between
// its two sides. If the loop's own noise explains the gap, this joins the camera to both.
fn Hearing.hear_gap(edit self, camera: Size) {
  proved require camera < @network.camera_count()
  claim never panics except [counts.plus, renormalized]

  for _, hops in @loose_hops(camera) {
    (one, other) = contests.tied_sides(@network, hops, @orientations, @threshold) else continue
    walk = @cycle(one[0], other[0]) else continue
    gap = correction(@mean_turn(one), @mean_turn(other)).length()
    if gap <= @noise_along(walk) and @clear_for_now(one + other) { return }
  }
}

// Returns the hops from a camera to each part, if it's loose.
fn Hearing.loose_hops(self, camera: Size) -> Map<Size, List<Hop>> {
  proved require camera < @network.camera_count()
  claim never panics
  claim every _, hops in result { @network.has_hops(hops) }

  var by_part = Map<Size, List<Hop>>()
  if @parts[camera] is not none { return by_part }
  for hop in @network.exits[camera] {
    if @parts[hop.to] is some(part) { by_part.get_or_insert(part, []).push(hop) }
  }

  by_part
}

// Returns the error that a walk's unflagged links can be expected to gather, going by their
// residuals. One over the threshold isn't noise.
fn Hearing.noise_along(self, walk: Walk) -> F64 {
  proved require @network.has_hops(walk.hops)
  claim never panics

  var squares = 0.0
  for hop in walk.hops {
    residual = @network.links[hop.link].residual(@orientations)
    if not @standings[hop.link].is_flagged and residual <= @threshold {
      squares += residual.powi(2)
    }
  }

  squares.sqrt()
}

// Returns false if an earlier contest has used one of these rivals, or parted its cameras.
fn Hearing.still_count(edit self, rivals: [Hop]) -> Bool {
  proved require @network.has_hops(rivals)
  claim never panics except [counts.plus]

  for hop in rivals {
    if not @is_spent[hop.link] and @way(hop.from, hop.to) is none { @is_spent[hop.link] = true }
    if @is_spent[hop.link] { return false }
  }

  true
}

// Flags the holders that the rivals oppose, and returns true if that's all of them.
fn Hearing.cut_loose(edit self, contest: Contest) -> Bool {
  proved require contest.fits(@network)
  claim never panics except [counts.plus]

  verdicts = contest.holders.map(holder => @weigh(holder, contest))

  // An unopposed holder leads to cameras that only hang from this one, and so can go with it.
  for position, holder in contest.holders {
    if verdicts[position] == :overruled { @flag(holder) }
  }

  // Nothing shows that such a holder and the rivals can't both be right, so they're all averaged.
  if verdicts.has(:upheld) {
    for rival in contest.rivals { @clear(rival) }
  }

  verdicts.all(verdict => verdict == :overruled)
}

// A holder is unopposed if it's on no cycle with a rival. If it is, it's overruled if it can be
// flagged.
type Verdict = overruled | unopposed | upheld

// A cycle crosses no other holder.
fn Hearing.weigh(edit self, holder: Hop, contest: Contest) -> Verdict {
  proved require holder.follows(@network.links), contest.fits(@network)
  claim never panics except [counts.plus]

  var verdict = Verdict.unopposed
  for rival in contest.rivals {
    walk = @cycle(rival, holder, avoided: contest.holders) else continue
    if @standings[holder.link].is_worn_out() { return :upheld }
    if @standings[holder.link].is_suspect { return :overruled }
    if walk.is_failing() {
      @report(walk)
      return :overruled
    }

    verdict = :upheld
  }

  verdict
}

// Clears these links, unless one of them couldn't be flagged again if it were outvoted.
fn Hearing.clear_for_now(edit self, hops: [Hop]) -> Bool {
  proved require @network.has_hops(hops)
  claim never panics

  if hops.any(hop => @standings[hop.link].is_worn_out()) { return false }
  for hop in hops { @clear(hop) }
  true
}

fn Hearing.mean_turn(self, hops: [Hop]) -> Quat<F64> {
  proved require hops.size > 0, @network.has_hops(hops)
  claim never panics except [renormalized]

  votes.mean_turn(@network, hops[0], hops, @orientations)
}

fn Hearing.flag(edit self, hop: Hop) {
  proved require hop.follows(@network.links)
  claim never panics except [counts.plus]

  @standings[hop.link].is_flagged = true
  @standings[hop.link].flaggings_left = @standings[hop.link].flaggings_left - 1
  @ruling.changes.push(Change { link: hop.link, is_flagged: true })
}

fn Hearing.clear(edit self, hop: Hop) {
  proved require hop.follows(@network.links)
  claim never panics

  @standings[hop.link].is_flagged = false
  @ruling.changes.push(Change { link: hop.link, is_flagged: false })
}

fn Hearing.report(edit self, take walk: Walk) {
  proved require walk.is_measured(@network.links, @threshold, @drift)
  claim never panics

  for hop in walk.hops {
    @standings[hop.link].is_suspect = not @standings[hop.link].is_trusted
  }

  @ruling.walks.push(walk)
}

// Lets through the unflagged links, apart from some that are listed in order.
type Unflagged { standings: [Standing], avoided: [Hop] }

Unflagged is Filter {
  spec fn link_count(self) -> Int { @standings.size }

  spec fn allows(self, link: Size) -> Bool {
    link < @standings.size and not @standings[link].is_flagged and not @avoids(link)
  }

  fn passes(self, link: Size) -> Bool { not @standings[link].is_flagged and not @avoids(link) }
}

fn Unflagged.avoids(self, link: Size) -> Bool {
  @avoided.get(@avoided.partition_point(hop => hop.link < link))?.link == link
}

// Returns a shortest way along unflagged links.
fn Hearing.way(edit self, from: Size, to: Size, avoided: [Hop] = []) -> List<Hop>? {
  proved require from < @network.camera_count(), to < @network.camera_count()
  claim never panics except [counts.plus]
  claim if result is some(hops) {
    if from == to { hops.is_empty() } else { is_walk(@network.links, hops, from, to) }
  }

  if from == to { return [] }
  @finder.shortest(from, to, @network.camera_count(), Unflagged { standings: @standings, avoided })
}

// Returns a cycle that goes out by one hop and comes back against another, and is otherwise along
// unflagged links.
fn Hearing.cycle(edit self, out: Hop, back: Hop, avoided: [Hop] = []) -> Walk? {
  proved require out.follows(@network.links), back.follows(@network.links)
  claim never panics except [counts.plus]
  claim if result is some(walk) { walk.is_measured(@network.links, @threshold, @drift) }

  var hops: List<Hop> = [out]
  hops.append(try @way(out.to, back.to, avoided))
  hops.push(back.reversed())
  hops.append(try @way(back.from, out.from, avoided))
  basis.measure(@network, hops, @threshold, @drift)
}
