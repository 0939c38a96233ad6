// Changes flags so that nothing stays outvoted. A link can only be flagged if it's on a failing
// cycle, so this also finds those.

import extra/space { Quat }
import ./basis { Walk }
import ./contests { Contest }
import ./counts
import ./forest { Forest }
import ./network { Hop, Network, Standing, is_walk }
import ./paths { Filter, PathFinder }
import ./rotations { correction, renormalized }
import ./votes

// Which links are to be flagged, and a failing cycle through each of those that isn't a suspect.
pub data Ruling { is_flagged: List<Bool>, walks: List<Walk> }

// The links and cameras as the contests so far have left them.
type Hearing {
  network: read Network,
  threshold: F64,
  drift: F64,
  standings: List<Standing>,
  orientations: List<Quat<F64>>,
  walks: List<Walk> = [],
  finder: PathFinder,
  // 1 for a flagged link and 0 for any other, which keeps the finder off the flagged ones.
  barriers: List<Int>,
  // Whether each link was a rival of a group, or is known to lie between two parts by now.
  is_spent: List<Bool>,
}
  claim @standings.size == @network.links.size and @orientations.size == @network.camera_count()
  claim @barriers.size == @standings.size and @is_spent.size == @standings.size
  claim identical(@finder.links, @network.links[..]) and @finder.marks.size == @orientations.size
  claim every walk in @walks { walk.is_measured(@network.links, @threshold, @drift) }

// `trees` and `orientations` are what the unflagged links give.
pub fn rule(
  network: Network,
  standings: [Standing],
  trees: Forest,
  orientations: [Quat<F64>],
  threshold: F64,
  drift: F64,
) -> Ruling {
  proved require standings.size == network.links.size, trees.has_cameras(network.camera_count())
  proved require orientations.size == network.camera_count()
  claim never panics except [counts.plus, renormalized]
  claim terminates
  claim result.is_flagged.size == network.links.size
  claim every walk in result.walks { walk.is_measured(network.links, threshold, drift) }

  var hearing = Hearing(network, standings, orientations, threshold, drift)
  groups = contests.of_groups(network, standings, trees, orientations, threshold)

  // A tie is only heard when there are no wins, since a win may break it.
  for least_margin in [1, 0] {
    for contest in groups {
      if contest.margin >= least_margin { hearing.hear_group(contest) }
    }

    hearing.hear_cameras(trees.roots, least_margin)
    if hearing.standings != standings { return hearing.ruling() }
  }

  for camera in 0..network.camera_count() { hearing.hear_lone(camera, trees.roots) }
  hearing.ruling()
}

fn Hearing.ruling(take self) -> Ruling {
  Ruling { is_flagged: @standings.map(each => each.is_flagged), walks: @walks }
}

fn Hearing.new(
  network: Network,
  standings: [Standing],
  orientations: [Quat<F64>],
  threshold: F64,
  drift: F64,
) -> Hearing {
  proved require standings.size == network.links.size, orientations.size == network.camera_count()
  claim never panics
  claim identical(result.network, network)
  claim identical(result.threshold, threshold) and identical(result.drift, drift)

  var finder = PathFinder(network.camera_count(), network.links)
  for number, link in network.links {
    finder.open(Hop { link: number, from: link.from, to: link.to })
  }

  Hearing {
    network,
    threshold,
    drift,
    standings: copy standings,
    orientations: copy orientations,
    finder,
    barriers: standings.map(each => Int(each.is_flagged)),
    is_spent: List.filled(network.links.size, false),
  }
}

// Cuts a group loose, so that the next votes between parts place it or leave it apart.
fn Hearing.hear_group(edit self, contest: Contest) {
  proved require contest.fits(@network)
  claim never panics except [counts.plus]

  if not @still_count(contest.rivals) { return }
  for hop in contest.rivals { @is_spent[hop.link] = true }
  _ = @cut_loose(contest)
}

// Moves each outvoted camera to where its rivals put it, or leaves it apart on a tie. That can get
// its neighbour outvoted, and so on along a whole video, so those are heard in the same pass.
fn Hearing.hear_cameras(edit self, roots: [Size], least_margin: Int) {
  proved require roots.size == @network.camera_count()
  claim never panics except [counts.plus, renormalized]
  claim terminates

  count = @network.camera_count()
  var waiting = Deque<Size>(), is_waiting = List.filled(count, true)
  var is_heard = List.filled(count, false)
  for camera in 0..count { waiting.push_back(camera) }
  while waiting.pop_front() is some(camera) {
    invariant every other in waiting { other < count }
    decreases (is_heard.count(is_done => not is_done), waiting.size)

    is_waiting[camera] = false
    if is_heard[camera] { continue }
    contest = contests.of_camera(@network, @standings, roots, @orientations, camera, @threshold)
      else continue
    if contest.margin < least_margin or not @still_count(contest.rivals) { continue }

    is_heard[camera] = true
    if not @cut_loose(contest) { continue }
    if contest.margin > 0 { @place(camera, contest.rivals) }
    for hop in @network.exits[camera] {
      if not replace(edit is_waiting[hop.to], true) { waiting.push_back(hop.to) }
    }
  }
}

// Honest noise opens a gap wherever a long loop is cut, and a camera in that gap has a tie between
// its two sides. If the loop's own noise explains the gap, this joins the camera to both.
fn Hearing.hear_lone(edit self, camera: Size, roots: [Size]) {
  proved require roots.size == @network.camera_count(), camera < roots.size
  claim never panics except [counts.plus, renormalized]

  exits = @network.exits[camera]
  if not exits.all(hop => @standings[hop.link].is_flagged) { return }
  for _, hops in exits.group_by(hop => roots[hop.to]) {
    (one, other) = contests.tied_sides(@network, hops, @orientations, @threshold) else continue
    if (one + other).any(hop => @standings[hop.link].is_worn_out) { continue }
    walk = @cycle(one[0], other[0]) else continue
    gap = correction(@mean_turn(one), @mean_turn(other)).length()
    if gap > @noise_along(walk) { continue }
    for hop in one + other { @set_flag(hop, false) }
    return
  }
}

// Returns the error that a walk's unflagged links can be expected to gather, going by their
// residuals. One over the threshold isn't noise.
fn Hearing.noise_along(self, walk: Walk) -> F64 {
  proved require @network.has_hops(walk.hops)
  claim never panics

  var squares = 0.0
  for hop in walk.hops {
    residual = @network.links[hop.link].residual(@orientations)
    if not @standings[hop.link].is_flagged and residual <= @threshold {
      squares += residual.powi(2)
    }
  }

  squares.sqrt()
}

// Returns false if an earlier contest has used one of these rivals, or parted its cameras.
fn Hearing.still_count(edit self, rivals: [Hop]) -> Bool {
  proved require @network.has_hops(rivals)
  claim never panics except [counts.plus]

  for hop in rivals {
    if not @is_spent[hop.link] and @way(hop.from, hop.to) is none { @is_spent[hop.link] = true }
    if @is_spent[hop.link] { return false }
  }

  true
}

// Flags the holders that the rivals oppose, and returns true if that's all of them.
fn Hearing.cut_loose(edit self, contest: Contest) -> Bool {
  proved require contest.fits(@network)
  claim never panics except [counts.plus]

  for holder in contest.holders { @set_flag(holder, true) }

  // An unopposed holder leads to cameras that only hang from this one, and so can go with it.
  var kept = List<Hop>(), is_upheld = false
  for holder in contest.holders {
    match @weigh(holder, contest.rivals) {
      :overruled => {}
      :unopposed => kept.push(holder)
      :upheld => {
        kept.push(holder)
        is_upheld = true
      }
    }
  }

  for holder in kept { @set_flag(holder, false) }

  // Nothing shows that this holder and the rivals can't both be right, so they're all averaged.
  if is_upheld {
    for rival in contest.rivals { @set_flag(rival, false) }
  }

  kept.is_empty()
}

// A holder is unopposed if it's on no cycle with a rival. If it is, it's overruled if it can be
// flagged.
type Verdict = overruled | unopposed | upheld

// The holders have to be flagged for now, so that a cycle crosses no other.
fn Hearing.weigh(edit self, holder: Hop, rivals: [Hop]) -> Verdict {
  proved require holder.follows(@network.links), @network.has_hops(rivals)
  claim never panics except [counts.plus]

  var verdict = Verdict.unopposed
  for rival in rivals {
    walk = @cycle(rival, holder) else continue
    if @standings[holder.link].is_worn_out { return :upheld }
    if @standings[holder.link].is_suspect { return :overruled }
    if walk.is_failing() {
      @report(walk)
      return :overruled
    }

    verdict = :upheld
  }

  verdict
}

// Ties a loose camera on by its rivals, unless that couldn't be undone.
fn Hearing.place(edit self, camera: Size, rivals: [Hop]) {
  proved require camera < @network.camera_count(), rivals.size > 0, @network.has_hops(rivals)
  claim never panics except [renormalized]

  if rivals.any(hop => @standings[hop.link].is_worn_out) { return }
  @orientations[camera] = renormalized(@mean_turn(rivals).times(@orientations[camera]))
  for rival in rivals { @set_flag(rival, false) }
}

fn Hearing.mean_turn(self, hops: [Hop]) -> Quat<F64> {
  proved require hops.size > 0, @network.has_hops(hops)
  claim never panics except [renormalized]

  votes.mean_turn(@network, hops[0], hops, @orientations)
}

fn Hearing.set_flag(edit self, hop: Hop, is_flagged: Bool) {
  @standings[hop.link].is_flagged = is_flagged
  @barriers[hop.link] = Int(is_flagged)
}

fn Hearing.report(edit self, take walk: Walk) {
  proved require walk.is_measured(@network.links, @threshold, @drift)
  claim never panics

  for hop in walk.hops {
    @standings[hop.link].is_suspect = not @standings[hop.link].is_trusted
  }

  @walks.push(walk)
}

// Returns a shortest way along unflagged links.
fn Hearing.way(edit self, from: Size, to: Size) -> List<Hop>? {
  proved require from < @network.camera_count(), to < @network.camera_count()
  claim never panics except [counts.plus]
  claim if result is some(hops) {
    if from == to { hops.is_empty() } else { is_walk(@network.links, hops, from, to) }
  }

  if from == to { return [] }
  @finder.shortest(from, to, @network.camera_count(), Filter { scores: @barriers, limit: 1 })
}

// Returns a cycle that goes out by one hop and comes back against another, and is otherwise along
// unflagged links.
fn Hearing.cycle(edit self, out: Hop, back: Hop) -> Walk? {
  proved require out.follows(@network.links), back.follows(@network.links)
  claim never panics except [counts.plus]
  claim if result is some(walk) { walk.is_measured(@network.links, @threshold, @drift) }

  var hops: List<Hop> = [out]
  hops.append(try @way(out.to, back.to))
  hops.push(back.reversed())
  hops.append(try @way(back.from, out.from))
  basis.measure(@network, hops, @threshold, @drift)
}
