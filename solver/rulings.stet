// Changes flags so that nothing stays outvoted. A link can only be flagged if it's on a failing
// cycle, so this also finds those.

import ./contests { Contest }
import ./counts
import ./network { Hop }
import ./pass { Pass }
import ./rotations { renormalized }
import ./votes { Majority }

pub fn rule(edit pass: Pass) {
  claim never panics except [counts.plus, renormalized]
  claim terminates

  groups = contests.of_groups(pass)

  // The links that were rivals of a group, or are known to lie between two parts by now.
  var spent = Set<Size>()

  // A tie is only heard when there are no wins, since a win may break it.
  for least_margin in [1, 0] {
    for contest in groups {
      if contest.margin >= least_margin { hear_group(edit pass, contest, edit spent) }
    }

    hear_cameras(edit pass, least_margin, edit spent)
    if pass.has_changed() { return }
  }
}

// Cuts a group loose, so that the next votes between parts place it or leave it apart.
fn hear_group(edit pass: Pass, contest: Contest, edit spent: Set<Size>) {
  proved require contest.fits(pass.network)
  claim never panics except [counts.plus]

  if not still_count(edit pass, contest.rivals, edit spent) { return }
  for hop in contest.rivals { spent.add(hop.link) }
  _ = cut_loose(edit pass, contest)
}

// Cuts each outvoted camera loose, and places it where most of its links agree. That can change the
// count for a neighbour, and so on along a whole video, so those are heard again in the same pass.
fn hear_cameras(edit pass: Pass, least_margin: Int, edit spent: Set<Size>) {
  claim never panics except [counts.plus, renormalized]
  claim terminates

  count = pass.parts.size
  var waiting = Deque<Size>(), is_waiting = pass.parts.map(part => part is not none)
  for camera in 0..count {
    if is_waiting[camera] { waiting.push_back(camera) }
  }

  // Each camera can be cut loose once in a pass, and placed once.
  var can_cut = List.filled(count, true), can_place = List.filled(count, true)
  while waiting.pop_front() is some(camera) {
    invariant every other in waiting { other < count }
    decreases (can_cut.count(can => can) + can_place.count(can => can), waiting.size)

    is_waiting[camera] = false
    is_cut = can_cut[camera] and cut_camera(edit pass, camera, least_margin, edit spent)
    if is_cut { can_cut[camera] = false }
    is_placed = can_place[camera] and place(edit pass, camera)
    if is_placed { can_place[camera] = false }
    if not (is_cut or is_placed) { continue }
    for hop in pass.network.exits[camera] {
      if not replace(edit is_waiting[hop.to], true) { waiting.push_back(hop.to) }
    }
  }
}

// Returns false unless the camera is outvoted by this margin.
fn cut_camera(edit pass: Pass, camera: Size, least_margin: Int, edit spent: Set<Size>) -> Bool {
  proved require camera < pass.parts.size
  claim never panics except [counts.plus]

  contest = contests.of_camera(pass, camera) else return false
  if contest.margin < least_margin { return false }
  if not still_count(edit pass, contest.rivals, edit spent) { return false }
  if cut_loose(edit pass, contest) { pass.mark_loose(camera) }
  true
}

// Joins a loose camera to a part, as a vote between parts would. Returns false if there's none to
// join.
fn place(edit pass: Pass, camera: Size) -> Bool {
  proved require camera < pass.parts.size
  claim never panics except [counts.plus, renormalized]

  for part, hops in pass.loose_hops(camera) {
    Majority { winner, supporters } =
      votes.hold(pass.network, hops, pass.orientations, pass.threshold()) else continue

    // An earlier cut may have split the part.
    if supporters.any(hop => pass.way(winner.to, hop.to) is none) { continue }
    if not pass.can_join_by(supporters) { continue }
    for hop in supporters { pass.clear(hop.link) }
    pass.place(camera, part, votes.mean_turn(pass.network, winner, supporters, pass.orientations))
    return true
  }

  false
}

// Returns false if an earlier contest has used one of these rivals, or parted its cameras.
fn still_count(edit pass: Pass, rivals: [Hop], edit spent: Set<Size>) -> Bool {
  proved require pass.network.has_hops(rivals)
  claim never panics except [counts.plus]

  for hop in rivals {
    if spent.has(hop.link) or pass.way(hop.from, hop.to) is none {
      spent.add(hop.link)
      return false
    }
  }

  true
}

// Flags the holders that the rivals oppose, and returns true if that's all of them.
fn cut_loose(edit pass: Pass, contest: Contest) -> Bool {
  proved require contest.fits(pass.network)
  claim never panics except [counts.plus]

  verdicts = contest.holders.map(holder => weigh(edit pass, holder, contest))

  // An unopposed holder leads to cameras that only hang from this one, and so can go with it.
  for position, holder in contest.holders {
    if verdicts[position] == :overruled { pass.flag(holder.link) }
  }

  // Nothing shows that such a holder and the rivals can't both be right, so they're all averaged.
  if verdicts.has(:upheld) {
    for rival in contest.rivals { pass.clear(rival.link) }
  }

  verdicts.all(verdict => verdict == :overruled)
}

// A holder is unopposed if it's on no cycle with a rival. If it is, it's overruled if it can be
// flagged.
type Verdict = overruled | unopposed | upheld

// A cycle crosses no other holder.
fn weigh(edit pass: Pass, holder: Hop, contest: Contest) -> Verdict {
  proved require holder.follows(pass.network.links), contest.fits(pass.network)
  claim never panics except [counts.plus]

  var verdict = Verdict.unopposed
  for rival in contest.rivals {
    walk = pass.cycle(rival, holder, avoided: contest.holders) else continue
    if pass.standing(holder.link).is_worn_out() { return :upheld }
    if pass.standing(holder.link).is_suspect { return :overruled }
    if walk.is_failing() {
      pass.report(walk)
      return :overruled
    }

    verdict = :upheld
  }

  verdict
}
