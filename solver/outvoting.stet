// Cuts loose the cameras and groups that are outvoted, so that they go where most of their links
// agree. A link can only be flagged if it's on a failing cycle, so this also finds those.

import ./contests { Contest }
import ./counts
import ./network { Hop }
import ./pass { Pass }
import ./rotations { renormalized }
import ./votes { Majority }

pub fn move_all(edit pass: Pass) {
  claim never panics except [counts.plus, renormalized]
  claim terminates

  groups = contests.of_groups(pass)

  // The rivals that have been used against a group, or whose cameras a cut has parted.
  var past_rivals = Set<Size>()

  // Ties are left for a pass with no wins, since a win may break them.
  for least_margin in [1, 0] {
    for contest in groups {
      if contest.margin >= least_margin { cut_group(edit pass, contest, edit past_rivals) }
    }

    move_cameras(edit pass, least_margin, edit past_rivals)
    if pass.has_changed() { return }
  }
}

// Cuts a group loose, so that the next votes between parts place it or leave it apart.
fn cut_group(edit pass: Pass, contest: Contest, edit past_rivals: Set<Size>) {
  proved require contest.fits(pass.network)
  claim never panics except [counts.plus]

  if not still_count(edit pass, contest.rivals, edit past_rivals) { return }
  for hop in contest.rivals { past_rivals.add(hop.link) }
  _ = cut_loose(edit pass, contest)
}

// Cuts each outvoted camera loose, and places it where most of its links agree. That can change the
// count for a neighbour, and so on along a whole video, so those are counted again in the same
// pass.
fn move_cameras(edit pass: Pass, least_margin: Int, edit past_rivals: Set<Size>) {
  claim never panics except [counts.plus, renormalized]
  claim terminates

  count = pass.parts.size
  var waiting = Deque<Size>(), is_waiting = pass.parts.map(part => part is not none)
  for camera in 0..count {
    if is_waiting[camera] { waiting.push_back(camera) }
  }

  // Each camera can be cut loose once in a pass, and placed once.
  var can_cut = List.filled(count, true), can_place = List.filled(count, true)
  while waiting.pop_front() is some(camera) {
    invariant every other in waiting { other < count }
    decreases (can_cut.count(can => can) + can_place.count(can => can), waiting.size)

    is_waiting[camera] = false
    is_cut = can_cut[camera] and cut_camera(edit pass, camera, least_margin, edit past_rivals)
    if is_cut { can_cut[camera] = false }
    is_placed = can_place[camera] and place(edit pass, camera)
    if is_placed { can_place[camera] = false }
    if not (is_cut or is_placed) { continue }
    for hop in pass.network.exits[camera] {
      if not replace(edit is_waiting[hop.to], true) { waiting.push_back(hop.to) }
    }
  }
}

// Returns false unless the camera is outvoted by this margin.
fn cut_camera(
  edit pass: Pass,
  camera: Size,
  least_margin: Int,
  edit past_rivals: Set<Size>,
) -> Bool {
  proved require camera < pass.parts.size
  claim never panics except [counts.plus]

  contest = contests.of_camera(pass, camera) else return false
  if contest.margin < least_margin { return false }
  if not still_count(edit pass, contest.rivals, edit past_rivals) { return false }
  if cut_loose(edit pass, contest) { pass.mark_loose(camera) }
  true
}

// Joins a loose camera to a part, as a vote between parts would. Returns false if there's none to
// join.
fn place(edit pass: Pass, camera: Size) -> Bool {
  proved require camera < pass.parts.size
  claim never panics except [counts.plus, renormalized]

  for part, hops in pass.loose_hops(camera) {
    Majority { winner, supporters } =
      votes.hold(pass.network, hops, pass.orientations, pass.threshold()) else continue

    // An earlier cut may have split the part.
    if supporters.any(hop => pass.way(winner.to, hop.to) is none) { continue }
    if not pass.can_join_by(supporters) { continue }
    for hop in supporters { pass.clear(hop.link) }
    pass.place(camera, part, votes.mean_turn(pass.network, winner, supporters, pass.orientations))
    return true
  }

  false
}

// Returns false if one of these rivals has been used against a group, or a cut has parted its
// cameras.
fn still_count(edit pass: Pass, rivals: [Hop], edit past_rivals: Set<Size>) -> Bool {
  proved require pass.network.has_hops(rivals)
  claim never panics except [counts.plus]

  for hop in rivals {
    if past_rivals.has(hop.link) or pass.way(hop.from, hop.to) is none {
      past_rivals.add(hop.link)
      return false
    }
  }

  true
}

// Flags the unflagged links of a camera or group, and returns true if it could flag them all.
fn cut_loose(edit pass: Pass, contest: Contest) -> Bool {
  proved require contest.fits(pass.network)
  claim never panics except [counts.plus]

  attempts = contest.unflagged.map(hop => flag_by_rivals(edit pass, hop, contest))

  // Nothing shows that such a link and the rivals can't both be right, so they're all averaged.
  if attempts.has(:cannot_be_flagged) {
    for rival in contest.rivals { pass.clear(rival.link) }
  }

  attempts.all(attempt => attempt == :flagged)
}

// A link that's on no cycle with a rival leads to cameras that only hang from the outvoted one, and
// so can go with it. One can't be flagged if it's worn out, or if all its cycles pass.
type Attempt = flagged | on_no_cycle | cannot_be_flagged

// Flags one of the unflagged links, by a cycle that has a rival and none of the others.
fn flag_by_rivals(edit pass: Pass, hop: Hop, contest: Contest) -> Attempt {
  proved require hop.follows(pass.network.links), contest.fits(pass.network)
  claim never panics except [counts.plus]

  var attempt = Attempt.on_no_cycle
  for rival in contest.rivals {
    walk = pass.cycle(rival, hop, avoided: contest.unflagged) else continue
    attempt = :cannot_be_flagged
    if pass.standing(hop.link).is_worn_out() { break }
    if not pass.standing(hop.link).is_suspect and walk.is_failing() { pass.report(walk) }
    if pass.standing(hop.link).is_suspect {
      pass.flag(hop.link)
      return :flagged
    }
  }

  attempt
}
