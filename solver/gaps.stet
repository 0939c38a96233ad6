// Honest noise opens a gap wherever a long loop is cut, and a camera in that gap has a tie between
// its two sides. If the loop's own noise explains the gap, this joins the camera to both.

import ./basis { Walk }
import ./counts
import ./network { Hop }
import ./pass { Pass }
import ./rotations { correction, renormalized }
import ./tally { Tally }
import ./votes { least_supporters }

pub fn close_all(edit pass: Pass) {
  claim never panics except [counts.plus, renormalized]

  for camera in 0..pass.parts.size { close_at(edit pass, camera) }
}

fn close_at(edit pass: Pass, camera: Size) {
  proved require camera < pass.parts.size
  claim never panics except [counts.plus, renormalized]

  for _, hops in pass.loose_hops(camera) {
    (one, other) = tied_sides(pass, hops) else continue
    walk = pass.cycle(one[0], other[0]) else continue
    one_turn = votes.mean_turn(pass.network, one[0], one, pass.orientations)
    other_turn = votes.mean_turn(pass.network, other[0], other, pass.orientations)
    gap = correction(one_turn, other_turn).length()
    both = one + other
    if gap <= noise_along(pass, walk) and pass.can_join_by(both) {
      for hop in both { pass.clear(hop.link) }
      return
    }
  }
}

// Returns the two largest sets of these hops that agree, if they're of one size and large enough.
fn tied_sides(pass: Pass, hops: [Hop]) -> (List<Hop>, List<Hop>)? {
  proved require pass.network.has_hops(hops)
  claim never panics except [counts.plus]
  claim if result is some((one, other)) {
    one.size > 0 and other.size > 0 and pass.network.has_hops(one) and pass.network.has_hops(other)
  }

  // Most loose cameras have too few links for two sides, and needn't be tallied.
  if hops.size < 2 * least_supporters { return none }
  var tally = Tally(pass.threshold())
  for hop in hops { tally.toggle(pass.vote(hop)) }
  prove tally.is_over(pass.network)
  one = try tally.leaders(least_supporters)
  for hop in one { tally.toggle(pass.vote(hop)) }
  other = try tally.leaders(one.size)
  (one, other)
}

// Returns the error that a walk's unflagged links can be expected to gather, going by their
// residuals. One over the threshold isn't noise.
fn noise_along(pass: Pass, walk: Walk) -> F64 {
  proved require pass.network.has_hops(walk.hops)
  claim never panics

  var squares = 0.0
  for hop in walk.hops {
    residual = pass.residual(hop.link)
    if not pass.standing(hop.link).is_flagged and residual <= pass.threshold() {
      squares += residual.powi(2)
    }
  }

  squares.sqrt()
}
