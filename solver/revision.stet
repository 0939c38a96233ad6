// Revises the flags in passes, each of which judges by the average of the unflagged links.

import ./averaging { Average }
import ./counts
import ./flags { Flags }
import ./gaps
import ./joins
import ./outvoting
import ./pass { Pass }
import ./pieces { Piece }
import ./rotations { renormalized }

// The flags that a pass no longer changes, and the average that it judged them by.
pub data Revised { flags: Flags, average: Average }

// Makes passes over a piece until one changes no flag. Returns none if an averaging doesn't settle.
pub fn run_passes(take flags: Flags, piece: Piece, tolerance: F64, max_rounds: Size) -> Revised? {
  proved require piece.is_from(flags.network)
  claim never panics except [counts.plus, renormalized]
  claim terminates
  claim if result is none {
    last averaging.average(_, _, asked_tolerance, asked_rounds) returned none
      and identical(asked_tolerance, tolerance)
      and asked_rounds == max_rounds
  }

  claim if piece.links.is_empty() and tolerance > 0.0 and max_rounds > 0 { result is not none }
  claim if result is some(revised) { revised.flags.follows(old flags) }

  // The average is that of the links that end up unflagged, and no flagged link agrees with it.
  claim if result is some(revised) {
    revised.flags.leaves_unflagged(piece, revised.average.kept)
      and revised.average.is_settled(tolerance, max_rounds)
  }

  claim if result is some(revised) {
    every number, link in piece.network.links {
      if revised.flags.is_flagged(piece.links[number]) {
        not revised.average.agrees_with(link, revised.flags.threshold)
      }
    }
  }

  loop {
    invariant flags.follows(old flags)
    decreases flags.changes_left

    spec before = flags
    average = try Average.of(flags.unflagged(piece).network, tolerance, max_rounds)
    var pass = Pass(flags, piece, average)
    revise(edit pass)
    if not pass.has_changed() { outvoting.move_all(edit pass) }
    if not pass.has_changed() { gaps.close_all(edit pass) }
    is_last = not pass.has_changed()
    flags = pass.into_flags()
    if is_last {
      proof filter_same(
        piece.links,
        link => flags.standings.get(link)?.is_flagged == false,
        link => before.standings.get(link)?.is_flagged == false,
      )
      return Revised { flags, average }
    }
  }
}

// Clears the links that agree with the average or join two parts, and flags the contradicted ones
// that don't agree.
fn revise(edit pass: Pass) {
  claim never panics except [renormalized]

  // Of the flagged links within a part, it clears just those that agree, and it flags none that
  // does.
  claim every number in 0..pass.network.links.size { is_revised(pass, old pass, number) }

  is_supporter = joins.find_supporters(pass)
  for number, link in pass.network.links {
    invariant every done in 0..number { is_revised(pass, old pass, done) }
    invariant every later in number..pass.network.links.size {
      pass.standing(later).is_flagged == (old pass).standing(later).is_flagged
    }

    if not pass.standing(number).is_suspect { continue }
    agrees = if pass.trees.roots[link.from] == pass.trees.roots[link.to] {
      pass.residual(number) <= pass.threshold()
    } else {
      is_supporter[number]
    }

    if agrees {
      pass.clear(number)
    } else if pass.standing(number).is_contradicted {
      pass.flag(number)
    }
  }
}

spec fn is_revised(pass: Pass, before: Pass, number: Size) -> Bool {
  link = pass.network.links[number]
  if pass.trees.roots[link.from] != pass.trees.roots[link.to] { return true }
  if pass.residual(number) <= pass.threshold() { return not pass.standing(number).is_flagged }
  if before.standing(number).is_flagged { pass.standing(number).is_flagged }
}
