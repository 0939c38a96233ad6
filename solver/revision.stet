// Revises the flags in passes, each of which judges by the average of the unflagged links.

import ./averaging { Average }
import ./counts
import ./flags { Flags }
import ./gaps
import ./joins
import ./outvoting
import ./pass { Pass }
import ./pieces { Piece }
import ./rotations { renormalized }

// The flags that a pass no longer changes, and the average that it judged them by.
pub data Revised { flags: Flags, average: Average }

// Makes passes over a piece until one changes no flag. Returns none if an averaging doesn't settle.
pub fn run_passes(take flags: Flags, piece: Piece, tolerance: F64, max_rounds: Size) -> Revised? {
  proved require piece.is_from(flags.network)
  claim never panics except [counts.plus, renormalized]
  claim terminates

  loop {
    decreases flags.changes_left

    average = try Average.of(flags.unflagged(piece).network, tolerance, max_rounds)
    var pass = Pass(flags, piece, average)
    revise(edit pass)
    if not pass.has_changed() { outvoting.move_all(edit pass) }
    if not pass.has_changed() { gaps.close_all(edit pass) }
    is_last = not pass.has_changed()
    flags = pass.into_flags()
    if is_last { return Revised { flags, average } }
  }
}

// Clears the links that agree with the average or join two parts, and flags the contradicted ones
// that don't agree.
fn revise(edit pass: Pass) {
  is_supporter = joins.find_supporters(pass)
  for number, link in pass.network.links {
    if not pass.standing(number).is_suspect { continue }
    agrees = if pass.trees.roots[link.from] == pass.trees.roots[link.to] {
      pass.residual(number) <= pass.threshold()
    } else {
      is_supporter[number]
    }

    if agrees {
      pass.clear(number)
    } else if pass.standing(number).is_contradicted {
      pass.flag(number)
    }
  }
}
