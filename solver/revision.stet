// Revises the flags in passes, each of which judges by the average of the unflagged links.

import ./averaging { Average }
import ./counts
import ./flags { Flags }
import ./joins
import ./pieces { Piece }
import ./rotations { renormalized }
import ./rulings

// Makes passes over a piece until one changes no flag, and returns that one's average. Returns none
// if an averaging doesn't settle.
pub fn run_passes(edit flags: Flags, piece: Piece, tolerance: F64, max_rounds: Size) -> Average? {
  proved require piece.is_from(flags.network)
  claim never panics except [counts.plus, renormalized]
  claim terminates

  loop {
    decreases flags.changes_left

    average = try Average.of(flags.unflagged(piece).network, tolerance, max_rounds)
    changes_left = flags.changes_left
    revise(edit flags, piece, average)
    if flags.changes_left < changes_left { continue }

    standings = piece.links.map(link => flags.standings[link])
    Average { trees, orientations, .. } = average
    ruling =
      rulings.rule(piece.network, standings, trees, orientations, flags.threshold, flags.drift)
    for walk in ruling.walks { flags.report(piece, walk) }
    for change in ruling.changes {
      link = piece.links[change.link]
      if change.is_flagged { flags.flag(link) } else { flags.clear(link) }
    }

    if flags.changes_left == changes_left { return average }
  }
}

// Clears the links that agree with the average or join two parts, and flags the contradicted ones
// that don't agree.
fn revise(edit flags: Flags, piece: Piece, average: Average) {
  Average { trees, orientations, .. } = average
  standings = piece.links.map(link => flags.standings[link])
  is_supporter =
    joins.find_supporters(piece.network, standings, trees, orientations, flags.threshold)
  for number, link in piece.network.links {
    if not standings[number].is_suspect { continue }
    agrees = if trees.roots[link.from] == trees.roots[link.to] {
      link.residual(orientations) <= flags.threshold
    } else {
      is_supporter[number]
    }

    if agrees {
      flags.clear(piece.links[number])
    } else if standings[number].is_contradicted {
      flags.flag(piece.links[number])
    }
  }
}
