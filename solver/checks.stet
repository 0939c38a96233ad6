// The checks that sifting starts with, which flag what the basis let through.

import ./basis
import ./contradictions
import ./counts
import ./flags { Flags }
import ./forest
import ./pieces { Piece }

// Flags each of a piece's links that a trusted one contradicts.
pub fn check_trust(edit flags: Flags, piece: Piece) {
  proved require piece.is_from(flags.network)
  claim never panics
  claim flags.follows(old flags)

  is_trusted = piece.links.map(link => flags.standings[link].is_trusted)
  for walk in take contradictions.find(piece.network, is_trusted, flags.threshold, flags.drift) {
    link = piece.links[walk.hops[0].link]
    if not flags.standings[link].is_suspect { flags.report(piece, walk) }
    flags.flag(link)
    flags.mark_contradicted(link)
  }
}

// Checks a piece's unflagged links by a basis of their own, and so on until a check flags nothing.
pub fn check_again(edit flags: Flags, piece: Piece) {
  proved require piece.is_from(flags.network)
  claim never panics except [counts.plus]
  claim terminates
  claim flags.follows(old flags)

  var checked_count = piece.links.size
  loop {
    decreases checked_count

    kept = flags.unflagged(piece)
    if kept.links.size >= checked_count { return }
    checked_count = kept.links.size
    trees = forest.breadth_first(kept.network)
    for walk in take basis.walk_cycles(kept.network, trees, flags.threshold, flags.drift) {
      if not walk.is_failing() { continue }
      links = walk.hops.map(hop => kept.links[hop.link])
      flags.report(kept, walk)
      for link in links { flags.flag(link) }
    }
  }
}
