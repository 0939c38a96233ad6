// Which links are flagged while a network is sifted, and the failing cycles that they're flagged
// by. This is the only record of either, and all of sifting changes it by flag, clear and report.

import ./basis { Walk }
import ./network { Network }
import ./pieces { Piece }

// How often a link can be flagged. Flagging one link can clear another and so on in a circle, and
// this is what ends that.
const max_flaggings = 8

type Flaggings = Int where 0 <= it <= max_flaggings

pub data Standing {
  is_trusted: Bool,
  // It's untrusted and on a reported cycle that fails. No other link can be flagged.
  is_suspect: Bool,
  is_flagged: Bool,
  // It's too far from a trusted link between the same two cameras.
  is_contradicted: Bool = false,
  flaggings_left: Flaggings,
}

// Returns how a link stands once the basis has been checked.
pub fn Standing.new(is_trusted: Bool, is_flagged: Bool) -> Standing {
  flaggings_left = if is_flagged { max_flaggings - 1 } else { max_flaggings }
  Standing { is_trusted, is_suspect: is_flagged, is_flagged, flaggings_left }
}

pub fn Standing.is_worn_out(self) -> Bool { @flaggings_left == 0 }

// Links have their numbers in the whole network.
pub type Flags {
  pub readonly network: ProofOnly<Network>,
  pub readonly threshold: F64,
  pub readonly drift: F64,
  pub readonly standings: List<Standing>,
  // How the basis left the links.
  pub readonly first_standings: ProofOnly<List<Standing>>,
  // The failing cycles that have been reported since the basis.
  pub readonly later_walks: List<Walk> = [],
  // How many more times links can be flagged or cleared. It falls with each change.
  pub readonly changes_left: Int,
}
  claim @standings.size == @network.links.size and @first_standings.size == @standings.size
  claim @changes_left == @standings.sum(standing => standing.changes_left())
  claim every link, standing in @standings {
    standing.is_trusted == @first_standings[link].is_trusted
  }

  // Each later cycle fails, and has an untrusted link.
  claim every walk in @later_walks {
    walk.is_measured(@network.links, @threshold, @drift) and walk.is_failing()
  }
  claim every walk in @later_walks {
    any hop in walk.hops { @first_standings.get(hop.link)?.is_trusted == false }
  }

  // Only a suspect is flagged, and only the basis or a later cycle makes a link one.
  claim every standing in @standings {
    if standing.is_flagged { standing.is_suspect }
  }
  claim every link, standing in @standings {
    if standing.is_suspect and not @first_standings[link].is_suspect {
      not standing.is_trusted and any walk in @later_walks { walk.crosses(link) }
    }
  }

pub fn Flags.new(
  network: Network,
  take standings: List<Standing>,
  threshold: F64,
  drift: F64,
) -> Flags {
  proved require standings.size == network.links.size
  proved require every standing in standings { standing.is_flagged == standing.is_suspect }
  claim never panics

  changes_left = standings.sum(standing => standing.changes_left())
  Flags {
    network: proof_only(network),
    threshold,
    drift,
    first_standings: proof_only(standings),
    standings,
    changes_left,
  }
}

fn Standing.changes_left(self) -> Int { 2 * @flaggings_left + Int(@is_flagged) }

pub fn Flags.is_flagged(self, link: Size) -> Bool { @standings[link].is_flagged }

// Flags a link, if it's a suspect that isn't flagged or worn out.
pub fn Flags.flag(edit self, link: Size) {
  proved require link < @standings.size
  claim never panics
  claim @follows(old self)

  edit standing = @standings[link]
  if not standing.is_suspect or standing.is_flagged or standing.is_worn_out() { return }
  standing.is_flagged = true
  standing.flaggings_left -= 1
  @changes_left -= 1
}

pub fn Flags.clear(edit self, link: Size) {
  proved require link < @standings.size
  claim never panics
  claim @follows(old self)

  if replace(edit @standings[link].is_flagged, false) { @changes_left -= 1 }
}

pub fn Flags.mark_contradicted(edit self, link: Size) {
  proved require link < @standings.size
  claim never panics
  claim @follows(old self)

  @standings[link].is_contradicted = true
}

// Adds a piece's failing cycle to the later ones, and makes its untrusted links suspects. A cycle
// with no such link flags nothing, and is left out.
pub fn Flags.report(edit self, piece: Piece, walk: Walk) {
  proved require piece.is_from(@network), walk.is_failing()
  proved require walk.is_measured(piece.network.links, @threshold, @drift)
  claim never panics
  claim @follows(old self)

  renumbered = piece.in_whole(walk)
  proof pieces.compose_alike(piece, @network, walk.hops, renumbered.hops)
  prove renumbered.is_measured(@network.links, @threshold, @drift)
  if renumbered.hops.all(hop => @standings[hop.link].is_trusted) { return }
  for hop in renumbered.hops {
    if not @standings[hop.link].is_trusted { @standings[hop.link].is_suspect = true }
  }

  @later_walks.push(renumbered)
}

// Returns a piece with all its cameras, and just its unflagged links.
pub fn Flags.unflagged(self, piece: Piece) -> Piece {
  proved require piece.is_from(@network)
  claim never panics
  claim result.is_from(@network) and @leaves_unflagged(piece, result.network)

  piece.with_only(link => not @is_flagged(link))
}

// These are the same network's flags at a later time. Either a change has been used up since
// `before`, or no flag has changed.
pub spec fn Flags.follows(self, before: Flags) -> Bool {
  identical(@network, before.network)
    and identical(@threshold, before.threshold)
    and identical(@drift, before.drift)
    and identical(@first_standings, before.first_standings)
    and @changes_left <= before.changes_left
    and if @changes_left == before.changes_left {
      every link, standing in @standings {
        standing.is_flagged == before.standings[link].is_flagged
      }
    }
}

// `kept` has all of the piece's cameras, and just its unflagged links, in their order.
pub spec fn Flags.leaves_unflagged(self, piece: Piece, kept: Network) -> Bool {
  links = piece.links.filter(link => @standings.get(link)?.is_flagged == false)
  Piece { network: kept, cameras: piece.cameras, links }.is_from(@network)
}
