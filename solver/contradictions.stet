// Compares each untrusted link with the trusted ones between the same two cameras. A basis may only
// compare it with the link before, and so miss an error that grows a little at a time.

import ./basis { Walk }
import ./network { Hop, Network }
import ./rotations { correction }

// A trusted link, and the angle between it and the first trusted link of its pair.
type Reference { hop: Hop, offset: F64 }

// Returns a failing cycle for each untrusted link that a trusted one contradicts. It goes along the
// untrusted link, and back by the earliest such trusted one.
pub fn find(network: Network, is_trusted: [Bool], threshold: F64, drift: F64) -> List<Walk> {
  proved require is_trusted.size == network.links.size
  claim never panics
  claim terminates
  claim every walk in result {
    walk.is_measured(network.links, threshold, drift) and walk.is_failing()
  }

  references = references_by_ends(network, is_trusted)
  var walks = List<Walk>()
  for number, link in network.links {
    if is_trusted[number] { continue }
    hop = Hop { link: number, from: link.from, to: link.to }
    trusted = references.get((link.to, link.from)) else continue
    first = basis.measure(network, [hop, trusted[0].hop], threshold, drift)
    for back in trusted {
      // One that's this near the first can't fail, so most needn't be measured.
      if first.error + back.offset <= first.limit { continue }
      walk = basis.measure(network, [hop, back.hop], threshold, drift)
      if walk.is_failing() {
        walks.push(walk)
        break
      }
    }
  }

  walks
}

// Returns the trusted hops from each camera to each other, in the order of their links.
fn references_by_ends(network: Network, is_trusted: [Bool]) -> Map<(Size, Size), List<Reference>> {
  proved require is_trusted.size == network.links.size
  claim never panics
  claim are_filed(result, network)

  var references = Map<(Size, Size), List<Reference>>()
  for hops in network.exits {
    for hop in hops {
      invariant are_filed(references, network)

      if not is_trusted[hop.link] { continue }
      edit trusted = references.get_or_insert((hop.from, hop.to), [])
      first = trusted.first()?.hop else hop
      offset = correction(network.rotation_along(first), network.rotation_along(hop)).length()
      trusted.push(Reference { hop, offset })
    }
  }

  references
}

spec fn are_filed(references: Map<(Size, Size), List<Reference>>, network: Network) -> Bool {
  every ends, trusted in references {
    trusted.size > 0 and every each in trusted {
      each.hop.follows(network.links) and (each.hop.from, each.hop.to) == ends
    }
  }
}
