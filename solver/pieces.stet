// Splits a network into its connected parts, so that the work on one takes no time for the others.

part proofs/pieces

import ./basis { Walk }
import ./forest { Forest }
import ./network { Hop, Link, Network }

// Some of a network, such as a connected part, as a network of its own. `cameras` and `links` have
// their numbers in the whole, in order.
pub data Piece { network: Network, cameras: List<Size>, links: List<Size> }

// Returns a piece for each tree that has links.
pub fn split(network: Network, trees: Forest) -> List<Piece> {
  proved require trees.spans(network)
  claim never panics
  claim terminates
  claim every piece in result { piece.is_from(network) }
  claim every number in 0..network.links.size {
    any piece in result { piece.links.has(number) }
  }

  claim if network.links.is_empty() { result.is_empty() }

  var cameras = List.filled(network.camera_count(), List<Size>()), positions = List<Size>()
  for camera, root in trees.roots {
    invariant positions.size == camera and every own in cameras { are_rising(own, camera) }
    invariant every other, position in positions {
      cameras[trees.roots[other]].get(position) == other
    }

    positions.push(cameras[root].size)
    cameras[root].push(camera)
  }

  var numbers = List.filled(network.camera_count(), List<Size>())
  for number, link in network.links {
    invariant every own in numbers { are_rising(own, number) }
    invariant every other in 0..number {
      numbers[trees.roots[network.links[other].from]].has(other)
    }

    invariant every root, own in numbers {
      every other in own { trees.roots[network.links[other].from] == root }
    }

    numbers[trees.roots[link.from]].push(number)
  }

  var pieces = List<Piece>()
  for root, own in numbers {
    invariant every done in numbers[..root] {
      every number in done {
        any piece in pieces { piece.links.has(number) }
      }
    }

    if own.is_empty() { continue }
    pieces.push(Piece(network, cameras[root], own, positions))
  }

  pieces
}

// `positions` says where each camera is among those of its own piece.
fn Piece.new(whole: Network, cameras: [Size], links: [Size], positions: [Size]) -> Piece {
  proved require are_rising(cameras, whole.camera_count()), are_rising(links, whole.links.size)
  proved require positions.size == whole.camera_count()
  proved require every number in links {
    link = whole.links[number]
    cameras.get(positions[link.from]) == link.from and cameras.get(positions[link.to]) == link.to
  }

  claim never panics
  claim result.is_from(whole) and result.links == links

  renumbered = links.map(number => {
    link = whole.links[number]
    Link { ..link, from: positions[link.from], to: positions[link.to] }
  })

  Piece { network: Network(cameras.size, renumbered), cameras: copy cameras, links: copy links }
}

pub fn Piece.all_of(whole: Network) -> Piece {
  claim result.is_from(whole) and result.is_all_of(whole)

  Piece {
    network: whole,
    cameras: List<Size>.filled_by(whole.camera_count(), camera => camera),
    links: List<Size>.filled_by(whole.links.size, link => link),
  }
}

// Returns a piece with the same cameras, and the links whose numbers in the whole pass a test.
pub fn Piece.with_only(self, keeps: fn(Size) -> Bool) -> Piece {
  proved require @cameras.size == @network.camera_count(), @links.size == @network.links.size
  claim result.links == @links.filter(keeps) and result.cameras == @cameras
  claim every whole: Network {
    if @is_from(whole) { result.is_from(whole) }
  }

  var links = List<Size>(), kept = List<Link>()
  for position, number in @links {
    invariant kept.size == links.size
    invariant every i, link in kept {
      any j in 0..position { links[i] == @links[j] and identical(link, @network.links[j]) }
    }

    if keeps(number) {
      links.push(number)
      kept.push(@network.links[position])
    }
  }

  Piece { network: Network(@cameras.size, kept), cameras: @cameras, links }
}

// Returns one of the piece's walks, with the numbers that its cameras and links have in the whole.
pub fn Piece.in_whole(self, walk: Walk) -> Walk {
  proved require @cameras.size == @network.camera_count(), @links.size == @network.links.size
  proved require @network.has_hops(walk.hops)
  claim never panics
  claim @renumbers(walk.hops, result.hops)
  claim identical(result.error, walk.error) and identical(result.limit, walk.limit)

  hops = walk.hops.map(hop => Hop {
    link: @links[hop.link],
    from: @cameras[hop.from],
    to: @cameras[hop.to],
  })

  Walk { hops, error: walk.error, limit: walk.limit }
}

// Each of the piece's links is the one with its number in the whole network.
pub spec fn Piece.is_from(self, whole: Network) -> Bool {
  @cameras.size == @network.camera_count()
    and @links.size == @network.links.size
    and are_rising(@cameras, whole.camera_count())
    and are_rising(@links, whole.links.size)
    and every position, link in @network.links {
      whole.links.get(@links[position]) is some(original)
        and @cameras.get(link.from) == original.from
        and @cameras.get(link.to) == original.to
        and identical(link.rotation, original.rotation)
        and identical(link.weight, original.weight)
    }
}

// The piece is the whole network, and keeps its numbers.
pub spec fn Piece.is_all_of(self, whole: Network) -> Bool {
  identical(@network, whole)
    and @cameras.size == whole.camera_count()
    and @links.size == whole.links.size
    and (every position, camera in @cameras { camera == position })
    and every position, link in @links { link == position }
}

// The second list has the same hops as the first, by their numbers in the whole.
pub spec fn Piece.renumbers(self, own: [Hop], in_whole: [Hop]) -> Bool {
  own.size == in_whole.size and every i, hop in own {
    @links.get(hop.link) == in_whole[i].link
      and @cameras.get(hop.from) == in_whole[i].from
      and @cameras.get(hop.to) == in_whole[i].to
  }
}

spec fn are_rising(numbers: [Size], limit: Int) -> Bool {
  every j, number in numbers {
    number < limit and every i in 0..j { numbers[i] < number }
  }
}
