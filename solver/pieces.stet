// Splits a network into its connected parts, so that the work on one takes no time for the others.

import ./forest { Forest }
import ./network { Link, Network }

// A part as a network of its own. `cameras` and `links` have their numbers in the whole, in order.
pub data Piece { network: Network, cameras: List<Size>, links: List<Size> }

// Returns a piece for each tree that has links.
pub fn split(network: Network, trees: Forest) -> List<Piece> {
  proved require trees.spans(network)
  claim never panics
  claim terminates
  claim every piece in result { piece.is_from(network) }
  claim if network.links.is_empty() { result.is_empty() }

  var cameras = List.filled(network.camera_count(), List<Size>()), positions = List<Size>()
  for camera, root in trees.roots {
    positions.push(cameras[root].size)
    cameras[root].push(camera)
  }

  var numbers = List.filled(network.camera_count(), List<Size>())
  for number, link in network.links { numbers[trees.roots[link.from]].push(number) }

  var pieces = List<Piece>()
  for root, own in numbers {
    if own.is_empty() { continue }
    links = own.map(number => {
      link = network.links[number]
      Link { ..link, from: positions[link.from], to: positions[link.to] }
    })

    pieces.push(Piece {
      network: Network(cameras[root].size, links),
      cameras: cameras[root],
      links: own,
    })
  }

  pieces
}

// Each of the piece's links is the one with its number in the whole network.
pub spec fn Piece.is_from(self, whole: Network) -> Bool {
  @cameras.size == @network.camera_count()
    and @links.size == @network.links.size
    and are_rising(@cameras, whole.camera_count())
    and are_rising(@links, whole.links.size)
    and every position, link in @network.links {
      whole.links.get(@links[position]) is some(original)
        and @cameras.get(link.from) == original.from
        and @cameras.get(link.to) == original.to
        and identical(link.rotation, original.rotation)
        and identical(link.weight, original.weight)
    }
}

spec fn are_rising(numbers: [Size], limit: Int) -> Bool {
  every j, number in numbers {
    number < limit and every i in 0..j { numbers[i] < number }
  }
}
