// The graph as the solver sees it, with cameras and edges numbered from 0 so that it can use lists.

import vectors { Vec3 }
import extra/space { Quat }
import ./rotations { correction }

// An edge between two numbered cameras.
pub data Link { from: Size, to: Size, rotation: Quat<F64>, weight: F64 }

// A move along a link, in either direction.
pub data Hop { link: Size, from: Size, to: Size }

// `exits` has the hops that leave each camera, in the order of their links.
pub type Network { pub readonly links: List<Link>, pub readonly exits: List<List<Hop>> }
  claim every link in @links { link.from < @exits.size and link.to < @exits.size }
  claim every link in @links { link.from != link.to and link.weight > 0.0 }
  claim lists_each_link(@exits, @links) and are_exits_of(@exits, @links)
  claim every camera, hops in @exits {
    every hop in hops { hop.from == camera and hop.follows(@links) }
  }

pub fn Network.new(camera_count: Size, take links: List<Link>) -> Network {
  proved require every link in links { link.from < camera_count and link.to < camera_count }
  proved require every link in links { link.from != link.to and link.weight > 0.0 }
  claim identical(result.links, old links) and result.camera_count() == camera_count

  var exits = List.filled(camera_count, List<Hop>())
  for number, link in links {
    hop = Hop { link: number, from: link.from, to: link.to }
    exits[link.from].push(hop)
    exits[link.to].push(hop.reversed())
  }

  Network { links, exits }
}

pub fn Network.camera_count(self) -> Size { @exits.size }

// Returns the greatest weight of a camera's links, or 0 if it has none.
pub fn Network.heaviest_at(self, camera: Size) -> F64 {
  var heaviest = 0.0
  for hop in @exits[camera] { heaviest = max(heaviest, @links[hop.link].weight) }
  heaviest
}

// Returns what turns the orientation at the start of a hop into the one at its end.
pub fn Network.rotation_along(self, hop: Hop) -> Quat<F64> {
  link = @links[hop.link]
  if link.from == hop.from { link.rotation } else { link.rotation.inverse() }
}

// Returns the estimate that the camera at the end of a hop gives of the one at its start.
pub fn Network.estimate_back(self, hop: Hop, orientations: [Quat<F64>]) -> Quat<F64> {
  proved require hop.link < @links.size, hop.to < orientations.size
  claim never panics

  orientations[hop.to].times(@rotation_along(hop.reversed()))
}

pub fn Hop.reversed(self) -> Hop { Hop { link: @link, from: @to, to: @from } }

// Returns the correction that this link asks of its `to` camera.
pub fn Link.disagreement(self, orientations: [Quat<F64>]) -> Vec3<F64> {
  correction(orientations[@to], orientations[@from].times(@rotation))
}

pub fn Link.residual(self, orientations: [Quat<F64>]) -> F64 {
  proved require @from < orientations.size, @to < orientations.size
  claim never panics

  @disagreement(orientations).length()
}

// Each link can be followed from both of its ends.
spec fn lists_each_link(exits: [List<Hop>], links: [Link]) -> Bool {
  every link in links {
    leads_to(exits, link.from, link.to) and leads_to(exits, link.to, link.from)
  }
}

// The links decide the exits, so two networks with the same links and cameras are the same.
spec fn are_exits_of(exits: [List<Hop>], links: [Link]) -> Bool {
  opaque
  every camera, hops in exits { hops == exits_of(links, camera) }
}

spec fn exits_of(links: [Link], camera: Int) -> [Hop] {
  link = links.last() else return []
  number = Size.of(links.size - 1) else return []
  hop = Hop { link: number, from: link.from, to: link.to }
  earlier = exits_of(links[..number], camera)
  if camera == link.from { return earlier + [hop] }
  if camera == link.to { earlier + [hop.reversed()] } else { earlier }
}

pub spec fn leads_to(exits: [List<Hop>], from: Size, to: Size) -> Bool {
  from < exits.size and any hop in exits[from] { hop.to == to }
}

// The hop goes from one end of its link to the other.
pub spec fn Hop.follows(self, links: [Link]) -> Bool {
  links.get(@link) is some(link)
    and ((@from == link.from and @to == link.to) or (@from == link.to and @to == link.from))
}

pub spec fn Network.has_hops(self, hops: [Hop]) -> Bool {
  every hop in hops { hop.follows(@links) }
}

// The hops lead from one camera to another, each starting where the one before it ended.
pub spec fn is_walk(links: [Link], hops: [Hop], from: Size, to: Size) -> Bool {
  hops.size > 0
    and hops[0].from == from
    and hops[hops.size - 1].to == to
    and (every hop in hops { hop.follows(links) })
    and every i in 1..hops.size { hops[i - 1].to == hops[i].from }
}
