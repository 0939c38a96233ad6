// Finds short paths in a network whose links are opened one at a time.

import ./network { Hop, Link, is_walk }

pub type PathFinder {
  pub readonly links: [Link],
  // Whether each link is open.
  pub readonly is_open: ProofOnly<List<Bool>>,
  // The hops that leave each camera along open links.
  exits: List<List<Hop>>,
  // The mark of the last wave to reach each camera. Each wave has a new one, so that a search
  // doesn't have to clear the whole list.
  marks: List<Int>,
  last_mark: Int = 0,
  // The hop by which that wave reached each camera.
  arrivals: List<Hop?>,
}
  claim @is_open.size == @links.size
  claim every camera, hops in @exits {
    every hop in hops {
      hop.from == camera and hop.follows(@links) and @is_open[hop.link]
    }
  }
  claim every camera, arrival in @arrivals {
    if arrival is some(hop) {
      hop.to == camera and hop.follows(@links) and @is_open[hop.link]
    }
  }

// One half of a search, which spreads out from one end of the path. `exit_count` counts the hops
// that leave the cameras in `front`, which is the work of spreading one step further.
type Wave { mark: Int, front: List<Size>, exit_count: Int }

// Returns a finder with no open links.
pub fn PathFinder.new(camera_count: Size, links: [Link]) -> PathFinder {
  PathFinder {
    links,
    is_open: proof_only(List.filled(links.size, false)),
    exits: List.filled(camera_count, List<Hop>()),
    marks: List.filled(camera_count, 0),
    arrivals: List<Hop?>.filled(camera_count, none),
  }
}

// Opens a link in both directions.
pub fn PathFinder.open(edit self, hop: Hop) {
  proved require hop.follows(@links)

  @is_open = proof_only(@is_open.with_item_at(hop.link, true))
  @exits[hop.from].push(hop)
  @exits[hop.to].push(hop.reversed())
}

// Returns a path with the fewest hops between two different cameras, over the open links that pass
// `may_use`. Returns none if there isn't one of at most `max_hops`.
pub fn PathFinder.shortest(
  edit self,
  from: Size,
  to: Size,
  max_hops: Int,
  may_use: fn(Size) -> Bool,
) -> List<Hop>? {
  claim if result is some(path) { is_walk(@links, path, from, to) and @are_open(path) }

  var forward = @start_wave(from), backward = @start_wave(to)
  for _ in 0..max_hops {
    if forward.front.is_empty() or backward.front.is_empty() { break }

    // Spreading the cheaper wave avoids going through all the links of a busy camera.
    meeting = if forward.exit_count <= backward.exit_count {
      @spread(edit forward, backward.mark, may_use)
    } else {
      @spread(edit backward, forward.mark, may_use)?.reversed()
    }

    if meeting is some(hop) { return @path_through(from, hop, to) }
  }

  none
}

fn PathFinder.start_wave(edit self, camera: Size) -> Wave {
  @last_mark += 1
  @marks[camera] = @last_mark
  Wave { mark: @last_mark, front: [camera], exit_count: @exits[camera].size }
}

// Moves a wave on by one hop. If it meets the other wave, returns the hop that joins them.
fn PathFinder.spread(
  edit self,
  edit wave: Wave,
  other_mark: Int,
  may_use: fn(Size) -> Bool,
) -> Hop? {
  claim if result is some(hop) { hop.follows(@links) and @is_open[hop.link] }

  front = replace(edit wave.front, [])
  wave.exit_count = 0
  for camera in front {
    for hop in reverse @exits[camera] {
      if @marks[hop.to] == wave.mark or not may_use(hop.link) { continue }
      if @marks[hop.to] == other_mark { return hop }
      @marks[hop.to] = wave.mark
      @arrivals[hop.to] = hop
      wave.front.push(hop.to)
      wave.exit_count += @exits[hop.to].size
    }
  }

  none
}

// Follows both waves back from the hop where they met.
fn PathFinder.path_through(self, from: Size, meeting: Hop, to: Size) -> List<Hop> {
  proved require meeting.follows(@links), @is_open[meeting.link]
  claim is_walk(@links, result, from, to) and @are_open(result)

  var path: List<Hop> = [meeting], camera = meeting.from
  while camera != from {
    invariant is_walk(@links, path.reversed(), camera, meeting.to) and @are_open(path)

    hop = @arrival_at(camera)
    path.push(hop)
    camera = hop.from
  }

  path.reverse()
  camera = meeting.to
  while camera != to {
    invariant is_walk(@links, path, from, camera) and @are_open(path)

    hop = @arrival_at(camera)
    path.push(hop.reversed())
    camera = hop.from
  }

  path
}

fn PathFinder.arrival_at(self, camera: Size) -> Hop {
  @arrivals[camera] else panic("a wave records how it reached each camera")
}

pub spec fn PathFinder.are_open(self, hops: [Hop]) -> Bool {
  every hop in hops { @is_open.get(hop.link) == true }
}
