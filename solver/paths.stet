// Finds short paths in a network whose links are opened one at a time.

part proofs/paths

import ./counts
import ./network { Hop, Link, is_walk }

pub type PathFinder {
  pub readonly links: [Link],
  // Whether each link is open.
  pub readonly is_open: ProofOnly<List<Bool>>,
  // The hops that leave each camera along open links.
  exits: List<List<Hop>>,
  // The mark of the last wave to reach each camera. Each wave has a new one, so that a search
  // doesn't have to clear the whole list.
  pub readonly marks: List<Int>,
  last_mark: Int = 0,
  // The hop by which that wave reached each camera.
  arrivals: List<Hop?>,
  // How many hops that wave took to reach each camera.
  depths: ProofOnly<List<Depth>>,
}
  claim @is_open.size == @links.size
  claim @exits.size == @marks.size and @arrivals.size == @marks.size and @depths.size == @marks.size
  claim every link in @links { link.from < @marks.size and link.to < @marks.size }
  claim every mark in @marks { mark <= @last_mark }
  claim every depth in @depths { depth.hops >= 0 }
  claim every number, link in @links {
    if @is_open.get(number) == true {
      @exits[link.from].has(Hop { link: number, from: link.from, to: link.to })
        and @exits[link.to].has(Hop { link: number, from: link.to, to: link.from })
    }
  }
  claim every camera, hops in @exits {
    every hop in hops {
      hop.from == camera and hop.follows(@links) and @is_open[hop.link]
    }
  }
  claim every camera, arrival in @arrivals {
    if arrival is some(hop) {
      hop.to == camera and hop.follows(@links) and @is_open[hop.link]
    }
  }

// Says which links a search may cross.
pub trait Filter {
  spec link_count(self) -> Int
  spec allows(self, link: Size) -> Bool
  passes(self, link: Size) -> Bool
    proved require link < @link_count()
    claim result == @allows(link)
}

spec data Depth { hops: Int }

// One half of a search, which spreads out from one end of the path. `exit_count` counts the hops
// that leave the cameras in `front`, which is the work of spreading one step further.
type Wave { mark: Int, front: List<Size>, exit_count: Int }

// Returns a finder with no open links.
pub fn PathFinder.new(camera_count: Size, links: [Link]) -> PathFinder {
  proved require every link in links { link.from < camera_count and link.to < camera_count }

  PathFinder {
    links,
    is_open: proof_only(List.filled(links.size, false)),
    exits: List.filled(camera_count, List<Hop>()),
    marks: List.filled(camera_count, 0),
    arrivals: List<Hop?>.filled(camera_count, none),
    depths: proof_only(range_list(0, camera_count).map(_ => Depth { hops: 0 })),
  }
}

// Opens a link in both directions.
pub fn PathFinder.open(edit self, hop: Hop) {
  proved require hop.follows(@links)

  @is_open = proof_only(@is_open.with_item_at(hop.link, true))
  @exits[hop.from].push(hop)
  @exits[hop.to].push(hop.reversed())
}

// Returns a path with the fewest hops between two different cameras, over the open links that pass
// `filter`. Returns none if there isn't one of at most `max_hops`.
pub fn PathFinder.shortest(
  edit self,
  from: Size,
  to: Size,
  max_hops: Int,
  filter: any Filter,
) -> List<Hop>? {
  proved require from != to,
    from < @marks.size,
    to < @marks.size,
    filter.link_count() == @links.size
  claim never panics except [counts.plus]
  claim terminates
  claim if result is some(path) { is_walk(@links, path, from, to) and @are_open(path) }
  claim if result is some(path) {
    every hop in path { filter.allows(hop.link) }
  }

  // If nothing limits it, it finds a path wherever there is one.
  claim if max_hops >= @marks.size and (every link in 0..@links.size { filter.allows(link) }) {
    if (old self).joins(from, to) { result is not none }
  }

  var forward = @start_wave(from), backward = @start_wave(to)
  for hops in 0..max_hops {
    invariant forward.mark != backward.mark
    invariant @came_by(forward.mark, from, filter) and @came_by(backward.mark, to, filter)
    invariant forward.mark <= @last_mark and backward.mark <= @last_mark
    invariant @leads_back(forward.mark, from) and @has_front(forward, filter)
    invariant @leads_back(backward.mark, to) and @has_front(backward, filter)
    invariant forward.front.is_empty()
      or backward.front.is_empty()
      or @reach(forward.mark) + @reach(backward.mark) > hops

    if forward.front.is_empty() or backward.front.is_empty() { break }

    // Spreading the cheaper wave avoids going through all the links of a busy camera.
    meeting = if forward.exit_count <= backward.exit_count {
      @spread(edit forward, backward.mark, filter)
    } else {
      @spread(edit backward, forward.mark, filter)?.reversed()
    }

    if meeting is some(hop) { return @path_through(from, hop, to) }
  }

  proof counts_overlap(@marks, mark => mark == forward.mark, mark => mark == backward.mark)
  prove if max_hops >= @marks.size and (every link in 0..@links.size { filter.allows(link) }) {
    (old self).respects(@marks, forward.mark) or (old self).respects(@marks, backward.mark)
  }

  none
}

fn PathFinder.start_wave(edit self, camera: Size) -> Wave {
  @last_mark = counts.plus(@last_mark, 1)
  @marks[camera] = @last_mark
  Wave { mark: @last_mark, front: [camera], exit_count: @exits[camera].size }
}

// Moves a wave on by one hop. If it meets the other wave, returns the hop that joins them.
fn PathFinder.spread(edit self, edit wave: Wave, other_mark: Int, filter: any Filter) -> Hop? {
  proved require wave.mark != other_mark, wave.mark <= @last_mark, @has_front(wave, filter)
  proved require filter.link_count() == @links.size
  claim never panics except [counts.plus]
  claim terminates
  claim wave.mark == old wave.mark and @has_spread(old self, wave.mark, other_mark, filter)
  claim if result is some(hop) {
    hop.follows(@links)
      and @is_open[hop.link]
      and filter.allows(hop.link)
      and @marks[hop.from] == wave.mark
      and @marks[hop.to] == other_mark
  } else {
    @has_front(wave, filter) and @reach(wave.mark) == (old self).reach(wave.mark) + wave.front.size
  }

  claim @reach(other_mark) == (old self).reach(other_mark)

  front = replace(edit wave.front, [])
  wave.exit_count = 0
  for done, camera in front {
    for tried, hop in reverse @exits[camera] {
      // The wave only takes cameras that neither wave had, and its new front lists them all.
      invariant @has_spread(old self, wave.mark, other_mark, filter)
      invariant @reach(wave.mark) == (old self).reach(wave.mark) + wave.front.size
      invariant @is_new_front(old self, wave)
      invariant every other in front[..done] { @stay_within(@exits[other], wave.mark, filter) }
      invariant @stay_within(@exits[camera][tried..], wave.mark, filter)

      if @marks[hop.to] == wave.mark or not filter.passes(hop.link) { continue }
      if @marks[hop.to] == other_mark { return hop }
      @marks[hop.to] = wave.mark
      @arrivals[hop.to] = hop
      @depths = proof_only(@depths.with_item_at(hop.to, Depth { hops: @depths[camera].hops + 1 }))
      wave.front.push(hop.to)
      wave.exit_count = counts.plus(wave.exit_count, @exits[hop.to].size)
    }
  }

  none
}

// Follows both waves back from the hop where they met.
fn PathFinder.path_through(self, from: Size, meeting: Hop, to: Size) -> List<Hop> {
  proved require meeting.follows(@links), @is_open[meeting.link]
  proved require @leads_back(@marks[meeting.from], from), @leads_back(@marks[meeting.to], to)
  claim never panics
  claim terminates
  claim is_walk(@links, result, from, to) and @are_open(result)
  claim every hop in result {
    hop == meeting
      or @is_arrival(hop.link, @marks[meeting.from], from)
      or @is_arrival(hop.link, @marks[meeting.to], to)
  }

  var path: List<Hop> = [meeting], camera = meeting.from
  while camera != from {
    invariant is_walk(@links, path.reversed(), camera, meeting.to) and @are_open(path)
    invariant @marks[camera] == @marks[meeting.from]

    decreases @depths[camera].hops

    hop = @arrival_at(camera)
    path.push(hop)
    camera = hop.from
  }

  path.reverse()
  camera = meeting.to
  while camera != to {
    invariant is_walk(@links, path, from, camera) and @are_open(path)
    invariant @marks[camera] == @marks[meeting.to]
    invariant every hop in path {
      hop == meeting
        or @is_arrival(hop.link, @marks[meeting.from], from)
        or @is_arrival(hop.link, @marks[meeting.to], to)
    }

    decreases @depths[camera].hops

    hop = @arrival_at(camera)
    path.push(hop.reversed())
    camera = hop.from
  }

  path
}

fn PathFinder.arrival_at(self, camera: Size) -> Hop {
  @arrivals[camera] else panic("a wave records how it reached each camera")
}

pub spec fn PathFinder.are_open(self, hops: [Hop]) -> Bool {
  every hop in hops { @is_open.get(hop.link) == true }
}

// No open link joins a camera that has this mark to one that hasn't.
pub spec fn PathFinder.respects(self, marks: [Int], mark: Int) -> Bool {
  every number, link in @links {
    if @is_open[number] {
      (marks.get(link.from) == mark) == (marks.get(link.to) == mark)
    }
  }
}

// However the cameras are marked, these two can't be told apart without cutting an open link.
pub spec fn PathFinder.joins(self, a: Size, b: Size) -> Bool {
  every marks: List<Int> {
    every mark: Int {
      if @respects(marks, mark) { (marks.get(a) == mark) == (marks.get(b) == mark) }
    }
  }
}
