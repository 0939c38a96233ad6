// What is true of a search's waves as they spread.

part of paths

// How many cameras a wave has reached.
spec fn PathFinder.reach(self, wave_mark: Int) -> Int { @marks.count(mark => mark == wave_mark) }

// The wave reached this camera from one that it had reached in fewer hops.
spec fn PathFinder.has_parent(self, camera: Int) -> Bool {
  @arrivals.get(camera) is some(some(hop))
    and @marks[hop.from] == @marks[camera]
    and @depths[hop.from].hops < @depths[camera].hops
}

// The arrivals lead from each camera of a wave back to its start.
spec fn PathFinder.leads_back(self, wave_mark: Int, start: Size) -> Bool {
  @marks.get(start) == wave_mark and every camera, mark in @marks {
    if mark == wave_mark and camera != start { @has_parent(camera) }
  }
}

// The wave has only crossed links that may be used.
spec fn PathFinder.came_by(self, wave_mark: Int, start: Size, filter: any Filter) -> Bool {
  every camera, arrival in @arrivals {
    if @marks[camera] == wave_mark and camera != start and arrival is some(hop) {
      filter.allows(hop.link)
    }
  }
}

spec fn PathFinder.is_arrival(self, link: Size, wave_mark: Int, start: Size) -> Bool {
  any camera, arrival in @arrivals {
    @marks[camera] == wave_mark and camera != start and arrival is some(hop) and hop.link == link
  }
}

// The front is part of the wave, and no other part of it has anywhere left to go.
spec fn PathFinder.has_front(self, wave: Wave, filter: any Filter) -> Bool {
  (every camera in wave.front { @marks.get(camera) == wave.mark })
    and every camera, mark in @marks {
      if mark == wave.mark and not wave.front.has(camera) {
        @stay_within(@exits[camera], wave.mark, filter)
      }
    }
}

spec fn PathFinder.stay_within(self, hops: [Hop], mark: Int, filter: any Filter) -> Bool {
  every hop in hops {
    if filter.allows(hop.link) { @marks.get(hop.to) == mark }
  }
}

// The front has the cameras that the wave has reached since `before`.
spec fn PathFinder.is_new_front(self, before: PathFinder, wave: Wave) -> Bool {
  (every camera in wave.front { @marks.get(camera) == wave.mark })
    and every camera, mark in @marks {
      if mark == wave.mark { before.marks.get(camera) == mark or wave.front.has(camera) }
    }
}

// Since `before`, a wave has taken some cameras that neither wave had, and left the rest alone.
spec fn PathFinder.has_spread(
  self,
  before: PathFinder,
  wave_mark: Int,
  other_mark: Int,
  filter: any Filter,
) -> Bool {
  @marks.size == before.marks.size and every camera, mark in @marks {
    if mark == before.marks[camera] {
      @arrivals[camera] == before.arrivals[camera]
        and @depths[camera].hops == before.depths[camera].hops
    } else {
      mark == wave_mark
        and before.marks[camera] != other_mark
        and @has_parent(camera)
        and @arrivals[camera] is some(hop)
        and filter.allows(hop.link)
    }
  }
}
