// Solves a graph, and reports the answer by the graph's ids.

part of rotationgraph

import ./solver/averaging { Average }
import ./solver/basis { Walk }
import ./solver/checks
import ./solver/counts
import ./solver/flags { Flags, Standing }
import ./solver/forest { Forest }
import ./solver/network { Hop, Link, Network }
import ./solver/pieces { Piece }
import ./solver/revision
import ./solver/rotations

// Angles are in radians.
pub data Options {
  // A cycle fails if its error is more than this, unless `drift` allows it. None fails at infinity.
  threshold: F64 = 5.0.to_radians(),
  // Averaging ends once a round moves every camera by less than this.
  tolerance: F64 = 1e-9,
  // Solving fails if any one averaging of any part takes more rounds than this.
  max_rounds: Size = 1000,
  // A cycle of n edges also passes if its error is at most this times the square root of n.
  drift: F64 = 0.0,
  // Whether to check the unflagged edges again until no more are flagged, clear the flagged edges
  // that agree with the rest, and move the cameras that are outvoted.
  sift: Bool = false,
}

pub type SolveError = invalid_threshold | invalid_tolerance | invalid_drift | not_converged

SolveError is Shown {
  fn text(self) -> Text {
    match self {
      :invalid_threshold => "the threshold has to be an angle of zero or more"
      :invalid_tolerance => "the tolerance has to be an angle above zero"
      :invalid_drift => "the drift has to be an angle of zero or more"
      :not_converged => "the orientations didn't settle within the tolerance in max_rounds rounds"
    }
  }
}

// A move along an edge. If it goes against the edge's direction, `from` is the edge's `to`.
pub data Step { edge: EdgeId, from: CameraId, to: CameraId }

// A closed walk. `error` is the angle, from 0 to pi, of the rotation that its steps compose to.
// It fails if that's more than `limit`.
pub data Cycle { steps: List<Step>, error: F64, limit: F64 }

// Cameras that are connected to each other. `cameras` begins with `fixed`, the earliest added.
pub data Part { fixed: CameraId, cameras: List<CameraId> }

// Angles are in radians.
pub data Solution {
  // Each rotates vectors from its camera's frame into the frame of its part's fixed camera.
  orientations: Map<CameraId, Rotation>,
  // The angle between each edge's rotation and the one that the orientations give it. A flagged
  // edge has none if its cameras end up in different parts, since they then share no frame.
  residuals: Map<EdgeId, F64>,
  // A cycle basis of the whole graph, flagged edges included.
  cycles: List<Cycle>,
  // The other failing cycles that sifting flagged something by.
  later_cycles: List<Cycle> = [],
  // Each flagged edge, with the positions of the failing cycles that it lies on, for `cycle_at`.
  outliers: Map<EdgeId, List<Size>>,
  // The untrusted edges on failing cycles that sifting leaves unflagged, in the order of `edges()`.
  cleared: List<EdgeId> = [],
  // The parts that remain once the flagged edges are left out.
  parts: List<Part>,
}

// Returns the cycle at a position that `outliers` gives. The later cycles follow the basis.
pub fn Solution.cycle_at(self, position: Size) -> read Cycle {
  require position < @cycles.size + @later_cycles.size
  claim identical(result, (@cycles + @later_cycles)[position])

  if position < @cycles.size { @cycles[position] } else { @later_cycles[position - @cycles.size] }
}

// Returns the cameras that are in parts of their own, whose orientations therefore say nothing.
pub fn Solution.isolated_cameras(self) -> List<CameraId> {
  claim every id: CameraId {
    result.has(id) == any part in @parts { part.fixed == id and part.cameras.size == 1 }
  }

  @parts.filter(part => part.cameras.size == 1).map(part => part.fixed)
}

// A graph's cameras and edges, which `network` numbers in this order.
type Scope { cameras: List<CameraId>, edges: List<EdgeId>, network: Network }

// What a plain solve or sifting makes of the basis. `average` is that of the unflagged edges.
type Outcome {
  later_cycles: List<Cycle> = [],
  outliers: Map<EdgeId, List<Size>>,
  cleared: List<EdgeId> = [],
  average: Average,
}

// Flags the untrusted edges on cycles that don't close, and averages the rest into orientations.
pub fn Graph.solve(self, options: Options = Options {}) -> Solution fails SolveError {
  claim terminates
  claim never panics except [counts.plus, rotations.renormalized]

  // It only fails for an invalid option, or because the averaging ran out of rounds.
  claim (fails :invalid_threshold) == not (options.threshold >= 0.0)
  claim (fails :invalid_tolerance) == (options.threshold >= 0.0 and not (options.tolerance > 0.0))
  claim (fails :invalid_drift)
    == (options.threshold >= 0.0 and options.tolerance > 0.0 and not (options.drift >= 0.0))
  claim if fails :not_converged {
    last averaging.average(_, _, tolerance, max_rounds) returned none
      and identical(tolerance, options.tolerance)
      and max_rounds == options.max_rounds
  }

  claim if options.threshold >= 0.0 and options.tolerance > 0.0 and options.drift >= 0.0 {
    if options.max_rounds > 0 and @edges().is_empty() { succeeds }
  }

  claim if succeeds {
    every cycle in result.cycles { @is_measured(cycle, options) }
  }

  // These parts are those of the whole graph, flagged edges included.
  claim if succeeds {
    every camera in @cameras() { @has_share_of(result.cycles, @cameras(), @edges(), camera) }
  }

  claim if succeeds { are_independent(result.cycles) }
  claim if succeeds {
    every cycle in result.later_cycles { @is_measured(cycle, options) and @flags_an_edge(cycle) }
  }

  claim if succeeds and not options.sift {
    result.later_cycles.is_empty() and result.cleared.is_empty()
  }

  claim if succeeds {
    @reports_failing_cycles(result.outliers, result.cycles + result.later_cycles, result.cleared)
  }

  // An edge is flagged or listed as cleared just when it's untrusted and a reported cycle through
  // it exceeds its limit.
  claim if succeeds {
    every id: EdgeId {
      (result.outliers.has(id) or result.cleared.has(id))
        == @is_implicated(id, result.cycles + result.later_cycles)
    }
  }

  claim if succeeds {
    result.cleared == @edges().filter(id => result.cleared.has(id))
  }

  // Sifting leaves no edge flagged that agrees with the answer.
  claim if succeeds and options.sift {
    every id, _ in result.outliers {
      if result.residuals.get(id) is some(angle) { not (angle <= options.threshold) }
    }
  }

  claim if succeeds {
    every id: CameraId { result.orientations.has(id) == @has_camera(id) }
  }

  claim if succeeds {
    every part in result.parts {
      identical(result.orientations.get(part.fixed), some(Rotation.identity()))
    }
  }

  // Each camera is in one part, with just the cameras that unflagged edges connect it to.
  claim if succeeds {
    @are_connected_parts(result.parts, @unflagged_edges(result.outliers))
  }

  // A part's fixed camera is its earliest.
  claim if succeeds {
    every part in result.parts {
      part.cameras.first() == part.fixed and @are_in_order(part.cameras)
    }
  }

  // An edge has a residual if unflagged edges connect its cameras, as they do if it's one of them.
  claim if succeeds {
    @has_residuals(result.residuals, @unflagged_edges(result.outliers), result.orientations)
  }

  claim if succeeds {
    every id in @unflagged_edges(result.outliers) { result.residuals.has(id) }
  }

  // The averaging is given every edge that isn't flagged and no other, and its answer is returned.
  claim if succeeds {
    if @numbered(@cameras(), @unflagged_edges(result.outliers)) returns kept {
      averaging.average(kept, forest.heaviest(kept), options.tolerance, options.max_rounds)
          is some(found)
        and has_by_id(result.orientations, @cameras(), found)
    }
  }

  if not (options.threshold >= 0.0) { fail :invalid_threshold }
  if not (options.tolerance > 0.0) { fail :invalid_tolerance }
  if not (options.drift >= 0.0) { fail :invalid_drift }

  cameras = @cameras()
  edges = @edges()
  whole = Scope { cameras, edges, network: @numbered(cameras, edges) }
  cycles = @cycles_of(whole.network, whole.cameras, whole.edges, options)
  Outcome { later_cycles, outliers, cleared, average } = if options.sift {
    @sift(whole, cycles, options)
  } else {
    @solve_plainly(whole, cycles, options)
  }

  spec kept_edges = @unflagged_edges(outliers)
  prove if @numbered(whole.cameras, kept_edges) returns kept { identical(kept, average.kept) } by {
    numbered_alike(
      self,
      average.kept,
      @numbered(whole.cameras, kept_edges),
      whole.cameras,
      kept_edges,
    )
  }

  proof trees_are_parts(self, average.kept, whole.cameras, kept_edges, average.trees)
  orientations = by_id(whole.cameras, average.orientations)
  residuals = residuals_of(whole.network, whole.edges, average.trees, average.orientations)
  proof residuals_by_id(self, whole, kept_edges, average, residuals, orientations)
  parts = @parts_of(average.trees, whole.cameras)
  Solution { orientations, residuals, cycles, later_cycles, outliers, cleared, parts }
}

// Flags every untrusted edge of the basis's failing cycles, and averages the rest.
fn Graph.solve_plainly(self, whole: Scope, cycles: [Cycle], options: Options) -> Outcome
    fails SolveError {
  proved require @has_scope(whole)
  claim never panics except [counts.plus, rotations.renormalized]
  claim terminates
  claim if fails {
    (fails :not_converged)
      and last averaging.average(_, _, tolerance, max_rounds) returned none
      and identical(tolerance, options.tolerance)
      and max_rounds == options.max_rounds
  }

  claim if whole.edges.is_empty() and options.tolerance > 0.0 and options.max_rounds > 0 {
    succeeds
  }

  claim if succeeds {
    @backs(result, whole, cycles, options) and @averages_unflagged(result, whole)
  }

  claim if succeeds {
    result.average.is_settled(options.tolerance, options.max_rounds)
  }

  claim if succeeds { result.later_cycles.is_empty() and result.cleared.is_empty() }

  outliers = @find_outliers(cycles, later_cycles: [])
  proof flags_the_implicated(self, outliers, cycles)
  kept = @numbered(whole.cameras, whole.edges.filter(id => not outliers.has(id)))
  average = Average.of(kept, options.tolerance, options.max_rounds) else fail :not_converged
  Outcome { outliers, average }
}

fn Graph.cycles_of(
  self,
  network: Network,
  cameras: [CameraId],
  edges: [EdgeId],
  options: Options,
) -> List<Cycle> {
  proved require are_distinct(cameras), are_distinct(edges)
  proved require @is_numbered(network.links, cameras, edges)
  proved require network.camera_count() == cameras.size
  claim never panics except [counts.plus]
  claim terminates
  claim every camera in cameras { @has_share_of(result, cameras, edges, camera) }
  claim are_independent(result)
  claim every cycle in result { @is_measured(cycle, options) }

  trees = forest.breadth_first(network)
  walks = basis.walk_cycles(network, trees, options.threshold, options.drift)
  cycles = walks.map(walk => cycle_of(walk, cameras, edges))
  prove every position, walk in walks {
    identical(@composed(cycles[position].steps), basis.composed(network.links, walk.hops))
  } by {
    compose_alike(self, network.links, cameras, edges, walk.hops, cycles[position].steps)
  }

  prove every number, camera in cameras { @has_share_of(cycles, cameras, edges, camera) } by {
    count_alike(self, network, cameras, edges, trees, walks, cycles, number)
  }

  cycles
}

fn Graph.unflagged_edges(self, outliers: Map<EdgeId, List<Size>>) -> List<EdgeId> {
  claim every id: EdgeId {
    result.has(id) == (@edge(id) is not none and not outliers.has(id))
  }

  claim are_distinct(result)

  @edges().filter(id => not outliers.has(id))
}

// Returns each untrusted edge of a failing cycle, with the positions of those that it's on. The
// later cycles can be huge, so the two lists aren't copied into one.
fn Graph.find_outliers(self, cycles: [Cycle], later_cycles: [Cycle]) -> Map<EdgeId, List<Size>> {
  claim @reports_failing_cycles(result, cycles + later_cycles, [])

  var outliers = Map<EdgeId, List<Size>>()
  for position in 0..cycles.size + later_cycles.size {
    invariant @reports_failing_cycles(outliers, (cycles + later_cycles)[..position], [])

    cycle = if position < cycles.size {
      cycles[position]
    } else {
      later_cycles[position - cycles.size]
    }

    if cycle.error > cycle.limit {
      spec before = outliers
      for done, step in cycle.steps {
        invariant every edge: EdgeId {
          if outliers.get(edge) is some(positions) { positions.size > 0 }
        }

        invariant every edge: EdgeId {
          every other: Size {
            blames(outliers, edge, other)
              == (blames(before, edge, other)
                or (other == position
                  and passes_along(cycle.steps[..done], edge)
                  and not @trusts(edge)))
          }
        }

        if not @trusts(step.edge) { outliers.get_or_insert(step.edge, []).push(position) }
      }
    }
  }

  outliers
}

// Numbers each camera and edge by its position in these lists.
fn Graph.numbered(self, cameras: [CameraId], edges: [EdgeId]) -> Network {
  proved require every id in edges {
    @edge(id) is some(edge) and cameras.has(edge.from) and cameras.has(edge.to)
  }

  claim never panics
  claim terminates
  claim result.camera_count() == cameras.size
  claim @is_numbered(result.links, cameras, edges)

  var numbers = Map<CameraId, Size>()
  for number, id in cameras {
    invariant every camera, found in numbers { cameras.get(found) == camera }

    numbers[id] = number
  }

  var links = List<Link>()
  for id in edges {
    edge = @edge(id) else panic("only edges that are present are listed")
    from = numbers.get(edge.from) else panic("an edge's cameras are present")
    to = numbers.get(edge.to) else panic("an edge's cameras are present")
    links.push(Link { from, to, rotation: edge.rotation, weight: edge.weight })
  }

  Network(cameras.size, links)
}

fn by_id(cameras: [CameraId], orientations: [Rotation]) -> Map<CameraId, Rotation> {
  proved require are_distinct(cameras), orientations.size == cameras.size
  claim has_by_id(result, cameras, orientations)
  claim every id, _ in result { cameras.has(id) }

  var map = Map<CameraId, Rotation>()
  for number, id in cameras { map[id] = orientations[number] }
  map
}

fn cycle_of(walk: Walk, cameras: [CameraId], edges: [EdgeId]) -> Cycle {
  steps = walk.hops.map(hop => Step {
    edge: edges[hop.link],
    from: cameras[hop.from],
    to: cameras[hop.to],
  })

  Cycle { steps, error: walk.error, limit: walk.limit }
}

// Measures each link whose cameras are in one tree.
fn residuals_of(
  network: Network,
  edges: [EdgeId],
  trees: Forest,
  orientations: [Rotation],
) -> Map<EdgeId, F64> {
  proved require are_distinct(edges), edges.size == network.links.size
  proved require trees.roots.size == network.camera_count(), orientations.size == trees.roots.size
  claim measures_links(result, network, edges, trees.roots, orientations)

  var residuals = Map<EdgeId, F64>()
  for number, link in network.links {
    invariant every id, _ in residuals { edges[..number].has(id) }

    if trees.roots[link.from] == trees.roots[link.to] {
      residuals[edges[number]] = link.residual(orientations)
    }
  }

  residuals
}

fn Graph.parts_of(self, trees: Forest, cameras: [CameraId]) -> List<Part> {
  proved require are_distinct(cameras), @are_in_order(cameras), trees.roots.size == cameras.size
  proved require every number, root in trees.roots { root <= number and trees.roots[root] == root }
  claim every part in result {
    part.cameras.first() == part.fixed and @are_in_order(part.cameras)
  }

  claim every part in result {
    any root in trees.roots { is_tree(part, root, trees.roots, cameras) }
  }

  claim every id in cameras { result.count(part => part.cameras.has(id)) == 1 }

  var by_root = Map<Size, Part>()
  for number, root in trees.roots {
    invariant every key: Size {
      by_root.has(key) == (key < number and trees.roots[key] == key)
    }

    invariant every key, part in by_root {
      is_tree(part, key, trees.roots[..number], cameras[..number])
    }

    invariant every _, part in by_root {
      part.cameras.first() == part.fixed and @are_in_order(part.cameras)
    }

    invariant every other, id in cameras {
      by_root.values().count(part => part.cameras.has(id)) == Int(other < number)
    }

    by_root.get_or_insert(root, Part { fixed: cameras[root], cameras: [] }).cameras
      .push(cameras[number])
  }

  by_root.values()
}
