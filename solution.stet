// Solves a graph, and reports the answer by the graph's ids.

part of rotationgraph

import ./solver/averaging
import ./solver/basis { Walk }
import ./solver/forest { Forest }
import ./solver/network { Link, Network }

// Angles are in radians.
pub data Options {
  // A cycle fails if its error is more than this. No cycle fails at infinity.
  threshold: F64 = 5.0.to_radians(),
  // Averaging ends with the first round in which every camera moves by less than this.
  tolerance: F64 = 1e-9,
  // Solving fails if that takes more rounds than this.
  max_rounds: Size = 1000,
}

pub type SolveError = invalid_threshold | invalid_tolerance | not_converged

SolveError is Shown {
  fn text(self) -> Text {
    match self {
      :invalid_threshold => "the threshold has to be an angle of zero or more"
      :invalid_tolerance => "the tolerance has to be an angle above zero"
      :not_converged => "the orientations didn't settle within the tolerance in max_rounds rounds"
    }
  }
}

// A move along an edge. If it goes against the edge's direction, `from` is the edge's `to`.
pub data Step { edge: EdgeId, from: CameraId, to: CameraId }

// A closed walk. `error` is the angle, from 0 to pi, of the rotation that its steps compose to.
pub data Cycle { steps: List<Step>, error: F64 }

// Cameras that are connected to each other. `cameras` begins with `fixed`, the earliest added.
pub data Part { fixed: CameraId, cameras: List<CameraId> }

// Angles are in radians.
pub data Solution {
  // Each rotates vectors from its camera's frame into the frame of its part's fixed camera.
  orientations: Map<CameraId, Rotation>,
  // The angle between each edge's rotation and the one that the orientations give it. A flagged
  // edge has none if its cameras end up in different parts, since they then share no frame.
  residuals: Map<EdgeId, F64>,
  // A cycle basis of the whole graph, flagged edges included.
  cycles: List<Cycle>,
  // Each flagged edge, with the positions in `cycles` of the failing cycles that it lies on.
  outliers: Map<EdgeId, List<Size>>,
  // The parts that remain once the flagged edges are left out.
  parts: List<Part>,
}

// Returns the cameras that are in parts of their own, whose orientations therefore say nothing.
pub fn Solution.isolated_cameras(self) -> List<CameraId> {
  @parts.filter(part => part.cameras.size == 1).map(part => part.fixed)
}

// Flags the edges on cycles that don't close, and averages the rest into orientations.
pub fn Graph.solve(self, options: Options = Options {}) -> Solution fails SolveError {
  if not (options.threshold >= 0.0) { fail :invalid_threshold }
  if not (options.tolerance > 0.0) { fail :invalid_tolerance }

  cameras = @cameras()
  edges = @edges()
  measured = @numbered(cameras, edges)
  cycles =
    basis.walk_cycles(measured, options.threshold).map(walk => cycle_of(walk, cameras, edges))
  outliers = find_outliers(cycles, options.threshold)

  kept = @numbered(cameras, edges.filter(id => not outliers.has(id)))
  trees = forest.heaviest(kept)
  orientations =
    averaging.average(kept, trees, options.tolerance, options.max_rounds) else fail :not_converged

  var residuals = Map<EdgeId, F64>()
  for number, link in measured.links {
    if trees.roots[link.from] == trees.roots[link.to] {
      residuals[edges[number]] = link.disagreement(orientations).length()
    }
  }

  Solution {
    orientations: by_id(cameras, orientations),
    residuals,
    cycles,
    outliers,
    parts: parts_of(trees, cameras),
  }
}

fn find_outliers(cycles: [Cycle], threshold: F64) -> Map<EdgeId, List<Size>> {
  var outliers = Map<EdgeId, List<Size>>()
  for position, cycle in cycles {
    if cycle.error > threshold {
      for step in cycle.steps { outliers.get_or_insert(step.edge, []).push(position) }
    }
  }

  outliers
}

// Numbers each camera and edge by its position in these lists.
fn Graph.numbered(self, cameras: [CameraId], edges: [EdgeId]) -> Network {
  var numbers = List<Size>.filled(cameras.size, 0)
  for number, id in cameras { numbers[@camera_entries.position_of(id)] = number }

  links = edges.map(id => {
    edge = @edge_entries.at(id).edge
    Link {
      from: numbers[@camera_entries.position_of(edge.from)],
      to: numbers[@camera_entries.position_of(edge.to)],
      rotation: edge.rotation,
      weight: edge.weight,
    }
  })

  Network(cameras.size, links)
}

fn by_id(cameras: [CameraId], orientations: [Rotation]) -> Map<CameraId, Rotation> {
  var map = Map<CameraId, Rotation>()
  for number, id in cameras { map[id] = orientations[number] }
  map
}

fn cycle_of(walk: Walk, cameras: [CameraId], edges: [EdgeId]) -> Cycle {
  steps = walk.hops.map(hop => Step {
    edge: edges[hop.link],
    from: cameras[hop.from],
    to: cameras[hop.to],
  })

  Cycle { steps, error: walk.error }
}

fn parts_of(trees: Forest, cameras: [CameraId]) -> List<Part> {
  var by_root = Map<Size, Part>()
  for number, root in trees.roots {
    by_root.get_or_insert(root, Part { fixed: cameras[root], cameras: [] }).cameras
      .push(cameras[number])
  }

  by_root.values()
}
