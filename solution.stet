// Solves a graph, and reports the answer by the graph's ids.

part of rotationgraph

import ./solver/averaging
import ./solver/basis { Walk }
import ./solver/forest { Forest }
import ./solver/network { Link, Network }

// Angles are in radians.
pub data Options {
  // Averaging ends with the first round in which every camera moves by less than this.
  tolerance: F64 = 1e-9,
  // Solving fails if that takes more rounds than this.
  max_rounds: Size = 1000,
}

pub type SolveError = invalid_tolerance | not_converged

SolveError is Shown {
  fn text(self) -> Text {
    match self {
      :invalid_tolerance => "the tolerance has to be an angle above zero"
      :not_converged => "the orientations didn't settle within the tolerance in max_rounds rounds"
    }
  }
}

// A move along an edge. If it goes against the edge's direction, `from` is the edge's `to`.
pub data Step { edge: EdgeId, from: CameraId, to: CameraId }

// A closed walk. `error` is the angle, from 0 to pi, of the rotation that its steps compose to.
pub data Cycle { steps: List<Step>, error: F64 }

// Cameras that are connected to each other. `cameras` begins with `fixed`, the earliest added.
pub data Part { fixed: CameraId, cameras: List<CameraId> }

// Cameras and edges are listed in the order that they were added, and angles are in radians.
pub data Solution {
  // Each rotates vectors from its camera's frame into the frame of its part's fixed camera.
  orientations: Map<CameraId, Rotation>,
  // The angle between each edge's rotation and the one that the orientations give it.
  residuals: Map<EdgeId, F64>,
  // A cycle basis of the graph.
  cycles: List<Cycle>,
  parts: List<Part>,
}

// Returns the cameras that are in parts of their own, whose orientations therefore say nothing.
pub fn Solution.isolated_cameras(self) -> List<CameraId> {
  @parts.filter(part => part.cameras.size == 1).map(part => part.fixed)
}

pub fn Graph.solve(self, options: Options = Options {}) -> Solution fails SolveError {
  if not (options.tolerance > 0.0) { fail :invalid_tolerance }

  cameras = @cameras()
  edges = @edges()
  measured = @numbered(cameras, edges)
  walks = basis.walk_cycles(measured)
  trees = forest.heaviest(measured)
  orientations = averaging.average(measured, trees, options.tolerance, options.max_rounds)
    else fail :not_converged

  var residuals = Map<EdgeId, F64>()
  for number, link in measured.links { residuals[edges[number]] = link.residual(orientations) }

  Solution {
    orientations: by_id(cameras, orientations),
    residuals,
    cycles: walks.map(walk => cycle_of(walk, cameras, edges)),
    parts: parts_of(trees, cameras),
  }
}

// Numbers each camera and edge by its position in these lists.
fn Graph.numbered(self, cameras: [CameraId], edges: [EdgeId]) -> Network {
  var numbers = List<Size>.filled(cameras.size, 0)
  for number, id in cameras { numbers[@camera_entries.position_of(id)] = number }

  links = edges.map(id => {
    edge = @edge_entries.at(id).edge
    Link {
      from: numbers[@camera_entries.position_of(edge.from)],
      to: numbers[@camera_entries.position_of(edge.to)],
      rotation: edge.rotation,
      weight: edge.weight,
    }
  })

  Network(cameras.size, links)
}

fn by_id(cameras: [CameraId], orientations: [Rotation]) -> Map<CameraId, Rotation> {
  var map = Map<CameraId, Rotation>()
  for number, id in cameras { map[id] = orientations[number] }
  map
}

fn cycle_of(walk: Walk, cameras: [CameraId], edges: [EdgeId]) -> Cycle {
  steps = walk.hops.map(hop => Step {
    edge: edges[hop.link],
    from: cameras[hop.from],
    to: cameras[hop.to],
  })

  Cycle { steps, error: walk.error }
}

fn parts_of(trees: Forest, cameras: [CameraId]) -> List<Part> {
  var by_root = Map<Size, Part>()
  for number, root in trees.roots {
    by_root.get_or_insert(root, Part { fixed: cameras[root], cameras: [] }).cameras
      .push(cameras[number])
  }

  by_root.values()
}
