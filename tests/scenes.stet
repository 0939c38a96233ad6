// Builds graphs whose true orientations are known, for the tests and for the large runs.

import random
import rotationgraph { CameraId, EdgeId, Graph, Rotation, Solution }
import vectors { vec3 }
import extra/space { Quat }
import ./lookups { edge_of, orientation_of }
import ./shapes { Pair, grid_pairs, video_pairs }

pub const identity: Rotation = Quat.identity()

pub fn about_z(angle: F64) -> Rotation { Quat.from_rotation_vector(vec3(0.0, 0.0, angle)) }

pub fn angle_between(a: Rotation, b: Rotation) -> F64 {
  [x, y, z, w] = a.inverse().times(b).parts
  2.0 * vec3(x, y, z).length().atan2(w.abs())
}

pub fn is_degrees(angle: F64?, degrees: F64) -> Bool {
  angle is some(radians) and (radians.to_degrees() - degrees).abs() < 1e-6
}

pub data Scene {
  graph: Graph,
  cameras: List<CameraId>,
  truth: List<Rotation>,
  rng: random.Rng,
  // The edges that a large run made wrong on purpose.
  wrong: List<EdgeId> = [],
}

// Returns cameras that point every way, and no edges.
pub fn Scene.new(camera_count: Size, seed: Int) -> Scene {
  var graph = Graph.new(), rng = random.new(seed)
  cameras = List.filled_by(camera_count, _ => graph.add_camera())
  truth = List.filled_by(camera_count, _ => random_turn(edit rng, 3.14 * rng.float()))
  Scene { graph, cameras, truth, rng }
}

// Adds cameras that all face the same way, and returns the first one's number.
pub fn Scene.add_aligned_cameras(edit self, count: Size) -> ignorable Size {
  first = @cameras.size
  for _ in 0..count { @cameras.push(@graph.add_camera()) }
  @truth.grow_by(count, identity)
  first
}

// Adds such cameras, and noisy edges between them. `pairs` numbers the new cameras from 0.
pub fn Scene.add_part(edit self, count: Size, pairs: [Pair], noise_degrees: F64) {
  first = @add_aligned_cameras(count)
  @survey(pairs.map(((from, to)) => (first + from, first + to)), noise_degrees)
}

// Adds an edge that gives the true rotation followed by `error`.
pub fn Scene.add_edge(
  edit self,
  from: Size,
  to: Size,
  error: Rotation,
  weight: F64 = 1.0,
  is_trusted: Bool = false,
) -> ignorable EdgeId {
  rotation = @true_rotation(from, to).times(error)
  @graph.add_edge(@cameras[from], @cameras[to], rotation, weight, is_trusted)
}

// Adds an edge that's wrong by the angle `error`, about a random axis.
pub fn Scene.measure(
  edit self,
  from: Size,
  to: Size,
  error: F64 = 0.0,
  weight: F64 = 1.0,
  is_trusted: Bool = false,
) -> ignorable EdgeId {
  @add_edge(from, to, random_turn(edit @rng, error), weight, is_trusted)
}

// Adds an edge for each pair. A share of them are wrong by 20 to 180 degrees, and the errors of the
// rest have a root mean square of `noise_degrees`.
pub fn Scene.survey(
  edit self,
  pairs: [Pair],
  noise_degrees: F64,
  wrong_share: F64 = 0.0,
  is_trusted: Bool = false,
) {
  for (from, to) in pairs {
    if wrong_share > 0.0 and @rng.chance(wrong_share) {
      error = (20.0 + 160.0 * @rng.float()).to_radians()
      @wrong.push(@measure(from, to, error, is_trusted: is_trusted))
    } else {
      @add_edge(from, to, noise(edit @rng, noise_degrees), is_trusted: is_trusted)
    }
  }
}

// Adds an edge that turns about the z axis, whatever the truth is.
pub fn Scene.turn(
  edit self,
  from: Size,
  to: Size,
  degrees: F64,
  is_trusted: Bool = false,
) -> ignorable EdgeId {
  @graph.add_edge(
    @cameras[from],
    @cameras[to],
    about_z(degrees.to_radians()),
    is_trusted: is_trusted,
  )
}

// Adds such an edge for each angle.
pub fn Scene.turns(edit self, from: Size, to: Size, angles: [F64]) -> ignorable List<EdgeId> {
  angles.map(degrees => @turn(from, to, degrees))
}

// Joins each camera of `route` to the next, by edges that all overturn by the angle `drift` about
// the world's z axis, as a gyroscope's do.
pub fn Scene.measure_route(edit self, route: [Size], drift: F64, weight: F64) {
  for i in 1..route.size {
    (from, to) = (route[i - 1], route[i])
    rotation = @truth[from].inverse().times(about_z(drift)).times(@truth[to])
    @graph.add_edge(@cameras[from], @cameras[to], rotation, weight)
  }
}

// Returns true if the first cameras are turned about the z axis by these angles.
pub fn Scene.faces(self, solution: Solution, degrees: [F64]) -> Bool {
  for number, expected in degrees {
    found = solution.orientations.get(@cameras[number]) else return false
    if not is_degrees(angle_between(found, about_z(expected.to_radians())), 0.0) { return false }
  }

  true
}

// Returns how far from the truth the worst of these cameras is, if the first of them is fixed.
pub fn Scene.degrees_out(self, solution: Solution, cameras: [CameraId]) -> F64 {
  truth = Map.of_pairs(List.filled_by(@cameras.size, i => (@cameras[i], @truth[i])))
  frame = orientation_of(truth, cameras[0])
  var worst = 0.0
  for camera in cameras {
    found = frame.times(orientation_of(solution.orientations, camera))
    worst = max(worst, angle_between(found, orientation_of(truth, camera)))
  }

  worst.to_degrees()
}

// Joins a video's last five frames to its first five, by edges that all claim that its end is
// turned by the same angle from where it is.
pub fn Scene.close_falsely(edit self, degrees: F64) -> List<EdgeId> {
  for k in 0..5 {
    @measure_route([@cameras.size - 5 + k, k], drift: degrees.to_radians(), weight: 1.0)
  }

  copy @graph.edges().last_items(5)
}

pub fn Scene.true_rotation(self, from: Size, to: Size) -> Rotation {
  @truth[from].inverse().times(@truth[to])
}

pub fn Scene.measure_strip(edit self, reach: Size, error: F64) {
  for (from, to) in video_pairs(@cameras.size, reach) { @measure(from, to, error) }
}

pub fn Scene.measure_grid(edit self, width: Size, error: F64) {
  for (from, to) in grid_pairs(@cameras.size, width) { @measure(from, to, error) }
}

pub fn random_turn(edit rng: random.Rng, angle: F64) -> Rotation {
  axis = vec3(rng.normal(), rng.normal(), rng.normal())
  Quat.from_axis_angle(axis, angle) else panic("a random axis isn't zero")
}

// Returns a random rotation whose angle has a root mean square of `degrees`.
pub fn noise(edit rng: random.Rng, degrees: F64) -> Rotation {
  normal = vec3(rng.normal(), rng.normal(), rng.normal())
  Quat.from_rotation_vector(normal * (degrees.to_radians() / 3.0.sqrt()))
}

pub fn weighted_squared_error(graph: Graph, orientations: Map<CameraId, Rotation>) -> F64 {
  var total = 0.0
  for id in graph.edges() {
    edge = edge_of(graph, id)
    from = orientation_of(orientations, edge.from)
    to = orientation_of(orientations, edge.to)
    total += edge.weight * angle_between(from.times(edge.rotation), to).powi(2)
  }

  total
}

// With so few cameras, generated edges often form cycles, and often join the same pair.
pub type Number = Int where 0 <= it < 9
pub type Pairs = List<(Number, Number)> where it.size <= 30

// Returns the lowest number that each camera is connected to.
pub fn lowest_connected(camera_count: Size, pairs: [(Size, Size)]) -> List<Size> {
  var lowest = List<Size>.filled_by(camera_count, number => number)
  for _ in 0..camera_count {
    for (a, b) in pairs {
      lowest[a] = min(lowest[a], lowest[b])
      lowest[b] = lowest[a]
    }
  }

  lowest
}

pub fn without_loops(pairs: Pairs) -> List<(Size, Size)> {
  var kept = List<(Size, Size)>()
  for (a, b) in pairs {
    if a != b { kept.push((a, b)) }
  }

  kept
}
