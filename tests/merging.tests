// Merging a duplicate camera into one that's kept.

import rotationgraph { CameraId, Edge, EdgeError, MergeError, Options, Rotation }
import ./scenes {
  Number, Pairs, Scene, about_z, angle_between, identity, is_degrees, without_loops,
}

fn two_surveys() -> Scene {
  var scene = Scene(4, seed: 1)
  scene.turn(0, 1, 30.0)
  scene.turn(2, 3, 40.0)
  scene
}

fn is_turn(rotation: Rotation?, degrees: F64) -> Bool {
  rotation is some(found) and is_degrees(angle_between(found, about_z(degrees.to_radians())), 0.0)
}

fn is_edge(edge: Edge?, from: CameraId, to: CameraId, degrees: F64) -> Bool {
  edge is some(found) and (found.from, found.to) == (from, to) and is_turn(found.rotation, degrees)
}

test "merging a shared photo puts two surveys in one frame" {
  scene = two_surveys()
  var graph = scene.graph
  [a, b, c, d] = scene.cameras else panic("there are four cameras")
  [ab, cd] = graph.edges() else panic("there are two edges")
  expect graph.solve().parts.size == 2

  graph.merge_camera(c, into: b)
  expect graph.cameras() == [a, b, d] and graph.edges() == [ab, cd]
  expect is_edge(graph.edge(cd), b, d, 40.0)

  solution = graph.solve()
  expect solution.parts.size == 1
  for (camera, degrees) in [(a, 0.0), (b, 30.0), (d, 70.0)] {
    expect is_turn(solution.orientations.get(camera), degrees)
  }
}

test "the kept camera and a moved edge keep their places in the order" {
  scene = two_surveys()
  var graph = scene.graph
  [a, b, c, d] = scene.cameras else panic("there are four cameras")
  [ab, cd] = graph.edges() else panic("there are two edges")

  graph.merge_camera(a, into: d)
  expect graph.cameras() == [b, c, d] and graph.edges() == [ab, cd]
  expect is_edge(graph.edge(ab), d, b, 30.0)

  solution = graph.solve()
  expect solution.parts is [part] and part.fixed == b
  for (camera, degrees) in [(b, 0.0), (c, -70.0), (d, -30.0)] {
    expect is_turn(solution.orientations.get(camera), degrees)
  }
}

test "merging a chain's ends closes a cycle, whose edges share its error" {
  var scene = Scene(4, seed: 1)
  edges = [scene.turn(0, 1, 120.0), scene.turn(1, 2, 120.0), scene.turn(2, 3, 123.0)]
  expect scene.graph.solve().cycles.is_empty()

  scene.graph.merge_camera(scene.cameras[3], into: scene.cameras[0])
  solution = scene.graph.solve()
  expect solution.cycles is [cycle] and is_degrees(cycle.error, 3.0)
  expect edges.all(edge => is_degrees(solution.residuals.get(edge), 1.0))
  expect scene.faces(solution, [0.0, 119.0])
}

test "a failing cycle that a merge closes is flagged under the ids it was added with" {
  var scene = Scene(4, seed: 1)
  edges = [scene.turn(0, 1, 120.0), scene.turn(1, 2, 120.0), scene.turn(2, 3, 130.0)]

  scene.graph.merge_camera(scene.cameras[3], into: scene.cameras[0])
  solution = scene.graph.solve()
  expect solution.cycles is [cycle] and is_degrees(cycle.error, 10.0)
  expect Set.of(solution.outliers.keys()) == Set.of(edges)
}

test "edges to a third camera stay separate, and a moved one keeps its weight" {
  var scene = Scene(3, seed: 1)
  [a, b, c] = scene.cameras else panic("there are three cameras")
  ab = scene.turn(0, 1, 10.0)
  ca = scene.graph.add_edge(c, a, about_z((-13.0).to_radians()), weight: 2.0, is_trusted: true)

  scene.graph.merge_camera(c, into: b)
  expect scene.graph.edges() == [ab, ca] and is_edge(scene.graph.edge(ca), b, a, -13.0)
  expect scene.graph.edge(ca) is some(edge) and edge.is_trusted and edge.weight == 2.0

  solution = scene.graph.solve()
  expect solution.cycles is [cycle] and is_degrees(cycle.error, 3.0)
  expect scene.faces(solution, [0.0, 12.0])
}

test "a moved edge that's trusted still isn't flagged" {
  var scene = Scene(3, seed: 1)
  [a, b, c] = scene.cameras else panic("there are three cameras")
  ab = scene.turn(0, 1, 10.0)
  scene.graph.add_edge(c, a, about_z((-40.0).to_radians()), weight: 2.0, is_trusted: true)

  scene.graph.merge_camera(c, into: b)
  solution = scene.graph.solve()
  expect solution.outliers.keys() == [ab] and scene.faces(solution, [0.0, 40.0])
}

test "a duplicate is gone, and its edges go when the kept camera is removed" {
  scene = two_surveys()
  var graph = scene.graph
  [a, b, c, d] = scene.cameras else panic("there are four cameras")
  graph.merge_camera(c, into: b)
  merged = graph

  expect not graph.remove_camera(c)
  expect graph.add_edge(c, a, identity) fails EdgeError.unknown_camera(c)
  expect graph.merge_camera(c, into: a) fails MergeError.unknown_duplicate(c)
  expect graph.merge_camera(a, into: c) fails MergeError.unknown_kept(c)
  expect graph.merge_camera(a, into: a) fails :same_camera
  expect graph.cameras() == merged.cameras() and graph.edges() == merged.edges()
  expect graph.edges().all(id => graph.edge(id) == merged.edge(id))

  expect graph.remove_camera(b)
  expect graph.edges().is_empty() and graph.solve().isolated_cameras() == [a, d]
}

test "a missing kept camera is reported before any other fault" {
  var scene = Scene(2, seed: 1)
  for camera in scene.cameras { scene.graph.remove_camera(camera) }
  kept = scene.cameras[0]
  expect scene.graph.merge_camera(
    scene.cameras[each(0, 1)],
    into: kept,
  ) fails MergeError.unknown_kept(kept)
}

test "a refusal's message says which camera is missing" {
  camera = Scene(1, seed: 1).cameras[0]
  expect "{MergeError.unknown_kept(camera)}"
    == "camera {camera}, the one to keep, isn't in the graph"
  expect "{MergeError.unknown_duplicate(camera)}"
    == "camera {camera}, the duplicate, isn't in the graph"
}

test "edges between the two cameras are removed, whatever their direction or trust" {
  var scene = Scene(3, seed: 1)
  [a, b, c] = scene.cameras else panic("there are three cameras")
  bc = scene.turn(1, 2, 0.0)
  ac = scene.turn(0, 2, 30.0)
  cb = scene.turn(2, 1, 90.0, is_trusted: true)

  scene.graph.merge_camera(c, into: b)
  expect scene.graph.edge(bc) is none and scene.graph.edge(cb) is none
  expect scene.graph.edges() == [ac] and is_edge(scene.graph.edge(ac), a, b, 30.0)

  solution = scene.graph.solve()
  expect solution.cycles.is_empty() and scene.faces(solution, [0.0, 30.0])
}

type Merges = List<(Number, Number)> where it.size <= 4

test "merged cameras solve as if the kept ones had been named from the start" (
  pairs: Pairs,
  merges: Merges,
  seed: u8,
) {
  // Each camera is a copy of the one whose number is in `kept_as`, and faces the same way.
  var kept_as = List<Size>.filled_by(9, number => number), made = List<(Size, Size)>()
  for (duplicate, kept) in merges {
    if duplicate == kept or kept_as[duplicate] != duplicate or kept_as[kept] != kept { continue }
    kept_as = kept_as.map(number => if number == duplicate { kept } else { number })
    made.push((duplicate, kept))
  }

  var merged = Scene(9, seed), direct = Scene(9, seed)
  merged.truth = kept_as.map(number => direct.truth[number])
  spare = direct.graph.add_camera()
  for (duplicate, _) in made { direct.graph.remove_camera(direct.cameras[duplicate]) }
  for number, (from, to) in without_loops(pairs) {
    error = if number % 4 == 0 { 0.3 } else { 0.01 }
    weight = F64(1 + number % 3)
    is_trusted = number % 5 == 0
    merged.measure(from, to, error, weight, is_trusted)
    if kept_as[from] != kept_as[to] {
      direct.measure(kept_as[from], kept_as[to], error, weight, is_trusted)
    } else {
      // This edge would be refused. A stand-in uses up its id, so that the later ids match.
      direct.graph.add_edge(spare, direct.cameras[kept_as[to]], identity)
      direct.rng = merged.rng
    }
  }

  direct.graph.remove_camera(spare)
  for (duplicate, kept) in made {
    merged.graph.merge_camera(merged.cameras[duplicate], into: merged.cameras[kept])
  }

  options = Options { sift: each(false, true) }
  expect merged.graph.solve(options) == direct.graph.solve(options)
}
