// Sifts graphs of realistic sizes and shapes, and compares the answers with the truth.

import rotationgraph { CameraId, Graph, Options }
import vectors { vec3 }
import ../tests/lookups { edge_of }
import ../tests/runs { exit_code, score }
import ../tests/scenes { Scene }
import ../tests/shapes { Pair, chain_pairs, nearest_pairs, random_pairs }

const sifting = Options { sift: true }
const drifting = Options { sift: true, drift: 0.6.to_radians() }

// Scatters the photos over a square, and joins each to its 20 nearest. Returns how far east each
// is.
fn survey_photos(edit scene: Scene) -> List<F64> {
  places = scene.cameras.map(_ => vec3(scene.rng.float(), scene.rng.float(), 0.0))
  scene.survey(nearest_pairs(places, degree: 20), noise_degrees: 1.0, wrong_share: 0.3)
  places.map(place => place.x)
}

fn is_right_about_photos(name: Str, scene: Scene) -> Bool {
  found = score(name, scene, sifting)
  found.solution.parts.size == 1
    and found.missed == 0
    and found.good_flagged * 100 < scene.graph.edges().size - scene.wrong.size
    and found.degrees_out < 2.0
}

fn sifts_photos(seed: Int) -> Bool {
  var scene = Scene(500, seed)
  _ = survey_photos(edit scene)
  is_right_about_photos("photos", scene)
}

// One survey has the 300 photos furthest west, and another the 300 furthest east. So the middle 100
// come twice, and so do the matches among them.
fn sifts_merged_photos(seed: Int) -> Bool {
  var source = Scene(500, seed)
  eastings = survey_photos(edit source)
  west_to_east = List<Size>.filled_by(500, number => number).sorted_by(number => eastings[number])
  wrong = Set.of(source.wrong)

  var merged = Scene { ..source, graph: Graph.new(), cameras: [], truth: [], wrong: [] }
  var originals = Map<Size, CameraId>()
  for photos in [west_to_east[..300], west_to_east[200..]] {
    var cameras = Map<CameraId, CameraId>()
    for photo in photos.sorted() { cameras[source.cameras[photo]] = merged.graph.add_camera() }
    for id in source.graph.edges() {
      edge = edge_of(source.graph, id)
      if cameras.get(edge.from) is some(from) and cameras.get(edge.to) is some(to) {
        added = merged.graph.add_edge(from, to, edge.rotation)
        if wrong.has(id) { merged.wrong.push(added) }
      }
    }

    for photo in photos {
      camera = cameras.get(source.cameras[photo]) else panic("each photo was added")
      if originals.get(photo) is some(original) {
        merged.graph.merge_camera(camera, into: original)
      } else {
        originals[photo] = camera
        merged.cameras.push(camera)
        merged.truth.push(source.truth[photo])
      }
    }
  }

  is_right_about_photos("merged photos", merged)
}

// A robot goes four times around a loop of 500 poses, and matches every 20th with the lap before.
fn robot_run(seed: Int, wrong_share: F64, trusts_odometry: Bool) -> Scene {
  var scene = Scene(2000, seed)
  scene.survey(chain_pairs(2000), noise_degrees: 0.3, is_trusted: trusts_odometry)
  closures = List<Pair>.filled_by(75, i => (500 + 20 * i, 20 * i))
  scene.survey(closures, noise_degrees: 0.3, wrong_share)
  scene
}

fn sifts_robot(seed: Int) -> Bool {
  scene = robot_run(seed, wrong_share: 0.2, trusts_odometry: true)
  found = score("robot", scene, drifting)
  scene.wrong.size >= 10
    and found.solution.parts.size == 1
    and found.missed == 0
    and found.good_flagged == 0
}

// With no trust and no drift, honest noise breaks this run into hundreds of parts.
fn keeps_clean_run(seed: Int) -> Bool {
  scene = robot_run(seed, wrong_share: 0.0, trusts_odometry: false)
  found = score("clean run", scene, drifting)
  found.solution.parts.size == 1
    and found.good_flagged == 0
    and score("clean run with no drift", scene, sifting).solution.parts.size >= 200
}

// A plain solve flags 99% of these edges.
fn sifts_collection(seed: Int) -> Bool {
  var scene = Scene(10_000, seed)
  pairs = random_pairs(10_000, 100_000, edit scene.rng)
  scene.survey(pairs, noise_degrees: 0.5, wrong_share: 0.3)
  found = score("collection", scene, sifting)
  found.missed == 0
    and found.largest_part >= 9900
    and found.elapsed < 10s
    and found.solution.outliers.size + found.solution.cleared.size >= 98_000
}

fn main() -> u8 {
  merged_count = List.filled_by(20, seed => sifts_merged_photos(seed)).count(is_right => is_right)
  Console.print("merged photos: {merged_count} of 20 right")
  exit_code([
    sifts_photos(seed: 1),
    merged_count >= 19,
    sifts_robot(seed: 1),
    keeps_clean_run(seed: 1),
    sifts_collection(seed: 1),
  ])
}
