// Six cameras stand in a ring, 60 degrees apart, and each pair has been measured with a little
// noise. One pair was mismatched, so its measurement is 40 degrees out.

import rotationgraph { CameraId, EdgeId, Graph, Options, Rotation, Solution }
import vectors { vec3 }
import extra/space { Quat }

const camera_names = ["A", "B", "C", "D", "E", "F"]
const options = Options { threshold: 3.0.to_radians() }

fn turn(degrees: F64) -> Rotation {
  Quat.from_rotation_vector(vec3(0.0, 0.0, degrees.to_radians()))
}

fn degrees(angle: F64) -> Text { "{angle.to_degrees().to_fixed(1)}°" }

fn name_of(camera: CameraId, names: Map<CameraId, Text>) -> Text {
  names.get(camera) else panic("every camera has a name")
}

fn edge_name(graph: Graph, id: EdgeId, names: Map<CameraId, Text>) -> Text {
  edge = graph.edge(id) else panic("a reported edge is in the graph")
  "{name_of(edge.from, names)}-{name_of(edge.to, names)}"
}

fn print_report(graph: Graph, solution: Solution, names: Map<CameraId, Text>) {
  for camera, orientation in solution.orientations {
    Console.print("  {name_of(camera, names)} faces {degrees(orientation.to_rotation_vector().z)}")
  }

  for id, positions in solution.outliers {
    residual = solution.residuals.get(id).map(angle => degrees(angle)) else "unknown"
    Console.print("  {edge_name(graph, id, names)} is flagged, with a residual of {residual}")
    for position in positions {
      cycle = solution.cycle_at(position)
      route = cycle.steps.map(step => name_of(step.from, names)).join("-")
      Console.print("    the cycle {route} is out by {degrees(cycle.error)}")
    }
  }

  for id in solution.cleared { Console.print("  {edge_name(graph, id, names)} is cleared") }
}

fn main() {
  var graph = Graph.new(), names = Map<CameraId, Text>()
  for name in camera_names { names[graph.add_camera()] = name }

  cameras = graph.cameras()
  for to in 0..cameras.size {
    for from in 0..to {
      error = if (from, to) == (2, 4) { 40.0 } else { 0.4 * F64((from + to) % 3 - 1) }
      graph.add_edge(cameras[from], cameras[to], turn(60.0 * F64(to - from) + error))
    }
  }

  Console.print("A plain solve:")
  print_report(graph, graph.solve(options), names)

  // That flags all the edges of a failing cycle. Sifting clears those that aren't to blame.
  Console.print("With sifting:")
  print_report(graph, graph.solve(Options { ..options, sift: true }), names)
}
