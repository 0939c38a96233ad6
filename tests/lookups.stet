// Looks up what a test knows to be there.

import rotationgraph { CameraId, Edge, EdgeId, Graph, Rotation, Solution }

pub fn edge_of(graph: Graph, id: EdgeId) -> Edge {
  graph.edge(id) else panic("the edge is present")
}

pub fn orientation_of(orientations: Map<CameraId, Rotation>, camera: CameraId) -> Rotation {
  orientations.get(camera) else panic("every camera is oriented")
}

pub fn part_of(solution: Solution, camera: CameraId) -> Int {
  solution.parts.find_where(part => part.cameras.has(camera))
    else panic("every camera is in a part")
}
