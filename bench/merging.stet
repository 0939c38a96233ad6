// Times merges in large graphs. test/timing.sh builds and runs it.

import rotationgraph { CameraId, Graph, Rotation }
import ../tests/runs { exit_code }
import ../tests/shapes { chain_pairs }

fn add_chain(edit graph: Graph, count: Size) -> List<CameraId> {
  cameras = List.filled_by(count, _ => graph.add_camera())
  for (from, to) in chain_pairs(count) {
    graph.add_edge(cameras[from], cameras[to], Rotation.identity())
  }

  cameras
}

// Merges each camera of one chain into the one at the same place in another.
fn merges_chains() -> Bool {
  var graph = Graph.new()
  first = add_chain(edit graph, 50_000)
  second = add_chain(edit graph, 50_000)
  edges = graph.edges()

  start = Clock.monotonic()
  for i, duplicate in second { graph.merge_camera(duplicate, into: first[i]) }
  elapsed = Clock.monotonic() - start

  Console.print("chains: {second.size} merges in {elapsed}")
  for number, id in edges {
    edge = graph.edge(id) else return false
    if edge.from != first[number % 49_999] or edge.to != first[number % 49_999 + 1] { return false }
  }

  graph.cameras() == first and graph.edges() == edges and edges.size == 99_998 and elapsed < 2s
}

// Merges two cameras that each have an edge to and from every other, and as many between them.
fn merges_hubs() -> Bool {
  var graph = Graph.new()
  kept = graph.add_camera()
  duplicate = graph.add_camera()
  for _ in 0..50_000 {
    other = graph.add_camera()
    for (a, b) in [(kept, other), (duplicate, other), (kept, duplicate)] {
      graph.add_edge(a, b, Rotation.identity())
      graph.add_edge(b, a, Rotation.identity())
    }
  }

  start = Clock.monotonic()
  graph.merge_camera(duplicate, into: kept)
  elapsed = Clock.monotonic() - start

  Console.print("hubs: one merge in {elapsed}")
  graph.edges().size == 200_000 and elapsed < 2s
}

fn main() -> u8 { exit_code([merges_chains(), merges_hubs()]) }
