import rotationgraph { Cycle, EdgeId, Graph }
import extra/space { Mat3 }
import ./lookups { edge_of }
import ./scenes { Number, Pairs, Scene, lowest_connected, without_loops }

test "two edges between one pair of cameras make a cycle" {
  var scene = Scene(2, seed: 1)
  scene.measure(0, 1)
  scene.measure(1, 0, error: 0.02)
  expect scene.graph.solve().cycles is [cycle]
    and cycle.steps.size == 2
    and (cycle.error - 0.02).abs() < 1e-12
}

test "cycles are as short as the graph's own cells" {
  var strip = Scene(60, seed: 1), grid = Scene(64, seed: 1)
  strip.measure_strip(reach: 3, error: 0.0)
  grid.measure_grid(width: 8, error: 0.0)
  expect strip.graph.solve().cycles.map(cycle => cycle.steps.size) == List.filled(115, 3)
  expect grid.graph.solve().cycles.map(cycle => cycle.steps.size) == List.filled(49, 4)
}

// Composes a cycle as matrices, expecting it to be a closed walk, and returns its angle's cosine.
fn cosine_around(graph: Graph, cycle: Cycle) -> F64 {
  var total = Mat3<F64>.identity()
  for position, step in cycle.steps {
    expect step.to == cycle.steps[(position + 1) % cycle.steps.size].from
    edge = edge_of(graph, step.edge)
    matrix = Mat3.from_quat(edge.rotation)
    if (step.from, step.to) == (edge.from, edge.to) {
      total = total.times(matrix)
    } else {
      expect (step.from, step.to) == (edge.to, edge.from)
      total = total.times(matrix.transpose())
    }
  }

  (total.x.x + total.y.y + total.z.z - 1.0) / 2.0
}

// Returns true if no nonempty set of these cycles uses every edge an even number of times.
fn are_independent(cycles: [Cycle], edges: [EdgeId]) -> Bool {
  var reduced = List<u64>()
  for cycle in cycles {
    var bits: u64 = 0
    for step in cycle.steps {
      bits ^= u64(1) << (edges.find(step.edge) else panic("no such edge"))
    }

    for earlier in reduced { bits = min(bits, bits ^ earlier) }
    if bits == 0 { return false }
    reduced.push(bits)
  }

  true
}

test "each part gets a basis of closed walks, after any removal" (
  generated: Pairs,
  removed: Number,
  seed: u8,
) {
  var pairs = without_loops(generated), scene = Scene(9, seed)
  for (from, to) in pairs { scene.measure(from, to, error: 0.3 * scene.rng.float()) }
  scene.graph.remove_camera(scene.cameras[removed])
  pairs.retain(((a, b)) => a != removed and b != removed)
  cycles = scene.graph.solve().cycles

  firsts = lowest_connected(9, pairs)
  for first in Set.of(firsts) {
    members = List.filled_by(9, number => number).filter(number => firsts[number] == first)
    edge_count = pairs.count(((a, _)) => members.has(a))
    cycle_count =
      cycles.count(cycle => members.any(number => scene.cameras[number] == cycle.steps[0].from))
    expect cycle_count == edge_count - members.size + 1
  }

  expect are_independent(cycles, scene.graph.edges())
  for cycle in cycles {
    expect (cosine_around(scene.graph, cycle) - cycle.error.cos()).abs() < 1e-12
    expect Set.of(cycle.steps.map(step => step.from)).size == cycle.steps.size
  }
}
