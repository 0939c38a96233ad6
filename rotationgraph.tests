import ./tests/lookups { edge_of }

const identity: Rotation = Quat.identity()

test "removing a camera removes its edges, and the other ids stay valid" {
  var graph = Graph.new()
  a = graph.add_camera()
  b = graph.add_camera()
  c = graph.add_camera()
  ab = graph.add_edge(a, b, identity)
  ca = graph.add_edge(c, a, identity)
  bc = graph.add_edge(b, c, identity, weight: 3.0)

  expect graph.remove_camera(a) and not graph.remove_camera(a)
  d = graph.add_camera()
  db = graph.add_edge(d, b, identity)
  expect graph.cameras() == [b, c, d] and graph.edges() == [bc, db]
  expect not graph.has_camera(a) and graph.edge(ab) is none and graph.edge(ca) is none
  expect graph.edge(bc) == Edge { from: b, to: c, rotation: identity, weight: 3.0 }
}

test "an edge that makes no sense is refused" {
  var graph = Graph.new()
  a = graph.add_camera()
  b = graph.add_camera()
  gone = graph.add_camera()
  graph.remove_camera(gone)
  nan = 0.0 / 0.0

  expect graph.add_edge(a, gone, identity) fails EdgeError.unknown_camera(gone)
  expect graph.add_edge(gone, a, identity) fails EdgeError.unknown_camera(gone)
  expect graph.add_edge(a, a, identity) fails :same_camera
  for part in [0.0, 1e-200, 1e200, nan, F64.infinity()] {
    expect graph.add_edge(a, b, Quat { parts: [0.0, part, 0.0, 0.0] }) fails :invalid_rotation
  }

  for weight in [0.0, -1.0, nan, F64.infinity()] {
    expect graph.add_edge(a, b, identity, weight) fails :invalid_weight
  }

  expect graph.edges().is_empty()
}

test "an edge with several faults is refused for the first" {
  var graph = Graph.new()
  [a, b, c, d] = List.filled_by(4, _ => graph.add_camera()) else panic("there are four cameras")
  graph.remove_camera(b)
  graph.remove_camera(c)
  zero: Rotation = Quat { parts: [0.0; 4] }

  expect graph.add_edge(c, b, zero, weight: 0.0) fails EdgeError.unknown_camera(c)
  expect graph.add_edge(a, b, zero, weight: 0.0) fails EdgeError.unknown_camera(b)
  expect graph.add_edge(a, a, zero, weight: 0.0) fails :same_camera
  expect graph.add_edge(a, d, zero, weight: 0.0) fails :invalid_rotation
  expect graph.add_edge(a, d, identity, weight: 0.0) fails :invalid_weight
}

test "each of solve's errors says what's wrong" {
  expect "{SolveError.invalid_threshold}" == "the threshold has to be an angle of zero or more"
  expect "{SolveError.invalid_tolerance}" == "the tolerance has to be an angle above zero"
  expect "{SolveError.invalid_drift}" == "the drift has to be an angle of zero or more"
  expect "{SolveError.not_converged}"
    == "the orientations didn't settle within the tolerance in max_rounds rounds"
}

test "a rotation is scaled to unit length" {
  var graph = Graph.new()
  id = graph.add_edge(graph.add_camera(), graph.add_camera(), Quat { parts: [0.0, 0.0, 0.0, 4.0] })
  expect graph.edge(id)?.rotation == identity
}

test "a quaternion of any length is stored as the same rotation at unit length, or refused" (
  parts: [i8; 4],
) {
  length = parts.sum(part => F64(part) * F64(part)).sqrt()
  if length == 0.0 { return }

  var graph = Graph.new()
  a = graph.add_camera()
  b = graph.add_camera()
  for exponent in -320..=300 {
    var given = identity
    for i, part in parts { given.parts[i] = F64(part) * 10.0.pow(F64(exponent)) }
    id = graph.add_edge(a, b, given) catch :invalid_rotation {
      expect exponent.abs() > 150
      continue
    }

    stored = edge_of(graph, id)
    for i, part in parts {
      expect (stored.rotation.parts[i] - F64(part) / length).abs() < 1e-15
    }
  }
}

// A number picks one of the ids that have been given out so far, even one that has been removed.
type Change = add_camera | add_edge(u8, u8) | remove_camera(u8) | remove_edge(u8) | merge(u8, u8)
data ModelEdge { id: EdgeId, from: CameraId, to: CameraId }

test "a graph agrees with two plain lists" (changes: List<Change>) {
  var graph = Graph.new(), edges = List<ModelEdge>(), edges_ever = List<EdgeId>()
  var cameras = List.filled_by(3, _ => graph.add_camera())
  var cameras_ever = copy cameras
  for change in changes {
    match change {
      :add_camera => {
        camera = graph.add_camera()
        expect not cameras_ever.has(camera)
        cameras.push(camera)
        cameras_ever.push(camera)
      }
      :add_edge(first, second) => {
        from = cameras_ever[Int(first) % cameras_ever.size]
        to = cameras_ever[Int(second) % cameras_ever.size]
        if from != to and cameras.has(from) and cameras.has(to) {
          id = graph.add_edge(from, to, identity)
          expect not edges_ever.has(id)
          edges.push(ModelEdge { id, from, to })
          edges_ever.push(id)
        } else {
          expect graph.add_edge(from, to, identity) fails _
        }
      }
      :remove_camera(pick) => {
        camera = cameras_ever[Int(pick) % cameras_ever.size]
        expect graph.remove_camera(camera) == cameras.has(camera)
        cameras.retain(other => other != camera)
        edges.retain(edge => edge.from != camera and edge.to != camera)
      }
      :remove_edge(pick) => if not edges_ever.is_empty() {
        id = edges_ever[Int(pick) % edges_ever.size]
        expect graph.remove_edge(id) == edges.any(edge => edge.id == id)
        edges.retain(edge => edge.id != id)
      }
      :merge(first, second) => {
        duplicate = cameras_ever[Int(first) % cameras_ever.size]
        kept = cameras_ever[Int(second) % cameras_ever.size]
        if duplicate != kept and cameras.has(duplicate) and cameras.has(kept) {
          graph.merge_camera(duplicate, into: kept)
          cameras.retain(other => other != duplicate)
          for edit edge in edges {
            if edge.from == duplicate { edge.from = kept }
            if edge.to == duplicate { edge.to = kept }
          }

          edges.retain(edge => edge.from != edge.to)
        } else {
          expect graph.merge_camera(duplicate, into: kept) fails _
        }
      }
    }

    expect graph.cameras() == cameras and graph.edges() == edges.map(edge => edge.id)
    for edge in edges {
      expect graph.edge(edge.id) is some(found) and (found.from, found.to) == (edge.from, edge.to)
    }
  }
}
