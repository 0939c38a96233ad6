// Estimates the orientations of cameras from noisy measurements of how pairs of them are rotated
// relative to each other.

pub module

part solution, sifting, rules, proofs/solution, proofs/sifting

import idmap { Groups, Id, IdMap }
import extra/space { Quat }

pub type Rotation = Quat<F64>

// An id is never given out twice, and only has a meaning in the graph that made it and its copies.
pub type CameraId = Id<CameraEntry>
pub type EdgeId = Id<EdgeEntry>

// A measurement, which says that the orientation of `to` is that of `from` times `rotation`.
// A trusted edge is never flagged.
pub data Edge {
  from: CameraId,
  to: CameraId,
  rotation: Rotation,
  weight: F64,
  is_trusted: Bool = false,
}

// A removal reorders an IdMap, so each entry has a serial number that says when it was added.
pub type CameraEntry { serial: Int }
pub type EdgeEntry { serial: Int, edge: Edge }

pub type Graph {
  camera_entries: IdMap<CameraEntry> = IdMap.new(),
  edge_entries: IdMap<EdgeEntry> = IdMap.new(),
  leaving: Groups<CameraEntry, EdgeEntry> = Groups.new(),
  arriving: Groups<CameraEntry, EdgeEntry> = Groups.new(),
  next_serial: Int = 0,
}
  // Every edge joins two distinct cameras that are present.
  claim every id: EdgeId {
    if @edge_entries.get(id) is some(entry) {
      entry.edge.from != entry.edge.to
        and @camera_entries.has(entry.edge.from)
        and @camera_entries.has(entry.edge.to)
    }
  }

  // Every edge has a weight that can be averaged.
  claim every id: EdgeId {
    if @edge_entries.get(id) is some(entry) { entry.edge.weight > 0.0 }
  }

  // Any two cameras have an order, and the next will come after them all.
  claim every a: CameraId {
    every b: CameraId {
      if a != b
          and @camera_entries.get(a) is some(first)
          and @camera_entries.get(b) is some(second) {
        first.serial != second.serial
      }
    }
  }
  claim every id: CameraId {
    if @camera_entries.get(id) is some(entry) { entry.serial <= @next_serial }
  }

  // Each edge is listed under both of its cameras, and nothing else is listed.
  claim @leaving.joins(@camera_entries, @edge_entries)
  claim @arriving.joins(@camera_entries, @edge_entries)
  claim every id: EdgeId {
    if @edge_entries.get(id) is some(entry) {
      @leaving.owner_of(id) == entry.edge.from and @arriving.owner_of(id) == entry.edge.to
    }
  }

  // No change alters which of two cameras was added first.
  claim every method {
    every a: CameraId {
      every b: CameraId {
        if (old self).is_earlier(a, b) and @has_camera(a) and @has_camera(b) { @is_earlier(a, b) }
      }
    }
  }

pub type EdgeError = unknown_camera(CameraId) | same_camera | invalid_rotation | invalid_weight

EdgeError is Shown {
  fn text(self) -> Text {
    match self {
      :unknown_camera(camera) => "camera {camera} isn't in the graph"
      :same_camera => "an edge has to join two different cameras"
      :invalid_rotation => "a rotation has to be a quaternion that can be scaled to unit length"
      :invalid_weight => "a weight has to be a finite number above zero"
    }
  }
}

pub type MergeError = unknown_kept(CameraId) | unknown_duplicate(CameraId) | same_camera

MergeError is Shown {
  fn text(self) -> Text {
    match self {
      :unknown_kept(camera) => "camera {camera}, the one to keep, isn't in the graph"
      :unknown_duplicate(camera) => "camera {camera}, the duplicate, isn't in the graph"
      :same_camera => "a camera can't be merged into itself"
    }
  }
}

pub fn Graph.new() -> Graph {
  claim every id: CameraId { not result.has_camera(id) }
  claim every id: EdgeId { result.edge(id) is none }

  Graph {}
}

pub fn Graph.has_camera(self, id: CameraId) -> Bool { @camera_entries.has(id) }

// Returns none if the edge has been removed.
pub fn Graph.edge(self, id: EdgeId) -> Edge? { @edge_entries.get(id)?.edge }

fn Graph.trusts(self, id: EdgeId) -> Bool { @edge(id) is some(edge) and edge.is_trusted }

// Returns the cameras in the order that they were added.
pub fn Graph.cameras(self) -> List<CameraId> {
  claim every id: CameraId { result.has(id) == @has_camera(id) }
  claim are_distinct(result)
  claim @are_in_order(result)

  @camera_entries.ids().sorted_by(id => @camera_entries.at(id).serial)
}

// Returns the edges in the order that they were added.
pub fn Graph.edges(self) -> List<EdgeId> {
  claim every id: EdgeId { result.has(id) == (@edge(id) is not none) }
  claim are_distinct(result)

  @edge_entries.ids().sorted_by(id => @edge_entries.at(id).serial)
}

pub fn Graph.add_camera(edit self) -> CameraId {
  claim not (old self).has_camera(result)
  claim every id: CameraId {
    @has_camera(id) == (id == result or (old self).has_camera(id))
  }

  claim every id: CameraId {
    if (old self).has_camera(id) { @is_earlier(id, result) }
  }

  claim every id: EdgeId { identical(@edge(id), (old self).edge(id)) }

  @next_serial += 1
  @camera_entries.add(CameraEntry { serial: @next_serial })
}

// Adds the measurement that the orientation of `to` is that of `from` times `rotation`, which is
// scaled to unit length. An edge with twice the weight counts as much as two edges. A trusted
// edge counts in cycles and averaging like any other, but is never flagged.
pub fn Graph.add_edge(
  edit self,
  from: CameraId,
  to: CameraId,
  rotation: Rotation,
  weight: F64 = 1.0,
  is_trusted: Bool = false,
) -> ignorable EdgeId fails EdgeError {
  claim succeeds
    == (@has_camera(from)
      and @has_camera(to)
      and from != to
      and rotation.normalize() is not none
      and weight.is_finite()
      and weight > 0.0)
  claim if fails { identical(self, old self) }
  claim if succeeds {
    (old self).edge(result) is none
      and @edge(result) is some(edge)
      and edge.from == from
      and edge.to == to
      and identical(some(edge.rotation), rotation.normalize()?.normalize())
      and identical(edge.weight, weight)
      and edge.is_trusted == is_trusted
  }

  claim if succeeds {
    every id: EdgeId { id == result or identical(@edge(id), (old self).edge(id)) }
  }

  claim every id: CameraId { @has_camera(id) == (old self).has_camera(id) }

  if not @has_camera(from) { fail :unknown_camera(from) }
  if not @has_camera(to) { fail :unknown_camera(to) }
  if from == to { fail :same_camera }

  // A very short quaternion's squares have few digits, so one pass only gets it near unit length.
  unit = rotations.renormalized(rotation.normalize() else fail :invalid_rotation)
  if not (weight.is_finite() and weight > 0.0) { fail :invalid_weight }

  @next_serial += 1
  id = @edge_entries.add(EdgeEntry {
    serial: @next_serial,
    edge: Edge { from, to, rotation: unit, weight, is_trusted },
  })

  @leaving.put(from, id)
  @arriving.put(to, id)
  id
}

// Returns false if the edge wasn't in the graph.
pub fn Graph.remove_edge(edit self, id: EdgeId) -> ignorable Bool {
  claim result == ((old self).edge(id) is not none)
  claim @edge(id) is none
  claim every other: EdgeId {
    other == id or identical(@edge(other), (old self).edge(other))
  }

  claim every camera: CameraId { @has_camera(camera) == (old self).has_camera(camera) }

  _ = @leaving.remove_member(id)
  _ = @arriving.remove_member(id)
  @edge_entries.remove(id) is not none
}

// Removes a camera and its edges. Returns false if it wasn't in the graph.
pub fn Graph.remove_camera(edit self, id: CameraId) -> ignorable Bool {
  claim result == (old self).has_camera(id)
  claim every other: CameraId {
    @has_camera(other) == (other != id and (old self).has_camera(other))
  }

  claim every edge: EdgeId {
    if (old self).touches(edge, id) {
      @edge(edge) is none
    } else {
      identical(@edge(edge), (old self).edge(edge))
    }
  }

  edges = @leaving.members_of(id) + @arriving.members_of(id)
  for done, edge in edges {
    invariant every other: EdgeId {
      if edges[..done].has(other) {
        @edge(other) is none
      } else {
        identical(@edge(other), (old self).edge(other))
      }
    }

    @remove_edge(edge)
  }

  @camera_entries.remove(id) is not none
}

// Moves the edges of `duplicate` to the camera `into`, under the same ids, and removes `duplicate`.
// Edges between the two are removed with it, since an edge can't join a camera to itself.
pub fn Graph.merge_camera(edit self, duplicate: CameraId, into: CameraId) fails MergeError {
  claim never panics
  claim succeeds
    == ((old self).has_camera(into) and (old self).has_camera(duplicate) and duplicate != into)
  claim (fails :unknown_kept(into)) == not (old self).has_camera(into)
  claim (fails :unknown_duplicate(duplicate))
    == ((old self).has_camera(into) and not (old self).has_camera(duplicate))
  claim (fails :same_camera) == ((old self).has_camera(into) and duplicate == into)
  claim if fails { identical(self, old self) }
  claim if succeeds {
    every id: CameraId {
      @has_camera(id) == (id != duplicate and (old self).has_camera(id))
    }
  }

  // Each edge is as if it had been added with the kept camera in the duplicate's place.
  claim if succeeds {
    every id: EdgeId {
      if (old self).edge(id) is some(edge) and renamed(edge, duplicate, into) is some(moved) {
        identical(@edge(id), some(moved))
      } else {
        @edge(id) is none
      }
    }
  }

  // An edge that the duplicate wasn't on is left alone, and no third camera gains or loses one.
  claim every id: EdgeId {
    (old self).touches(id, duplicate) or identical(@edge(id), (old self).edge(id))
  }

  claim every id: EdgeId {
    every third: CameraId {
      if third != duplicate and third != into {
        @touches(id, third) == (old self).touches(id, third)
      }
    }
  }

  // Each edge that's left keeps its place in the order.
  claim every id: EdgeId {
    if @edge_entries.get(id) is some(entry) {
      (old self).edge_entries.get(id)?.serial == entry.serial
    }
  }

  if not @has_camera(into) { fail :unknown_kept(into) }
  if not @has_camera(duplicate) { fail :unknown_duplicate(duplicate) }
  if duplicate == into { fail :same_camera }

  edges = @leaving.members_of(duplicate) + @arriving.members_of(duplicate)
  for done, id in edges {
    invariant every other: EdgeId {
      if edges[..done].has(other)
          and (old self).edge_entries.get(other) is some(entry)
          and renamed(entry.edge, duplicate, into) is some(moved) {
        identical(@edge_entries.get(other), some(EdgeEntry { ..entry, edge: moved }))
      } else {
        identical(@edge_entries.get(other), (old self).edge_entries.get(other))
      }
    }

    edit edge = @edge_entries.at(id).edge
    if edge.from == into or edge.to == into { continue }
    if edge.from == duplicate {
      edge.from = into
      @leaving.put(into, id)
    } else {
      edge.to = into
      @arriving.put(into, id)
    }
  }

  @remove_camera(duplicate)
}

// Both cameras are present, and `a` was added before `b`.
spec fn Graph.is_earlier(self, a: CameraId, b: CameraId) -> Bool {
  @camera_entries.get(a) is some(first)
    and @camera_entries.get(b) is some(second)
    and first.serial < second.serial
}

spec fn Graph.are_in_order(self, cameras: [CameraId]) -> Bool {
  every j in 0..cameras.size {
    every i in 0..j { @is_earlier(cameras[i], cameras[j]) }
  }
}

spec fn Graph.touches(self, id: EdgeId, camera: CameraId) -> Bool {
  @edge(id) is some(edge) and (edge.from == camera or edge.to == camera)
}

// The edge with `kept` in the duplicate's place, or none if it would then join a camera to itself.
spec fn renamed(edge: Edge, duplicate: CameraId, kept: CameraId) -> Edge? {
  from = if edge.from == duplicate { kept } else { edge.from }
  to = if edge.to == duplicate { kept } else { edge.to }
  if from == to { none } else { Edge { ..edge, from, to } }
}

spec fn are_distinct<T>(ids: [Id<T>]) -> Bool {
  every j in 0..ids.size {
    every i in 0..j { ids[i] != ids[j] }
  }
}
