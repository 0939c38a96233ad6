// Sifting, which goes on from the flagging that the basis gives.

part of rotationgraph

// Checks the edges that aren't among `outliers` by a basis of their own, and so on until a check
// flags nothing. Returns the cycles that flagged something.
fn Graph.check_again(
  self,
  cameras: [CameraId],
  outliers: Map<EdgeId, List<Size>>,
  options: Options,
) -> List<Cycle> {
  proved require are_distinct(cameras)
  proved require every id: CameraId {
    if @has_camera(id) { cameras.has(id) }
  }

  claim never panics except [counts.plus]
  claim terminates
  claim every cycle in result { @is_measured(cycle, options) and @flags_an_edge(cycle) }

  var found = List<Cycle>(), kept = @unflagged_edges(outliers)
  loop {
    decreases kept.size

    var cycles = @cycles_of(@numbered(cameras, kept), cameras, kept, options)
    cycles.retain(cycle => @flags_an_edge(cycle))
    flagged = @find_outliers(cycles)
    checked_count = kept.size
    kept.retain(id => not flagged.has(id))
    if kept.size == checked_count { return found }
    found.append(cycles)
  }
}

fn Graph.flags_an_edge(self, cycle: Cycle) -> Bool {
  cycle.error > cycle.limit and cycle.steps.any(step => not @trusts(step.edge))
}

// Returns the flagged edges that a pass clears. `trees` and `orientations` are what the unflagged
// edges give, and `measured` has every edge.
fn edges_to_clear(
  outliers: Map<EdgeId, List<Size>>,
  measured: Network,
  edges: [EdgeId],
  trees: Forest,
  orientations: [Rotation],
  threshold: F64,
) -> Set<EdgeId> {
  proved require are_distinct(edges), edges.size == measured.links.size
  proved require trees.roots.size == measured.camera_count(), orientations.size == trees.roots.size
  proved require every root in trees.roots { root < trees.roots.size }
  claim never panics except [rotations.renormalized]
  claim every id in result { outliers.has(id) and edges.has(id) }
  claim every number, link in measured.links {
    if outliers.has(edges[number]) and trees.roots[link.from] == trees.roots[link.to] {
      result.has(edges[number]) == (link.residual(orientations) <= threshold)
    }
  }

  is_supporter = joins.find_supporters(measured, trees, orientations, threshold)
  var found = Set<EdgeId>()
  for number, link in measured.links {
    invariant every id in found { edges[..number].has(id) }

    if not outliers.has(edges[number]) { continue }
    agrees = if trees.roots[link.from] == trees.roots[link.to] {
      link.residual(orientations) <= threshold
    } else {
      is_supporter[number]
    }

    if agrees { found.add(edges[number]) }
  }

  found
}

// Moves these flagged edges from `outliers` to `cleared`.
fn clear(edges: Set<EdgeId>, edit outliers: Map<EdgeId, List<Size>>, edit cleared: Set<EdgeId>) {
  proved require not edges.is_empty(), every id in edges { outliers.has(id) }
  claim outliers.size < old outliers.size
  claim every id: EdgeId {
    identical(outliers.get(id), if edges.has(id) { none } else { (old outliers).get(id) })
  }

  claim every id: EdgeId { cleared.has(id) == ((old cleared).has(id) or edges.has(id)) }

  outliers.retain((id, _) => not edges.has(id))
  cleared.add_all(edges)
}
