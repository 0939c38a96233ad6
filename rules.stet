// The terms that the claims about a solution are stated in.

part of rotationgraph

// Each flagged edge is reported with at least one cycle, and those are exactly the cycles through
// it that exceed their limits. A trusted or cleared edge is reported with none.
spec fn Graph.reports_failing_cycles(
  self,
  outliers: Map<EdgeId, List<Size>>,
  cycles: [Cycle],
  cleared: [EdgeId],
) -> Bool {
  (every edge: EdgeId {
    if outliers.get(edge) is some(positions) { positions.size > 0 }
  })
    and every edge: EdgeId {
      every position: Size {
        blames(outliers, edge, position)
          == (position < cycles.size
            and cycles[position].error > cycles[position].limit
            and passes_along(cycles[position].steps, edge)
            and not @trusts(edge)
            and not cleared.has(edge))
      }
    }
}

// The edge is untrusted, and one of these cycles through it exceeds its limit.
spec fn Graph.is_implicated(self, edge: EdgeId, cycles: [Cycle]) -> Bool {
  not (@edge(edge) is some(found) and found.is_trusted) and any cycle in cycles {
    cycle.error > cycle.limit and passes_along(cycle.steps, edge)
  }
}

// The cycle is a closed walk, and has the right error and limit.
spec fn Graph.is_measured(self, cycle: Cycle, options: Options) -> Bool {
  @has_closed_walk(cycle.steps)
    and identical(cycle.error, @composed(cycle.steps).to_rotation_vector().length())
    and has_limit(cycle, options)
}

spec fn Graph.flags_an_edge(self, cycle: Cycle) -> Bool {
  cycle.error > cycle.limit and any step in cycle.steps { not @trusts(step.edge) }
}

spec fn has_limit(cycle: Cycle, options: Options) -> Bool {
  identical(cycle.limit, max(options.threshold, options.drift * F64(cycle.steps.size).sqrt()))
}

spec fn blames(outliers: Map<EdgeId, List<Size>>, edge: EdgeId, position: Size) -> Bool {
  outliers.get(edge) is some(positions) and positions.has(position)
}

spec fn passes_along(steps: [Step], edge: EdgeId) -> Bool {
  any step in steps { step.edge == edge }
}

// Each step crosses an edge that's present, and ends where the next one, or else the first, starts.
spec fn Graph.has_closed_walk(self, steps: [Step]) -> Bool {
  steps.size > 0
    and steps[steps.size - 1].to == steps[0].from
    and (every i in 1..steps.size { steps[i - 1].to == steps[i].from })
    and every step in steps {
      @edge(step.edge) is some(edge)
        and ((step.from == edge.from and step.to == edge.to)
          or (step.from == edge.to and step.to == edge.from))
    }
}

// Each link has the cameras, the rotation and the weight of the edge with its number.
spec fn Graph.is_numbered(self, links: [Link], cameras: [CameraId], edges: [EdgeId]) -> Bool {
  links.size == edges.size and every number, link in links {
    @edge(edges[number]) is some(edge)
      and cameras.get(link.from) == edge.from
      and cameras.get(link.to) == edge.to
      and identical(link.rotation, edge.rotation)
      and identical(link.weight, edge.weight)
  }
}

// The product of the steps' rotations, each inverted if its step goes against its edge.
spec fn Graph.composed(self, steps: [Step]) -> Rotation {
  step = steps.last() else return Rotation.identity()
  edge = @edge(step.edge) else return Rotation.identity()
  rotation = if step.from == edge.from { edge.rotation } else { edge.rotation.inverse() }
  @composed(steps[..steps.size - 1]).times(rotation)
}

// The map gives each camera the orientation that has its number.
spec fn has_by_id(
  map: Map<CameraId, Rotation>,
  cameras: [CameraId],
  orientations: [Rotation],
) -> Bool {
  every number, id in cameras { identical(map.get(id), orientations.get(number)) }
}

// Some of these edges, taken in either direction, lead from one camera to the other. A way either
// does without the last edge, or crosses it once.
spec fn Graph.connects(self, edges: [EdgeId], a: CameraId, b: CameraId) -> Bool {
  id = edges.last() else return a == b
  rest = edges[..edges.size - 1]
  @connects(rest, a, b)
    or (@edge(id) is some(edge)
      and ((@connects(rest, a, edge.from) and @connects(rest, edge.to, b))
        or (@connects(rest, a, edge.to) and @connects(rest, edge.from, b))))
}

// Each camera is in exactly one part, and a part has just the cameras that these edges connect to
// its fixed one.
spec fn Graph.are_connected_parts(self, parts: [Part], edges: [EdgeId]) -> Bool {
  (every id: CameraId {
    if @has_camera(id) { parts.count(part => part.cameras.has(id)) == 1 }
  })
    and every part in parts {
      every id: CameraId {
        part.cameras.has(id) == (@has_camera(id) and @connects(edges, part.fixed, id))
      }
    }
}

// Just the edges whose cameras `kept` connects have residuals, and each is the angle between the
// orientation of its `to` camera and its own estimate of that.
spec fn Graph.has_residuals(
  self,
  residuals: Map<EdgeId, F64>,
  kept: [EdgeId],
  orientations: Map<CameraId, Rotation>,
) -> Bool {
  every id: EdgeId {
    if @edge(id) is some(edge) and @connects(kept, edge.from, edge.to) {
      orientations.get(edge.from) is some(from)
        and orientations.get(edge.to) is some(to)
        and residuals.get(id) is some(angle)
        and identical(
          angle,
          from.times(edge.rotation).times(to.inverse()).to_rotation_vector().length(),
        )
    } else {
      not residuals.has(id)
    }
  }
}

// Just the links whose cameras have one root have residuals, each under its edge's id.
spec fn measures_links(
  residuals: Map<EdgeId, F64>,
  network: Network,
  edges: [EdgeId],
  roots: [Size],
  orientations: [Rotation],
) -> Bool {
  edges.size == network.links.size
    and roots.size == network.camera_count()
    and orientations.size == roots.size
    and (every id, _ in residuals { edges.has(id) })
    and every number, link in network.links {
      identical(
        residuals.get(edges[number]),
        if roots[link.from] == roots[link.to] { some(link.residual(orientations)) } else { none },
      )
    }
}

// Each cycle starts with an edge that it doesn't cross again, and that no earlier cycle crosses. So
// no sum of cycles cancels out, since nothing could cancel that edge of the last of them.
spec fn are_independent(cycles: [Cycle]) -> Bool {
  every position, cycle in cycles {
    cycle.steps.first() is some(first)
      and not passes_along(cycle.steps[1..], first.edge)
      and every earlier in cycles[..position] { not passes_along(earlier.steps, first.edge) }
  }
}

// The cameras that are connected to this one have edges - cameras + 1 of the cycles.
spec fn Graph.has_share_of(
  self,
  cycles: [Cycle],
  cameras: [CameraId],
  edges: [EdgeId],
  camera: CameraId,
) -> Bool {
  cycles.count(cycle => cycle.steps.first() is some(step) and @connects(edges, camera, step.from))
    == edges.count(id => @edge(id) is some(edge) and @connects(edges, camera, edge.from))
      - cameras.count(other => @connects(edges, camera, other))
      + 1
}

// The scope has each edge of the graph once, and its network numbers them.
spec fn Graph.has_scope(self, scope: Scope) -> Bool {
  are_distinct(scope.cameras)
    and are_distinct(scope.edges)
    and (every id: EdgeId { scope.edges.has(id) == (@edge(id) is not none) })
    and scope.network.camera_count() == scope.cameras.size
    and @is_numbered(scope.network.links, scope.cameras, scope.edges)
}

// Each later cycle fails and has an untrusted edge. Just the edges that a reported cycle implicates
// are flagged or cleared, and the cleared ones are in order.
spec fn Graph.backs(
  self,
  outcome: Outcome,
  whole: Scope,
  cycles: [Cycle],
  options: Options,
) -> Bool {
  (every cycle in outcome.later_cycles { @is_measured(cycle, options) and @flags_an_edge(cycle) })
    and @reports_failing_cycles(outcome.outliers, cycles + outcome.later_cycles, outcome.cleared)
    and outcome.cleared == whole.edges.filter(id => outcome.cleared.has(id))
    and every id: EdgeId {
      (outcome.outliers.has(id) or outcome.cleared.has(id))
        == @is_implicated(id, cycles + outcome.later_cycles)
    }
}

// The averaging was given every camera, and just the edges that aren't flagged.
spec fn Graph.averages_unflagged(self, outcome: Outcome, whole: Scope) -> Bool {
  unflagged = whole.edges.filter(id => not outcome.outliers.has(id))
  outcome.average.kept.camera_count() == whole.cameras.size
    and @is_numbered(outcome.average.kept.links, whole.cameras, unflagged)
}
