// The terms that the claims about a solution are stated in.

part of rotationgraph

// Each flagged edge is reported with at least one cycle, and those are exactly the cycles through
// it that exceed the threshold.
spec fn reports_failing_cycles(
  outliers: Map<EdgeId, List<Size>>,
  cycles: [Cycle],
  threshold: F64,
) -> Bool {
  (every edge: EdgeId {
    if outliers.get(edge) is some(positions) { positions.size > 0 }
  })
    and every edge: EdgeId {
      every position: Size {
        blames(outliers, edge, position)
          == (position < cycles.size
            and cycles[position].error > threshold
            and passes_along(cycles[position].steps, edge))
      }
    }
}

spec fn blames(outliers: Map<EdgeId, List<Size>>, edge: EdgeId, position: Size) -> Bool {
  outliers.get(edge) is some(positions) and positions.has(position)
}

spec fn passes_along(steps: [Step], edge: EdgeId) -> Bool {
  any step in steps { step.edge == edge }
}

// Each step crosses an edge that's present, and ends where the next one, or else the first, starts.
spec fn Graph.has_closed_walk(self, steps: [Step]) -> Bool {
  steps.size > 0
    and steps[steps.size - 1].to == steps[0].from
    and (every i in 1..steps.size { steps[i - 1].to == steps[i].from })
    and every step in steps {
      @edge(step.edge) is some(edge)
        and ((step.from == edge.from and step.to == edge.to)
          or (step.from == edge.to and step.to == edge.from))
    }
}

// Each link has the cameras, the rotation and the weight of the edge with its number.
spec fn Graph.is_numbered(self, links: [Link], cameras: [CameraId], edges: [EdgeId]) -> Bool {
  links.size == edges.size and every number, link in links {
    @edge(edges[number]) is some(edge)
      and cameras.get(link.from) == edge.from
      and cameras.get(link.to) == edge.to
      and identical(link.rotation, edge.rotation)
      and identical(link.weight, edge.weight)
  }
}

// The product of the steps' rotations, each inverted if its step goes against its edge.
spec fn Graph.composed(self, steps: [Step]) -> Rotation {
  step = steps.last() else return Rotation.identity()
  edge = @edge(step.edge) else return Rotation.identity()
  rotation = if step.from == edge.from { edge.rotation } else { edge.rotation.inverse() }
  @composed(steps[..steps.size - 1]).times(rotation)
}

// The map gives each camera the orientation that has its number.
spec fn has_by_id(
  map: Map<CameraId, Rotation>,
  cameras: [CameraId],
  orientations: [Rotation],
) -> Bool {
  every number, id in cameras { identical(map.get(id), orientations.get(number)) }
}
