// Lemmas that carry facts about a numbered network over to the graph that it came from.

part of rotationgraph

// Each step is the hop at its position, with ids in place of numbers.
spec fn are_named(steps: [Step], hops: [Hop], cameras: [CameraId], edges: [EdgeId]) -> Bool {
  steps.size == hops.size and every i, hop in hops {
    edges.get(hop.link) == steps[i].edge
      and cameras.get(hop.from) == steps[i].from
      and cameras.get(hop.to) == steps[i].to
  }
}

proof fn compose_alike(
  graph: Graph,
  links: [Link],
  cameras: [CameraId],
  edges: [EdgeId],
  hops: [Hop],
  steps: [Step],
) {
  require are_distinct(cameras), graph.is_numbered(links, cameras, edges)
  require are_named(steps, hops, cameras, edges)
  claim identical(graph.composed(steps), basis.composed(links, hops))

  if hops.size > 0 {
    compose_alike(graph, links, cameras, edges, hops[..hops.size - 1], steps[..hops.size - 1])
  }
}
