// Lemmas that carry facts about a numbered network over to the graph that it came from.

part of rotationgraph

// Each step is the hop at its position, with ids in place of numbers.
spec fn are_named(steps: [Step], hops: [Hop], cameras: [CameraId], edges: [EdgeId]) -> Bool {
  steps.size == hops.size and every i, hop in hops {
    edges.get(hop.link) == steps[i].edge
      and cameras.get(hop.from) == steps[i].from
      and cameras.get(hop.to) == steps[i].to
  }
}

proof fn compose_alike(
  graph: Graph,
  links: [Link],
  cameras: [CameraId],
  edges: [EdgeId],
  hops: [Hop],
  steps: [Step],
) {
  require are_distinct(cameras), graph.is_numbered(links, cameras, edges)
  require are_named(steps, hops, cameras, edges)
  claim identical(graph.composed(steps), basis.composed(links, hops))

  if hops.size > 0 {
    compose_alike(graph, links, cameras, edges, hops[..hops.size - 1], steps[..hops.size - 1])
  }
}

// Cameras and edges in a given order have just one network.
proof fn numbered_alike(
  graph: Graph,
  a: Network,
  b: Network,
  cameras: [CameraId],
  edges: [EdgeId],
) {
  require are_distinct(cameras), a.camera_count() == b.camera_count()
  require graph.is_numbered(a.links, cameras, edges), graph.is_numbered(b.links, cameras, edges)
  claim identical(a, b)
}

// The residuals of the links within each tree are those of the edges whose cameras are connected.
proof fn residuals_by_id(
  graph: Graph,
  whole: Scope,
  kept: [EdgeId],
  average: Average,
  residuals: Map<EdgeId, F64>,
  orientations: Map<CameraId, Rotation>,
) {
  spec roots = average.trees.roots

  require graph.has_scope(whole), has_by_id(orientations, whole.cameras, average.orientations)
  require roots.size == whole.cameras.size, average.orientations.size == roots.size
  require every i, a in whole.cameras {
    every j, b in whole.cameras { graph.connects(kept, a, b) == (roots[i] == roots[j]) }
  }

  require measures_links(residuals, whole.network, whole.edges, roots, average.orientations)

  claim graph.has_residuals(residuals, kept, orientations)
}

proof fn flags_the_implicated(graph: Graph, outliers: Map<EdgeId, List<Size>>, cycles: [Cycle]) {
  require cycles.size <= 1 << 56, graph.reports_failing_cycles(outliers, cycles, [])
  claim every id: EdgeId { outliers.has(id) == graph.is_implicated(id, cycles) }
}

// The part has just the cameras that have this root, and that one is its fixed camera.
spec fn is_tree(part: Part, root: Size, roots: [Size], cameras: [CameraId]) -> Bool {
  roots.size == cameras.size
    and cameras.get(root) == part.fixed
    and (every id in part.cameras { cameras.has(id) })
    and every number, id in cameras { part.cameras.has(id) == (roots[number] == root) }
}

// Two cameras are connected exactly when they're in one tree.
proof fn trees_are_parts(
  graph: Graph,
  network: Network,
  cameras: [CameraId],
  edges: [EdgeId],
  trees: Forest,
) {
  require are_distinct(cameras), cameras.size == network.camera_count()
  require graph.is_numbered(network.links, cameras, edges), trees.spans(network)
  claim every i, a in cameras {
    every j, b in cameras {
      graph.connects(edges, a, b) == (trees.roots[i] == trees.roots[j])
    }
  }

  prove every i in 0..cameras.size {
    every j in 0..cameras.size {
      graph.connects(edges, cameras[i], cameras[j]) == (trees.roots[i] == trees.roots[j])
    }
  } by {
    stays_in_tree(graph, network.links, cameras, edges, trees.roots, i, j)
    reaches_root(graph, network, cameras, edges, trees, i)
    reaches_root(graph, network, cameras, edges, trees, j)
    connects_back(graph, edges, cameras[j], cameras[trees.roots[j]])
    connects_through(graph, edges, cameras[i], cameras[trees.roots[i]], cameras[j])
  }
}

// A tree has as many cameras, links and walks as its connected part has cameras, edges and cycles.
proof fn count_alike(
  graph: Graph,
  network: Network,
  cameras: [CameraId],
  edges: [EdgeId],
  trees: Forest,
  walks: [Walk],
  cycles: [Cycle],
  number: Int,
) {
  require are_distinct(cameras), cameras.size == network.camera_count(), 0 <= number < cameras.size
  require graph.is_numbered(network.links, cameras, edges), trees.spans(network)
  require cycles.size == walks.size
  require every i, walk in walks { are_named(cycles[i].steps, walk.hops, cameras, edges) }
  require every root: Size {
    walks.count(walk => walk.starts_under(trees, root)) == trees.chord_count(network.links, root)
  }

  claim graph.has_share_of(cycles, cameras, edges, cameras[number])

  camera = cameras[number]
  root = trees.roots[number]
  trees_are_parts(graph, network, cameras, edges, trees)
  forest.count_chords(trees, network, root)

  // The cameras, the edges and the cycles each pair off with their numbered forms.
  count_pairs(
    cameras,
    trees.roots,
    other => graph.connects(edges, camera, other),
    other => other == root,
  )
  count_pairs(
    edges,
    network.links,
    id => graph.edge(id) is some(edge) and graph.connects(edges, camera, edge.from),
    link => trees.is_under(root, link.from),
  )
  count_pairs(
    cycles,
    walks,
    cycle => cycle.steps.first() is some(step) and graph.connects(edges, camera, step.from),
    walk => walk.starts_under(trees, root),
  )
}

proof fn count_pairs<A: Exact, B: Exact>(xs: [A], ys: [B], f: fn(A) -> Bool, g: fn(B) -> Bool) {
  require xs.size == ys.size, every i, x in xs { f(x) == g(ys[i]) }
  claim xs.count(f) == ys.count(g)

  if xs.size > 0 { count_pairs(xs[..xs.size - 1], ys[..xs.size - 1], f, g) }
}

// If no link joins two trees, no series of them does.
proof fn stays_in_tree(
  graph: Graph,
  links: [Link],
  cameras: [CameraId],
  edges: [EdgeId],
  roots: [Size],
  i: Int,
  j: Int,
) {
  require are_distinct(cameras), graph.is_numbered(links, cameras, edges)
  require roots.size == cameras.size, 0 <= i < cameras.size, 0 <= j < cameras.size
  require every link in links { roots.get(link.from) == roots.get(link.to) }
  claim if graph.connects(edges, cameras[i], cameras[j]) { roots[i] == roots[j] }
  decreases edges.size

  if links.last() is some(link) {
    other_links = links[..links.size - 1]
    other_edges = edges[..edges.size - 1]
    stays_in_tree(graph, other_links, cameras, other_edges, roots, i, j)
    stays_in_tree(graph, other_links, cameras, other_edges, roots, i, link.from)
    stays_in_tree(graph, other_links, cameras, other_edges, roots, i, link.to)
    stays_in_tree(graph, other_links, cameras, other_edges, roots, link.from, j)
    stays_in_tree(graph, other_links, cameras, other_edges, roots, link.to, j)
  }
}

proof fn reaches_root(
  graph: Graph,
  network: Network,
  cameras: [CameraId],
  edges: [EdgeId],
  trees: Forest,
  i: Int,
) {
  require cameras.size == network.camera_count(), 0 <= i < cameras.size
  require graph.is_numbered(network.links, cameras, edges), trees.fits(network)
  claim graph.connects(edges, cameras[i], cameras[trees.roots[i]])
  decreases trees.depths[i]

  connects_itself(graph, edges, cameras[i])
  if trees.branches[i] is some(hop) {
    reaches_root(graph, network, cameras, edges, trees, hop.from)
    connects_ends(graph, edges, hop.link)
    connects_through(graph, edges, cameras[i], cameras[hop.from], cameras[trees.roots[i]])
  }
}

proof fn connects_itself(graph: Graph, edges: [EdgeId], a: CameraId) {
  claim graph.connects(edges, a, a)
}

proof fn connects_back(graph: Graph, edges: [EdgeId], a: CameraId, b: CameraId) {
  claim graph.connects(edges, a, b) == graph.connects(edges, b, a)

  if edges.last() is some(id) {
    rest = edges[..edges.size - 1]
    connects_back(graph, rest, a, b)
    if graph.edge(id) is some(edge) {
      connects_back(graph, rest, a, edge.from)
      connects_back(graph, rest, a, edge.to)
      connects_back(graph, rest, b, edge.from)
      connects_back(graph, rest, b, edge.to)
    }
  }
}

proof fn connects_through(graph: Graph, edges: [EdgeId], a: CameraId, b: CameraId, c: CameraId) {
  claim if graph.connects(edges, a, b) and graph.connects(edges, b, c) {
    graph.connects(edges, a, c)
  }

  if edges.last() is some(id) {
    rest = edges[..edges.size - 1]
    connects_through(graph, rest, a, b, c)
    if graph.edge(id) is some(edge) {
      connects_through(graph, rest, a, b, edge.from)
      connects_through(graph, rest, a, b, edge.to)
      connects_through(graph, rest, edge.from, b, c)
      connects_through(graph, rest, edge.to, b, c)
      connects_through(graph, rest, a, edge.from, c)
      connects_through(graph, rest, a, edge.to, c)
    }
  }
}

proof fn connects_ends(graph: Graph, edges: [EdgeId], number: Int) {
  require 0 <= number < edges.size
  claim if graph.edge(edges[number]) is some(edge) {
    graph.connects(edges, edge.from, edge.to) and graph.connects(edges, edge.to, edge.from)
  }

  rest = edges[..edges.size - 1]
  if number < rest.size {
    connects_ends(graph, rest, number)
  } else if graph.edge(edges[number]) is some(edge) {
    connects_itself(graph, rest, edge.from)
    connects_itself(graph, rest, edge.to)
  }
}
