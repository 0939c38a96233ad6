// Shows that there's always a way back from the end of a chord.

part of basis

spec fn has_open(finder: PathFinder, branches: [Hop?]) -> Bool {
  every branch in branches {
    if branch is some(hop) { finder.is_open.get(hop.link) == true }
  }
}

proof fn forest_joins_ends(finder: PathFinder, trees: Forest, network: Network, chord: Hop) {
  require identical(finder.links, network.links[..]), trees.spans(network)
  require has_open(finder, trees.branches), chord.follows(network.links)
  claim finder.joins(chord.to, chord.from)

  prove every marks: List<Int> {
    every mark: Int {
      if finder.respects(marks, mark) {
        (marks.get(chord.to) == mark) == (marks.get(chord.from) == mark)
      }
    }
  } by {
    is_marked_as_root(finder, trees, network, marks, mark, chord.to)
    is_marked_as_root(finder, trees, network, marks, mark, chord.from)
  }
}

proof fn is_marked_as_root(
  finder: PathFinder,
  trees: Forest,
  network: Network,
  marks: [Int],
  mark: Int,
  camera: Size,
) {
  require identical(finder.links, network.links[..]), trees.fits(network), camera < trees.roots.size
  require has_open(finder, trees.branches), finder.respects(marks, mark)
  claim (marks.get(camera) == mark) == (marks.get(trees.roots[camera]) == mark)
  decreases trees.depths[camera]

  if trees.branches[camera] is some(hop) {
    is_marked_as_root(finder, trees, network, marks, mark, hop.from)
  }
}
