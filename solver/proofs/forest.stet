// Counts the links that a tree leaves out.

part of forest

// The links among a tree's cameras that aren't its branches.
pub spec fn Forest.chord_count(self, links: [Link], root: Int) -> Int {
  range_list(0, links.size).count(number => {
    @is_branch.get(number) == false and @has_link(links, root, number)
  })
}

pub spec fn Forest.has_link(self, links: [Link], root: Int, number: Int) -> Bool {
  links.get(number) is some(link) and @is_under(root, link.from)
}

// A tree has a branch for each of its cameras but the root, and the rest of its links are chords.
pub proof fn count_chords(trees: Forest, network: Network, root: Int) {
  require trees.fits(network), trees.is_under(root, root)
  claim trees.chord_count(network.links, root)
    == network.links.count(link => trees.is_under(root, link.from))
      - trees.roots.count(other => other == root)
      + 1

  count_branches(trees, network, root, trees.roots.size)
}

// One of the first `camera_count` cameras hangs by this link of the tree.
spec fn Forest.is_taken(self, links: [Link], root: Int, camera_count: Int, number: Int) -> Bool {
  @has_link(links, root, number)
    and links.get(number) is some(link)
    and ((link.from < camera_count and @hangs_by(link.from, number))
      or (link.to < camera_count and @hangs_by(link.to, number)))
}

proof fn count_branches(trees: Forest, network: Network, root: Int, camera_count: Int) {
  require trees.fits(network), trees.is_under(root, root), 0 <= camera_count <= trees.roots.size
  claim range_list(0, network.links.size)
      .count(number => trees.is_taken(network.links, root, camera_count, number))
    == trees.roots[..camera_count].count(other => other == root) - Int(root < camera_count)

  if camera_count > 0 {
    camera = camera_count - 1
    numbers = range_list(0, network.links.size)
    count_branches(trees, network, root, camera)
    if trees.branches[camera] is some(hop) {
      count_differs_at(
        numbers,
        hop.link,
        number => trees.is_taken(network.links, root, camera, number),
        number => trees.is_taken(network.links, root, camera_count, number),
      )
    }
  }
}
