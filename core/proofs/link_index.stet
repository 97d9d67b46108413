part of link_index

spec fn belongs_in(curve: Permutation, leaf: Int, link: Link) -> Bool {
  link.from < curve.items.size
    and link.to < curve.items.size
    and curve.rank(link.from) < curve.rank(link.to)
    and curve.rank(link.from) / points_per_leaf == leaf
}

spec fn covers_all(bounds: Bounds?, points: [Point], held: [Link]) -> Bool {
  every link in held {
    is_valid(points, link) and covers(bounds, drawn(points, link))
  }
}

// True if the link is in its leaf, in this direction.
spec fn LinkIndex.stores(self, link: Link) -> Bool {
  link.from < @points.size and @leaves[@curve.rank(link.from) / points_per_leaf].has(link)
}

spec fn LinkIndex.is_below(self, node: Int, link: Link) -> Bool {
  require root <= node < @nodes.size
  decreases @nodes.size - node

  if node >= @leaves.size { return @leaves[node - @leaves.size].has(link) }
  @is_below(2 * node, link) or @is_below(2 * node + 1, link)
}

proof fn bounds_cover_all_below(index: LinkIndex, node: Int, link: Link) {
  require root <= node < index.nodes.size
  decreases index.nodes.size - node
  claim if index.is_below(node, link) {
    is_valid(index.points, link) and covers(index.nodes[node], drawn(index.points, link))
  }

  if node < index.leaves.size {
    bounds_cover_all_below(index, 2 * node, link)
    bounds_cover_all_below(index, 2 * node + 1, link)
  }
}

proof fn all_are_below_root(index: LinkIndex, link: Link) {
  claim if index.stores(link) { index.is_below(root, link) }

  if index.stores(link) {
    climb(index, index.leaves.size + index.curve.rank(link.from) / points_per_leaf, link)
  }
}

proof fn climb(index: LinkIndex, node: Int, link: Link) {
  require root <= node < index.nodes.size, index.is_below(node, link)
  claim index.is_below(root, link)

  if node > root { climb(index, node / 2, link) }
}
