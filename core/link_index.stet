// A set of links that can be searched for those in contact with another.
//
// It's a binary tree, whose shape is fixed by the points. Each leaf has a few points that are near
// each other, and holds links that begin at them. Each node has the bounds of the links below it.

import ./bounds { Bounds, union }
import ./geometry { Point, Segment, contact }
import ./hilbert
import ./links { Link, same_ends, segment_of }

const points_per_leaf = 8
const root = 1

// Node n's children are 2n and 2n + 1, and leaf i is node `leaves.size + i`.
pub type LinkIndex {
  points: [Point],
  // Each point's place along the Hilbert curve.
  ranks: List<Size>,
  leaves: List<List<Link>>,
  nodes: List<Bounds?>,
}

pub fn LinkIndex.new(points: [Point], links: [Link]) -> LinkIndex {
  var ranks = List<Size>.filled(points.size, 0), leaf_count = 1
  for rank, point in hilbert.curve_order(points) { ranks[point] = rank }
  while leaf_count * points_per_leaf < points.size { leaf_count *= 2 }
  var index = LinkIndex {
    points,
    ranks,
    leaves: List.filled(leaf_count, List<Link>()),
    nodes: List<Bounds?>.filled(2 * leaf_count, none),
  }

  for link in links { index.add(link) }
  index
}

pub fn LinkIndex.add(edit self, link: Link) {
  (leaf, stored) = @place_for(link)
  @leaves[leaf].push(stored)
  @refit(leaf)
}

// Returns false if the link wasn't there. Its direction doesn't matter.
pub fn LinkIndex.remove(edit self, link: Link) -> Bool {
  (leaf, stored) = @place_for(link)
  at = @leaves[leaf].find(stored) else return false
  _ = @leaves[leaf].swap_remove(at)
  @refit(leaf)
  true
}

pub fn LinkIndex.has(self, link: Link) -> Bool {
  (leaf, stored) = @place_for(link)
  @leaves[leaf].has(stored)
}

// Offers `accept` the other links that are in contact with this one, and returns the first that it
// takes. They may be in either direction. The bits of `shuffle` choose which child comes first at
// each level of the tree, and so the order of the offers.
pub fn LinkIndex.find_contact(self, link: Link, shuffle: u64, accept: fn(Link) -> Bool) -> Link? {
  segment = segment_of(link, @points)

  // `step` numbers the nodes as if the children were exchanged wherever `flips` has a 1.
  flips = Int(shuffle % u64(@leaves.size))
  var step = root, height = @leaves.size.trailing_zeros()
  loop {
    node = step ^ (flips >> height)
    if @nodes[node] is some(bounds) and bounds.may_meet(segment) {
      if height > 0 {
        step *= 2
        height -= 1
        continue
      }

      for other in @leaves[node - @leaves.size] {
        if same_ends(link, other) or contact(segment, segment_of(other, @points)) == :apart {
          continue
        }

        if accept(other) { return other }
      }
    }

    // Go up past the second children, and then across.
    while step % 2 == 1 {
      if step == root { return none }
      step /= 2
      height += 1
    }

    step += 1
  }
}

// A link is stored so that it begins at the end with the lower rank.
fn LinkIndex.place_for(self, link: Link) -> (Size, Link) {
  stored = if @ranks[link.from] < @ranks[link.to] { link } else { link.reversed() }
  (@ranks[stored.from] / points_per_leaf, stored)
}

// Brings the bounds of a leaf, and of the nodes above it, up to date.
fn LinkIndex.refit(edit self, leaf: Size) {
  var node = @leaves.size + leaf, bounds: Bounds? = none
  for link in @leaves[leaf] { bounds = union(bounds, Bounds.of(segment_of(link, @points))) }
  while @nodes[node] != bounds {
    @nodes[node] = bounds
    if node == root { return }
    node /= 2
    bounds = union(@nodes[2 * node], @nodes[2 * node + 1])
  }
}
