// A set of links that can be searched for those in contact with another.
//
// It's a binary tree, whose shape is fixed by the points. Each leaf has a few points that are near
// each other, and holds links that begin at them. Each node has the bounds of the links below it.

part proofs/link_index

import ./bounds { Bounds, covers, encloses, union }
import ./geometry { Point, Segment, contact }
import ./hilbert
import ./links {
  Link, Swap, are_same, drawn, in_contact, is_among, is_valid, same_ends, segment_of,
}
import ./permutation { Permutation }
import ./touching

const points_per_leaf = 8
const root = 1

// Node n's children are 2n and 2n + 1, and leaf i is node `leaves.size + i`.
internal type LinkIndex {
  internal readonly points: [Point],
  // The points in the order of the Hilbert curve. A point's position there is its rank.
  curve: Permutation,
  leaves: List<List<Link>>,
  nodes: List<Bounds?>,
}
  claim @curve.items.size == @points.size
  claim @leaves.size > 0, @points.size <= @leaves.size * points_per_leaf
  claim @nodes.size == 2 * @leaves.size
  // Each link is in one place, which is the one that `place_for` gives.
  claim every leaf, held in @leaves {
    held.all_distinct(link => link)
      and every link in held { is_valid(@points, link) and belongs_in(@curve, leaf, link) }
  }
  // No bounds are out of date.
  claim every leaf, held in @leaves { covers_all(@nodes[@leaves.size + leaf], @points, held) }
  claim every node in root + 1..@nodes.size { encloses(@nodes[node / 2], @nodes[node]) }

// True if the link is in the set, in either direction.
internal spec fn LinkIndex.holds(self, link: Link) -> Bool {
  opaque

  claim if result { is_valid(@points, link) }

  is_valid(@points, link) and (@stores(link) or @stores(link.reversed()))
}

internal fn LinkIndex.new(points: [Point], links: [Link]) -> LinkIndex {
  proved require every link in links { is_valid(points, link) }
  claim result.points == points
  claim every link: Link { result.holds(link) == is_among(links, link) }

  var leaf_count = 1
  while leaf_count * points_per_leaf < points.size { leaf_count *= 2 }
  var index = LinkIndex {
    points,
    curve: Permutation.built(hilbert.curve_order(points), points.size),
    leaves: List.filled(leaf_count, List<Link>()),
    nodes: List<Bounds?>.filled(2 * leaf_count, none),
  }

  for at, link in links {
    invariant index.points == points
    invariant every other: Link { index.holds(other) == is_among(links[..at], other) }

    index.add(link)
  }

  index
}

internal fn LinkIndex.add(edit self, link: Link) {
  require @can_hold(link)
  claim @points == old @points
  claim every other: Link {
    @holds(other) == ((old self).holds(other) or are_same(other, link))
  }

  (leaf, stored) = @place_for(link)
  @leaves[leaf].push_unique(stored)
  node = @leaves.size + leaf
  refit(edit @nodes, node, union(@nodes[node], Bounds.of(segment_of(stored, @points))))
}

// Returns false if the link wasn't there. Its direction doesn't matter.
internal fn LinkIndex.remove(edit self, link: Link) -> Bool {
  require @can_hold(link)
  claim @points == old @points, result == (old self).holds(link)
  claim every other: Link {
    @holds(other) == ((old self).holds(other) and not are_same(other, link))
  }

  (leaf, stored) = @place_for(link)
  at = @leaves[leaf].find(stored) else return false
  _ = @leaves[leaf].swap_remove(at)
  refit(edit @nodes, @leaves.size + leaf, bounds_of(@points, @leaves[leaf]))
  true
}

internal fn LinkIndex.apply(edit self, swap: Swap) {
  proved require every link in swap.removed + swap.added { is_valid(@points, link) }
  claim @points == old @points
  claim every link: Link {
    @holds(link)
      == (is_among(swap.added, link)
        or ((old self).holds(link) and not is_among(swap.removed, link)))
  }

  for at, link in swap.removed {
    invariant every other: Link {
      @holds(other) == ((old self).holds(other) and not is_among(swap.removed[..at], other))
    }

    _ = @remove(link)
  }

  for link in swap.added { @add(link) }
}

internal fn LinkIndex.has(self, link: Link) -> Bool {
  require @can_hold(link)
  claim result == @holds(link)

  (leaf, stored) = @place_for(link)
  @leaves[leaf].has(stored)
}

// Chooses among the links that a search finds. Unlike a closure, it can say what its answer means.
internal trait Filter {
  spec can_judge(self, link: Link) -> Bool
  spec wants(self, link: Link) -> Bool
  accepts(self, link: Link) -> Bool
    proved require @can_judge(link)
    claim result == @wants(link)
}

internal data AnyLink {}

pub AnyLink is Filter {
  spec fn can_judge(self, _link: Link) -> Bool { true }
  spec fn wants(self, _link: Link) -> Bool { true }
  fn accepts(self, _link: Link) -> Bool { true }
}

internal type Found = accepted(Link) | all_refused | no_contact

// Offers the filter the other links that are in contact with this one, and returns the first that
// it accepts. They may be in either direction. The bits of `shuffle` choose which child comes first
// at each level of the tree, and so the order of the offers.
internal fn LinkIndex.find_contact(self, link: Link, shuffle: u64, filter: any Filter) -> Found {
  require @can_hold(link)
  proved require every other: Link {
    if @has_contact(link, other) { filter.can_judge(other) }
  }

  claim if result is :accepted(other) { @has_contact(link, other) and filter.wants(other) }
  claim if result is :all_refused {
    any other: Link { @has_contact(link, other) }
  }

  claim every other: Link {
    if @has_contact(link, other) and result is not :accepted(_) {
      result is :all_refused and (not filter.wants(other) or not filter.wants(other.reversed()))
    }
  } by {
    links.contact_has_no_direction(@points, link, other)
    all_are_below_root(self, other.reversed())
  }

  flips = Int(shuffle % u64(@leaves.size))
  @search(root, link, segment_of(link, @points), flips, @leaves.size / 2, filter)
}

// True if `other` is in the set, and in contact with the link.
internal spec fn LinkIndex.has_contact(self, link: Link, other: Link) -> Bool {
  @holds(other) and in_contact(@points, link, other)
}

// Searches below one node, whose second child comes first if `flips` has `level_bit`.
fn LinkIndex.search(
  self,
  node: Size,
  link: Link,
  segment: Segment,
  flips: Int,
  level_bit: Int,
  filter: any Filter,
) -> Found {
  proved require root <= node < @nodes.size
  proved require is_valid(@points, link), segment == drawn(@points, link)
  proved require every other: Link {
    if @has_contact(link, other) { filter.can_judge(other) }
  }

  decreases @nodes.size - node
  claim terminates
  claim if result is :accepted(other) { @has_contact(link, other) and filter.wants(other) }
  claim if result is :all_refused {
    any other: Link { @has_contact(link, other) }
  }

  claim every other: Link {
    if @is_below(node, other) and in_contact(@points, link, other) and result is not :accepted(_) {
      result is :all_refused and not filter.wants(other)
    }
  }

  prove every other: Link {
    if @is_below(node, other) {
      is_valid(@points, other) and covers(@nodes[node], drawn(@points, other))
    }
  } by {
    bounds_cover_all_below(self, node, other)
  }

  if not (@nodes[node] is some(bounds) and bounds.may_meet(segment)) { return :no_contact }
  var found = Found.no_contact
  if node >= @leaves.size {
    spec held = @leaves[node - @leaves.size]
    for at, other in @leaves[node - @leaves.size] {
      invariant every each in held[..at] {
        if in_contact(@points, link, each) { found is :all_refused and not filter.wants(each) }
      }

      if same_ends(link, other) or contact(segment, segment_of(other, @points)) == :apart {
        continue
      }

      prove @has_contact(link, other)
      if filter.accepts(other) { return :accepted(other) }
      found = :all_refused
    }

    return found
  }

  // The children are 2n and 2n + 1, and a flip of 1 exchanges them.
  flip = Int(flips & level_bit != 0)
  first = 2 * node + flip
  second = 2 * node + 1 - flip

  // allow(deep-input): each call is one level down a balanced tree.
  found = @search(first, link, segment, flips, level_bit / 2, filter)
  if found is :accepted(_) { return found }
  later = @search(second, link, segment, flips, level_bit / 2, filter)
  if later is :no_contact { found } else { later }
}

internal fn LinkIndex.can_hold(self, link: Link) -> Bool {
  link.from < @points.size and link.to < @points.size and link.from != link.to
}

// A link is stored so that it begins at the end with the lower rank.
fn LinkIndex.place_for(self, link: Link) -> (Size, Link) {
  proved require is_valid(@points, link)

  stored = if @curve.position_of(link.from) < @curve.position_of(link.to) {
    link
  } else {
    link.reversed()
  }

  (@curve.position_of(stored.from) / points_per_leaf, stored)
}

fn bounds_of(points: [Point], held: [Link]) -> Bounds? {
  proved require every link in held { is_valid(points, link) }
  claim covers_all(result, points, held)

  var bounds: Bounds? = none
  for link in held { bounds = union(bounds, Bounds.of(segment_of(link, points))) }

  bounds
}

// Sets the bounds of a leaf's node, and brings those above it up to date.
fn refit(edit nodes: [Bounds?], leaf_node: Size, leaf_bounds: Bounds?) {
  proved require nodes.size % 2 == 0, root <= leaf_node < nodes.size <= 2 * leaf_node
  proved require every each in root + 1..nodes.size { encloses(nodes[each / 2], nodes[each]) }
  claim every each in root + 1..nodes.size { encloses(nodes[each / 2], nodes[each]) }
  claim every each in nodes.size / 2..nodes.size {
    nodes[each] == if each == leaf_node { leaf_bounds } else { (old nodes)[each] }
  }

  var node = leaf_node, bounds = leaf_bounds
  while nodes[node] != bounds {
    invariant every each in root + 1..nodes.size {
      encloses(if each / 2 == node { bounds } else { nodes[each / 2] }, nodes[each])
    }

    nodes[node] = bounds
    if node == root { return }
    node /= 2
    bounds = union(nodes[2 * node], nodes[2 * node + 1])
  }
}
