// What a swap is in a pairing: two points of the first group exchange partners.

part proofs/exchanges

import ./distances { distance }
import ./geometry { Point, rejoining_shortens }
import ./joining { first_end, index_in_second, joined_link, joined_links, swaps_by_group }
import ./links { Link, Swap, are_untangled, drawn, in_contact, is_among, is_valid, segment_of }
import ./pairing_claims { as_joined, is_explained, pairs_each_once, start_as_joined }
import ./pairings { Pairing }
import ./permutation { Permutation }
import ./pins { Pins }
import ./rerouting { Movable }
import ./swapping { Kind, clash, has, is_settled, stay_stuck }
import ./touching { are_opposed, touch }

// The pairings that keep some pins, which are joined links.
internal data Pairs { pins: Pins }

// The test that runs, for what `pins_are_in` says.
internal fn Pairs.finds_pins_in(self, partners: Permutation) -> Bool {
  claim result == @pins_are_in(partners)

  @pins.links.all(
    pin => pin.from < partners.items.size and pin == joined_link(partners.items, pin.from)
  )
}

// True if the partners have every pinned link.
internal spec fn Pairs.pins_are_in(self, partners: Permutation) -> Bool {
  every pin: Link {
    if @pins.links.has(pin) { @runs(partners, pin) }
  }
}

// A pairing that no swap can shorten.
internal data Settled {
  // As the caller sees it, by group.
  pairing: Pairing,
  partners: Permutation,
  // At least one joined link from every two that are left in contact.
  stuck: List<Link>,
}

internal fn swap_from(kind: Pairs, points: [Point], take partners: Permutation) -> Settled {
  spec size = old partners.items.size
  proved require kind.fits(points, partners)
  claim result.is_of(kind, points), result.pairing.start == old partners.items

  group_size = partners.items.size
  first_partners = copy partners.items
  start = joined_links(first_partners)
  proof lists_the_links(kind, partners, start)
  untangled = swapping.untangle(kind, points, edit partners, start)
  prove partners.items.size == group_size
  pairing = Pairing {
    links: List.filled_by(group_size, from => Link { from, to: partners.items[from] }),
    start: first_partners,
    swaps: swaps_by_group(untangled.swaps, group_size),
  }

  proof lists_the_links(kind, partners, as_joined(pairing.links, size))
  prove start == start_as_joined(pairing.start)
  prove is_explained(pairing, points)
  prove if untangled.stuck.is_empty() {
    every i in 0..group_size {
      every j in 0..group_size {
        not in_contact(points, joined_link(partners.items, i), joined_link(partners.items, j))
      }
    }
  }

  Settled { pairing, partners, stuck: untangled.stuck }
}

pub Pairs is Kind {
  spec fn fits(self, points: [Point], order: Permutation) -> Bool {
    points.size == 2 * order.items.size and every link: Link {
      if @pins.links.has(link) or stands_still(points, link) {
        @pins.links.has(link) and @runs(order, link)
      }
    }
  }

  spec fn runs(self, order: Permutation, link: Link) -> Bool {
    link.from < order.items.size and link.to == order.items.size + order.items[link.from]
  }

  spec fn allows(self, points: [Point], link: Link) -> Bool {
    link.from < points.size / 2 <= link.to < points.size and not @pins.holds(link)
  }

  spec fn are_stuck(self, points: [Point], _order: Permutation, a: Link, b: Link) -> Bool {
    is_valid(points, a)
      and is_valid(points, b)
      and (@pins.holds(a)
        or @pins.holds(b)
        or are_opposed(drawn(points, a), drawn(points, b.reversed())))
  }

  fn can_swap(self, points: [Point], order: Permutation, a: Link, b: Link) -> Bool {
    exchange_shortens(self, points, order, a, b)
  }

  fn swap(self, points: [Point], edit order: Permutation, a: Link, b: Link) -> Swap {
    proof exchange_is_shorter(self, points, order, a, b)
    (i, j) = (first_end(a), first_end(b))
    removed: List<Link> = [joined_link(order.items, i), joined_link(order.items, j)]
    order.swap(i, j)
    added: List<Link> = [joined_link(order.items, i), joined_link(order.items, j)]
    Swap { removed, added }
  }

  fn link_at_new_end(self, _points: [Point], _order: Permutation, _swap: Swap) -> Link? { none }
}

pub Pairs is Movable {
  spec fn point_count(self, order: Permutation) -> Int { 2 * order.items.size }

  spec fn could_link(self, count: Int, from: Size, to: Size) -> Bool {
    (from < count / 2) != (to < count / 2)
  }

  fn is_pinned(self, link: Link) -> Bool { @pins.has(link) }

  fn can_link(self, order: Permutation, from: Size, to: Size) -> Bool {
    (from < order.items.size) != (to < order.items.size)
  }

  fn relink(self, edit order: Permutation, link: Link, target: Size) -> Swap? {
    size = order.items.size
    i = first_end(link)
    j = if target < size { target } else { order.position_of(index_in_second(target, size)) }
    removed: List<Link> = [joined_link(order.items, i), joined_link(order.items, j)]
    if @pins.has(removed[1]) { return none }
    order.swap(i, j)
    Swap { removed, added: [joined_link(order.items, i), joined_link(order.items, j)] }
  }
}

fn exchange_shortens(
  kind: Pairs,
  points: [Point],
  partners: Permutation,
  a: Link,
  b: Link,
) -> Bool {
  proved require clash(kind, points, partners, a, b)
  claim result != stay_stuck(kind, points, partners, a, b)

  if kind.pins.has(a) or kind.pins.has(b) { return false }
  forward = joined_link(partners.items, first_end(a))
  backward = joined_link(partners.items, first_end(b)).reversed()
  proof stuck_if_opposed(kind, points, partners, a, b)
  rejoining_shortens(segment_of(forward, points), segment_of(backward, points))
}
