// The search for links to swap, which is the same for every kind of arrangement.

part proofs/swapping

import random
import ./geometry { Point }
import ./history { each_shortens, is_shorter, replay, total_length }
import ./link_index { Filter, Found, LinkIndex }
import ./links { Link, Swap, are_same, in_contact, is_among, is_valid }
import ./permutation { Permutation }

// A kind of arrangement, which says what links an order stands for, what's pinned, and what a swap
// is.
internal trait Kind {
  // True if the order is an arrangement of the points, and keeps the pins.
  spec fits(self, points: [Point], order: Permutation) -> Bool

  // True if the arrangement has this link, in this direction.
  spec runs(self, order: Permutation, link: Link) -> Bool

  // True if a swap could remove or add the link, in this direction.
  spec allows(self, points: [Point], link: Link) -> Bool

  // Two links in contact, given the way that they run, can be swapped unless this holds both ways.
  spec are_stuck(self, points: [Point], order: Permutation, a: Link, b: Link) -> Bool

  // True if replacing one or both links shortens the arrangement, and undoes no pin. Each may be in
  // either direction.
  can_swap(self, points: [Point], order: Permutation, a: Link, b: Link) -> Bool
    proved require clash(self, points, order, a, b)
    claim result != stay_stuck(self, points, order, a, b)

  swap(self, points: [Point], edit order: Permutation, a: Link, b: Link) -> Swap
    proved require clash(self, points, order, a, b), not stay_stuck(self, points, order, a, b)
    claim order.items.size == old order.items.size, @fits(points, order)
    claim is_shorter(points, result), is_allowed(self, points, result)
    claim every link in result.removed { has(self, old order, link) }
    claim every link in result.added { not has(self, old order, link) }
    claim every link: Link {
      has(self, order, link)
        == (is_among(result.added, link)
          or (has(self, old order, link) and not is_among(result.removed, link)))
    }

  // If the swap that was just made gave a path a new end, returns the link there. It may have been
  // stuck until now.
  link_at_new_end(self, points: [Point], order: Permutation, swap: Swap) -> Link?
    proved require @fits(points, order), is_shorter(points, swap)
    claim if result is some(link) { is_valid(points, link) }
}

internal spec fn has<K: Kind>(kind: K, order: Permutation, link: Link) -> Bool {
  kind.runs(order, link) or kind.runs(order, link.reversed())
}

internal spec fn is_allowed<K: Kind>(kind: K, points: [Point], swap: Swap) -> Bool {
  (every link in swap.removed { kind.allows(points, link) })
    and every link in swap.added { kind.allows(points, link) }
}

// True of two of the arrangement's links that are in contact.
internal spec fn clash<K: Kind>(
  kind: K,
  points: [Point],
  order: Permutation,
  a: Link,
  b: Link,
) -> Bool {
  kind.fits(points, order)
    and has(kind, order, a)
    and has(kind, order, b)
    and in_contact(points, a, b)
}

// `are_stuck`, for links that may be given in either direction and either order.
internal spec fn stay_stuck<K: Kind>(
  kind: K,
  points: [Point],
  order: Permutation,
  a: Link,
  b: Link,
) -> Bool {
  every x: Link {
    every y: Link {
      if are_same(x, a) and are_same(y, b) and kind.runs(order, x) and kind.runs(order, y) {
        kind.are_stuck(points, order, x, y) and kind.are_stuck(points, order, y, x)
      }
    }
  }
}

// `stuck` has at least one link from every two that are still in contact.
internal data Untangled { swaps: List<Swap>, stuck: List<Link> }

// Swaps links until no two that are in contact can be swapped. `start` has the order's links.
//
// There are only so many arrangements, and a shorter one is never an earlier one, so this ends.
internal fn untangle<K: Kind>(
  kind: K,
  points: [Point],
  edit order: Permutation,
  start: [Link],
) -> Untangled {
  proved require kind.fits(points, order)
  proved require every link: Link { is_among(start, link) == has(kind, order, link) }
  proved require every link in start { is_valid(points, link) }
  claim order.items.size == old order.items.size, kind.fits(points, order)
  claim terminates
  claim records(kind, points, start, result.swaps, order)
  claim is_settled(kind, points, order, result.stuck)

  // Always taking the first contact tends to pick a link's nearest neighbor, and then takes as many
  // swaps as a bubble sort. The seed is fixed, so the same input gives the same answer.
  var rng = random.new(0)
  var index = LinkIndex.new(points, start), swaps = List<Swap>()
  var suspects = copy start
  loop {
    invariant order.items.size == old order.items.size, mirrors(index, kind, points, order)

    // Of any two links that are in contact, at least one is a suspect when a round begins.
    invariant accounts_for(index, suspects)
    decreases total_length(points, replay(start, swaps))

    spec length_before = total_length(points, replay(start, swaps))
    swaps_before = swaps.size
    var stuck = List<Link>(), at = 0
    while at < suspects.size {
      invariant order.items.size == old order.items.size, mirrors(index, kind, points, order)
      invariant records(kind, points, start, swaps, order)
      invariant 0 <= at <= suspects.size, accounts_for(index, stuck + suspects[at..])
      invariant every each in stuck + suspects { is_valid(points, each) }
      invariant total_length(points, replay(start, swaps)) + swaps.size - swaps_before
        <= length_before
      invariant if swaps.size == swaps_before {
        every each in stuck { is_stuck(kind, points, order, each) }
      }

      decreases (total_length(points, replay(start, swaps)), suspects.size - at)

      link = suspects[at]
      spec was = index
      spec pending = stuck + suspects[at..]
      if index.has(link) {
        match find_swap(kind, order, index, link, rng.next()) {
          :no_contact => {}
          :all_refused => stuck.push(link)
          :accepted(other) => {
            swap = kind.swap(points, edit order, link, other)
            proof history.one_more(points, start, swaps, swap)
            index.apply(swap)
            suspects.extend(swap.added)
            if kind.link_at_new_end(points, order, swap) is some(end) { suspects.push(end) }

            // The swap may have replaced only the other link.
            if index.has(link) { suspects.push(link) }
            swaps.push(swap)
          }
        }
      }

      at += 1
      proof still_accounted_for(was, pending, index, stuck + suspects[at..], link)
    }

    if swaps.size == swaps_before { return Untangled { swaps, stuck } }

    // A swap turns part of a route around, which can free links that were stuck far away from it.
    // They wait until nothing else is left to try. Along a line, each swap may only make way for
    // one more, and trying them all after each would take the square of their number.
    suspects = stuck
  }
}

type SwapsWith<K: Kind> { kind: read K, points: [Point], order: read Permutation, link: Link }

SwapsWith<K: Kind> is Filter {
  spec fn can_judge(self, other: Link) -> Bool { clash(@kind, @points, @order, @link, other) }
  spec fn wants(self, other: Link) -> Bool { not stay_stuck(@kind, @points, @order, @link, other) }
  fn accepts(self, other: Link) -> Bool { @kind.can_swap(@points, @order, @link, other) }
}

fn find_swap<K: Kind>(
  kind: K,
  order: Permutation,
  index: LinkIndex,
  link: Link,
  shuffle: u64,
) -> Found {
  spec points = index.points
  proved require mirrors(index, kind, points, order), index.holds(link)
  claim match result {
    :accepted(other) =>
      clash(kind, points, order, link, other) and not stay_stuck(kind, points, order, link, other)
    :all_refused => is_stuck(kind, points, order, link)
    :no_contact => every other: Link { not index.has_contact(link, other) }
  }

  index.find_contact(link, shuffle, SwapsWith { kind, points: index.points, order, link })
}

// True if the link is in contact with some others, and can't be swapped with any of them.
internal spec fn is_stuck<K: Kind>(
  kind: K,
  points: [Point],
  order: Permutation,
  link: Link,
) -> Bool {
  (any other: Link { clash(kind, points, order, link, other) }) and every other: Link {
    if clash(kind, points, order, link, other) { stay_stuck(kind, points, order, link, other) }
  }
}

// True if the list has only stuck links, and at least one from every two that are in contact.
internal spec fn is_settled<K: Kind>(
  kind: K,
  points: [Point],
  order: Permutation,
  stuck: [Link],
) -> Bool {
  (every link in stuck { is_stuck(kind, points, order, link) }) and every a: Link {
    every b: Link {
      if has(kind, order, a) and has(kind, order, b) and in_contact(points, a, b) {
        is_among(stuck, a) or is_among(stuck, b)
      }
    }
  }
}

// True if the swaps are shortening ones, and lead from the start to the order's links.
internal spec fn records<K: Kind>(
  kind: K,
  points: [Point],
  start: [Link],
  swaps: [Swap],
  order: Permutation,
) -> Bool {
  each_shortens(points, start, swaps)
    and (every swap in swaps { is_allowed(kind, points, swap) })
    and every link: Link {
      is_among(replay(start, swaps), link) == has(kind, order, link)
    }
}
