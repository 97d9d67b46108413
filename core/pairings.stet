// Pairings between two groups of points.

part proofs/pairings

import ./detours
import ./geometry { Point, has_repeat, rejoining_shortens }
import ./halving
import ./joining { first_end, index_in_second, joined_link, joined_links, swaps_by_group }
import ./lengths { are_opposed, distance }
import ./links { Link, Swap, are_untangled, drawn, in_contact, is_among, is_valid, segment_of }
import ./overlaps { find_overlaps, report_is_complete, stuck_meet_others }
import ./pairing_claims {
  as_joined, is_explained, pairing_in, pairs_each_once, reports_all, start_as_joined,
}
import ./permutation { Permutation, is_bad_start }
import ./pins { Pins }
import ./refusal { Refusal, names_a_repeat, refuse_repeats }
import ./rerouting { Movable }
import ./swapping { Kind, clash, has, is_settled, stay_stuck }
import ./touching { touch }

// Rerouting may make a pairing this much longer. Built pairings are to stay within 5% of their
// usual length, and turning a start's cuts can add about 1%.
const most_growth = 1.04

// Rerouting is random, so an answer that's too long is usually followed by a shorter one.
const rerouting_tries = 4

// In every link here, `from` is an index in the first group and `to` is one in the second.
pub data Pairing {
  // The link of each point in the first group, in that group's order.
  links: List<Link>,
  // The partner that each point in the first group had before any swaps.
  start: List<Size>,
  swaps: List<Swap>,
}

// Two or more links that together cover one stretch of a line, each overlapping some of the others.
// They're in the first group's order.
pub data Overlap { links: List<Link> }

// Only `untangled` is a success. Otherwise nothing crosses, but these overlaps are left.
pub type PairingOutcome = untangled(Pairing) | overlapping(Pairing, List<Overlap>)

pub fn connect(first: [Point], second: [Point], start: [Int]?) -> PairingOutcome fails Refusal {
  claim if succeeds { pairs_each_once(result, first.size) }
  claim if succeeds { is_explained(pairing_in(result), first + second) }
  claim if succeeds and start is some(given) {
    pairing_in(result).start.map(partner => Int(partner)) == given
  }

  claim if succeeds and result is :untangled(pairing) {
    are_untangled(first, second, pairing.links)
  }

  claim if succeeds and result is :overlapping(pairing, overlaps) {
    reports_all(first, second, pairing.links, overlaps)
  }

  claim fails
    == (first.size != second.size or has_repeat(first + second) or is_bad_start(start, first.size))
  claim if fails reason {
    if first.size != second.size {
      reason == :unequal_groups(first.size, second.size)
    } else if has_repeat(first + second) {
      names_a_repeat(reason, first + second)
    } else {
      reason == :invalid_start
    }
  }

  if first.size != second.size { fail :unequal_groups(first.size, second.size) }
  points = first + second
  refuse_repeats(points)
  if start is some(given) {
    partners = Permutation.of(given, first.size) else fail Refusal.invalid_start
    return untangle_from(points, partners)
  }

  size = first.size
  var outcome = untangle_from(points, Permutation.built(halving.partners(first, second), size))
  :overlapping(first_try, _) = outcome else return outcome

  // The start was ours to choose, so look for a better one.
  stuck_at = joined_links(first_try.links.map(link => link.to))
  if detours.avoid_overlaps(points, stuck_at, Pins.new()) is some(better) {
    outcome = untangle_from(points, Permutation.built(better, size))
  }

  // In a small pairing, the detours missed nothing.
  if size <= detours.patch_size { return outcome }
  :overlapping(pairing, _) = outcome else return outcome
  stuck = Permutation.built(pairing.links.map(link => Int(link.to)), size)
  untangle_from(points, reroute(points, stuck) else return outcome)
}

// Returns partners that leave no overlap and aren't much longer, or none if it finds none.
fn reroute(points: [Point], stuck: Permutation) -> Permutation? {
  proved require points.size == 2 * stuck.items.size
  claim if result is some(clear) { clear.items.size == stuck.items.size }

  kind = Pairs { pins: Pins.new() }
  stuck_at = joined_links(stuck.items)
  longest = rough_length(points, stuck_at) * most_growth
  for seed in 0..rerouting_tries {
    // Many formations can't be cleared, such as a block that marches along its rows.
    found = try rerouting.find_clear_order(
      kind,
      kind.pins,
      points,
      copy stuck,
      stuck_at,
      seed,
      gives_up_early: true,
    )
    clear = Permutation.built(found, stuck.items.size)
    if rough_length(points, joined_links(clear.items)) <= longest { return clear }
  }

  none
}

fn rough_length(points: [Point], joined: [Link]) -> F64 {
  proved require every link in joined { is_valid(points, link) }

  var total = 0.0
  for link in joined {
    (from, to) = (points[link.from], points[link.to])
    total += F64(i128(to.x) - from.x).hypot(F64(i128(to.y) - from.y))
  }

  total
}

fn untangle_from(points: [Point], take partners: Permutation) -> PairingOutcome {
  spec size = old partners.items.size
  proved require not has_repeat(points), points.size == 2 * size
  claim pairs_each_once(result, size)
  claim is_explained(pairing_in(result), points), pairing_in(result).start == old partners.items
  claim if result is :untangled(pairing) {
    are_untangled(points[..size], points[size..], pairing.links)
  }

  claim if result is :overlapping(pairing, overlaps) {
    reports_all(points[..size], points[size..], pairing.links, overlaps)
  }

  kind = Pairs { pins: Pins.new() }
  (pairing, stuck) = swap_from(kind, points, edit partners)
  if stuck.is_empty() { return :untangled(pairing) }

  proof stuck_meet_others(kind, points, partners, stuck)
  overlaps = find_overlaps(points, partners, stuck)
  proof report_is_complete(kind, points, partners, stuck, pairing.links, overlaps)
  :overlapping(pairing, overlaps)
}

// Also returns at least one link from every two that are left in contact.
internal fn swap_from(
  kind: Pairs,
  points: [Point],
  edit partners: Permutation,
) -> (Pairing, List<Link>) {
  spec size = old partners.items.size
  proved require kind.fits(points, partners)

  spec made = result.0
  spec stuck = result.1
  claim partners.items.size == size, kind.fits(points, partners)
  claim is_settled(kind, points, partners, stuck)
  claim made.links.size == size
  claim every from, link in made.links { link.from == from and link.to == partners.items[from] }
  claim is_explained(made, points), made.start == old partners.items
  claim every swap in made.swaps {
    every link in swap.removed {
      not kind.pins.holds(Link { from: link.from, to: size + link.to })
    }
  }

  claim if stuck.is_empty() { are_untangled(points[..size], points[size..], made.links) }

  group_size = partners.items.size
  first_partners = copy partners.items
  start = joined_links(first_partners)
  proof lists_the_links(kind, partners, start)
  untangled = swapping.untangle(kind, points, edit partners, start)
  prove partners.items.size == group_size
  pairing = Pairing {
    links: List.filled_by(group_size, from => Link { from, to: partners.items[from] }),
    start: first_partners,
    swaps: swaps_by_group(untangled.swaps, group_size),
  }

  proof lists_the_links(kind, partners, as_joined(pairing.links, size))
  prove start == start_as_joined(pairing.start)
  prove is_explained(pairing, points)
  prove if untangled.stuck.is_empty() {
    every i in 0..group_size {
      every j in 0..group_size {
        not in_contact(points, joined_link(partners.items, i), joined_link(partners.items, j))
      }
    }
  }

  (pairing, untangled.stuck)
}

// The pairings that keep some pins, which are links in the joined list. A swap lets two points of
// the first group exchange partners.
internal data Pairs { pins: Pins }

pub Pairs is Kind {
  spec fn fits(self, points: [Point], order: Permutation) -> Bool {
    points.size == 2 * order.items.size and every link: Link {
      if @pins.links.has(link) or stands_still(points, link) {
        @pins.links.has(link) and @runs(order, link)
      }
    }
  }

  spec fn runs(self, order: Permutation, link: Link) -> Bool {
    link.from < order.items.size and link.to == order.items.size + order.items[link.from]
  }

  spec fn allows(self, points: [Point], link: Link) -> Bool {
    link.from < points.size / 2 <= link.to < points.size and not @pins.holds(link)
  }

  spec fn are_stuck(self, points: [Point], _order: Permutation, a: Link, b: Link) -> Bool {
    is_valid(points, a)
      and is_valid(points, b)
      and (@pins.holds(a)
        or @pins.holds(b)
        or are_opposed(drawn(points, a), drawn(points, b.reversed())))
  }

  fn can_swap(self, points: [Point], order: Permutation, a: Link, b: Link) -> Bool {
    exchange_shortens(self, points, order, a, b)
  }

  fn swap(self, points: [Point], edit order: Permutation, a: Link, b: Link) -> Swap {
    proof exchange_is_shorter(self, points, order, a, b)
    (i, j) = (first_end(a), first_end(b))
    removed: List<Link> = [joined_link(order.items, i), joined_link(order.items, j)]
    order.swap(i, j)
    added: List<Link> = [joined_link(order.items, i), joined_link(order.items, j)]
    Swap { removed, added }
  }

  fn link_at_new_end(self, _points: [Point], _order: Permutation, _swap: Swap) -> Link? { none }
}

pub Pairs is Movable {
  spec fn point_count(self, order: Permutation) -> Int { 2 * order.items.size }

  spec fn could_link(self, count: Int, from: Size, to: Size) -> Bool {
    (from < count / 2) != (to < count / 2)
  }

  fn can_link(self, order: Permutation, from: Size, to: Size) -> Bool {
    (from < order.items.size) != (to < order.items.size)
  }

  fn relink(self, edit order: Permutation, link: Link, target: Size) -> Swap? {
    size = order.items.size
    i = first_end(link)
    j = if target < size { target } else { order.position_of(index_in_second(target, size)) }
    removed: List<Link> = [joined_link(order.items, i), joined_link(order.items, j)]
    if @pins.has(removed[1]) { return none }
    order.swap(i, j)
    Swap { removed, added: [joined_link(order.items, i), joined_link(order.items, j)] }
  }
}

fn exchange_shortens(
  kind: Pairs,
  points: [Point],
  partners: Permutation,
  a: Link,
  b: Link,
) -> Bool {
  proved require clash(kind, points, partners, a, b)
  claim result != stay_stuck(kind, points, partners, a, b)

  if kind.pins.has(a) or kind.pins.has(b) { return false }
  forward = joined_link(partners.items, first_end(a))
  backward = joined_link(partners.items, first_end(b)).reversed()
  proof stuck_if_opposed(kind, points, partners, a, b)
  rejoining_shortens(segment_of(forward, points), segment_of(backward, points))
}
