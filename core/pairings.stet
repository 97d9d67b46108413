// Pairings between two groups of points.
//
// While it's being untangled, a pairing's points are in one list, with the second group after the
// first. The caller sees indexes into each group.

part proofs/pairings

import ./detours
import ./geometry { Point, Segment, has_repeat, rejoining_shortens }
import ./halving
import ./history { is_shorter, length, swaps_lead }
import ./lengths { are_opposed, distance }
import ./link_index { AnyLink, LinkIndex }
import ./links {
  Link, Swap, are_same, are_untangled, drawn, in_contact, is_among, is_valid, segment_of,
}
import ./permutation { Permutation, is_bad_start, uses_each_once }
import ./refusal { Refusal, names_a_repeat, refuse_repeats }
import ./swapping { Kind, clash, has, is_allowed, stay_stuck }
import ./touching { are_on_one_line, touch }

// In every link here, `from` is an index in the first group and `to` is one in the second.
pub data Pairing {
  // The link of each point in the first group, in that group's order.
  links: List<Link>,
  // The partner that each point in the first group had before any swaps.
  start: List<Size>,
  swaps: List<Swap>,
}

// Two or more links that together cover one stretch of a line, each overlapping some of the others.
// They're in the first group's order.
pub data Overlap { links: List<Link> }

// Only `untangled` is a success. Otherwise nothing crosses, but these overlaps are left.
pub type PairingOutcome = untangled(Pairing) | overlapping(Pairing, List<Overlap>)

// True if link i begins at point i of the first group, and each point of the second ends one link.
pub spec fn pairs_each_once(outcome: PairingOutcome, group_size: Int) -> Bool {
  chosen = pairing_in(outcome).links
  uses_each_once(chosen.map(link => Int(link.to)), group_size)
    and every i, link in chosen { link.from == i }
}

pub spec fn pairing_in(outcome: PairingOutcome) -> Pairing {
  match outcome {
    :untangled(pairing) | :overlapping(pairing, _) => pairing
  }
}

// True if `start` has each partner once, and the swaps lead from its links to the pairing's.
// `points` is the first group followed by the second.
pub spec fn is_explained(pairing: Pairing, points: [Point]) -> Bool {
  size = pairing.start.size
  points.size == 2 * size
    and size <= 1 << 48
    and uses_each_once(pairing.start.map(partner => Int(partner)), size)
    and are_within(pairing.links, size)
    and (every swap in pairing.swaps {
      are_within(swap.removed, size) and are_within(swap.added, size)
    })
    and swaps_lead(
      points,
      range_list(0, size).map(from => Link { from, to: size + pairing.start[from] }),
      pairing.swaps.map(swap => Swap {
        removed: as_joined(swap.removed, size),
        added: as_joined(swap.added, size),
      }),
      as_joined(pairing.links, size),
    )
}

spec fn are_within(some_links: [Link], size: Int) -> Bool {
  every link in some_links { link.from < size and link.to < size }
}

spec fn as_joined(some_links: [Link], size: Int) -> [Link] {
  require 0 <= size <= 1 << 48, are_within(some_links, size)

  some_links.map(link => Link { from: link.from, to: size + link.to })
}

pub fn connect(first: [Point], second: [Point], start: [Int]?) -> PairingOutcome fails Refusal {
  claim if succeeds { pairs_each_once(result, first.size) }
  claim if succeeds { is_explained(pairing_in(result), first + second) }
  claim if succeeds and start is some(given) {
    pairing_in(result).start.map(partner => Int(partner)) == given
  }

  claim if succeeds and result is :untangled(pairing) {
    are_untangled(first, second, pairing.links)
  }

  claim fails
    == (first.size != second.size or has_repeat(first + second) or is_bad_start(start, first.size))
  claim if fails reason {
    if first.size != second.size {
      reason == :unequal_groups(first.size, second.size)
    } else if has_repeat(first + second) {
      names_a_repeat(reason, first + second)
    } else {
      reason == :invalid_start
    }
  }

  if first.size != second.size { fail :unequal_groups(first.size, second.size) }
  points = first + second
  refuse_repeats(points)
  if start is some(given) {
    partners = Permutation.of(given, first.size) else fail Refusal.invalid_start
    return untangle_from(points, partners)
  }

  outcome = untangle_from(points, Permutation.built(halving.partners(first, second), first.size))
  :overlapping(pairing, _) = outcome else return outcome

  // The start was ours to choose, so look for a better one.
  stuck_at = joined_links(pairing.links.map(link => link.to))
  better = detours.avoid_overlaps(points, stuck_at) else return outcome
  untangle_from(points, Permutation.built(better, first.size))
}

fn untangle_from(points: [Point], take partners: Permutation) -> PairingOutcome {
  spec size = old partners.items.size
  proved require not has_repeat(points), points.size == 2 * size
  claim pairs_each_once(result, size)
  claim is_explained(pairing_in(result), points), pairing_in(result).start == old partners.items
  claim if result is :untangled(pairing) {
    are_untangled(points[..size], points[size..], pairing.links)
  }

  group_size = partners.items.size
  first_partners = copy partners.items
  start = joined_links(first_partners)
  proof lists_the_links(partners, start)
  untangled = swapping.untangle(Pairs {}, points, edit partners, start)
  pairing = Pairing {
    links: List.filled_by(group_size, from => Link { from, to: partners.items[from] }),
    start: first_partners,
    swaps: swaps_by_group(points, untangled.swaps, group_size),
  }

  proof lists_the_links(partners, as_joined(pairing.links, size))
  prove start == range_list(0, size).map(from => Link { from, to: size + pairing.start[from] })
  prove is_explained(pairing, points)
  if untangled.stuck.is_empty() {
    prove every i in 0..group_size {
      every j in 0..group_size {
        not in_contact(points, joined_link(partners.items, i), joined_link(partners.items, j))
      }
    }

    return :untangled(pairing)
  }

  :overlapping(pairing, find_overlaps(points, partners.items, untangled.stuck))
}

fn joined_link(partners: [Size], from: Size) -> Link {
  Link { from, to: partners.size + partners[from] }
}

fn joined_links(partners: [Size]) -> List<Link> {
  List.filled_by(partners.size, from => joined_link(partners, from))
}

// The end that's in the first group, whichever way round the link is given.
fn first_end(joined: Link) -> Size { min(joined.from, joined.to) }

fn by_group(joined: [Link], group_size: Size) -> List<Link> {
  claim if group_size <= 1 << 48
      and every link in joined { link.from < group_size <= link.to < 2 * group_size } {
    are_within(result, group_size) and as_joined(result, group_size) == joined
  }

  joined.map(link => Link { from: link.from, to: link.to - group_size })
}

fn swaps_by_group(points: [Point], swaps: [Swap], size: Size) -> List<Swap> {
  proved require points.size == 2 * size, every swap in swaps { is_allowed(Pairs {}, points, swap) }
  claim every swap in result {
    are_within(swap.removed, size) and are_within(swap.added, size)
  }

  claim result.map(swap => Swap {
    removed: as_joined(swap.removed, size),
    added: as_joined(swap.added, size),
  }) == swaps

  swaps.map(swap => Swap {
    removed: by_group(swap.removed, size),
    added: by_group(swap.added, size),
  })
}

// A pairing's swap lets two points of the first group exchange partners.
data Pairs {}

Pairs is Kind {
  spec fn fits(self, points: [Point], size: Int) -> Bool { points.size == 2 * size }

  spec fn runs(self, order: Permutation, link: Link) -> Bool {
    link.from < order.items.size and link.to == order.items.size + order.items[link.from]
  }

  spec fn allows(self, points: [Point], link: Link) -> Bool {
    link.from < points.size / 2 <= link.to < points.size
  }

  spec fn are_stuck(self, points: [Point], _order: Permutation, a: Link, b: Link) -> Bool {
    is_valid(points, a)
      and is_valid(points, b)
      and are_opposed(drawn(points, a), drawn(points, b.reversed()))
  }

  fn can_swap(self, points: [Point], order: Permutation, a: Link, b: Link) -> Bool {
    exchange_shortens(points, order, a, b)
  }

  fn swap(self, points: [Point], edit order: Permutation, a: Link, b: Link) -> Swap {
    proof exchange_is_shorter(points, order, a, b)
    (i, j) = (first_end(a), first_end(b))
    removed: List<Link> = [joined_link(order.items, i), joined_link(order.items, j)]
    order.swap(i, j)
    added: List<Link> = [joined_link(order.items, i), joined_link(order.items, j)]
    proof history.adds_up(points, removed)
    proof history.adds_up(points, added)
    Swap { removed, added }
  }
}

fn exchange_shortens(points: [Point], partners: Permutation, a: Link, b: Link) -> Bool {
  claim if clash(Pairs {}, points, partners, a, b) {
    result != stay_stuck(Pairs {}, points, partners, a, b)
  }

  forward = joined_link(partners.items, first_end(a))
  backward = joined_link(partners.items, first_end(b)).reversed()
  proof if clash(Pairs {}, points, partners, a, b) { stuck_if_opposed(points, partners, a, b) }
  rejoining_shortens(segment_of(forward, points), segment_of(backward, points))
}

// Gathers all the links that a chain of contacts joins to each stuck one. Listing the contacts
// themselves could take the square of the number of links.
fn find_overlaps(points: [Point], partners: [Size], stuck: [Link]) -> List<Overlap> {
  proved require not has_repeat(points)

  var unreported = LinkIndex.new(points, joined_links(partners)), overlaps = List<Overlap>()
  for link in stuck {
    if not unreported.remove(link) { continue }
    var gathered: List<Link> = [joined_link(partners, first_end(link))], at = 0
    while at < gathered.size {
      if unreported.find_contact(gathered[at], 0, AnyLink {}) is :accepted(other) {
        _ = unreported.remove(other)
        gathered.push(joined_link(partners, first_end(other)))
      } else {
        at += 1
      }
    }

    gathered.sort_by_int(each => each.from)
    overlaps.push(Overlap { links: by_group(gathered, partners.size) })
  }

  overlaps.sort_by_int(overlap => overlap.links[0].from)
  overlaps
}
