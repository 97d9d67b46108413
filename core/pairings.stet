// Pairings between two groups of points.
//
// While it's being untangled, a pairing's points are in one list, with the second group after the
// first. The caller sees indexes into each group.

import ./detours
import ./geometry { Point, Segment, has_repeat, rejoining_shortens }
import ./halving
import ./lengths { are_opposed }
import ./link_index { AnyLink, LinkIndex }
import ./links {
  Link, Swap, are_same, are_untangled, drawn, in_contact, is_among, is_valid, segment_of,
}
import ./permutation { Permutation, is_bad_start, uses_each_once }
import ./refusal { Refusal, names_a_repeat, refuse_repeats }
import ./swapping { Kind, clash, has, stay_stuck }
import ./touching { are_on_one_line, touch }

// In every link here, `from` is an index in the first group and `to` is one in the second.
pub data Pairing {
  // The link of each point in the first group, in that group's order.
  links: List<Link>,
  // The partner that each point in the first group had before any swaps.
  start: List<Size>,
  swaps: List<Swap>,
}

// Two or more links that together cover one stretch of a line, each overlapping some of the others.
// They're in the first group's order.
pub data Overlap { links: List<Link> }

// Only `untangled` is a success. Otherwise nothing crosses, but these overlaps are left.
pub type PairingOutcome = untangled(Pairing) | overlapping(Pairing, List<Overlap>)

// True if link i begins at point i of the first group, and each point of the second ends one link.
pub spec fn pairs_each_once(outcome: PairingOutcome, group_size: Int) -> Bool {
  links = match outcome {
    :untangled(pairing) | :overlapping(pairing, _) => pairing.links
  }

  uses_each_once(links.map(link => Int(link.to)), group_size)
    and every i, link in links { link.from == i }
}

pub fn connect(first: [Point], second: [Point], start: [Int]?) -> PairingOutcome fails Refusal {
  claim if succeeds { pairs_each_once(result, first.size) }
  claim if succeeds and result is :untangled(pairing) {
    are_untangled(first, second, pairing.links)
  }

  claim fails
    == (first.size != second.size or has_repeat(first + second) or is_bad_start(start, first.size))
  claim if fails reason {
    if first.size != second.size {
      reason == :unequal_groups(first.size, second.size)
    } else if has_repeat(first + second) {
      names_a_repeat(reason, first + second)
    } else {
      reason == :invalid_start
    }
  }

  if first.size != second.size { fail :unequal_groups(first.size, second.size) }
  points = first + second
  refuse_repeats(points)
  if start is some(given) {
    partners = Permutation.of(given, first.size) else fail Refusal.invalid_start
    return untangle_from(points, partners)
  }

  outcome = untangle_from(points, Permutation.built(halving.partners(first, second), first.size))
  :overlapping(pairing, _) = outcome else return outcome

  // The start was ours to choose, so look for a better one.
  stuck_at = joined_links(pairing.links.map(link => link.to))
  better = detours.avoid_overlaps(points, stuck_at) else return outcome
  untangle_from(points, Permutation.built(better, first.size))
}

fn untangle_from(points: [Point], take partners: Permutation) -> PairingOutcome {
  spec size = old partners.items.size
  proved require not has_repeat(points), points.size == 2 * size
  claim pairs_each_once(result, size)
  claim if result is :untangled(pairing) {
    are_untangled(points[..size], points[size..], pairing.links)
  }

  group_size = partners.items.size
  first_partners = copy partners.items
  start = joined_links(first_partners)
  proof lists_the_links(partners, start)
  untangled = swapping.untangle(Pairs {}, points, edit partners, start)
  pairing = Pairing {
    links: List.filled_by(group_size, from => Link { from, to: partners.items[from] }),
    start: first_partners,
    swaps: untangled.swaps.map(swap => Swap {
      removed: by_group(swap.removed, group_size),
      added: by_group(swap.added, group_size),
    }),
  }

  if untangled.stuck.is_empty() {
    prove every i in 0..group_size {
      every j in 0..group_size {
        not in_contact(points, joined_link(partners.items, i), joined_link(partners.items, j))
      }
    }

    return :untangled(pairing)
  }

  :overlapping(pairing, find_overlaps(points, partners.items, untangled.stuck))
}

fn joined_link(partners: [Size], from: Size) -> Link {
  Link { from, to: partners.size + partners[from] }
}

fn joined_links(partners: [Size]) -> List<Link> {
  List.filled_by(partners.size, from => joined_link(partners, from))
}

// The end that's in the first group, whichever way round the link is given.
fn first_end(joined: Link) -> Size { min(joined.from, joined.to) }

fn by_group(joined: [Link], group_size: Size) -> List<Link> {
  joined.map(link => Link { from: link.from, to: link.to - group_size })
}

// A pairing's swap lets two points of the first group exchange partners.
data Pairs {}

Pairs is Kind {
  spec fn fits(self, points: [Point], size: Int) -> Bool { points.size == 2 * size }

  spec fn runs(self, order: Permutation, link: Link) -> Bool {
    link.from < order.items.size and link.to == order.items.size + order.items[link.from]
  }

  spec fn are_stuck(self, points: [Point], _order: Permutation, a: Link, b: Link) -> Bool {
    is_valid(points, a)
      and is_valid(points, b)
      and are_opposed(drawn(points, a), drawn(points, b.reversed()))
  }

  fn can_swap(self, points: [Point], order: Permutation, a: Link, b: Link) -> Bool {
    forward = joined_link(order.items, first_end(a))
    backward = joined_link(order.items, first_end(b)).reversed()
    proof if clash(self, points, order, a, b) {
      links.contact_is_the_same(points, a, b, forward, backward)
      prove points[forward.from] != points[forward.to]
        and points[backward.from] != points[backward.to]
      prove touch(drawn(points, forward), drawn(points, backward))
      touching.one_line_is_mutual(drawn(points, forward), drawn(points, backward.reversed()))
    }

    rejoining_shortens(segment_of(forward, points), segment_of(backward, points))
  }

  fn swap(self, _points: [Point], edit order: Permutation, a: Link, b: Link) -> Swap {
    (i, j) = (first_end(a), first_end(b))
    removed: List<Link> = [joined_link(order.items, i), joined_link(order.items, j)]
    order.swap(i, j)
    Swap { removed, added: [joined_link(order.items, i), joined_link(order.items, j)] }
  }
}

proof fn lists_the_links(partners: Permutation, joined: [Link]) {
  require joined.size == partners.items.size
  require every from, link in joined { link.from == from and Pairs {}.runs(partners, link) }
  claim every link: Link { is_among(joined, link) == has(Pairs {}, partners, link) }

  prove every link: Link {
    if Pairs {}.runs(partners, link) { joined[link.from] == link }
  }
}

// Gathers all the links that a chain of contacts joins to each stuck one. Listing the contacts
// themselves could take the square of the number of links.
fn find_overlaps(points: [Point], partners: [Size], stuck: [Link]) -> List<Overlap> {
  proved require not has_repeat(points)

  var unreported = LinkIndex.new(points, joined_links(partners)), overlaps = List<Overlap>()
  for link in stuck {
    if not unreported.remove(link) { continue }
    var gathered: List<Link> = [joined_link(partners, first_end(link))], at = 0
    while at < gathered.size {
      if unreported.find_contact(gathered[at], 0, AnyLink {}) is :accepted(other) {
        _ = unreported.remove(other)
        gathered.push(joined_link(partners, first_end(other)))
      } else {
        at += 1
      }
    }

    gathered.sort_by_int(each => each.from)
    overlaps.push(Overlap { links: by_group(gathered, partners.size) })
  }

  overlaps.sort_by_int(overlap => overlap.links[0].from)
  overlaps
}
