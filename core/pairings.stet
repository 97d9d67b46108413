// Pairings between two groups of points.
//
// While it's being untangled, a pairing's points are in one list, with the second group after the
// first. The caller sees indexes into each group.

import ./detours
import ./geometry { Point, Segment, has_repeat, rejoining_shortens }
import ./halving
import ./link_index { LinkIndex }
import ./links { Link, Swap }
import ./permutation { Permutation, is_bad_start, uses_each_once }
import ./refusal { Refusal, names_a_repeat, refuse_repeats }
import ./swapping

// In every link here, `from` is an index in the first group and `to` is one in the second.
pub data Pairing {
  // The link of each point in the first group, in that group's order.
  links: List<Link>,
  // The partner that each point in the first group had before any swaps.
  start: List<Size>,
  swaps: List<Swap>,
}

// Two or more links that together cover one stretch of a line, each overlapping some of the others.
// They're in the first group's order.
pub data Overlap { links: List<Link> }

// Only `untangled` is a success. Otherwise nothing crosses, but these overlaps are left.
pub type PairingOutcome = untangled(Pairing) | overlapping(Pairing, List<Overlap>)

// True if link i begins at point i of the first group, and each point of the second ends one link.
pub spec fn pairs_each_once(outcome: PairingOutcome, group_size: Int) -> Bool {
  links = match outcome {
    :untangled(pairing) | :overlapping(pairing, _) => pairing.links
  }

  uses_each_once(links.map(link => Int(link.to)), group_size)
    and every i, link in links { link.from == i }
}

pub fn connect(first: [Point], second: [Point], start: [Int]?) -> PairingOutcome fails Refusal {
  claim if succeeds { pairs_each_once(result, first.size) }
  claim fails
    == (first.size != second.size or has_repeat(first + second) or is_bad_start(start, first.size))
  claim if fails reason {
    if first.size != second.size {
      reason == :unequal_groups(first.size, second.size)
    } else if has_repeat(first + second) {
      names_a_repeat(reason, first + second)
    } else {
      reason == :invalid_start
    }
  }

  if first.size != second.size { fail :unequal_groups(first.size, second.size) }
  points = first + second
  refuse_repeats(points)
  if start is some(given) {
    partners = Permutation.of(given, first.size) else fail Refusal.invalid_start
    return untangle_from(points, partners)
  }

  outcome = untangle_from(points, Permutation.built(halving.partners(first, second), first.size))
  :overlapping(pairing, _) = outcome else return outcome

  // The start was ours to choose, so look for a better one.
  stuck_at = joined_links(pairing.links.map(link => link.to))
  better = detours.avoid_overlaps(points, stuck_at) else return outcome
  untangle_from(points, Permutation.built(better, first.size))
}

fn untangle_from(points: [Point], take partners: Permutation) -> PairingOutcome {
  proved require not has_repeat(points)
  claim pairs_each_once(result, old partners.items.size)

  group_size = partners.items.size
  first_partners = copy partners.items
  untangled = swapping.untangle(points, joined_links(first_partners), (a, b) => {
    try_swap(edit partners, points, first_end(a), first_end(b))
  })

  pairing = Pairing {
    links: List.filled_by(group_size, from => Link { from, to: partners.items[from] }),
    start: first_partners,
    swaps: untangled.swaps.map(swap => Swap {
      removed: by_group(swap.removed, group_size),
      added: by_group(swap.added, group_size),
    }),
  }

  if untangled.stuck.is_empty() { return :untangled(pairing) }
  :overlapping(pairing, find_overlaps(points, partners.items, untangled.stuck))
}

fn joined_link(partners: [Size], from: Size) -> Link {
  Link { from, to: partners.size + partners[from] }
}

fn joined_links(partners: [Size]) -> List<Link> {
  List.filled_by(partners.size, from => joined_link(partners, from))
}

// The end that's in the first group, whichever way round the link is given.
fn first_end(joined: Link) -> Size { min(joined.from, joined.to) }

fn by_group(joined: [Link], group_size: Size) -> List<Link> {
  joined.map(link => Link { from: link.from, to: link.to - group_size })
}

// Lets the points i and j of the first group exchange partners, if that's shorter.
fn try_swap(edit partners: Permutation, points: [Point], i: Size, j: Size) -> Swap? {
  claim partners.items.size == old partners.items.size

  a = joined_link(partners.items, i)
  b = joined_link(partners.items, j)
  a_forward = Segment { from: points[a.from], to: points[a.to] }
  b_backward = Segment { from: points[b.to], to: points[b.from] }
  if not rejoining_shortens(a_forward, b_backward) { return none }

  partners.swap(i, j)
  Swap { removed: [a, b], added: [joined_link(partners.items, i), joined_link(partners.items, j)] }
}

// Gathers all the links that a chain of contacts joins to each stuck one. Listing the contacts
// themselves could take the square of the number of links.
fn find_overlaps(points: [Point], partners: [Size], stuck: [Link]) -> List<Overlap> {
  proved require not has_repeat(points)

  var unreported = LinkIndex.new(points, joined_links(partners)), overlaps = List<Overlap>()
  for link in stuck {
    if not unreported.remove(link) { continue }
    var gathered: List<Link> = [joined_link(partners, first_end(link))], at = 0
    while at < gathered.size {
      if unreported.find_contact(gathered[at], 0, _ => true) is some(other) {
        _ = unreported.remove(other)
        gathered.push(joined_link(partners, first_end(other)))
      } else {
        at += 1
      }
    }

    gathered.sort_by_int(each => each.from)
    overlaps.push(Overlap { links: by_group(gathered, partners.size) })
  }

  overlaps.sort_by_int(overlap => overlap.links[0].from)
  overlaps
}
