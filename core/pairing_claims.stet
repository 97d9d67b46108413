// What the claims say of a pairing. Only claims and proofs use this.

import ./geometry { Point, Segment }
import ./history { swaps_lead }
import ./links { Link, Swap, links_touch }
import ./pairings { Overlap, Pairing, PairingOutcome }
import ./permutation { uses_each_once }
import ./touching { are_opposed }

// True if link i begins at point i of the first group, and each point of the second ends one link.
pub spec fn pairs_each_once(outcome: PairingOutcome, group_size: Int) -> Bool {
  chosen = pairing_in(outcome).links
  uses_each_once(chosen.map(link => Int(link.to)), group_size)
    and every i, link in chosen { link.from == i }
}

pub spec fn pairing_in(outcome: PairingOutcome) -> Pairing {
  match outcome {
    :untangled(pairing) | :overlapping(pairing, _) => pairing
  }
}

// True if `start` has each partner once, and the swaps lead from its links to the pairing's.
// `points` is the first group followed by the second.
pub spec fn is_explained(pairing: Pairing, points: [Point]) -> Bool {
  size = pairing.start.size
  points.size == 2 * size
    and is_group_size(size)
    and uses_each_once(pairing.start.map(partner => Int(partner)), size)
    and are_within(pairing.links, size)
    and swaps_are_within(pairing.swaps, size)
    and swaps_lead(
      points,
      start_as_joined(pairing.start),
      swaps_as_joined(pairing.swaps, size),
      as_joined(pairing.links, size),
    )
}

// True if some links touch, any two that do are listed together and run the same way along one
// line, and every link that's listed touches another in its list.
pub spec fn reports_all(
  first: [Point],
  second: [Point],
  chosen: [Link],
  overlaps: [Overlap],
) -> Bool {
  overlaps.size > 0
    and (every overlap in overlaps { is_real(first, second, chosen, overlap) })
    and every a in chosen {
      every b in chosen {
        if links_touch(first, second, a, b) {
          run_together(first, second, a, b)
            and any overlap in overlaps { overlap.links.has(a) and overlap.links.has(b) }
        }
      }
    }
}

internal spec fn is_real(
  first: [Point],
  second: [Point],
  chosen: [Link],
  overlap: Overlap,
) -> Bool {
  overlap.links.size > 0 and every a in overlap.links {
    chosen.has(a) and any b in overlap.links { links_touch(first, second, a, b) }
  }
}

pub spec fn run_together(first: [Point], second: [Point], a: Link, b: Link) -> Bool {
  require links_touch(first, second, a, b)

  are_opposed(
    Segment { from: first[a.from], to: second[a.to] },
    Segment { from: second[b.to], to: first[b.from] },
  )
}

// True of the size of any list in a running program. A proof's lists have no limit, so without this
// a group's size plus an index might not fit in a Link.
internal spec fn is_group_size(size: Int) -> Bool { 0 <= size <= Size.max_items() }

// True if each link's ends are indexes in groups of this size.
internal spec fn are_within(by_group: [Link], size: Int) -> Bool {
  every link in by_group { link.from < size and link.to < size }
}

internal spec fn swaps_are_within(by_group: [Swap], size: Int) -> Bool {
  every swap in by_group {
    are_within(swap.removed, size) and are_within(swap.added, size)
  }
}

// The same links, with each `to` as an index in the first group followed by the second.
internal spec fn as_joined(by_group: [Link], size: Int) -> [Link] {
  require is_group_size(size), are_within(by_group, size)

  by_group.map(link => Link { from: link.from, to: size + link.to })
}

internal spec fn swaps_as_joined(by_group: [Swap], size: Int) -> [Swap] {
  require is_group_size(size), swaps_are_within(by_group, size)

  by_group.map(swap => Swap {
    removed: as_joined(swap.removed, size),
    added: as_joined(swap.added, size),
  })
}

// The joined links from each point of the first group to its partner in `start`.
internal spec fn start_as_joined(start: [Size]) -> [Link] {
  require is_group_size(start.size), every partner in start { partner < start.size }

  range_list(0, start.size).map(from => Link { from, to: start.size + start[from] })
}
