// What a list of swaps promises. Only claims use this.

part proofs/history

import ./distances { distance }
import ./geometry { Point }
import ./links { Link, Swap, are_same, is_among, is_valid }

// True if each swap in turn shortens what's there, and what's left at the end is `finish`.
pub spec fn swaps_lead(points: [Point], start: [Link], swaps: [Swap], finish: [Link]) -> Bool {
  each_shortens(points, start, swaps) and every link: Link {
    is_among(finish, link) == is_among(replay(start, swaps), link)
  }
}

pub spec fn each_shortens(points: [Point], start: [Link], swaps: [Swap]) -> Bool {
  last = swaps.last() else return true
  earlier = swaps[..swaps.size - 1]
  each_shortens(points, start, earlier)
    and is_shorter(points, last)
    and applies_to(replay(start, earlier), last)
}

pub spec fn replay(start: [Link], swaps: [Swap]) -> [Link] {
  last = swaps.last() else return start
  swapped(replay(start, swaps[..swaps.size - 1]), last)
}

pub spec fn swapped(present: [Link], swap: Swap) -> [Link] {
  present.filter(link => not is_among(swap.removed, link)) + swap.added
}

pub spec fn applies_to(present: [Link], swap: Swap) -> Bool {
  (every link in swap.removed { is_among(present, link) })
    and every link in swap.added { not is_among(present, link) }
}

// True if the swap trades one or two links for as many others, which are strictly shorter in all.
// The margin of a unit for each link allows for the rounding in `distance`.
pub spec fn is_shorter(points: [Point], swap: Swap) -> Bool {
  is_one_or_two(points, swap.removed)
    and is_one_or_two(points, swap.added)
    and swap.added.size == swap.removed.size
    and total_length(points, swap.added) + swap.added.size <= total_length(points, swap.removed)
}

spec fn is_one_or_two(points: [Point], some_links: [Link]) -> Bool {
  (some_links.size == 1 or (some_links.size == 2 and not are_same(some_links[0], some_links[1])))
    and every link in some_links { is_valid(points, link) }
}

pub spec fn total_length(points: [Point], some_links: [Link]) -> Int {
  claim result >= 0

  some_links.sum(link => length(points, link))
}

pub spec fn length(points: [Point], link: Link) -> Int {
  claim result >= 0

  if is_valid(points, link) { distance(points[link.from], points[link.to]) } else { 0 }
}
