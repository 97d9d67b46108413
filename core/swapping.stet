// The search for links to swap, which is the same for every kind of arrangement.

import random
import ./geometry { Point, has_repeat }
import ./link_index { LinkIndex }
import ./links { Link, Swap }

// `stuck` has at least one link from every two that are still in contact.
pub data Untangled { swaps: List<Swap>, stuck: List<Link> }

// Swaps links until no two that are in contact can be swapped.
//
// `try_swap` is given two links that are in contact, each in either direction. If it can shorten
// the arrangement by replacing one or both, it does that and returns the swap. There are only so
// many arrangements, and a shorter one is never an earlier one, so this ends.
pub fn untangle(points: [Point], links: [Link], try_swap: fn(Link, Link) -> Swap?) -> Untangled {
  proved require not has_repeat(points)

  // Always taking the first contact tends to pick a link's nearest neighbor, and then takes as many
  // swaps as a bubble sort. The seed is fixed, so the same input gives the same answer.
  var rng = random.new(0)
  var index = LinkIndex.new(points, links), swaps = List<Swap>()

  // Of any two links that are in contact, at least one is a suspect when a round begins.
  var suspects = copy links
  loop {
    swaps_before = swaps.size
    var changed = List<Link>(), stuck = List<Link>()
    for link in suspects {
      if not index.has(link) { continue }
      var has_contact = false, made: Swap? = none
      _ = index.find_contact(link, rng.next(), other => {
        has_contact = true
        made = try_swap(link, other)
        made is not none
      })

      if take made is some(swap) {
        for old_link in swap.removed { _ = index.remove(old_link) }
        for new_link in swap.added { index.add(new_link) }
        changed.extend(swap.added)

        // The swap may have replaced only the other link.
        if index.has(link) { changed.push(link) }
        swaps.push(swap)
      } else if has_contact {
        stuck.push(link)
      }
    }

    if swaps.size == swaps_before { return Untangled { swaps, stuck } }

    // A swap turns part of a route around, which can free links that were stuck far away from it.
    suspects = changed + stuck
  }
}
