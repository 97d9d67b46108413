// The search for links to swap, which is the same for every kind of arrangement.

import ./geometry { Point }
import ./link_index { LinkIndex }
import ./links { Link, Swap, same_ends }

// `stuck` has at least one link from every two that are still in contact.
pub data Untangled { swaps: List<Swap>, stuck: List<Link> }

// Swaps links until no two that are in contact can be swapped.
//
// `try_swap` is given two links that are in contact, each in either direction. If it can shorten
// the arrangement by replacing one or both, it does that and returns the swap. There are only so
// many arrangements, and a shorter one is never an earlier one, so this ends.
pub fn untangle(points: [Point], links: [Link], try_swap: fn(Link, Link) -> Swap?) -> Untangled {
  var settled = LinkIndex.new(points), pending = links.reversed(), swaps = List<Swap>()
  loop {
    swaps_before = swaps.size
    stuck = settle(edit settled, pending, edit swaps, try_swap)
    if swaps.size == swaps_before { return Untangled { swaps, stuck } }

    // A swap turns part of a route around, which can free links that were stuck far away from it.
    pending = []
    for link in stuck {
      if settled.remove(link) { pending.push(link) }
    }
  }
}

// Tries each pending link against the settled ones, and either swaps it or adds it to them. Returns
// those that were added in spite of a contact, though a later swap may have replaced them.
fn settle(
  edit settled: LinkIndex,
  take pending: List<Link>,
  edit swaps: List<Swap>,
  try_swap: fn(Link, Link) -> Swap?,
) -> List<Link> {
  var stuck = List<Link>()
  while pending.pop() is some(link) {
    var has_contact = false, made: Swap? = none
    _ = settled.find_contact(link, other => {
      has_contact = true
      made = try_swap(link, other)
      made is not none
    })

    if take made is some(swap) {
      for removed in swap.removed { _ = settled.remove(removed) }
      if not swap.removed.any(removed => same_ends(removed, link)) { pending.push(link) }
      pending.extend(swap.added)
      swaps.push(swap)
    } else {
      settled.add(link)
      if has_contact { stuck.push(link) }
    }
  }

  stuck
}
