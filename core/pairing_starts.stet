// The steps of a pairing's built start, with pins or without. Swaps follow each step, and the next
// is only taken if they leave a contact.
//
// 1. halving.stet pairs the points that have no pin.
// 2. detours.stet pairs a few points again around each contact.
// 3. rerouting.stet moves the links that are still in contact.
//
// If a call with pins still has a contact, pinned_pairings.stet then tries the answer without them.

import ./detours
import ./exchanges { Pairs, Settled, swap_from }
import ./geometry { Point }
import ./halving
import ./joining { index_in_second, joined_links }
import ./links { Link, is_valid }
import ./permutation { Permutation }
import ./pins { Pins }
import ./rerouting { Search }

// The two calls are meant to reroute differently.
// - plain: A built pairing is to stay within 5% of its usual length, and turning its cuts can add
//   about 1%. Rerouting is random, so an answer that's too long is usually followed by a shorter
//   one. It gives up early because many formations can't be cleared, such as a block that marches
//   along its rows.
// - pinned: Links have to go around the pins however long that makes them, so the first clear
//   answer will do. The way around can take many moves to find, so the search runs to its end.
internal table Call | most_growth: F64? | rerouting_tries: Int | gives_up_early: Bool {
  plain             | 1.04              | 4                    | true
  pinned            | none              | 1                    | false
}

// Returns the last start that it tried, with the swaps that followed.
//
// This and two of its helpers are `inline` so that the prover follows each call separately. That's
// how pair_up is proved never to reach the panics that only pins could lead to.
internal inline fn build(kind: Pairs, points: [Point], call: Call) -> Settled {
  proved require kind.suits(points)
  claim result.is_of(kind, points)

  size = points.size / 2
  halved = match call {
    :plain => halving.partners(points[..size], points[size..])
    :pinned => halve_around(kind.pins, points[..size], points[size..])
  }

  var settled = swap_from(kind, points, checked(kind, halved, size))
  if settled.stuck.is_empty() { return settled }

  stuck_at = joined_links(settled.partners.items)
  if detours.avoid_contacts(points, stuck_at, kind.pins) is some(better) {
    settled = swap_from(kind, points, checked(kind, better, size))
  }

  // In a small pairing, the detours missed nothing.
  if settled.stuck.is_empty() or size <= detours.patch_size { return settled }

  clear = reroute_within_limits(kind, points, settled.partners, call) else return settled
  swap_from(kind, points, clear)
}

// Pairs the points that have no pin as if they were the only ones.
fn halve_around(pins: Pins, first: [Point], second: [Point]) -> List<Int> {
  var chosen = List.filled(first.size, 0)
  for pin in pins.links { chosen[pin.from] = index_in_second(pin.to, first.size) }
  firsts = all_but(first.size, Set.of(pins.links.map(pin => pin.from)))
  seconds = all_but(second.size, Set.of(pins.links.map(pin => Size(chosen[pin.from]))))
  for at, partner in halving.partners(firsts.map(i => first[i]), seconds.map(i => second[i])) {
    chosen[firsts[at]] = seconds[partner]
  }

  chosen
}

fn all_but(count: Size, taken: Set<Size>) -> List<Size> {
  List<Size>.filled_by(count, i => i).filter(i => not taken.has(i))
}

// Returns partners that leave only pins in contact and aren't too long, or none if it finds none.
inline fn reroute_within_limits(
  kind: Pairs,
  points: [Point],
  stuck: Permutation,
  call: Call,
) -> Permutation? {
  proved require points.size == 2 * stuck.items.size
  claim if result is some(clear) {
    clear.items.size == stuck.items.size and kind.pins_are_in(clear)
  }

  stuck_at = joined_links(stuck.items)
  longest = call.most_growth.map(growth => rough_length(points, stuck_at) * growth)
  for seed in 0..call.rerouting_tries {
    search = Search { seed, gives_up_early: call.gives_up_early }
    found = try rerouting.reroute(kind, points, copy stuck, stuck_at, search)
    clear = checked(kind, found, stuck.items.size)
    limit = longest else return clear
    if rough_length(points, joined_links(clear.items)) <= limit { return clear }
  }

  none
}

fn rough_length(points: [Point], joined: [Link]) -> F64 {
  proved require every link in joined { is_valid(points, link) }

  var total = 0.0
  for link in joined {
    (from, to) = (points[link.from], points[link.to])
    total += F64(i128(to.x) - from.x).hypot(F64(i128(to.y) - from.y))
  }

  total
}

// It isn't proved that a step finds a pairing that keeps the pins, so that's checked.
inline fn checked(kind: Pairs, found: [Int], group_size: Size) -> Permutation {
  partners = Permutation.built(found, group_size)
  if not kind.finds_pins_in(partners) { panic("a start that's built keeps the pins") }
  partners
}
