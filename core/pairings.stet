// Pairings between two groups of points.

import ./detours
import ./exchanges { Pairs, Settled, swap_from }
import ./geometry { Point, has_repeat }
import ./halving
import ./joining { joined_links }
import ./links { Link, Swap, are_untangled, is_valid }
import ./overlaps { overlaps_in }
import ./pairing_claims { is_explained, pairing_in, pairs_each_once, reports_all }
import ./permutation { Permutation, is_bad_start }
import ./pins { Pins }
import ./refusal { Refusal, names_a_repeat, refuse_repeats }
import ./rerouting { Search }

// Rerouting may make a pairing this much longer. Built pairings are to stay within 5% of their
// usual length, and turning a start's cuts can add about 1%.
const most_growth = 1.04

// Rerouting is random, so an answer that's too long is usually followed by a shorter one.
const rerouting_tries = 4

// In every link here, `from` is an index in the first group and `to` is one in the second.
pub data Pairing {
  // The link of each point in the first group, in that group's order.
  links: List<Link>,
  // The partner that each point in the first group had before any swaps.
  start: List<Size>,
  swaps: List<Swap>,
}

// Two or more links that together cover one stretch of a line, each overlapping some of the others.
// They're in the first group's order.
pub data Overlap { links: List<Link> }

// Only `untangled` is a success. Otherwise nothing crosses, but these overlaps are left.
pub type PairingOutcome = untangled(Pairing) | overlapping(Pairing, List<Overlap>)

pub fn connect(first: [Point], second: [Point], start: [Int]?) -> PairingOutcome fails Refusal {
  claim if succeeds { pairs_each_once(result, first.size) }
  claim if succeeds { is_explained(pairing_in(result), first + second) }
  claim if succeeds and start is some(given) {
    pairing_in(result).start.map(partner => Int(partner)) == given
  }

  claim if succeeds and result is :untangled(pairing) {
    are_untangled(first, second, pairing.links)
  }

  claim if succeeds and result is :overlapping(pairing, overlaps) {
    reports_all(first, second, pairing.links, overlaps)
  }

  claim fails
    == (first.size != second.size or has_repeat(first + second) or is_bad_start(start, first.size))
  claim if fails reason {
    if first.size != second.size {
      reason == :unequal_groups(first.size, second.size)
    } else if has_repeat(first + second) {
      names_a_repeat(reason, first + second)
    } else {
      reason == :invalid_start
    }
  }

  if first.size != second.size { fail :unequal_groups(first.size, second.size) }
  points = first + second
  refuse_repeats(points)
  if start is some(given) {
    partners = Permutation.of(given, first.size) else fail Refusal.invalid_start
    return untangle_from(points, partners)
  }

  size = first.size
  var outcome = untangle_from(points, Permutation.built(halving.partners(first, second), size))
  :overlapping(first_try, _) = outcome else return outcome

  // The start was ours to choose, so look for a better one.
  stuck_at = joined_links(first_try.links.map(link => link.to))
  if detours.avoid_overlaps(points, stuck_at, Pins.new()) is some(better) {
    outcome = untangle_from(points, Permutation.built(better, size))
  }

  // In a small pairing, the detours missed nothing.
  if size <= detours.patch_size { return outcome }
  :overlapping(pairing, _) = outcome else return outcome
  stuck = Permutation.built(pairing.links.map(link => Int(link.to)), size)
  untangle_from(points, reroute(points, stuck) else return outcome)
}

// Returns partners that leave no overlap and aren't much longer, or none if it finds none.
fn reroute(points: [Point], stuck: Permutation) -> Permutation? {
  proved require points.size == 2 * stuck.items.size
  claim if result is some(clear) { clear.items.size == stuck.items.size }

  kind = Pairs { pins: Pins.new() }
  stuck_at = joined_links(stuck.items)
  longest = rough_length(points, stuck_at) * most_growth
  for seed in 0..rerouting_tries {
    // Many formations can't be cleared, such as a block that marches along its rows.
    search = Search { seed, gives_up_early: true }
    found = try rerouting.reroute(kind, points, copy stuck, stuck_at, search)
    clear = Permutation.built(found, stuck.items.size)
    if rough_length(points, joined_links(clear.items)) <= longest { return clear }
  }

  none
}

fn rough_length(points: [Point], joined: [Link]) -> F64 {
  proved require every link in joined { is_valid(points, link) }

  var total = 0.0
  for link in joined {
    (from, to) = (points[link.from], points[link.to])
    total += F64(i128(to.x) - from.x).hypot(F64(i128(to.y) - from.y))
  }

  total
}

fn untangle_from(points: [Point], take partners: Permutation) -> PairingOutcome {
  spec size = old partners.items.size
  proved require not has_repeat(points), points.size == 2 * size
  claim pairs_each_once(result, size)
  claim is_explained(pairing_in(result), points), pairing_in(result).start == old partners.items
  claim if result is :untangled(pairing) {
    are_untangled(points[..size], points[size..], pairing.links)
  }

  claim if result is :overlapping(pairing, overlaps) {
    reports_all(points[..size], points[size..], pairing.links, overlaps)
  }

  kind = Pairs { pins: Pins.new() }
  report(kind, points, swap_from(kind, points, partners))
}

fn report(kind: Pairs, points: [Point], take settled: Settled) -> PairingOutcome {
  spec size = points.size / 2
  proved require kind.pins.are_none(), settled.is_of(kind, points)
  claim pairing_in(result) == old settled.pairing
  claim if result is :untangled(pairing) {
    are_untangled(points[..size], points[size..], pairing.links)
  }

  claim if result is :overlapping(pairing, overlaps) {
    reports_all(points[..size], points[size..], pairing.links, overlaps)
  }

  if settled.stuck.is_empty() { return :untangled(settled.pairing) }
  overlaps = overlaps_in(kind, points, settled)
  :overlapping(settled.pairing, overlaps)
}
