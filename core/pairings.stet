// Pairings between two groups of points: their types, and the call without pins.

import ./exchanges { Pairs, Settled, swap_from }
import ./geometry { Point, has_repeat }
import ./links { Link, Swap, are_untangled }
import ./overlaps { overlaps_in }
import ./pairing_claims { is_explained, pairing_in, pairs_each_once, reports_all }
import ./pairing_starts
import ./permutation { Permutation, is_bad_start }
import ./pins { Pins }
import ./refusal { Refusal, names_a_repeat, refuse_repeats }

// Every link here is by group: `from` is an index in the first group and `to` is one in the second.
pub data Pairing {
  // The link of each point in the first group, in that group's order.
  links: List<Link>,
  // The partner that each point in the first group had before any swaps.
  start: List<Size>,
  swaps: List<Swap>,
}

// Two or more links that together cover one stretch of a line, each overlapping some of the others.
// They're in the first group's order.
pub data Overlap { links: List<Link> }

// Only `untangled` is a success. Otherwise nothing crosses, but these overlaps are left.
pub type PairingOutcome = untangled(Pairing) | overlapping(Pairing, List<Overlap>)

pub fn connect(first: [Point], second: [Point], start: [Int]?) -> PairingOutcome fails Refusal {
  claim if succeeds { pairs_each_once(result, first.size) }
  claim if succeeds { is_explained(pairing_in(result), first + second) }
  claim if succeeds and start is some(given) {
    pairing_in(result).start.map(partner => Int(partner)) == given
  }

  claim if succeeds and result is :untangled(pairing) {
    are_untangled(first, second, pairing.links)
  }

  claim if succeeds and result is :overlapping(pairing, overlaps) {
    reports_all(first, second, pairing.links, overlaps)
  }

  claim fails
    == (first.size != second.size or has_repeat(first + second) or is_bad_start(start, first.size))
  claim if fails reason {
    if first.size != second.size {
      reason == :unequal_groups(first.size, second.size)
    } else if has_repeat(first + second) {
      names_a_repeat(reason, first + second)
    } else {
      reason == :invalid_start
    }
  }

  if first.size != second.size { fail :unequal_groups(first.size, second.size) }
  points = first + second
  refuse_repeats(points)

  kind = Pairs { pins: Pins.new() }
  given = start else return report(kind, points, pairing_starts.build(kind, points, :plain))
  partners = Permutation.of(given, first.size) else fail Refusal.invalid_start
  report(kind, points, swap_from(kind, points, partners))
}

fn report(kind: Pairs, points: [Point], take settled: Settled) -> PairingOutcome {
  spec size = points.size / 2
  proved require kind.pins.are_none(), settled.is_of(kind, points)
  claim pairing_in(result) == old settled.pairing
  claim if result is :untangled(pairing) {
    are_untangled(points[..size], points[size..], pairing.links)
  }

  claim if result is :overlapping(pairing, overlaps) {
    reports_all(points[..size], points[size..], pairing.links, overlaps)
  }

  if settled.stuck.is_empty() { return :untangled(settled.pairing) }
  overlaps = overlaps_in(kind, points, settled)
  :overlapping(settled.pairing, overlaps)
}
