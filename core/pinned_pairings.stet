// Pairings that keep some pins.

part proofs/pinned_pairings

import ./contacts { all_that_touch, links_in_contact, touches_another }
import ./exchanges { Pairs, Settled, link_of, swap_from }
import ./geometry { Point }
import ./joining { join, join_all }
import ./links { Link, are_untangled, links_touch }
import ./overlaps { meet, overlaps_in }
import ./pairing_claims { is_explained, is_group_size, pairs_each_once, reports_all, run_together }
import ./pairing_starts
import ./pairings { Overlap, Pairing, PairingOutcome }
import ./permutation { Permutation, is_bad_start }
import ./pins { Pins }
import ./refusal { PinnedRefusal }
import ./swapping { is_settled }

// Only `untangled` is a success. In `overlapping`, the only contacts are overlaps between unpinned
// links. `blocked` has every link that's in contact with another, in the first group's order.
pub type PinnedPairingOutcome =
  | untangled(Pairing)
  | overlapping(Pairing, List<Overlap>)
  | blocked(Pairing, List<Link>)

pub spec fn pairing_in(outcome: PinnedPairingOutcome) -> Pairing {
  match outcome {
    :untangled(pairing) | :overlapping(pairing, _) | :blocked(pairing, _) => pairing
  }
}

// True if the pairing and its start both have every pinned link, and no swap removes one.
pub spec fn keeps_pins_throughout(pairing: Pairing, pins: [Link]) -> Bool {
  every pin in pins {
    pairing.links.has(pin)
      and pin.from < pairing.start.size
      and pairing.start[pin.from] == pin.to
      and every swap in pairing.swaps { not swap.removed.has(pin) }
  }
}

// True if the pairing ends up with every pin, whatever its start and its swaps were.
pub spec fn answer_has_pins(pairing: Pairing, pins: [Link]) -> Bool {
  every pin in pins { pairing.links.has(pin) }
}

// True if the outcome is the right case for its contacts, and reports just those.
pub spec fn is_reported(
  first: [Point],
  second: [Point],
  pins: [Link],
  outcome: PinnedPairingOutcome,
) -> Bool {
  all = pairing_in(outcome).links
  has_pinned_contact = any link in all {
    pins.has(link) and touches_another(first, second, all, link)
  }

  match outcome {
    :untangled(_) => are_untangled(first, second, all)
    :overlapping(_, overlaps) =>
      not has_pinned_contact and reports_all(first, second, all, overlaps)
    :blocked(_, listed) => has_pinned_contact
      and listed == all_that_touch(first, second, all)
      and unpinned_only_overlap(first, second, pins, all)
  }
}

spec fn unpinned_only_overlap(first: [Point], second: [Point], pins: [Link], all: [Link]) -> Bool {
  every a in all {
    every b in all {
      if links_touch(first, second, a, b) and not pins.has(a) and not pins.has(b) {
        run_together(first, second, a, b)
      }
    }
  }
}

// True if the point is twice in one group, or in both without a pin that joins the two.
spec fn is_repeated(first: [Point], second: [Point], pins: [Link], point: Point) -> Bool {
  first.count_of(point) > 1 or second.count_of(point) > 1 or any from, a in first {
    any to, b in second {
      a == point and b == point and not pins.has(Link { from, to })
    }
  }
}

// True if every pin is in range, and no point has two different ones.
spec fn are_valid(pins: [Link], group_size: Int) -> Bool {
  every a in pins {
    a.from < group_size
      and a.to < group_size
      and every b in pins { (a.from == b.from) == (a.to == b.to) }
  }
}

spec fn breaks_pins(start: [Int]?, pins: [Link]) -> Bool {
  start is some(given) and any pin in pins { pin.from >= given.size or given[pin.from] != pin.to }
}

// True if the reason applies, and no earlier one does.
pub spec fn is_refused_for(
  reason: PinnedRefusal,
  first: [Point],
  second: [Point],
  pins: [Link],
  start: [Int]?,
) -> Bool {
  if first.size != second.size {
    return reason is :unequal_groups(a, b) and a == first.size and b == second.size
  }

  if any point: Point { is_repeated(first, second, pins, point) } {
    return reason is :repeated_point(named) and is_repeated(first, second, pins, named)
  }

  if not are_valid(pins, first.size) { return reason == :invalid_pins }
  reason == :invalid_start and (is_bad_start(start, first.size) or breaks_pins(start, pins))
}

// True if none of the reasons for a refusal applies.
pub spec fn is_accepted(first: [Point], second: [Point], pins: [Link], start: [Int]?) -> Bool {
  first.size == second.size
    and (every point: Point { not is_repeated(first, second, pins, point) })
    and are_valid(pins, first.size)
    and not is_bad_start(start, first.size)
    and not breaks_pins(start, pins)
}

pub fn connect(first: [Point], second: [Point], pins: [Link], start: [Int]?) -> PinnedPairingOutcome
    fails PinnedRefusal {
  claim if succeeds { is_answer(first, second, pins, result) }
  claim if succeeds and start is some(given) {
    pairing_in(result).start.map(partner => Int(partner)) == given
  }

  claim if succeeds { is_accepted(first, second, pins, start) }
  claim if fails reason { is_refused_for(reason, first, second, pins, start) }
  claim if start is none
      and pairings.connect(first, second, none) returns :untangled(own)
      and answer_has_pins(own, pins) {
    succeeds and result is :untangled(_)
  }

  if first.size != second.size { fail :unequal_groups(first.size, second.size) }
  if find_unpinned_repeat(first, second, pins) is some(point) { fail :repeated_point(point) }
  if not can_be_kept(pins, first.size) { fail :invalid_pins }

  kind = Pairs { pins: joined_pins(pins, first.size) }
  given = start else return untangle_built(kind, first, second, pins)
  partners = Permutation.of(given, first.size) else fail PinnedRefusal.invalid_start
  if not kind.finds_pins_in(partners) { fail :invalid_start }
  points = first + second
  report(kind, points, pins, swap_from(kind, points, partners))
}

fn joined_pins(pins: [Link], group_size: Size) -> Pins {
  proved require are_valid(pins, group_size), is_group_size(group_size)
  claim are_joined(result, pins, group_size)

  Pins.new(join_all(pins, group_size))
}

// Builds a start around the pins. If that fails, the answer without pins may still keep them all.
fn untangle_built(
  kind: Pairs,
  first: [Point],
  second: [Point],
  pins: [Link],
) -> PinnedPairingOutcome {
  proved require first.size == second.size, is_prepared(kind, first + second, pins)
  claim is_answer(first, second, pins, result)
  claim if pairings.connect(first, second, none) returns :untangled(own)
      and answer_has_pins(own, pins) {
    result is :untangled(_)
  }

  // An empty list of pins has to give pair_up's answer. Building around it might give another,
  // since a call with pins reroutes differently.
  if pins.is_empty() and plain_outcome(first, second) is some(plain) {
    return match plain {
      :untangled(pairing) => :untangled(pairing)
      :overlapping(pairing, overlaps) => :overlapping(pairing, overlaps)
    }
  }

  points = first + second
  outcome = report(kind, points, pins, pairing_starts.build(kind, points, :pinned))
  if outcome is not :untangled(_) and plain_pairing_with(first, second, pins) is some(own) {
    return :untangled(own)
  }

  outcome
}

// Returns the success that's built without pins, if it happens to keep them all.
fn plain_pairing_with(first: [Point], second: [Point], pins: [Link]) -> Pairing? {
  claim if result is some(pairing) { is_answer(first, second, pins, :untangled(pairing)) }
  claim if pairings.connect(first, second, none) returns :untangled(plain)
      and answer_has_pins(plain, pins) {
    result is not none
  }

  :untangled(own) = try plain_outcome(first, second) else return none
  if not pins.all(pin => own.links.get(pin.from) == pin) { return none }

  // Its own start needn't have kept the pins, so it's given as a start that needs no swaps.
  Pairing { links: own.links, start: own.links.map(link => link.to), swaps: [] }
}

// Returns pair_up's answer with a built start, or none if it refuses because somebody stands still.
fn plain_outcome(first: [Point], second: [Point]) -> PairingOutcome? {
  pairings.connect(first, second, none) catch _ { return none }
}

fn find_unpinned_repeat(first: [Point], second: [Point], pins: [Link]) -> Point? {
  claim if result is some(point) { is_repeated(first, second, pins, point) }
  claim if result is none {
    every point: Point { not is_repeated(first, second, pins, point) }
  }

  var in_first = Map<Point, Size>(), in_second = Set<Point>()
  for from, point in first {
    invariant every other: Point { first[..from].count_of(other) == Int(in_first.has(other)) }
    invariant every i in 0..from { in_first.get(first[i]) == i }

    if in_first.has(point) { return point }
    in_first[point] = from
  }

  pinned = Set.of(pins)
  for to, point in second {
    invariant every other: Point { second[..to].count_of(other) == Int(in_second.has(other)) }

    if in_second.has(point) { return point }
    if in_first.get(point) is some(from) and not pinned.has(Link { from, to }) { return point }
    in_second.add(point)
  }

  none
}

fn can_be_kept(pins: [Link], group_size: Size) -> Bool {
  claim result == are_valid(pins, group_size)

  var of_first = List<Link?>.filled(group_size, none)
  var of_second = List<Link?>.filled(group_size, none)
  for pin in pins {
    if pin.from >= group_size or pin.to >= group_size { return false }
    if of_first[pin.from] is some(other) and other != pin { return false }
    if of_second[pin.to] is some(other) and other != pin { return false }
    of_first[pin.from] = pin
    of_second[pin.to] = pin
  }

  true
}

fn report(
  kind: Pairs,
  points: [Point],
  pins: [Link],
  take settled: Settled,
) -> PinnedPairingOutcome {
  spec half = points.size / 2
  proved require are_joined(kind.pins, pins, half), settled.is_of(kind, points)
  claim is_answer(points[..half], points[half..], pins, result)
  claim pairing_in(result) == old settled.pairing

  prove every pin in pins { settled.pairing.links[pin.from] == pin }
  if settled.stuck.is_empty() { return :untangled(settled.pairing) }

  size = settled.partners.items.size
  (first, second) = (points[..size], points[size..])
  spec all = settled.pairing.links
  listed = links_in_contact(first, second, settled.pairing.links)
  proof what_is_left(kind, points, pins, settled.partners, settled.stuck, all)
  if listed.any(link => kind.pins.has(join(link, size))) {
    return :blocked(settled.pairing, listed)
  }

  prove every link in all {
    not (pins.has(link) and touches_another(first, second, all, link))
  }

  overlaps = overlaps_in(kind, points, settled)
  :overlapping(settled.pairing, overlaps)
}
