// Pairings that keep some pins.

import ./contacts { links_in_contact }
import ./detours
import ./geometry { Point }
import ./halving
import ./links { Link }
import ./pairings { Overlap, Pairing, Pairs, by_group, find_overlaps, joined_links, swap_from }
import ./permutation { Permutation }
import ./pins { Pins }
import ./refusal { PinnedRefusal, find_repeat }
import ./rerouting

// Only `untangled` is a success. In `overlapping`, the only contacts are overlaps between unpinned
// links. `blocked` has every link that's in contact with another, in the first group's order.
pub type PinnedPairingOutcome =
  | untangled(Pairing)
  | overlapping(Pairing, List<Overlap>)
  | blocked(Pairing, List<Link>)

pub fn pairing_in(outcome: PinnedPairingOutcome) -> read Pairing {
  match outcome {
    :untangled(pairing) | :overlapping(pairing, _) | :blocked(pairing, _) => pairing
  }
}

pub fn connect(first: [Point], second: [Point], pins: [Link], start: [Int]?) -> PinnedPairingOutcome
    fails PinnedRefusal {
  if first.size != second.size { fail :unequal_groups(first.size, second.size) }
  if find_unpinned_repeat(first, second, pins) is some(point) { fail :repeated_point(point) }
  if not can_be_kept(pins, first.size) { fail :invalid_pins }

  points = first + second
  kind = Pairs { pins: Pins.new(pins.map(pin => Link { from: pin.from, to: first.size + pin.to })) }
  if start is some(given) {
    partners = Permutation.of(given, first.size) else fail PinnedRefusal.invalid_start
    if not keeps(partners, pins) { fail :invalid_start }
    return untangle_from(kind, points, partners)
  }

  var outcome =
    untangle_from(kind, points, built(partners_around(first, second, pins), first.size, pins))
  if outcome is :untangled(_) { return outcome }

  // The start was ours to choose, so look for a better one.
  if detours.avoid_overlaps(points, joined_links(partners_in(outcome)), kind.pins) is some(better) {
    outcome = untangle_from(kind, points, built(better, first.size, pins))
  }

  // Without pins, the answer has to be pair_up's. And that search misses nothing in a small
  // pairing.
  if outcome is :untangled(_) or pins.is_empty() or first.size <= detours.patch_size {
    return outcome
  }

  stuck_at = built(partners_in(outcome).map(to => Int(to)), first.size, pins)
  clear = rerouting.find_clear_order(
    kind,
    kind.pins,
    points,
    stuck_at,
    joined_links(stuck_at.items),
  ) else return outcome
  untangle_from(kind, points, built(clear, first.size, pins))
}

fn partners_in(outcome: PinnedPairingOutcome) -> List<Size> {
  pairing_in(outcome).links.map(link => link.to)
}

// Returns a point that's twice in one group, or in both without a pin that joins the two.
fn find_unpinned_repeat(first: [Point], second: [Point], pins: [Link]) -> Point? {
  var in_first = Map<Point, Size>(), in_second = Set<Point>()
  for from, point in first {
    if in_first.has(point) { return point }
    in_first[point] = from
  }

  pinned = Set.of(pins)
  for to, point in second {
    if in_second.has(point) { return point }
    if in_first.get(point) is some(from) and not pinned.has(Link { from, to }) { return point }
    in_second.add(point)
  }

  none
}

fn can_be_kept(pins: [Link], group_size: Size) -> Bool {
  var of_first = List<Link?>.filled(group_size, none)
  var of_second = List<Link?>.filled(group_size, none)
  for pin in pins {
    if pin.from >= group_size or pin.to >= group_size { return false }
    if of_first[pin.from] is some(other) and other != pin { return false }
    if of_second[pin.to] is some(other) and other != pin { return false }
    of_first[pin.from] = pin
    of_second[pin.to] = pin
  }

  true
}

fn keeps(partners: Permutation, pins: [Link]) -> Bool {
  pins.all(pin => partners.items.get(pin.from) == pin.to)
}

// For partners that the package worked out itself.
fn built(list: [Int], group_size: Size, pins: [Link]) -> Permutation {
  partners = Permutation.built(list, group_size)
  if not keeps(partners, pins) { panic("a start that's built keeps the pins") }
  partners
}

// Pairs the points that have no pin as if they were the only ones.
fn partners_around(first: [Point], second: [Point], pins: [Link]) -> List<Int> {
  firsts = all_but(first.size, Set.of(pins.map(pin => pin.from)))
  seconds = all_but(second.size, Set.of(pins.map(pin => pin.to)))
  var chosen = List.filled(first.size, 0)
  for pin in pins { chosen[pin.from] = pin.to }
  for at, partner in halving.partners(firsts.map(i => first[i]), seconds.map(i => second[i])) {
    chosen[firsts[at]] = seconds[partner]
  }

  chosen
}

fn all_but(count: Size, taken: Set<Size>) -> List<Size> {
  List<Size>.filled_by(count, i => i).filter(i => not taken.has(i))
}

fn untangle_from(kind: Pairs, points: [Point], take partners: Permutation) -> PinnedPairingOutcome {
  proved require kind.fits(points, partners)

  (pairing, stuck) = swap_from(kind, points, edit partners)
  if stuck.is_empty() { return :untangled(pairing) }

  contacts = links_in_contact(points, joined_links(partners.items))
  if contacts.any(link => kind.pins.has(link)) {
    return :blocked(pairing, by_group(contacts, partners.items.size))
  }

  :overlapping(pairing, find_overlaps(points, partners, stuck))
}
