// Checks a whole answer against the rules in NOTES.md, by the model alone.

import ../core/geometry { Segment }
import ../untangle {
  Lengths, Link, Overlap, PairingOutcome, PathPins, PinnedPairingOutcome, Pairing, Point, Route,
  RouteOutcome, Swap,
}
import ./inputs { indexes }
import ./model

pub type Shape = tour | path

fn segments(links: [Link], points: [Point]) -> List<Segment> {
  links.map(link => Segment { from: points[link.from], to: points[link.to] })
}

// The same for a link in either direction.
pub fn ends(link: Link) -> (Int, Int) { (min(link.from, link.to), max(link.from, link.to)) }

fn expect_swaps_lead(points: [Point], start: [Link], swaps: [Swap], finish: [Link]) {
  var present = start.map(ends)
  for swap in swaps {
    expect model.is_shorter(segments(swap.added, points), segments(swap.removed, points))
    expect swap.added.size == swap.removed.size
    for link in swap.removed {
      at = present.find(ends(link)) else panic("a swap removed a link that wasn't there")
      _ = present.swap_remove(at)
    }

    present.append(swap.added.map(ends))
  }

  expect present.sorted() == finish.map(ends).sorted()
}

pub fn links_of(order: [Size], shape: Shape) -> List<Link> {
  var stops = copy order
  if shape == :tour { stops.push(order[0]) }
  List.filled_by(max(stops.size - 1, 0), i => Link { from: stops[i], to: stops[i + 1] })
}

// True if the tour or the path in this order has every pinned link, and any pinned ends.
pub fn has_pins(order: [Int], shape: Shape, pins: [Link], first: Int?, last: Int?) -> Bool {
  links = links_of(order.map(point => Size(point)), shape)
  pins.all(pin => links.any(link => ends(link) == ends(pin)))
    and (first is none or first == order.first())
    and (last is none or last == order.last())
}

fn expect_each_once(order: [Size], count: Size) {
  expect order.map(index => Int(index)).sorted() == indexes(count)
}

// Returns the links that are in contact with another, and expects that two unpinned ones only ever
// overlap.
fn contacts_among(points: [Point], links: [Link], pins: [Link]) -> List<Link> {
  pinned = pins.map(ends)
  drawn = segments(links, points)
  var found = List<Link>()
  for i, link in links {
    others = indexes(links.size).filter(j => j != i and model.meeting(drawn[i], drawn[j]) != :apart)
    if not others.is_empty() { found.push(link) }
    for j in others {
      expect pinned.has(ends(link))
        or pinned.has(ends(links[j]))
        or model.meeting(drawn[i], drawn[j]) == :overlapping
    }
  }

  found
}

// No swap takes away a pinned link, or changes how many links there are at a pinned end.
fn expect_no_pin_undone(swaps: [Swap], pins: PathPins) {
  for swap in swaps {
    expect not swap.removed.any(link => pins.links.map(ends).has(ends(link)))
    for end in [pins.first, pins.last] {
      expect swap.removed.count(link => end == link.from or end == link.to)
        == swap.added.count(link => end == link.from or end == link.to)
    }
  }
}

pub fn is_clear(points: [Point], links: [Link]) -> Bool {
  drawn = segments(links, points)
  indexes(drawn.size).all(i => drawn[..i].all(other => model.meeting(drawn[i], other) == :apart))
}

pub fn route_in(outcome: RouteOutcome) -> Route {
  match outcome {
    :untangled(route) | :blocked(route, _) => route
  }
}

pub fn expect_good_pinned_route(
  points: [Point],
  shape: Shape,
  pins: PathPins,
  outcome: RouteOutcome,
) {
  route = route_in(outcome)
  for order in [route.order, route.start] {
    expect_each_once(order, points.size)
    expect has_pins(order.map(point => Int(point)), shape, pins.links, pins.first, pins.last)
  }

  expect route.links == links_of(route.order, shape)
  expect shape == :path or route.order[0] == route.start[0]
  expect_swaps_lead(points, links_of(route.start, shape), route.swaps, route.links)
  expect_no_pin_undone(route.swaps, pins)
  contacts = contacts_among(points, route.links, pins.links)
  expect outcome == if contacts.is_empty() { :untangled(route) } else { :blocked(route, contacts) }
}

// A route without pins has to be a success.
pub fn expect_good_route(points: [Point], shape: Shape, route: Route) {
  expect_good_pinned_route(points, shape, PathPins {}, :untangled(route))
}

// The same links, as indexes in the two groups' joined list.
fn joined(links: [Link], group_size: Size) -> List<Link> {
  links.map(link => Link { from: link.from, to: link.to + group_size })
}

// Finds the overlaps by trying every two links, and expects that no other contact is left.
fn overlaps_among(first: [Point], second: [Point], links: [Link]) -> List<Overlap> {
  drawn = segments(joined(links, first.size), first + second)
  var leaders = indexes(links.size)
  for i, a in drawn {
    for j, b in drawn[..i] {
      if model.meeting(a, b) == :apart { continue }
      expect model.meeting(a, b) == :overlapping
      swapped = [Segment { from: a.from, to: b.to }, Segment { from: b.from, to: a.to }]
      expect not model.is_shorter(swapped, [a, b])
      kept = min(leaders[i], leaders[j])
      merged = max(leaders[i], leaders[j])
      leaders = leaders.map(leader => if leader == merged { kept } else { leader })
    }
  }

  indexes(links.size)
    .map(leader => Overlap { links: links.filter(link => leaders[link.from] == leader) })
    .filter(overlap => overlap.links.size > 1)
}

fn expect_pairs_each_once(first: [Point], second: [Point], pairing: Pairing) {
  count = first.size
  expect pairing.links.map(link => Int(link.from)) == indexes(count)
  expect_each_once(pairing.links.map(link => link.to), count)
  expect_each_once(pairing.start, count)
  start = List.filled_by(count, from => Link { from, to: pairing.start[from] })
  swaps = pairing.swaps.map(swap => {
    Swap { removed: joined(swap.removed, count), added: joined(swap.added, count) }
  })

  expect_swaps_lead(first + second, joined(start, count), swaps, joined(pairing.links, count))
}

pub fn expect_good_pairing(first: [Point], second: [Point], outcome: PairingOutcome) {
  (pairing, overlaps) = match outcome {
    :untangled(found) => (found, List<Overlap>())
    :overlapping(found, left) => (found, left)
  }

  expect_pairs_each_once(first, second, pairing)
  expect overlaps == overlaps_among(first, second, pairing.links)
  expect (outcome is :untangled(_)) == overlaps.is_empty()
}

pub fn pairing_in(outcome: PinnedPairingOutcome) -> Pairing {
  match outcome {
    :untangled(pairing) | :overlapping(pairing, _) | :blocked(pairing, _) => pairing
  }
}

pub fn expect_good_pinned_pairing(
  first: [Point],
  second: [Point],
  pins: [Link],
  outcome: PinnedPairingOutcome,
) {
  pairing = pairing_in(outcome)
  expect_pairs_each_once(first, second, pairing)
  for pin in pins {
    expect pairing.start[pin.from] == pin.to and pairing.links.has(pin)
    expect not pairing.swaps.any(swap => swap.removed.has(pin))
  }

  count = first.size
  contacts = contacts_among(first + second, joined(pairing.links, count), joined(pins, count))
    .map(link => pairing.links[link.from])
  expect outcome
    == if contacts.is_empty() {
      :untangled(pairing)
    } else if contacts.any(link => pins.has(link)) {
      :blocked(pairing, contacts)
    } else {
      :overlapping(pairing, overlaps_among(first, second, pairing.links))
    }
}

fn expect_lengths(points: [Point], start: [Link], swaps: [Swap], finish: [Link], lengths: Lengths) {
  expect lengths.answer == model.thousandths(segments(finish, points))
  expect lengths.start == model.thousandths(segments(start, points))
  expect lengths.answer <= lengths.start
  expect not swaps.is_empty() or lengths.answer == lengths.start
}

pub fn expect_route_lengths(points: [Point], shape: Shape, route: Route, lengths: Lengths) {
  finish = links_of(route.order, shape)
  expect_lengths(points, links_of(route.start, shape), route.swaps, finish, lengths)
}

pub fn expect_pairing_lengths(first: [Point], second: [Point], pairing: Pairing, lengths: Lengths) {
  count = first.size
  start = joined(List.filled_by(count, from => Link { from, to: pairing.start[from] }), count)
  expect_lengths(first + second, start, pairing.swaps, joined(pairing.links, count), lengths)
}

// Tries every pairing, and gives up on one as soon as two of its links meet.
pub fn can_be_paired_clearly(first: [Point], second: [Point], drawn: [Segment] = []) -> Bool {
  from = first.first() else return true
  second.any(to => {
    next = Segment { from, to }
    drawn.all(other => model.meeting(next, other) == :apart)
      and can_be_paired_clearly(first[1..], second.filter(other => other != to), drawn + [next])
  })
}
