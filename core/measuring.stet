// How long an answer and its start are.

part proofs/measuring

import big { Nat }
import ./distances
import ./geometry { Point }
import ./history
import ./joining { join_all, joined_links }
import ./links { Link, Swap, segment_of }
import ./pairing_claims { are_within, as_joined, is_group_size, start_as_joined, swaps_as_joined }
import ./pairings { Pairing }
import ./routes { Route, first_links }
import ./totals { rounds_to, total_in }

// Two total lengths, in thousandths of a unit. A single link can be too long for an Int.
pub data Lengths { answer: i128, start: i128 }

// True if the lengths are those of the route's links, and of the links that its swaps began with.
pub spec fn are_of_route(found: Lengths, points: [Point], route: Route) -> Bool {
  route.links.size <= route.start.size
    and rounds_to(points, route.links, found.answer)
    and rounds_to(points, first_links(route.start, route.links.size), found.start)
}

// The same of a pairing. `points` is the first group followed by the second.
pub spec fn are_of_pairing(found: Lengths, points: [Point], pairing: Pairing) -> Bool {
  size = pairing.start.size
  points.size == 2 * size
    and is_group_size(size)
    and are_within(pairing.links, size)
    and (every partner in pairing.start { partner < size })
    and rounds_to(points, as_joined(pairing.links, size), found.answer)
    and rounds_to(points, start_as_joined(pairing.start), found.start)
}

// True if the route could have been made from this many points.
pub fn route_fits(points: [Point], route: Route) -> Bool {
  route.start.size == points.size
    and route.links.size <= points.size
    and route.start.all(point => point < points.size)
    and route.links.all(link => link.from < points.size and link.to < points.size)
}

pub fn pairing_fits(first: [Point], second: [Point], pairing: Pairing) -> Bool {
  pairing.start.size == first.size
    and pairing.start.size == second.size
    and pairing.start.all(partner => partner < second.size)
    and pairing.links.all(link => link.from < first.size and link.to < second.size)
}

pub fn of_route(points: [Point], route: Route) -> Lengths {
  require route_fits(points, route)
  claim are_of_route(result, points, route)

  // The start has as many links as the answer, so only a tour's includes one from its last point.
  start_links = List.filled_by(route.links.size, at => routes.link_at(route.start, at))
  prove start_links == first_links(route.start, route.links.size)
  Lengths {
    answer: total_in_thousandths(points, route.links),
    start: total_in_thousandths(points, start_links),
  }
}

pub fn of_pairing(first: [Point], second: [Point], pairing: Pairing) -> Lengths {
  spec size = first.size

  require pairing_fits(first, second, pairing)
  claim are_of_pairing(result, first + second, pairing)

  points = first + second
  final_links = join_all(pairing.links, first.size)
  start_links = joined_links(pairing.start)
  prove final_links == as_joined(pairing.links, size)
  prove start_links == start_as_joined(pairing.start)
  Lengths {
    answer: total_in_thousandths(points, final_links),
    start: total_in_thousandths(points, start_links),
  }
}

// Returns the total length, rounded to the nearest thousandth.
//
// Each link is measured in tiny units and rounded down, so the true total is less than a unit for
// each link above their sum. If that leaves the thousandth in doubt, they're measured again in
// smaller units. This ends, since a sum of square roots is either whole or irrational, and so is
// never exactly halfway between two thousandths.
fn total_in_thousandths(points: [Point], some_links: [Link]) -> i128 {
  claim rounds_to(points, some_links, result)

  var units = Nat.from_u64(u64.max_value())
  loop {
    invariant units.value() > 0

    least = total_in_units(points, some_links, units)
    most = least.add(Nat.from_u64(u64(some_links.size)))
    rounded = to_thousandths(least, units)
    if rounded.compare(to_thousandths(most, units)) == 0 {
      proof totals.one_precision_is_enough(units.value(), points, some_links, rounded.value())
      proof totals.fits_in_an_i128(units.value(), points, some_links, rounded.value())
      return rounded.to_integer().to_i128() else panic("no list of links is that long")
    }

    units = units.mul(units)
  }
}

// `units` is how many there are in a length of 1.
fn total_in_units(points: [Point], some_links: [Link], units: Nat) -> Nat {
  claim result.value() == total_in(units.value(), points, some_links)

  units_squared = units.mul(units)
  var total = Nat.zero()
  for at, link in some_links {
    invariant total.value() == total_in(units.value(), points, some_links[..at])

    segment = segment_of(link, points)
    length = square_root(units_squared.mul(segment.squared_length()))
    proof distances.distance_is_the_root(units.value(), segment.from, segment.to, length.value())
    total = total.add(length)
  }

  total
}

// The library's root isn't proved, so it's checked here.
fn square_root(square: Nat) -> Nat {
  spec found = result.value()
  claim found * found <= square.value() < (found + 1) * (found + 1)

  root = square.sqrt()
  next = root.add(Nat.from_u64(1))
  if root.mul(root).compare(square) > 0 or next.mul(next).compare(square) <= 0 {
    panic("a square root is rounded down")
  }

  root
}

fn to_thousandths(total: Nat, units: Nat) -> Nat {
  claim totals.is_nearest(result.value(), total.value(), units.value())

  division = total.mul(Nat.from_u64(2000)).add(units).div_rem(units.add(units))
    else panic("a length of 1 has some units")
  division.quotient
}
