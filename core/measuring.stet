// How long an answer and its start are.

import big { Nat }
import ./geometry { Point }
import ./links { Link, segment_of }
import ./pairings { Pairing }
import ./routes { Route }

// Two total lengths, in thousandths of a unit. A single link can be too long for an Int.
pub data Lengths { answer: i128, start: i128 }

pub fn of_route(points: [Point], route: Route) -> Lengths {
  // The start has as many links as the answer, so only a tour's includes one from its last point.
  start_links = List.filled_by(route.links.size, at => routes.link_at(route.start, at))
  Lengths {
    answer: total_in_thousandths(points, route.links),
    start: total_in_thousandths(points, start_links),
  }
}

pub fn of_pairing(first: [Point], second: [Point], pairing: Pairing) -> Lengths {
  points = first + second
  final_links = pairing.links.map(link => Link { from: link.from, to: first.size + link.to })
  Lengths {
    answer: total_in_thousandths(points, final_links),
    start: total_in_thousandths(points, pairings.joined_links(pairing.start)),
  }
}

// Returns the total length, rounded to the nearest thousandth.
//
// Each link is measured in tiny units and rounded down, so the true total is less than a unit for
// each link above their sum. If that leaves the thousandth in doubt, they're measured again in
// smaller units. This ends, since a sum of square roots is either whole or irrational, and so is
// never exactly halfway between two thousandths.
fn total_in_thousandths(points: [Point], some_links: [Link]) -> i128 {
  var units = Nat.from_u64(u64.max_value())
  loop {
    least = total_in_units(points, some_links, units)
    most = least.add(Nat.from_u64(u64(some_links.size)))
    rounded = to_thousandths(least, units)
    if rounded.compare(to_thousandths(most, units)) == 0 {
      return rounded.to_integer().to_i128() else panic("no list of links is that long")
    }

    units = units.mul(units)
  }
}

// `units` is how many there are in a length of 1.
fn total_in_units(points: [Point], some_links: [Link], units: Nat) -> Nat {
  units_squared = units.mul(units)
  var total = Nat.zero()
  for link in some_links {
    total = total.add(units_squared.mul(segment_of(link, points).squared_length()).sqrt())
  }

  total
}

fn to_thousandths(total: Nat, units: Nat) -> Nat {
  division = total.mul(Nat.from_u64(2000)).add(units).div_rem(units.add(units))
    else panic("a length of 1 has some units")
  division.quotient
}
