// Rules that are about more than one call, or that no single function is responsible for.

import ./core/geometry { Point, Segment, contact, is_inside }
import ./core/history { each_shortens, replay, total_length }
import ./core/links { Link, Swap }
import ./core/measuring { Lengths }
import ./core/pairing_claims
import ./core/pairings { Pairing }
import ./core/pinned_pairings
import ./core/pinned_routes { PathPins, route_in }
import ./core/routes { Route }
import ./core/touching { meet_at, touch }
import ./untangle {
  closed_tour, open_path, pair_up, pairing_lengths, pinned_pairing, pinned_path, pinned_tour,
  route_lengths,
}

// Segments are never called apart if a place strictly inside one of them is also on the other.
pub proof fn no_contact_is_missed(a: Segment, s: Int, b: Segment, t: Int, n: Int) {
  require a.from != a.to, b.from != b.to
  require meet_at(a, s, b, t, n), 0 < s < n or 0 < t < n
  claim contact(a, b) != :apart
}

// Where the claims speak of touching, that covers a member who stands still. Its link touches just
// those that pass through its position. No other link can have an end there.
pub proof fn standing_still_is_an_obstacle(position: Point, link: Segment) {
  require link.from != position, link.to != position

  spec standing = Segment { from: position, to: position }
  claim touch(standing, link) == is_inside(link, position)
  claim touch(link, standing) == is_inside(link, position)

  touching.a_point_touches(standing, link)
}

// Wherever swaps lead from a start to some links, as each call claims that they do, every one of
// them makes the whole arrangement strictly shorter, by more than rounding could account for.
pub proof fn every_swap_shortens_the_total(points: [Point], start: [Link], swaps: [Swap], at: Int) {
  require each_shortens(points, start, swaps), 0 <= at < swaps.size
  decreases swaps.size
  claim swaps[at].added.size > 0
  claim total_length(points, replay(start, swaps[..=at])) + swaps[at].added.size
    <= total_length(points, replay(start, swaps[..at]))

  spec earlier = swaps[..swaps.size - 1]
  if at < earlier.size {
    every_swap_shortens_the_total(points, start, earlier, at)
  } else {
    history.total_falls(points, replay(start, earlier), swaps[at])
  }
}

// A caller may pin any part of the tour that's built without pins, and isn't then blocked.
pub proof fn own_pins_never_block_a_tour(points: [Point], pins: [Link]) {
  require closed_tour(points) returns own
    and pinned_routes.answer_has_pins(:closed, own, PathPins { links: pins })
  claim if pinned_tour(points, pins) returns outcome { outcome is :untangled(_) }
}

// The same of a path's links and ends.
pub proof fn own_pins_never_block_a_path(points: [Point], pins: PathPins) {
  require open_path(points) returns own and pinned_routes.answer_has_pins(:open, own, pins)
  claim if pinned_path(points, pins) returns outcome { outcome is :untangled(_) }
}

// The same of a pairing, if it was a success. The caller is never refused or left with an overlap.
pub proof fn own_pins_never_block_a_pairing(first: [Point], second: [Point], pins: [Link]) {
  require pair_up(first, second) returns :untangled(own)
    and pinned_pairings.answer_has_pins(own, pins)
  claim pinned_pairings.is_accepted(first, second, pins, none)
  claim if pinned_pairing(first, second, pins) returns outcome { outcome is :untangled(_) }
}

// The lengths of any tour or path may be asked for, with pins or without, and whether it's blocked
// or not. The answer's is never more than the start's, and is the same if there were no swaps.
pub proof fn no_route_is_longer_than_its_start(
  points: [Point],
  pins: PathPins,
  start: [Int]?,
  route: Route,
) {
  require closed_tour(points, start) returns tour and route == tour
    or open_path(points, start) returns path and route == path
    or pinned_tour(points, pins.links, start) returns a and route == route_in(a)
    or pinned_path(points, pins, start) returns b and route == route_in(b)
  claim measuring.route_fits(points, route)
  claim if route_lengths(points, route) returns found { is_no_longer(found, route.swaps) }

  if route_lengths(points, route) returns found {
    measuring.route_lengths_compare(points, route, found)
  }
}

// The same of any pairing, whatever its outcome.
pub proof fn no_pairing_is_longer_than_its_start(
  first: [Point],
  second: [Point],
  pins: [Link],
  start: [Int]?,
  pairing: Pairing,
) {
  require pair_up(first, second, start) returns plain
      and pairing == pairing_claims.pairing_in(plain)
    or pinned_pairing(first, second, pins, start) returns pinned
      and pairing == pinned_pairings.pairing_in(pinned)
  claim measuring.pairing_fits(first, second, pairing)
  claim if pairing_lengths(first, second, pairing) returns found {
    is_no_longer(found, pairing.swaps)
  }

  if pairing_lengths(first, second, pairing) returns found {
    measuring.pairing_lengths_compare(first + second, pairing, found)
  }
}

spec fn is_no_longer(found: Lengths, swaps: [Swap]) -> Bool {
  found.answer <= found.start and (swaps.size > 0 or found.answer == found.start)
}

// Asking for lengths only panics over the points if the answer doesn't fit them.
pub fn measure_fitting_route(points: [Point], route: Route) -> Lengths {
  require measuring.route_fits(points, route)
  claim never panics except ["deep recursion", measuring.square_root]

  route_lengths(points, route)
}

pub fn measure_fitting_pairing(first: [Point], second: [Point], pairing: Pairing) -> Lengths {
  require measuring.pairing_fits(first, second, pairing)
  claim never panics except ["deep recursion", measuring.square_root]

  pairing_lengths(first, second, pairing)
}
