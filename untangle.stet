// Connects points with straight links that don't cross.

pub module

import ./core/geometry { are_all_in_line, has_repeat }
import ./core/links { are_untangled }
import ./core/measuring
import ./core/pairing_claims { pairing_in, pairs_each_once, reports_all }
import ./core/pairings
import ./core/permutation { is_bad_start }
import ./core/pinned_pairings
import ./core/pinned_routes { route_in }
import ./core/refusal { names_a_repeat }
import ./core/routes { visits_each_once }

pub type Point = geometry.Point
pub type Link = links.Link
pub type Swap = links.Swap
pub type Route = routes.Route
pub type Pairing = pairings.Pairing
pub type Overlap = pairings.Overlap
pub type PairingOutcome = pairings.PairingOutcome
pub type Refusal = refusal.Refusal
pub type PathPins = pinned_routes.PathPins
pub type RouteOutcome = pinned_routes.RouteOutcome
pub type PinnedPairingOutcome = pinned_pairings.PinnedPairingOutcome
pub type PinnedRefusal = refusal.PinnedRefusal
pub type Lengths = measuring.Lengths

// Connects the points into a simple polygon. To untangle a tour of your own, pass the points'
// indexes in visiting order as `start`.
pub fn closed_tour(points: [Point], start: [Int]? = none) -> Route fails Refusal uses nothing {
  claim terminates
  claim never panics except ["deep recursion", permutation.Permutation.built]
  claim if succeeds {
    visits_each_once(result, points.size) and result.links.size == points.size
  }

  claim if succeeds { are_untangled(points, points, result.links) }
  claim if succeeds { routes.is_explained(result, points) }
  claim if succeeds and start is some(given) { result.start.map(point => Int(point)) == given }
  claim fails == (has_repeat(points) or are_all_in_line(points) or is_bad_start(start, points.size))
  claim if fails reason {
    if has_repeat(points) {
      names_a_repeat(reason, points)
    } else {
      reason == if are_all_in_line(points) { :collinear_tour } else { :invalid_start }
    }
  }

  routes.connect(:closed, points, start)
}

// Connects the points into a path that doesn't touch itself. `start` is as for `closed_tour`, and
// the path may end up with other ends.
pub fn open_path(points: [Point], start: [Int]? = none) -> Route fails Refusal uses nothing {
  claim terminates
  claim never panics except ["deep recursion", permutation.Permutation.built]
  claim if succeeds {
    visits_each_once(result, points.size) and result.links.size == max(points.size - 1, 0)
  }

  claim if succeeds { are_untangled(points, points, result.links) }
  claim if succeeds { routes.is_explained(result, points) }
  claim if succeeds and start is some(given) { result.start.map(point => Int(point)) == given }
  claim fails == (has_repeat(points) or is_bad_start(start, points.size))
  claim if fails reason {
    if has_repeat(points) { names_a_repeat(reason, points) } else { reason == :invalid_start }
  }

  routes.connect(:open, points, start)
}

// Pairs each point in `first` with one in `second`. To untangle a pairing of your own, pass a
// `start` in which `start[i]` is the index in `second` of the partner of `first[i]`.
pub fn pair_up(first: [Point], second: [Point], start: [Int]? = none) -> PairingOutcome
    fails Refusal uses nothing {
  claim terminates
  claim never panics except [
    "deep recursion",
    permutation.Permutation.built,
    halving.partners,
    halving.line_up,
    detours.avoid_contacts,
    detours.is_clear,
    detours.are_compatible,
  ]
  claim if succeeds { pairs_each_once(result, first.size) }
  claim if succeeds {
    pairing_claims.is_explained(pairing_in(result), first + second)
  }

  claim if succeeds and start is some(given) {
    pairing_in(result).start.map(partner => Int(partner)) == given
  }

  claim if succeeds and result is :untangled(pairing) {
    are_untangled(first, second, pairing.links)
  }

  claim if succeeds and result is :overlapping(pairing, overlaps) {
    reports_all(first, second, pairing.links, overlaps)
  }

  claim fails
    == (first.size != second.size or has_repeat(first + second) or is_bad_start(start, first.size))
  claim if fails reason {
    if first.size != second.size {
      reason == :unequal_groups(first.size, second.size)
    } else if has_repeat(first + second) {
      names_a_repeat(reason, first + second)
    } else {
      reason == :invalid_start
    }
  }

  pairings.connect(first, second, start)
}

// Like `closed_tour`, but the tour keeps each link in `pins`, in either direction. A `start` has to
// keep them too.
pub fn pinned_tour(points: [Point], pins: [Link], start: [Int]? = none) -> RouteOutcome
    fails PinnedRefusal uses nothing {
  claim terminates
  claim never panics except [
    "deep recursion",
    permutation.Permutation.built,
    chains.order_around,
    chains.follow,
    route_starts.checked,
    route_starts.find_better,
    small_routes.complete,
    small_routes.is_clear,
  ]
  claim if succeeds {
    visits_each_once(route_in(result), points.size) and route_in(result).links.size == points.size
  }

  claim if succeeds {
    pinned_routes.keeps_pins_throughout(:closed, route_in(result), PathPins { links: pins })
  }

  claim if succeeds {
    pinned_routes.is_reported(points, PathPins { links: pins }, result)
  }

  claim if succeeds { routes.is_explained(route_in(result), points) }
  claim if succeeds and start is some(given) {
    route_in(result).start.map(point => Int(point)) == given
  }

  claim if succeeds { not has_repeat(points) and not are_all_in_line(points) }
  claim if fails reason {
    pinned_routes.is_refused_for(reason, :closed, points, PathPins { links: pins }, start)
  }

  pinned_routes.connect(:closed, points, PathPins { links: pins }, start)
}

// Like `open_path`, but the path keeps the pinned links and ends. A `start` has to keep them too.
pub fn pinned_path(points: [Point], pins: PathPins, start: [Int]? = none) -> RouteOutcome
    fails PinnedRefusal uses nothing {
  claim terminates
  claim never panics except [
    "deep recursion",
    permutation.Permutation.built,
    chains.order_around,
    chains.follow,
    route_starts.checked,
    route_starts.find_better,
    small_routes.complete,
    small_routes.is_clear,
  ]
  claim if succeeds {
    visits_each_once(route_in(result), points.size)
      and route_in(result).links.size == max(points.size - 1, 0)
  }

  claim if succeeds {
    pinned_routes.keeps_pins_throughout(:open, route_in(result), pins)
  }

  claim if succeeds { pinned_routes.is_reported(points, pins, result) }
  claim if succeeds { routes.is_explained(route_in(result), points) }
  claim if succeeds and start is some(given) {
    route_in(result).start.map(point => Int(point)) == given
  }

  claim if succeeds { not has_repeat(points) }
  claim if fails reason {
    pinned_routes.is_refused_for(reason, :open, points, pins, start)
  }

  pinned_routes.connect(:open, points, pins, start)
}

// Like `pair_up`, but the pairing keeps each link in `pins`, and a `start` has to keep them too. A
// pinned link may join two points at one position, for a member who stands still.
pub fn pinned_pairing(
  first: [Point],
  second: [Point],
  pins: [Link],
  start: [Int]? = none,
) -> PinnedPairingOutcome fails PinnedRefusal uses nothing {
  claim terminates
  claim never panics except [
    "deep recursion",
    permutation.Permutation.built,
    halving.partners,
    halving.line_up,
    detours.avoid_contacts,
    detours.is_clear,
    detours.are_compatible,
    pairing_starts.checked,
    pairing_starts.halve_around,
  ]
  claim if succeeds {
    pairs_each_once(:untangled(pinned_pairings.pairing_in(result)), first.size)
  }

  claim if succeeds {
    pinned_pairings.keeps_pins_throughout(pinned_pairings.pairing_in(result), pins)
  }

  claim if succeeds { pinned_pairings.is_reported(first, second, pins, result) }
  claim if succeeds {
    pairing_claims.is_explained(pinned_pairings.pairing_in(result), first + second)
  }

  claim if succeeds and start is some(given) {
    pinned_pairings.pairing_in(result).start.map(partner => Int(partner)) == given
  }

  claim if succeeds { pinned_pairings.is_accepted(first, second, pins, start) }
  claim if fails reason {
    pinned_pairings.is_refused_for(reason, first, second, pins, start)
  }

  pinned_pairings.connect(first, second, pins, start)
}

// Returns the total length of a tour's or a path's links, and that of its start, each to the
// nearest thousandth. Pass the points that it was made from.
pub fn route_lengths(points: [Point], route: Route) -> Lengths uses nothing {
  claim never panics except ["deep recursion", measuring.square_root, wrong_points]
  claim measuring.route_fits(points, route)
  claim measuring.are_of_route(result, points, route)

  if not measuring.route_fits(points, route) { wrong_points() }
  measuring.of_route(points, route)
}

// Like `route_lengths`, for a pairing and the two groups that it was made from.
pub fn pairing_lengths(first: [Point], second: [Point], pairing: Pairing) -> Lengths uses nothing {
  claim never panics except ["deep recursion", measuring.square_root, wrong_points]
  claim measuring.pairing_fits(first, second, pairing)
  claim measuring.are_of_pairing(result, first + second, pairing)

  if not measuring.pairing_fits(first, second, pairing) { wrong_points() }
  measuring.of_pairing(first, second, pairing)
}

// This stands in for a `require`, which would give every caller a slow-guard warning.
fn wrong_points() -> never {
  panic("these aren't the points that the answer was made from")
}
