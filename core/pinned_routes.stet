// Closed tours and open paths that keep some pins.

import ./chains
import ./contacts { links_in_contact }
import ./geometry { Point }
import ./hilbert
import ./links { Link }
import ./permutation { Permutation }
import ./pins { Pins }
import ./refusal { PinnedRefusal, find_repeat }
import ./rerouting
import ./routes { Route, Routes, Shape, are_collinear }
import ./small_routes

// The links that a path has to have, in either direction, and the indexes of its ends.
pub data PathPins { links: List<Link> = [], first: Int? = none, last: Int? = none }

// Only `untangled` is a success. `blocked` has every link that's in contact with another, in the
// route's order.
pub type RouteOutcome = untangled(Route) | blocked(Route, List<Link>)

pub fn connect(shape: Shape, points: [Point], pins: PathPins, start: [Int]?) -> RouteOutcome
    fails PinnedRefusal {
  require shape == :open or (pins.first is none and pins.last is none)

  if find_repeat(points) is some(point) { fail :repeated_point(point) }
  if shape == :closed and are_collinear(points) { fail :collinear_tour }
  kind = Routes { shape, pins: Pins.new(pins.links, pins.first, pins.last) }
  if start is some(given)
      and Permutation.of(given, points.size) is some(own)
      and kind.is_kept_by(own) {
    return untangle_from(kind, points, own)
  }

  first_try = build_start(kind, points) else fail PinnedRefusal.invalid_pins
  if start is not none { fail :invalid_start }
  outcome = untangle_from(kind, points, first_try)
  :blocked(route, _) = outcome else return outcome

  // The start was ours to choose, so look for a better one.
  found = if points.size <= small_routes.most_points {
    small_routes.find_clear_order(kind, points)
  } else {
    rerouting.find_clear_order(
      kind,
      kind.pins,
      points,
      built(kind, route.order.map(point => Int(point)), points.size),
      route.links,
    )
  }

  better = found else return outcome
  untangle_from(kind, points, built(kind, better, points.size))
}

// Returns none if no order keeps the pins.
fn build_start(kind: Routes, points: [Point]) -> Permutation? {
  if not kind.pins.are_within(points.size) { return none }
  order =
    Permutation.built(chains.order_around(kind.pins, hilbert.curve_order(points)), points.size)
  if kind.is_kept_by(order) { order } else { none }
}

// For an order that a search found.
fn built(kind: Routes, list: [Int], count: Size) -> Permutation {
  order = Permutation.built(list, count)
  if not kind.is_kept_by(order) { panic("a start that's built keeps the pins") }
  order
}

fn untangle_from(kind: Routes, points: [Point], take order: Permutation) -> RouteOutcome {
  proved require kind.fits(points, order)

  (route, stuck) = routes.untangle_from(kind, points, edit order)
  if stuck.is_empty() { return :untangled(route) }
  blocked = links_in_contact(points, route.links)
  :blocked(route, blocked)
}
