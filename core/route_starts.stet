// The steps of a route's built start around pins. Without pins, it's just the Hilbert curve's
// order.
//
// 1. chains.stet follows the Hilbert curve, but keeps pinned links together.
// 2. If swaps leave that blocked, small_routes.stet tries every order of a few points, or
//    rerouting.stet moves the links of a larger route.
//
// If it's still blocked, pinned_routes.stet then tries the answer without pins.

import ./chains
import ./geometry { Point }
import ./hilbert
import ./links { is_valid }
import ./permutation { Permutation }
import ./rerouting
import ./routes { Route, Routes }
import ./small_routes

// Returns none if no order keeps the pins.
internal fn first_try(kind: Routes, points: [Point]) -> Permutation? {
  if not kind.pins.are_within(points.size) { return none }
  order =
    Permutation.built(chains.order_around(kind.pins, hilbert.curve_order(points)), points.size)
  if kind.finds_pins_in(order) { order } else { none }
}

// Returns an order that leaves only pins in contact, or none if it finds none.
internal fn find_better(kind: Routes, points: [Point], blocked: Route) -> Permutation? {
  proved require every link in blocked.links { is_valid(points, link) }

  found = if points.size <= small_routes.most_points {
    small_routes.try_every_order(kind, points)
  } else {
    order = Permutation.built(blocked.order.map(point => Int(point)), points.size)
    rerouting.reroute(kind, points, order, blocked.links)
  }

  checked(kind, try found, points.size)
}

// It isn't proved that a search finds an order that keeps the pins, so that's checked.
fn checked(kind: Routes, found: [Int], count: Size) -> Permutation {
  order = Permutation.built(found, count)
  if not kind.finds_pins_in(order) { panic("a start that's built keeps the pins") }
  order
}
