// Closed tours and open paths that keep some pins.

part proofs/pinned_routes

import ./contacts { all_that_touch, links_in_contact }
import ./geometry { Point, are_all_in_line, has_repeat }
import ./links { Link, are_untangled, drawn, in_contact, is_among, is_valid, links_touch }
import ./permutation { Permutation, uses_each_once }
import ./pins { Pins }
import ./refusal { PinnedRefusal, find_repeat }
import ./route_starts
import ./routes { Route, Routes, Shape, are_collinear, is_explained, visits_each_once }
import ./swapping { has, is_settled }
import ./touching { are_opposed }

// The links that a path has to have, in either direction, and the indexes of its ends.
pub data PathPins { links: List<Link> = [], first: Int? = none, last: Int? = none }

// Only `untangled` is a success. `blocked` has every link that's in contact with another, in the
// route's order.
pub type RouteOutcome = untangled(Route) | blocked(Route, List<Link>)

pub spec fn route_in(outcome: RouteOutcome) -> Route {
  match outcome {
    :untangled(route) | :blocked(route, _) => route
  }
}

// True if the route and its start both keep the pins, and no swap removes a pinned link.
pub spec fn keeps_pins_throughout(shape: Shape, route: Route, pins: PathPins) -> Bool {
  answer_has_pins(shape, route, pins)
    and list_has_pins(shape, route.start.map(point => Int(point)), pins)
    and every swap in route.swaps {
      every link in swap.removed { not is_among(pins.links, link) }
    }
}

// True if the route ends up with every pin, whatever its start and its swaps were.
pub spec fn answer_has_pins(shape: Shape, route: Route, pins: PathPins) -> Bool {
  list_has_pins(shape, route.order.map(point => Int(point)), pins)
}

// True if visiting the points in this order has every pin. It may be any list that a caller gives.
pub spec fn list_has_pins(shape: Shape, order: [Int], pins: PathPins) -> Bool {
  (every pin in pins.links {
    leads_to(shape, order, pin) or leads_to(shape, order, pin.reversed())
  })
    and (pins.first is none or pins.first == order.first())
    and (pins.last is none or pins.last == order.last())
}

spec fn leads_to(shape: Shape, order: [Int], link: Link) -> Bool {
  any at, point in order {
    point == link.from
      and if at + 1 < order.size {
        order[at + 1] == link.to
      } else {
        shape == :closed and order[0] == link.to
      }
  }
}

// True if a success has no contact. A blocked route has to list just the links that touch another,
// and two unpinned ones may only touch by running opposite ways along one line.
pub spec fn is_reported(points: [Point], pins: PathPins, outcome: RouteOutcome) -> Bool {
  match outcome {
    :untangled(route) => are_untangled(points, points, route.links)
    :blocked(route, listed) => listed.size > 0
      and listed == all_that_touch(points, points, route.links)
      and unpinned_only_overlap(points, pins, route.links)
  }
}

spec fn unpinned_only_overlap(points: [Point], pins: PathPins, all: [Link]) -> Bool {
  every a in all {
    every b in all {
      if links_touch(points, points, a, b)
          and not is_among(pins.links, a)
          and not is_among(pins.links, b) {
        is_valid(points, a)
          and is_valid(points, b)
          and are_opposed(drawn(points, a), drawn(points, b))
      }
    }
  }
}

// True if the caller gave a start that has each point once and keeps the pins.
pub spec fn is_good_start(shape: Shape, count: Int, pins: PathPins, start: [Int]?) -> Bool {
  start is some(given) and uses_each_once(given, count) and list_has_pins(shape, given, pins)
}

// True if the reason is the first that applies. It doesn't say which pins are invalid.
pub spec fn is_refused_for(
  reason: PinnedRefusal,
  shape: Shape,
  points: [Point],
  pins: PathPins,
  start: [Int]?,
) -> Bool {
  if has_repeat(points) {
    return reason is :repeated_point(point) and points.count_of(point) > 1
  }

  if shape == :closed and are_all_in_line(points) { return reason == :collinear_tour }
  not is_good_start(shape, points.size, pins, start)
    and (reason == :invalid_pins or (reason == :invalid_start and start is not none))
}

pub fn connect(shape: Shape, points: [Point], pins: PathPins, start: [Int]?) -> RouteOutcome
    fails PinnedRefusal {
  require shape == :open or (pins.first is none and pins.last is none)
  claim if succeeds { is_answer(shape, points, pins, result) }
  claim if succeeds {
    not has_repeat(points) and (shape == :open or not are_all_in_line(points))
  }

  claim if succeeds and start is some(given) {
    route_in(result).start.map(point => Int(point)) == given
  }

  claim if fails reason { is_refused_for(reason, shape, points, pins, start) }
  claim if succeeds
      and start is none
      and routes.connect(shape, points, none) returns own
      and answer_has_pins(shape, own, pins) {
    result is :untangled(_)
  }

  if find_repeat(points) is some(point) { fail :repeated_point(point) }
  if shape == :closed and are_collinear(points) { fail :collinear_tour }
  kind = Routes { shape, pins: Pins.new(pins.links, pins.first, pins.last) }
  given = start else {
    first_try = route_starts.first_try(kind, points) else fail PinnedRefusal.invalid_pins
    return untangle_built(kind, points, pins, first_try)
  }

  if Permutation.of(given, points.size) is some(own) {
    proof keeping_agrees(kind, pins, own)
    if kind.finds_pins_in(own) { return untangle_from(kind, points, pins, own) }
  }

  // Invalid pins are the earlier reason, and would have made any start fail.
  if not can_be_kept(kind, points) { fail :invalid_pins }
  fail :invalid_start
}

// A built start keeps the pins whenever any order does, so building one tells if they're valid.
fn can_be_kept(kind: Routes, points: [Point]) -> Bool {
  route_starts.first_try(kind, points) is not none
}

// Looks for a better start if the first is blocked. If that fails, the answer without pins may
// still keep them all.
fn untangle_built(
  kind: Routes,
  points: [Point],
  pins: PathPins,
  take first_try: Permutation,
) -> RouteOutcome {
  proved require kind.fits(points, first_try), has_just(kind, pins)
  claim is_answer(kind.shape, points, pins, result)
  claim if routes.connect(kind.shape, points, none) returns own
      and answer_has_pins(kind.shape, own, pins) {
    result is :untangled(_)
  }

  var outcome = untangle_from(kind, points, pins, first_try)
  :blocked(route, _) = outcome else return outcome
  if route_starts.find_better(kind, points, route) is some(better) {
    outcome = untangle_from(kind, points, pins, better)
  }

  if outcome is :blocked(_, _) and plain_route_with(kind, points, pins) is some(own) {
    return :untangled(own)
  }

  outcome
}

// Returns the route that's built without pins, if it happens to keep them all.
fn plain_route_with(kind: Routes, points: [Point], pins: PathPins) -> Route? {
  proved require has_just(kind, pins)
  claim if result is some(route) { is_answer(kind.shape, points, pins, :untangled(route)) }
  claim if routes.connect(kind.shape, points, none) returns plain
      and answer_has_pins(kind.shape, plain, pins) {
    result is not none
  }

  own = routes.connect(kind.shape, points, none) catch _ { return none }
  order = Permutation.built(own.order.map(point => Int(point)), points.size)
  proof keeping_agrees(kind, pins, order)
  if not kind.finds_pins_in(order) { return none }

  // Its own start needn't have kept the pins, so it's given as a start that needs no swaps.
  Route { order: own.order, links: own.links, start: own.order, swaps: [] }
}

fn untangle_from(
  kind: Routes,
  points: [Point],
  pins: PathPins,
  take order: Permutation,
) -> RouteOutcome {
  proved require kind.fits(points, order), has_just(kind, pins)
  claim route_in(result).start == old order.items
  claim every link in route_in(result).links { is_valid(points, link) }
  claim is_answer(kind.shape, points, pins, result)

  proof keeping_agrees(kind, pins, order)
  (route, stuck) = routes.swap_from(kind, points, edit order)
  prove keeps_pins_throughout(kind.shape, route, pins)
  if stuck.is_empty() { return :untangled(route) }

  listed = links_in_contact(points, points, route.links)
  proof what_is_left(kind, points, pins, order, stuck, route.links)
  :blocked(route, listed)
}
