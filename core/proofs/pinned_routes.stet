part of pinned_routes

spec fn is_answer(shape: Shape, points: [Point], pins: PathPins, outcome: RouteOutcome) -> Bool {
  route = route_in(outcome)
  visits_each_once(route, points.size)
    and route.links.size == (if shape == :closed { points.size } else { max(points.size - 1, 0) })
    and is_explained(route, points)
    and keeps_pins_throughout(shape, route, pins)
    and is_reported(points, pins, outcome)
}

spec fn has_just(kind: Routes, pins: PathPins) -> Bool {
  kind.pins.first == pins.first
    and kind.pins.last == pins.last
    and every link: Link { kind.pins.links.has(link) == pins.links.has(link) }
}

proof fn keeping_agrees(kind: Routes, pins: PathPins, order: Permutation) {
  require has_just(kind, pins)

  spec listed = order.items.map(point => Int(point))
  claim kind.pins_are_in(order) == list_has_pins(kind.shape, listed, pins)
}

proof fn what_is_left(
  kind: Routes,
  points: [Point],
  pins: PathPins,
  order: Permutation,
  stuck: [Link],
  all: [Link],
) {
  require kind.fits(points, order), has_just(kind, pins)
  require is_settled(kind, points, order, stuck), stuck.size > 0
  require every link in all { kind.runs(order, link) and is_valid(points, link) }
  require every link: Link { is_among(all, link) == has(kind, order, link) }
  claim all_that_touch(points, points, all).size > 0
  claim unpinned_only_overlap(points, pins, all)

  prove every a in all {
    every b in all {
      links_touch(points, points, a, b) == in_contact(points, a, b)
    }
  }

  prove every a in all {
    every b in all {
      if in_contact(points, a, b) { kind.are_stuck(points, order, a, b) }
    }
  } by {
    swapping.both_are_stuck(kind, points, order, stuck, a, b)
  }

  prove every other: Link {
    if swapping.clash(kind, points, order, stuck[0], other) {
      any a in all { contacts.touches_another(points, points, all, a) }
    }
  } by {
    spec x = if kind.runs(order, stuck[0]) { stuck[0] } else { stuck[0].reversed() }
    spec y = if kind.runs(order, other) { other } else { other.reversed() }
    links.contact_is_the_same(points, stuck[0], other, x, y)
    prove all.has(x) and all.has(y)
  }
}
