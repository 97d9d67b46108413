import random
import ../untangle {
  Link, PathPins, Point, RouteOutcome, closed_tour, open_path, pinned_path, pinned_tour,
}
import ./inputs { all_orders, at, grid, indexes, link, scatter, square }
import ./rules { Shape, expect_good_pinned_route, has_pins, is_clear, links_of, route_in }

fn connect(points: [Point], shape: Shape, pins: PathPins, start: [Int]? = none) -> RouteOutcome {
  outcome = if shape == :tour {
    pinned_tour(points, pins.links, start)
  } else {
    pinned_path(points, pins, start)
  }

  expect_good_pinned_route(points, shape, pins, outcome)
  if start is some(given) {
    expect route_in(outcome).start.map(point => Int(point)) == given
  }

  outcome
}

// Pins a few of the order's links, in either direction, and perhaps a path's ends.
fn draw_pins(edit rng: random.Rng, order: [Int], shape: Shape, most: Size) -> PathPins {
  links = rng.sample(links_of(order.map(point => Size(point)), shape), rng.below(most + 1))
  PathPins {
    links: links.map(each => if rng.chance(0.5) { each } else { link(each.to, each.from) }),
    first: if shape == :path and rng.chance(0.5) { order.first() } else { none },
    last: if shape == :path and rng.chance(0.5) { order.last() } else { none },
  }
}

test "a path is untangled between its pinned ends" {
  outcome = connect(square, :path, PathPins { first: 0, last: 1 }, [0, 2, 3, 1])
  expect outcome is :untangled(path) and path.order == [0, 3, 2, 1] and path.swaps.size == 1
}

test "a path that has to double back from its pinned end is blocked" {
  outcome = connect(grid(3, 1), :path, PathPins { first: 1 }, [1, 0, 2])
  :blocked(path, contacts) = outcome else panic("it wasn't blocked")
  expect path.order == [1, 0, 2] and path.swaps.is_empty()
  expect contacts == [link(1, 0), link(0, 2)]
}

test "a tour with a pinned diagonal is blocked" {
  pins = PathPins { links: [link(0, 2)] }
  :blocked(tour, contacts) = connect(square, :tour, pins, [0, 2, 1, 3]) else panic("not blocked")
  expect tour.order == [0, 2, 1, 3] and tour.swaps.is_empty()
  expect contacts == [link(0, 2), link(1, 3)]
  expect connect(square, :tour, pins) is :blocked(_, _)
}

test "a pin that passes through a point is blocked, and not refused" {
  points = [at(0, 0), at(2, 0), at(4, 0), at(2, 3)]
  pins = PathPins { links: [link(0, 2)] }
  :blocked(tour, contacts) = connect(points, :tour, pins, [0, 2, 3, 1]) else panic("not blocked")
  expect tour.swaps.is_empty()
  expect contacts == [link(0, 2), link(3, 1), link(1, 0)]
  expect connect(points, :tour, pins) is :blocked(_, _)
}

test "a built tour goes around its pins" {
  pins = PathPins { links: [link(4, 2), link(3, 4), link(2, 4)] }
  :untangled(tour) = connect(square + [at(2, 1)], :tour, pins) else panic("it was blocked")
  expect has_pins([0, 1, 2, 4, 3], :tour, tour.links, none, none)
}

test "pins that cross are blocked, and not refused" {
  outcome = connect(square, each(Shape.all), PathPins { links: [link(0, 2), link(3, 1)] })
  expect outcome is :blocked(_, contacts) and contacts.size == 2
}

test "a whole route may be pinned, even a path of one point" {
  sides: List<Link> = [link(0, 1), link(2, 1), link(2, 3), link(0, 3)]
  expect connect(square, :tour, PathPins { links: sides + sides }) is :untangled(_)
  expect connect(square, :path, PathPins { links: sides[..3], first: 3, last: 0 }) is :untangled(_)
  expect connect([at(5, 5)], :path, PathPins { first: 0, last: 0 }) is :untangled(_)
}

test "pins that no tour could keep are refused, even with a bad start" {
  invalid: List<List<Link>> = [
    [link(0, 1), link(1, 2), link(2, 0)],
    [link(0, 1), link(0, 2), link(0, 3)],
    [link(0, 4)],
    [link(2, 2)],
  ]
  for pins in invalid {
    expect pinned_tour(square, pins) fails :invalid_pins
    expect pinned_tour(square, pins, [0, 0, 0, 0]) fails :invalid_pins
    expect pinned_tour(square, pins, [0, 1, 2, 3]) fails :invalid_pins
  }
}

test "pins that no path could keep are refused" {
  invalid = [
    PathPins { links: [link(0, 1)], first: 0, last: 1 },
    PathPins { links: [link(0, 1), link(1, 2), link(2, 3), link(3, 0)] },
    PathPins { links: [link(0, 1), link(1, 2)], last: 1 },
    PathPins { links: [link(9, 1)] },
    PathPins { first: 2, last: 2 },
    PathPins { first: -1 },
    PathPins { last: 4 },
  ]
  for pins in invalid {
    expect pinned_path(square, pins) fails :invalid_pins
    expect pinned_path(square, pins, [0, 1, 2, 3]) fails :invalid_pins
  }

  expect pinned_path([], PathPins { first: 0 }) fails :invalid_pins
  expect pinned_path([at(5, 5)], PathPins { links: [link(0, 0)] }) fails :invalid_pins
}

test "a start that doesn't keep the pins is refused" {
  expect pinned_tour(square, [link(0, 1)], [0, 2, 1, 3]) fails :invalid_start
  expect pinned_tour(square, [link(0, 1)], [0, 1, 1, 3]) fails :invalid_start
  expect pinned_path(square, PathPins { first: 0, last: 1 }, [1, 3, 2, 0]) fails :invalid_start
  expect pinned_path(square, PathPins { links: [link(3, 0)] }, [0, 1, 2, 3]) fails :invalid_start
}

test "a repeated point and a collinear tour come before invalid pins" {
  pins: List<Link> = [link(0, 9)]
  twice = [at(0, 0), at(1, 2), at(1, 2)]
  expect pinned_tour(twice, pins) fails :repeated_point(Point { x: 1, y: 2 })
  expect pinned_tour(grid(3, 1), pins) fails :collinear_tour
  expect pinned_path(twice, PathPins { links: [link(1, 2)] }) fails :repeated_point(Point {
    x: 1,
    y: 2,
  })
}

test "any pins give an answer or the right refusal" (seed: Int, shape: Shape) {
  var rng = random.new(seed)
  points = scatter(seed, 5, 3, 3)
  orders = all_orders(5)
  for _ in 0..20 {
    pins = PathPins {
      links: List.filled_by(rng.below(5), _ => link(rng.below(5), rng.below(6))),
      first: if shape == :path and rng.chance(0.3) { rng.below(6) } else { none },
      last: if shape == :path and rng.chance(0.3) { rng.below(6) } else { none },
    }

    valid = orders.filter(order => has_pins(order, shape, pins.links, pins.first, pins.last))
    start = orders[rng.below(orders.size)]
    if valid.is_empty() {
      expect connect(points, shape, pins) fails :invalid_pins
      expect connect(points, shape, pins, start) fails :invalid_pins
      continue
    }

    _ = connect(points, shape, pins)
    _ = connect(points, shape, pins, valid[rng.below(valid.size)])
    if not valid.has(start) {
      expect connect(points, shape, pins, start) fails :invalid_start
    }
  }
}

test "a random route on a crowded grid is untangled or blocked" (
  seed: Int,
  extra: u8,
  shape: Shape,
) {
  var rng = random.new(seed)
  for (width, height) in [(5, 5), (12, 2), (3, 9), (30, 30)] {
    points = scatter(seed, 13 + extra % 24, width, height)
    start = indexes(points.size)
    _ = connect(points, shape, draw_pins(edit rng, start, shape, 6), start)
  }
}

// Few of these can succeed, so each takes as long as the search goes on.
test "a route that's built on a crowded grid is untangled or blocked" {
  (seed, shape) = (each(0..10), each(Shape.all))
  var rng = random.new(seed)
  for (width, height) in [(5, 5), (12, 2), (3, 9), (30, 30)] {
    points = scatter(seed, 13 + 2 * seed, width, height)
    _ = connect(points, shape, draw_pins(edit rng, indexes(points.size), shape, 6))
  }
}

test "every path along a line is untangled or blocked" (seed: Int) {
  var rng = random.new(seed)
  for start in all_orders(5) {
    _ = connect(grid(5, 1), :path, draw_pins(edit rng, start, :path, 2), start)
  }
}

// Compares built starts with a list of every clear route, for pins from those and from any route.
fn expect_success_if_possible(seed: Int, points: [Point], shape: Shape) {
  var rng = random.new(seed)
  orders = all_orders(points.size)
  clear = orders.filter(order => is_clear(points, links_of(order.map(point => Size(point)), shape)))
  for attempt in 0..40 {
    source = if attempt % 2 == 0 { clear[..] } else { orders[..] }
    pins = draw_pins(edit rng, source[rng.below(source.size)], shape, 4)
    expect (connect(points, shape, pins) is :untangled(_))
      == clear.any(order => has_pins(order, shape, pins.links, pins.first, pins.last))
  }
}

test "a small built route succeeds whenever any that keeps the pins does" (
  seed: Int,
  shape: Shape,
) {
  for count in 4..=6 {
    expect_success_if_possible(seed, scatter(seed, count, 3, 3), shape)
  }
}

test "the search for a route around the pins is complete for as many as 9 points" {
  expect_success_if_possible(1, scatter(1, 9, each(4, 30), 4), each(Shape.all))
}

test "an empty set of pins gives the answer without pins" (seed: Int, extra: u8, has_start: Bool) {
  for (width, height) in [(5, 5), (12, 2), (30, 30)] {
    points = scatter(seed, 13 + extra % 24, width, height)
    listed = indexes(points.size)
    start: [Int]? = if has_start { listed[..] } else { none }
    expect pinned_tour(points, [], start) == :untangled(closed_tour(points, start))
    expect pinned_path(points, PathPins {}, start) == :untangled(open_path(points, start))
  }
}
