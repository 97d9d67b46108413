import sim
import tasks
import ../untangle {
  Lengths, Link, Pairing, PairingOutcome, PathPins, Point, closed_tour, open_path, pair_up,
  pairing_lengths, pinned_pairing, pinned_path, pinned_tour, route_lengths,
}
import ./inputs { at, indexes, scatter, square }
import ./rules { expect_pairing_lengths, expect_route_lengths, pairing_in, route_in }

fn both(length: i128) -> Lengths { Lengths { answer: length, start: length } }

fn plain_pairing_in(outcome: PairingOutcome) -> Pairing {
  match outcome {
    :untangled(pairing) | :overlapping(pairing, _) => pairing
  }
}

test "a tour includes the link back to its first point" {
  tour = closed_tour(square, [0, 2, 1, 3])
  expect route_lengths(square, tour) == Lengths { answer: 16000, start: 19314 }

  triangle = [at(0, 0), at(1, 0), at(0, 1)]
  expect route_lengths(triangle, closed_tour(triangle)) == both(3414)
}

test "a path's links aren't rounded one by one" {
  diagonal = List.filled_by(5, i => at(i, i))
  expect route_lengths(diagonal, open_path(diagonal, [0, 1, 2, 3, 4])) == both(5657)
}

test "a pairing's swap shortens it" {
  (first, second) = ([at(0, 0), at(0, 2)], [at(5, 2), at(5, 0)])
  pairing = plain_pairing_in(pair_up(first, second, [0, 1]))
  expect pairing_lengths(first, second, pairing) == Lengths { answer: 10000, start: 10770 }
}

test "a path with pinned ends has no link between them" {
  path = route_in(pinned_path(square, PathPins { first: 0, last: 1 }, [0, 2, 3, 1]))
  expect route_lengths(square, path) == Lengths { answer: 12000, start: 15314 }
}

test "a member who stands still adds nothing, even to a blocked pairing" {
  (first, second) = ([at(0, 0), at(2, 0), at(4, 9)], [at(4, 0), at(2, 0), at(0, 9)])
  pins = [Link { from: 1, to: 1 }]
  built = pairing_in(pinned_pairing(first, second, pins))
  expect pairing_lengths(first, second, built).answer == 18000

  :blocked(given, _) = pinned_pairing(first, second, pins, [0, 1, 2]) else panic("not blocked")
  expect pairing_lengths(first, second, given) == both(8000)
}

test "links that overlap each count in full" {
  (first, second) = ([at(0, 0), at(1, 0)], [at(2, 0), at(3, 0)])
  :overlapping(pairing, _) = pair_up(first, second, [0, 1]) else panic("not overlapping")
  expect pairing_lengths(first, second, pairing) == both(4000)
}

test "an arrangement with no links has length 0" {
  expect route_lengths([], open_path([])) == both(0)
  expect route_lengths([at(3, 4)], open_path([at(3, 4)])) == both(0)
  expect pairing_lengths([], [], plain_pairing_in(pair_up([], []))) == both(0)
}

test "a path of two points has its one link once" {
  points = [at(0, 0), at(3, 4)]
  expect route_lengths(points, open_path(points)) == both(5000)
}

test "a blocked tour has lengths too" {
  :blocked(tour, _) =
    pinned_tour(square, [Link { from: 0, to: 2 }], [0, 2, 1, 3]) else panic("not blocked")
  expect route_lengths(square, tour) == both(19314)
}

test "a swap may save less than a thousandth" {
  (first, second) = ([at(0, 0), at(0, 1)], [at(10_000, 1), at(10_000, 0)])
  pairing = plain_pairing_in(pair_up(first, second, [0, 1]))
  expect pairing.swaps.size == 1
  expect pairing_lengths(first, second, pairing) == both(20_000_000)
}

test "other points of the same number are measured as they are" {
  tour = closed_tour(square, [0, 2, 1, 3])
  expect route_lengths([at(0, 0), at(8, 0), at(8, 6), at(0, 6)], tour)
    == Lengths { answer: 28000, start: 32000 }
}

test "another number of points is a caller's mistake" {
  sim.allow_panics(2)
  tour = closed_tour(square)
  expect tasks.isolated(() => route_lengths(square + [at(9, 9)], tour)) fails tasks.StopReport {
    ..,
  }

  pairing = plain_pairing_in(pair_up(square[..2], square[2..]))
  expect tasks.isolated(
    () => pairing_lengths(square[..1], square[1..], pairing)
  ) fails tasks.StopReport { .. }
}

// Spreads a 5 by 5 grid over all of Int.
fn spread(coordinate: Int) -> Int { Int(i128(coordinate) * ((1 << 62) - 1) + Int.min_value()) }

// Points of a crowded grid, where answers are often overlapping or blocked.
fn draw_points(seed: Int, count: Size, is_huge: Bool) -> List<Point> {
  points = scatter(seed, count, 5, 5)
  if is_huge { points.map(point => at(spread(point.x), spread(point.y))) } else { points }
}

test "a route's lengths follow the rules" (seed: Int, is_huge: Bool, has_start: Bool) {
  points = draw_points(seed, 7, is_huge)
  order = indexes(points.size)
  start: [Int]? = if has_start { order[..] } else { none }
  pins = PathPins { links: [Link { from: 2, to: 1 }, Link { from: 5, to: 6 }], first: 0 }
  for tour in [closed_tour(points, start), route_in(pinned_tour(points, pins.links, start))] {
    expect_route_lengths(points, :tour, tour, route_lengths(points, tour))
  }

  for path in [open_path(points, start), route_in(pinned_path(points, pins, start))] {
    expect_route_lengths(points, :path, path, route_lengths(points, path))
  }
}

test "a pairing's lengths follow the rules" (seed: Int, is_huge: Bool, has_start: Bool) {
  points = draw_points(seed, 12, is_huge)
  (first, second) = (points[..6], points[6..])
  order = indexes(first.size)
  start: [Int]? = if has_start { order[..] } else { none }
  plain = plain_pairing_in(pair_up(first, second, start))
  expect_pairing_lengths(first, second, plain, pairing_lengths(first, second, plain))

  // The first member stands still.
  after = [first[0]] + second[1..]
  pins = [Link { from: 0, to: 0 }, Link { from: 1, to: 1 }]
  pinned = pairing_in(pinned_pairing(first, after, pins, start))
  expect_pairing_lengths(first, after, pinned, pairing_lengths(first, after, pinned))
}
