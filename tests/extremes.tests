// Scaling and moving the points changes neither contacts nor which lengths are shorter. So an
// answer for huge coordinates has to be good for the small points that they were made from.

import ../untangle {
  Link, PathPins, Point, closed_tour, open_path, pair_up, pinned_pairing, pinned_path, pinned_tour,
}
import ./inputs { at, indexes, scatter }
import ./rules {
  expect_good_pairing, expect_good_pinned_pairing, expect_good_pinned_route, expect_good_route,
}

// Each spreads a 6 by 6 grid from a corner: over all of Int, and tightly at each of its ends.
fn placements() -> List<(Int, Int)> {
  [(Int.min_value(), 3_689_348_814_741_910_323), (Int.min_value(), 1), (Int.max_value() - 5, 1)]
}

fn placed(points: [Point], corner: Int, spacing: Int) -> List<Point> {
  points.map(point => {
    at(Int(i128(point.x) * spacing + corner), Int(i128(point.y) * spacing + corner))
  })
}

test "every kind of arrangement works at the limits of Int" (seed: Int, has_start: Bool) {
  small = scatter(seed, 20, 6, 6)
  order = indexes(20)
  route_start: [Int]? = if has_start { order[..] } else { none }
  pairing_start: [Int]? = if has_start { order[..10] } else { none }
  for (corner, spacing) in placements() {
    huge = placed(small, corner, spacing)
    expect_good_route(small, :tour, closed_tour(huge, route_start))
    expect_good_route(small, :path, open_path(huge, route_start))
    expect_good_pairing(small[..10], small[10..], pair_up(huge[..10], huge[10..], pairing_start))
  }
}

test "pins work at the limits of Int, in small arrangements and larger ones" {
  count = each(8, 12)
  pairing_pins = [Link { from: 0, to: 0 }, Link { from: 1, to: 2 }]
  route_pins = PathPins { links: pairing_pins[1..] }
  for seed in 0..5 {
    small = scatter(seed, 2 * count, 6, 6)
    (first, second) = (small[..count], [small[0]] + small[count + 1..])
    for (corner, spacing) in placements() {
      (huge_first, huge_second) = (placed(first, corner, spacing), placed(second, corner, spacing))
      expect_good_pinned_route(first, :tour, route_pins, pinned_tour(huge_first, route_pins.links))
      expect_good_pinned_route(first, :path, route_pins, pinned_path(huge_first, route_pins))
      outcome = pinned_pairing(huge_first, huge_second, pairing_pins)
      expect_good_pinned_pairing(first, second, pairing_pins, outcome)
    }
  }
}

test "a tour is refused on the longest diagonal, but not one unit off it" {
  low = at(Int.min_value(), Int.min_value())
  high = at(Int.max_value(), Int.max_value())
  expect closed_tour([low, high, at(7, 7)]) fails :collinear_tour
  expect closed_tour([low, high, at(7, 8)]).links.size == 3
}

test "hundreds of points on a crowded grid follow the rules" {
  points = scatter(7, 300, 20, 20)
  (first, second) = (points[..150], points[150..])
  expect_good_route(points, :tour, closed_tour(points, indexes(300)))
  expect_good_route(points, :path, open_path(points))
  expect_good_pairing(first, second, pair_up(first, second, indexes(150)))
  expect_good_pairing(first, second, pair_up(first, second))
}
