import ../untangle { Link, Point, Swap, closed_tour }
import ./inputs { all_orders, at, grid, indexes, scatter, square }
import ./rules { expect_good_route }

test "one swap turns a bow tie into a square" {
  tour = closed_tour(square, [0, 2, 1, 3])
  expect tour.start == [0, 2, 1, 3]
  expect tour.order == [0, 1, 2, 3]
  expect tour.swaps == [
    Swap {
      removed: [Link { from: 0, to: 2 }, Link { from: 1, to: 3 }],
      added: [Link { from: 0, to: 1 }, Link { from: 2, to: 3 }],
    },
  ]
}

test "a simple polygon is left as it is" {
  tour = closed_tour(square, [2, 1, 0, 3])
  expect tour.order == [2, 1, 0, 3]
  expect tour.swaps.is_empty()
}

test "a tour of collinear points is refused" {
  line = [at(0, 0), at(6, 3), at(2, 1), at(-4, -2)]
  count = each(0..5)
  expect closed_tour(line[..count], indexes(count)) fails :collinear_tour
}

test "a repeated point is refused" {
  expect closed_tour(square + [at(4, 0)], indexes(5)) fails :repeated_point(Point { x: 4, y: 0 })
}

test "a start that doesn't visit each point once is refused" {
  starts: List<List<Int>> = [
    [],
    [0, 1, 2],
    [0, 1, 2, 3, 0],
    [0, 1, 2, 2],
    [0, 1, 2, 4],
    [0, 1, 2, -1],
  ]
  for start in starts { expect closed_tour(square, start) fails :invalid_start }
}

test "every tour of a line and one other point is untangled" {
  points = grid(5, 1) + [at(2, 1)]
  for start in all_orders(6) { expect_good_route(points, :tour, closed_tour(points, start)) }
}

test "a random tour on a crowded grid is untangled" (seed: Int, extra: u8) {
  for (width, height) in [(5, 5), (12, 2), (3, 9), (30, 30)] {
    // No line of the narrow grids has 13 points.
    points = scatter(seed, 13 + extra % 24, width, height)
    expect_good_route(points, :tour, closed_tour(points, indexes(points.size)))
  }
}

test "a tour is built when there's no start" (seed: Int, extra: u8) {
  for (width, height) in [(5, 5), (12, 2), (30, 30)] {
    points = scatter(seed, 13 + extra % 24, width, height)
    expect_good_route(points, :tour, closed_tour(points))
  }
}

test "collinear points are refused when there's no start" {
  expect closed_tour(grid(each(0..5), 1)) fails :collinear_tour
}

test "a tour that's already untangled comes back unchanged" (seed: Int) {
  points = scatter(seed, 20, 5, 5)
  done = closed_tour(points, indexes(20))
  again = closed_tour(points, done.order.map(point => Int(point)))
  expect again.order == done.order and again.swaps.is_empty()
}
