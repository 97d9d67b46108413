import ../untangle { Link, Point, Swap, open_path }
import ./inputs { all_orders, at, grid, indexes, scatter, square }
import ./rules { expect_good_route }

test "a path that crosses itself keeps its ends" {
  path = open_path(square, [0, 2, 1, 3])
  expect path.order == [0, 1, 2, 3]
  expect path.links.size == 3 and path.swaps.size == 1
}

test "the way back from the last point to the first isn't a link" {
  zigzag = [at(0, 0), at(4, 0), at(0, 4), at(4, 4)]
  expect open_path(zigzag, indexes(4)).swaps.is_empty()
}

test "a path that doubles back at its end gets a new end" {
  line = grid(3, 1)
  expect open_path(line, [1, 0, 2]).order == [0, 1, 2]
  path = open_path(line, [0, 2, 1])
  expect path.order == [0, 1, 2]
  expect path.swaps
    == [Swap { removed: [Link { from: 0, to: 2 }], added: [Link { from: 0, to: 1 }] }]
}

test "every path along a line is straightened, even an empty one" {
  points = grid(1, each(0..7))
  for start in all_orders(points.size) {
    expect_good_route(points, :path, open_path(points, start))
  }
}

test "a path is refused for a repeated point or a bad start" {
  expect open_path([at(1, 2), at(1, 2)], [0, 1]) fails :repeated_point(Point { x: 1, y: 2 })
  expect open_path([at(1, 2), at(3, 4)], [1, 1]) fails :invalid_start
}

test "a random path on a crowded grid is untangled" (seed: Int, count: u8) {
  for (width, height) in [(5, 5), (12, 2), (25, 1), (30, 30)] {
    points = scatter(seed, count % 36, width, height)
    expect_good_route(points, :path, open_path(points, indexes(points.size)))
  }
}

test "a path is built when there's no start" (seed: Int, count: u8) {
  for (width, height) in [(5, 5), (12, 2), (25, 1), (30, 30)] {
    points = scatter(seed, count % 36, width, height)
    expect_good_route(points, :path, open_path(points))
  }
}

test "a path that's already untangled comes back unchanged" (seed: Int) {
  points = scatter(seed, 20, 5, 5)
  done = open_path(points, indexes(20))
  again = open_path(points, done.order.map(point => Int(point)))
  expect again.order == done.order and again.swaps.is_empty()
}

// This takes a second or two, and minutes if the work grows with the square of the size.
test "a path is built along a long, steep line within the time limit" {
  points = List.filled_by(100_000, i => at(i, 2 * i))
  order = open_path(points).order.map(point => Int(point))
  expect order == indexes(points.size) or order.reversed() == indexes(points.size)
}
