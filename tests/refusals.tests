// Which reason is given when several apply.

import ../untangle { Point, closed_tour, open_path, pair_up }
import ./model { at }

const bad_start = [0, 0, 9]

test "unequal groups come before a repeated point and a bad start" {
  start: [Int]? = if each(true, false) { bad_start[..] } else { none }
  expect pair_up([at(1, 2), at(1, 2)], [at(5, 5)], start) fails :unequal_groups(2, 1)
  expect pair_up([at(1, 2)], [at(5, 5), at(1, 2)], start) fails :unequal_groups(1, 2)
}

test "a repeated point comes before a collinear tour and a bad start" {
  start: [Int]? = if each(true, false) { bad_start[..] } else { none }
  points = [at(0, 0), at(1, 2), at(2, 4), at(1, 2)]
  expect closed_tour(points, start) fails :repeated_point(Point { x: 1, y: 2 })
  expect open_path(points, start) fails :repeated_point(Point { x: 1, y: 2 })
  expect pair_up(points[..2], points[2..], start) fails :repeated_point(Point { x: 1, y: 2 })
}

test "a collinear tour comes before a bad start" {
  expect closed_tour(model.grid(3, 1), bad_start) fails :collinear_tour
}
