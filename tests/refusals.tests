// How refusals read, and which reason is given when several apply.

import ../untangle {
  Link, PathPins, Point, closed_tour, open_path, pair_up, pinned_pairing, pinned_path, pinned_tour,
}
import ./inputs { at, grid }

const bad_start = [0, 0, 9]
const two_points = [at(0, 0), at(1, 0)]
const one_point_twice = [at(1, -2), at(1, -2)]

fn refusal_of<T, E: Shown>(call: fn() -> T fails E) -> Text {
  _ = call() catch reason { return "{reason}" }
  panic("it wasn't refused")
}

test "a refusal says what's wrong" {
  expect refusal_of(() => pair_up(two_points, [at(5, 5)]))
    == "a group of 2 can't be paired with one of 1"
  expect refusal_of(() => open_path(one_point_twice)) == "the point (1, -2) is given more than once"
  expect refusal_of(() => closed_tour(two_points))
    == "a closed tour needs three points that aren't on one line"
  expect refusal_of(() => open_path(two_points, [0, 0]))
    == "the start has to hold the index of each point exactly once"
}

test "a refusal of a call with pins reads the same, unless it may be about them" {
  expect refusal_of(() => pinned_pairing(two_points, [at(5, 5)], []))
    == "a group of 2 can't be paired with one of 1"
  expect refusal_of(() => pinned_path(one_point_twice, PathPins {}))
    == "the point (1, -2) is given more than once"
  expect refusal_of(() => pinned_tour(two_points, []))
    == "a closed tour needs three points that aren't on one line"
  expect refusal_of(() => pinned_path(two_points, PathPins {}, [0, 0]))
    == "the start has to hold the index of each point exactly once, and keep the pins"
  expect refusal_of(() => pinned_path(two_points, PathPins { links: [Link { from: 0, to: 0 }] }))
    == "no arrangement of the points could keep these pins"
}

test "unequal groups come before a repeated point and a bad start" {
  start: [Int]? = if each(true, false) { bad_start[..] } else { none }
  expect pair_up([at(1, 2), at(1, 2)], [at(5, 5)], start) fails :unequal_groups(2, 1)
  expect pair_up([at(1, 2)], [at(5, 5), at(1, 2)], start) fails :unequal_groups(1, 2)
}

test "a repeated point comes before a collinear tour and a bad start" {
  start: [Int]? = if each(true, false) { bad_start[..] } else { none }
  points = [at(0, 0), at(1, 2), at(2, 4), at(1, 2)]
  expect closed_tour(points, start) fails :repeated_point(Point { x: 1, y: 2 })
  expect open_path(points, start) fails :repeated_point(Point { x: 1, y: 2 })
  expect pair_up(points[..2], points[2..], start) fails :repeated_point(Point { x: 1, y: 2 })
}

test "a collinear tour comes before a bad start" {
  expect closed_tour(grid(3, 1), bad_start) fails :collinear_tour
}
