// Builds a pairing with short links and few crossings, by cutting both groups in half along one
// direction, and pairing the halves on each side among themselves. It's only a start, and swaps
// have the last word, so floats will do here.

import math { pi }
import sorted
import ./geometry { Point }

// By chance, the halfway lines of two groups of n that are spread alike have about √n points
// between them. More than this many times that shows that the groups are spread differently.
const chance_gaps = 4.0

// Each turn is half as large as the last, so more would be lost in a float's rounding.
const most_turns = 50

data Spot { index: Size, x: F64, y: F64 }

// Returns a partner in `second` for each point in `first`. The groups have to be the same size.
pub fn partners(first: [Point], second: [Point]) -> List<Int> {
  origin = first.first() else return []
  var firsts = spots(first, origin), seconds = spots(second, origin)
  line_up(edit firsts, edit seconds)

  var chosen = List.filled(first.size, 0)
  for at, spot in firsts { chosen[spot.index] = seconds[at].index }
  chosen
}

// Measuring from one of the points keeps the detail of a small shape that's far from (0, 0).
fn spots(points: [Point], origin: Point) -> List<Spot> {
  List.filled_by(points.size, index => Spot {
    index,
    x: F64(i128(points[index].x) - origin.x),
    y: F64(i128(points[index].y) - origin.y),
  })
}

// Reorders both groups so that partners are at the same position.
fn line_up(edit first: [Spot], edit second: [Spot]) {
  claim terminates

  if first.size < 2 { return }

  (run, rise) = cut_direction(first, second)
  gap = cut(edit first, edit second, run, rise)

  // Links would cross a wide gap, and take far more swaps than there are points. Closing a narrow
  // one too would give mingled groups links that are twice as long.
  if is_wide(gap, first.size) { close_gap(edit first, edit second, run, rise, gap) }
  half = first.size / 2

  // allow(deep-input): each call has half as many points.
  line_up(edit first[..half], edit second[..half])
  line_up(edit first[half..], edit second[half..])
}

// Cuts each group in half by a line in this direction. Returns how many points are in the gap
// between the two lines, which is negative if the first group's line comes first.
fn cut(edit first: [Spot], edit second: [Spot], run: F64, rise: F64) -> Int {
  require 0 < first.size, first.size == second.size

  half = first.size / 2
  sorted.select_nth(edit first, half, (a, b) => place(a, run, rise) < place(b, run, rise))
  sorted.select_nth(edit second, half, (a, b) => place(a, run, rise) < place(b, run, rise))
  (first_line, second_line) = (across(first[half], run, rise), across(second[half], run, rise))
  first[..half].count(spot => second_line < across(spot, run, rise))
    - second[..half].count(spot => first_line < across(spot, run, rise))
}

fn is_wide(gap: Int, group_size: Size) -> Bool {
  F64(gap).abs() > chance_gaps * F64(group_size).sqrt()
}

// Turns a cut until one line halves both groups. Half a turn would exchange the two lines, so they
// meet somewhere on the way.
fn close_gap(edit first: [Spot], edit second: [Spot], run: F64, rise: F64, first_gap: Int) {
  require 0 < first.size, first.size == second.size

  var angle = rise.atan2(run), turn = pi, gap = first_gap
  for _ in 0..most_turns {
    turn /= 2.0
    angle += if (gap > 0) == (first_gap > 0) { turn } else { -turn }
    gap = cut(edit first, edit second, angle.cos(), angle.sin())
    if gap == 0 { return }
  }

  // Where many points are in line, the two lines can pass each other with the gap still wide.
  if is_wide(gap, first.size) { _ = cut(edit first, edit second, run, rise) }
}

// Groups that are apart are cut along the line through their centers, which their links then don't
// cross. That would slice mingled groups into slivers with long links, so those are cut crosswise.
fn cut_direction(first: [Spot], second: [Spot]) -> (F64, F64) {
  run = (second.sum(spot => spot.x) - first.sum(spot => spot.x)) / F64(first.size)
  rise = (second.sum(spot => spot.y) - first.sum(spot => spot.y)) / F64(first.size)
  width = max(extent(first, spot => spot.x), extent(second, spot => spot.x))
  height = max(extent(first, spot => spot.y), extent(second, spot => spot.y))
  if run.hypot(rise) > max(width, height) / 4.0 { return (run, rise) }
  if width > height { (0.0, 1.0) } else { (1.0, 0.0) }
}

fn extent(group: [Spot], coordinate: fn(Spot) -> F64) -> F64 {
  var low = F64.infinity(), high = -F64.infinity()
  for spot in group {
    low = min(low, coordinate(spot))
    high = max(high, coordinate(spot))
  }

  high - low
}

// Orders spots across the given direction. Ties are broken by position, so that both groups are
// divided the same way.
fn place(spot: Spot, run: F64, rise: F64) -> (F64, F64, F64) {
  (across(spot, run, rise), spot.x, spot.y)
}

fn across(spot: Spot, run: F64, rise: F64) -> F64 { spot.y * run - spot.x * rise }
