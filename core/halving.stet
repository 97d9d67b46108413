// Builds a pairing with short links and few crossings, by cutting both groups in half along one
// direction, and pairing the halves on each side among themselves. It's only a start, and swaps
// have the last word, so floats will do here.

import sorted
import ./geometry { Point }

data Spot { index: Size, x: F64, y: F64 }

// Returns a partner in `second` for each point in `first`. The groups have to be the same size.
pub fn partners(first: [Point], second: [Point]) -> List<Int> {
  origin = first.first() else return []
  var firsts = spots(first, origin), seconds = spots(second, origin)
  line_up(edit firsts, edit seconds)

  var chosen = List.filled(first.size, 0)
  for at, spot in firsts { chosen[spot.index] = seconds[at].index }
  chosen
}

// Measuring from one of the points keeps the detail of a small shape that's far from (0, 0).
fn spots(points: [Point], origin: Point) -> List<Spot> {
  List.filled_by(points.size, index => Spot {
    index,
    x: F64(i128(points[index].x) - origin.x),
    y: F64(i128(points[index].y) - origin.y),
  })
}

// Reorders both groups so that partners are at the same position.
fn line_up(edit first: [Spot], edit second: [Spot]) {
  claim terminates

  if first.size < 2 { return }

  (run, rise) = cut_direction(first, second)
  half = first.size / 2
  sorted.select_nth(edit first, half, (a, b) => place(a, run, rise) < place(b, run, rise))
  sorted.select_nth(edit second, half, (a, b) => place(a, run, rise) < place(b, run, rise))

  // allow(deep-input): each call has half as many points.
  line_up(edit first[..half], edit second[..half])
  line_up(edit first[half..], edit second[half..])
}

// Groups that are apart are cut along the line through their centers, which their links then don't
// cross. That would slice mingled groups into slivers with long links, so those are cut crosswise.
fn cut_direction(first: [Spot], second: [Spot]) -> (F64, F64) {
  run = (second.sum(spot => spot.x) - first.sum(spot => spot.x)) / F64(first.size)
  rise = (second.sum(spot => spot.y) - first.sum(spot => spot.y)) / F64(first.size)
  width = max(extent(first, spot => spot.x), extent(second, spot => spot.x))
  height = max(extent(first, spot => spot.y), extent(second, spot => spot.y))
  if run.hypot(rise) > max(width, height) / 4.0 { return (run, rise) }
  if width > height { (0.0, 1.0) } else { (1.0, 0.0) }
}

fn extent(group: [Spot], coordinate: fn(Spot) -> F64) -> F64 {
  var low = F64.infinity(), high = -F64.infinity()
  for spot in group {
    low = min(low, coordinate(spot))
    high = max(high, coordinate(spot))
  }

  high - low
}

// Orders spots across the given direction. Ties are broken by position, so that both groups are
// divided the same way.
fn place(spot: Spot, run: F64, rise: F64) -> (F64, F64, F64) {
  (spot.y * run - spot.x * rise, spot.x, spot.y)
}
