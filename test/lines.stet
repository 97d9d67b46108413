// Points on a few lines make links that overlap, and that can't be swapped until others have been.
// Wherever the lines point, and even if the start doubles back along them, a route through them
// mustn't take far longer than one through as many scattered points.

import random
import ../tests/inputs { cloud, indexes }
import ../untangle { Point, closed_tour, open_path }
import ./support/timing { timed }

const point_count = 30_000
const case_count = 32

// On average a case takes about 7 times as long, so this leaves room for a busy machine.
const allowed_factor = 40

// Lists every other point of a line on the way out, and the rest on the way back.
fn there_and_back(edit rng: random.Rng, count: Size) -> List<Point> {
  origin = Point { x: rng.below(point_count), y: rng.below(point_count) }
  rise = rng.below(15) - 7
  run = if rise == 0 { 1 } else { rng.below(8) }
  List.filled_by(count, i => {
    steps = min(2 * i, 2 * (count - i) - 1)
    Point { x: origin.x + steps * run, y: origin.y + steps * rise }
  })
}

fn on_lines(edit rng: random.Rng, line_count: Size) -> List<Point> {
  var points = Set<Point>()
  for _ in 0..line_count {
    points.extend(there_and_back(edit rng, point_count / line_count))
  }

  points.keys()
}

fn time_route(title: Str, points: [Point], is_tour: Bool, has_start: Bool) -> Duration {
  listed = indexes(points.size)
  start: [Int]? = if has_start { listed[..] } else { none }
  (_, taken) = timed(title, () => {
    if is_tour { closed_tour(points, start) } else { open_path(points, start) }
  })

  taken
}

fn main() {
  var rng = random.new(1)
  scattered = cloud(edit rng, point_count, 1 << 40, 1 << 40)
  usual = time_route("scattered points", scattered, is_tour: true, has_start: false)

  var time_left = usual * allowed_factor * case_count
  for number in 0..case_count {
    is_tour = number % 2 == 0
    has_start = number / 2 % 2 == 0
    line_count = 1 + number / 4 % 4
    var points = on_lines(edit rng, line_count)

    // A tour needs a point that's off the line.
    if is_tour and line_count == 1 { points.extend(cloud(edit rng, 1, point_count, point_count)) }
    taken = time_route("case {number}", points, is_tour, has_start)
    if taken > time_left { panic("points on lines took far longer than scattered ones") }
    time_left -= taken
  }
}
