// Long links that run side by side mustn't take much longer to check because they lie on a slant.

import random
import ../untangle { Point, open_path }

const side = 400_000_000

fn cloud(edit rng: random.Rng, count: Size) -> List<Point> {
  List.filled_by(count, _ => Point { x: rng.below(side), y: rng.below(side) })
}

// Times a path whose start is in order of a·x + b·y, which is already untangled.
fn time_sorted_path(points: [Point], a: Int, b: Int) -> Duration {
  start = List
    .filled_by(points.size, i => Int(i))
    .sorted_by(i => (a * points[i].x + b * points[i].y, points[i].x))
  began = Clock.monotonic()
  path = open_path(points, start) catch _ { panic("scattered points were refused") }
  taken = Clock.monotonic() - began
  Console.print("a path of {points.size} in order of {a}x + {b}y: {taken}")
  if not path.swaps.is_empty() or path.order.map(i => Int(i)) != start { panic("it was changed") }
  taken
}

fn main() {
  var rng = random.new(1)
  many = cloud(edit rng, 100_000)
  for b in [1, 3] {
    if time_sorted_path(many, 1, b) > 15s { panic("it took too long") }
  }
}
