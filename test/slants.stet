// Long links that run side by side mustn't take much longer to check because they lie on a slant.

import random
import ../tests/inputs { cloud, indexes }
import ../untangle { Point, open_path, pair_up }
import ./support/timing { timed }

const side = 400_000_000
const slant_count = 8

// A slant takes less than twice as long as the axis, so this leaves room for a busy machine.
const allowed_factor = 5

// Times a path whose start is in order of a·x + b·y, which is already untangled.
fn time_sorted_path(points: [Point], a: Int, b: Int) -> Duration {
  start = indexes(points.size).sorted_by(i => (a * points[i].x + b * points[i].y, points[i].x))
  (path, taken) = timed("a path of {points.size} in order of {a}x + {b}y", () => {
    open_path(points, start) catch _ { panic("scattered points were refused") }
  })

  if not path.swaps.is_empty() or path.order.map(i => Int(i)) != start { panic("it was changed") }
  taken
}

// Times pairing a group with one that's far away, in the direction (a, b).
fn time_distant_pairing(first: [Point], second: [Point], a: Int, b: Int) -> Duration {
  step = 3 * side / max(a.abs(), b.abs())
  moved = second.map(point => Point { x: point.x + a * step, y: point.y + b * step })
  (outcome, taken) = timed("{first.size} pairs that are apart by ({a}, {b})", () => {
    pair_up(first, moved) catch _ { panic("scattered points were refused") }
  })

  if outcome is not :untangled(_) { panic("scattered points were left with an overlap") }
  taken
}

fn compare_slants(edit rng: random.Rng, time: fn(Int, Int) -> Duration) {
  var time_left = time(1, 0) * allowed_factor * slant_count
  for _ in 0..slant_count {
    taken = time(1 + rng.below(100), (1 + rng.below(100)) * if rng.chance(0.5) { 1 } else { -1 })
    if taken > time_left { panic("slants took far longer than the axis") }
    time_left -= taken
  }
}

fn main() {
  var rng = random.new(1)
  many = cloud(edit rng, 100_000, side, side)
  (first, second) = (many[..30_000], many[30_000..60_000])
  compare_slants(edit rng, (a, b) => time_sorted_path(first, a, b))
  compare_slants(edit rng, (a, b) => time_distant_pairing(first, second, a, b))
  for b in [1, 3] {
    if time_sorted_path(many, 1, b) > 15s { panic("it took too long") }
  }
}
