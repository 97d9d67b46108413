// Two groups from one grid have many points in line, and nearly always have a clear pairing too.
// A built start has to find one at least 9 times in 10, at any size.

import random
import ../tests/inputs { at, distinct_cloud, grid }
import ../untangle { pair_up }
import ./support/timing { timed_within }

fn run_trial(edit rng: random.Rng, pairs: Size, side: Int, calls: Int) {
  var successes = 0
  for _ in 0..calls {
    points = distinct_cloud(edit rng, 2 * pairs, side, side)
    successes += Int(pair_up(points[..pairs], points[pairs..]) is :untangled(_))
  }

  Console.print("{pairs} pairs on {side} x {side}: {successes} successes in {calls}")
  if 10 * successes < 9 * calls { panic("too many were left with an overlap") }
}

// A block that marches along its rows has no clear pairing, and mustn't be searched for long. These
// calls take under a second, and would take half a minute if each search ran to its end.
fn time_marching() {
  block = grid(10, 10)
  timed_within(10s, "100 marching blocks", () => {
    for distance in 10..110 {
      moved = block.map(point => at(point.x + distance, point.y))
      if pair_up(block, moved) is :untangled(_) { panic("a marching block was cleared") }
    }
  })
}

fn main() {
  time_marching()
  var rng = random.new(1)
  for _ in 0..10 {
    pairs = 11 + rng.below(500)

    // Between 5% and 20% of the grid is taken.
    run_trial(edit rng, pairs, side: (pairs * (10 + rng.below(31))).isqrt(), calls: 100)
  }

  run_trial(edit rng, pairs: 100, side: 30, calls: 400)
  run_trial(edit rng, pairs: 1_000, side: 100, calls: 100)
  run_trial(edit rng, pairs: 10_000, side: 1_000, calls: 20)
}
