// Pairs large groups that are spread differently, with a built start.

import random
import ../tests/inputs { at, cloud, grid }
import ../untangle { Pairing, Point, pair_up }
import ./support/timing { timed_within }

// Each takes about 2 s.
const limit = 30s

// Mingled groups take about half a swap for each pair.
const most_swaps_per_pair = 3

// A parallelogram of any proportions and slant. Two of them usually overlap in part.
fn any_formation(edit rng: random.Rng, count: Size) -> List<Point> {
  (width, height) = ((1 + rng.below(10)) << 36, (1 + rng.below(10)) << 36)
  (left, bottom) = (rng.below(1 << 37), rng.below(1 << 37))
  lean = rng.below(9) - 4
  cloud(edit rng, count, width, height)
    .map(point => at(left + point.x + point.y * lean / 8, bottom + point.y))
}

fn run(title: Str, first: [Point], second: [Point]) -> Pairing {
  outcome = timed_within(limit, "{title} of {first.size} pairs", () => pair_up(first, second))
  :untangled(pairing) = outcome else panic("an overlap was left")
  pairing
}

fn main() {
  var rng = random.new(1)
  for number in 0..12 {
    (first, second) = (any_formation(edit rng, 25_000), any_formation(edit rng, 25_000))
    pairing = run("formations {number}", first, second)
    if pairing.swaps.size > most_swaps_per_pair * first.size { panic("the start was too tangled") }
  }

  wide_grid = grid(400, 250).map(cell => at(10 * cell.x, 10 * cell.y))
  tall_grid = grid(250, 400).map(cell => at(10 * cell.x + 3, 10 * cell.y + 1))
  _ = run("grids", wide_grid, tall_grid)
  wide = cloud(edit rng, 50_000, 400_000_000, 250_000_000)
  tall = cloud(edit rng, 50_000, 250_000_000, 400_000_000)
  _ = run("clouds", wide, tall)
}
