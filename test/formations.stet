// Pairs large groups that are spread differently, with a built start.

import random
import ../untangle { Pairing, Point, pair_up }

// Each takes about 2 s.
const limit = 30s

// Mingled groups take about half a swap for each pair.
const most_swaps_per_pair = 3

fn grid(columns: Size, rows: Size, corner: Point) -> List<Point> {
  List.filled_by(columns * rows, i => {
    Point { x: corner.x + 10 * (i % columns), y: corner.y + 10 * (i / columns) }
  })
}

fn cloud(edit rng: random.Rng, count: Size, width: Int, height: Int) -> List<Point> {
  List.filled_by(count, _ => Point { x: rng.below(width), y: rng.below(height) })
}

// A parallelogram of any proportions and slant. Two of them usually overlap in part.
fn any_formation(edit rng: random.Rng, count: Size) -> List<Point> {
  (width, height) = ((1 + rng.below(10)) << 36, (1 + rng.below(10)) << 36)
  (left, bottom) = (rng.below(1 << 37), rng.below(1 << 37))
  lean = rng.below(9) - 4
  cloud(edit rng, count, width, height)
    .map(point => Point { x: left + point.x + point.y * lean / 8, y: bottom + point.y })
}

fn run(title: Str, first: [Point], second: [Point]) -> Pairing {
  began = Clock.monotonic()
  :untangled(pairing) = pair_up(first, second) else panic("an overlap was left")
  taken = Clock.monotonic() - began
  Console.print("{title}: {first.size} pairs and {pairing.swaps.size} swaps in {taken}")
  if taken > limit { panic("it took too long") }
  pairing
}

fn main() {
  var rng = random.new(1)
  for number in 0..12 {
    (first, second) = (any_formation(edit rng, 25_000), any_formation(edit rng, 25_000))
    pairing = run("formations {number}", first, second)
    if pairing.swaps.size > most_swaps_per_pair * first.size { panic("the start was too tangled") }
  }

  _ = run("grids", grid(400, 250, Point { x: 0, y: 0 }), grid(250, 400, Point { x: 3, y: 1 }))
  wide = cloud(edit rng, 50_000, 400_000_000, 250_000_000)
  tall = cloud(edit rng, 50_000, 250_000_000, 400_000_000)
  _ = run("clouds", wide, tall)
}
