// Pairs large groups that are spread differently, with a built start.

import random
import ../untangle { Pairing, Point, pair_up }

// Each takes about 2 s.
const limit = 30s

fn grid(columns: Size, rows: Size, corner: Point) -> List<Point> {
  List.filled_by(columns * rows, i => {
    Point { x: corner.x + 10 * (i % columns), y: corner.y + 10 * (i / columns) }
  })
}

fn cloud(edit rng: random.Rng, count: Size, width: Int, height: Int) -> List<Point> {
  List.filled_by(count, _ => Point { x: rng.below(width), y: rng.below(height) })
}

fn run(title: Str, first: [Point], second: [Point]) -> Pairing {
  began = Clock.monotonic()
  :untangled(pairing) = pair_up(first, second) else panic("an overlap was left")
  taken = Clock.monotonic() - began
  Console.print("{title}: {first.size} pairs and {pairing.swaps.size} swaps in {taken}")
  if taken > limit { panic("it took too long") }
  pairing
}

fn main() {
  var rng = random.new(1)
  _ = run("grids", grid(400, 250, Point { x: 0, y: 0 }), grid(250, 400, Point { x: 3, y: 1 }))
  wide = cloud(edit rng, 50_000, 400_000_000, 250_000_000)
  tall = cloud(edit rng, 50_000, 250_000_000, 400_000_000)
  _ = run("clouds", wide, tall)
}
