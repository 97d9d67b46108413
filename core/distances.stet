// What it means to be shorter. A length is a square root and proofs have only integers, so it's
// measured in tiny units and rounded down. If a total of k lengths is at least k units below
// another total, then it's strictly shorter without the rounding too.

part proofs/distances

import ./geometry { Point, Segment, signed_area }
import ./touching { Place, are_on_one_line, are_opposed, meet_at, part_way, touch }

// The units in a length of 1. They're small enough to show the least that any swap can save.
pub spec fn scale() -> Int { 1 << 1024 }

pub spec fn distance(from: Point, to: Point) -> Int {
  opaque

  claim result >= 0

  root_rounded_down(scale() * scale() * squared_length(to.x - from.x, to.y - from.y))
}

// The same, where a length of 1 has any number of units.
pub spec fn distance_in(units: Int, from: Point, to: Point) -> Int {
  opaque

  claim result >= 0

  root_rounded_down(units * units * squared_length(to.x - from.x, to.y - from.y))
}

pub spec fn squared_length(run: Int, rise: Int) -> Int { run * run + rise * rise }

spec fn root_rounded_down(n: Int) -> Int {
  opaque

  claim result >= 0
  claim if n >= 0 { result * result <= n < (result + 1) * (result + 1) }

  if n <= 0 { return 0 }
  below = root_rounded_down(n - 1)
  if (below + 1) * (below + 1) <= n { below + 1 } else { below }
}
