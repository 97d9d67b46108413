// Times asking for the lengths of answers with 100,000 links, and checks them against sums of
// floats.

import ../tests/inputs { at, seeded_cloud }
import ../untangle {
  Lengths, Link, Point, closed_tour, open_path, pair_up, pairing_lengths, route_lengths,
}
import ./support/timing { timed }

const count = 100_000

// Each takes about 0.1 s.
const limit = 1s

fn below_the_axis(seed: Int, coordinate_bits: Size) -> List<Point> {
  seeded_cloud(seed, count, 1 << coordinate_bits).map(point => at(point.x, -point.y))
}

fn check(starts: [Point], ends: [Point], links: [Link], thousandths: i128) {
  var total = 0.0
  for link in links {
    (from, to) = (starts[link.from], ends[link.to])
    total += (F64(to.x - from.x).powi(2) + F64(to.y - from.y).powi(2)).sqrt()
  }

  if (F64(thousandths) / 1000.0 - total).abs() > total * 1e-10 { panic("a length is wrong") }
}

// Takes the best of three times, in case the machine is busy.
fn best_of_three(title: Str, ask: fn() -> Lengths) -> Lengths {
  for _ in 0..3 {
    (lengths, taken) = timed(title, ask)
    if lengths.answer >= lengths.start { panic("the swaps saved nothing") }
    if taken < limit { return lengths }
  }

  panic("it took too long")
}

fn main() {
  for coordinate_bits in [30, 62] {
    (points, others) = (below_the_axis(1, coordinate_bits), below_the_axis(2, coordinate_bits))
    for route in [closed_tour(points), open_path(points)] {
      lengths =
        best_of_three("route of {route.links.size} links", () => route_lengths(points, route))
      check(points, points, route.links, lengths.answer)
    }

    :untangled(pairing) = pair_up(points, others) else panic("scattered points had an overlap")
    lengths = best_of_three("pairing", () => pairing_lengths(points, others, pairing))
    check(points, others, pairing.links, lengths.answer)
  }
}
