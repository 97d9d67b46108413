// Runs each call on a large input, prints how long it took, and checks a sample of its links
// against all the others without the package's index.

import ../core/geometry { Segment, contact }
import ../tests/inputs { indexes, seeded_cloud }
import ../untangle { Link, PairingOutcome, Point, closed_tour, open_path, pair_up }
import ./support/timing { timed }

const sample_size = 50
const side = 1 << 40

fn links_of(outcome: PairingOutcome) -> List<Link> {
  :untangled(pairing) = outcome else panic("scattered points were left with an overlap")
  pairing.links
}

fn run<E>(title: Str, starts: [Point], ends: [Point], connect: fn() -> List<Link> fails E) {
  (links, _) = timed("{title} of {starts.size}", connect)
  segments = links.map(link => Segment { from: starts[link.from], to: ends[link.to] })
  for sample in 0..sample_size {
    at = sample * segments.size / sample_size
    for i, other in segments {
      if i != at and contact(segments[at], other) != :apart { panic("two links are in contact") }
    }
  }
}

fn main() {
  many = seeded_cloud(1, 100_000, side)
  mingled = seeded_cloud(2, many.size, side)
  run("built tour", many, many, () => closed_tour(many).links)
  run("built path", many, many, () => open_path(many).links)
  run("built pairing", many, mingled, () => links_of(pair_up(many, mingled)))

  few = many[..5_000]
  distant = seeded_cloud(3, few.size, side).map(point => Point { ..point, x: point.x + 2 * side })
  start = indexes(few.size)
  run("shuffled tour", few, few, () => closed_tour(few, start).links)
  run("shuffled path", few, few, () => open_path(few, start).links)
  run("shuffled distant pairing", few, distant, () => links_of(pair_up(few, distant, start)))
}
