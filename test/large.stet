// Runs each call on a large input, prints how long it took, and checks a sample of its links
// against all the others without the package's index.

import random
import ../core/geometry { Segment, contact }
import ../untangle { Link, PairingOutcome, Point, closed_tour, open_path, pair_up }

const sample_size = 50

fn cloud(seed: Int, count: Size, left: Int) -> List<Point> {
  var rng = random.new(seed)
  List.filled_by(count, _ => Point { x: left + rng.below(1 << 40), y: rng.below(1 << 40) })
}

fn indexes(count: Size) -> List<Int> { List.filled_by(count, i => i) }

fn links_of(outcome: PairingOutcome) -> List<Link> {
  :untangled(pairing) = outcome else panic("scattered points were left with an overlap")
  pairing.links
}

fn run<E>(title: Str, starts: [Point], ends: [Point], connect: fn() -> List<Link> fails E) {
  began = Clock.monotonic()
  links = connect()
  Console.print("{title}: {links.size} links in {Clock.monotonic() - began}")

  segments = links.map(link => Segment { from: starts[link.from], to: ends[link.to] })
  for sample in 0..sample_size {
    at = sample * segments.size / sample_size
    for i, other in segments {
      if i != at and contact(segments[at], other) != :apart { panic("two links are in contact") }
    }
  }
}

fn main() {
  many = cloud(1, 100_000, 0)
  mingled = cloud(2, many.size, 0)
  run("built tour", many, many, () => closed_tour(many).links)
  run("built path", many, many, () => open_path(many).links)
  run("built pairing", many, mingled, () => links_of(pair_up(many, mingled)))

  few = many[..5_000]
  distant = cloud(3, few.size, 1 << 41)
  start = indexes(few.size)
  run("shuffled tour", few, few, () => closed_tour(few, start).links)
  run("shuffled path", few, few, () => open_path(few, start).links)
  run("shuffled distant pairing", few, distant, () => links_of(pair_up(few, distant, start)))
}
