// Times each call with pins, on 100,000 points and on 100. Checks that a sample of the links are
// listed exactly when they're in contact, without the package's index.

import random
import ../core/geometry { Segment, contact }
import ../tests/inputs { seeded_cloud }
import ../untangle {
  Link, PathPins, PinnedPairingOutcome, RouteOutcome, pinned_pairing, pinned_path, pinned_tour,
}
import ./support/timing { timed_within }

const sample_size = 50
const side = 1 << 40

// A search that gives up takes about 5 s for 100,000 points, and 0.1 s for 100. These limits leave
// room for a busy machine.
const large_limit = 60s
const small_limit = 2s

type Call = tour | path | pairing

data Answer { links: List<Link>, contacts: List<Link> }

fn route_answer(outcome: RouteOutcome) -> Answer {
  match outcome {
    :untangled(route) => Answer { links: route.links, contacts: [] }
    :blocked(route, contacts) => Answer { links: route.links, contacts }
  }
}

fn pairing_answer(outcome: PinnedPairingOutcome) -> Answer {
  match outcome {
    :untangled(pairing) => Answer { links: pairing.links, contacts: [] }
    :blocked(pairing, contacts) => Answer { links: pairing.links, contacts }
    :overlapping(_, _) => panic("scattered points were left with an overlap")
  }
}

fn run(call: Call, count: Size, pins: [Link], limit: Duration) -> Answer {
  starts = seeded_cloud(1, count, side)
  ends = seeded_cloud(if call == :pairing { 2 } else { 1 }, count, side)
  answer = timed_within(limit, "{call} of {count} with {pins.size} pins", () => match call {
    :tour => route_answer(pinned_tour(starts, pins))
    :path => route_answer(pinned_path(starts, PathPins { links: pins }))
    :pairing => pairing_answer(pinned_pairing(starts, ends, pins))
  })

  segments = answer.links.map(link => Segment { from: starts[link.from], to: ends[link.to] })
  pinned = pins.map(pin => {
    answer.links.find_where(link => link == pin or (call != :pairing and link == pin.reversed()))
      else panic("a pin was lost")
  })

  for at in pinned + List.filled_by(sample_size, sample => sample * segments.size / sample_size) {
    meets_another =
      segments.any(other => other != segments[at] and contact(segments[at], other) != :apart)
    if meets_another != answer.contacts.has(answer.links[at]) { panic("a link is wrongly listed") }
  }

  answer
}

fn main() {
  // These join points at random, so they're long, and some cross each other.
  long_pins = List.filled_by(5, i => Link { from: 2 * i, to: 2 * i + 1 })
  var rng = random.new(0)
  for call in Call.all {
    known = run(call, 100_000, [], large_limit)
    again = run(call, 100_000, rng.sample(known.links, 5), large_limit)
    if not again.contacts.is_empty() { panic("a few short pins weren't worked around") }
    _ = run(call, 100_000, long_pins, large_limit)
    _ = run(call, 100, long_pins, small_limit)
  }
}
