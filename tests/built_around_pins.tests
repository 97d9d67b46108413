// Built starts that are too large to search in full. Where successes are counted, the pins come
// from an untangled arrangement, so there's always one to be found.

import random
import ../untangle {
  Link, PathPins, Point, closed_tour, open_path, pair_up, pinned_pairing, pinned_path, pinned_tour,
}
import ./inputs { at, grid, indexes, scatter }
import ./rules { expect_good_pinned_pairing, expect_good_pinned_route }

const case_count = 100
const fewest_successes = 90

// They're in no order, so `indexes` is a shuffled start.
fn scattered(seed: Int, count: Size) -> List<Point> { scatter(seed, count, 300, 300) }

fn five_of(links: [Link], seed: Int) -> List<Link> {
  var rng = random.new(seed)
  rng.sample(links, 5)
}

test "a tour of 100 points with five pins succeeds at least 9 times in 10" {
  var successes = 0
  for seed in 0..case_count {
    points = scattered(seed, 100)
    pins = PathPins { links: five_of(closed_tour(points, indexes(100)).links, seed) }
    outcome = pinned_tour(points, pins.links)
    expect_good_pinned_route(points, :tour, pins, outcome)
    successes += Int(outcome is :untangled(_))
  }

  expect successes >= fewest_successes
}

test "a path of 100 points with five pins succeeds at least 9 times in 10, whatever its ends" {
  (has_first, has_last) = (each(false, true), each(false, true))
  var successes = 0
  for seed in 0..case_count {
    points = scattered(seed, 100)
    known = open_path(points, indexes(100))
    pins = PathPins {
      links: five_of(known.links, seed),
      first: if has_first { known.order[0] } else { none },
      last: if has_last { known.order[99] } else { none },
    }

    outcome = pinned_path(points, pins)
    expect_good_pinned_route(points, :path, pins, outcome)
    successes += Int(outcome is :untangled(_))
  }

  expect successes >= fewest_successes
}

test "two mingled groups of 100 with five pins succeed at least 9 times in 10" {
  var successes = 0
  for seed in 0..case_count {
    points = scattered(seed, 200)
    (first, second) = (points[..100], points[100..])
    pins = match pair_up(first, second, indexes(100)) {
      :untangled(known) | :overlapping(known, _) => five_of(known.links, seed)
    }

    outcome = pinned_pairing(first, second, pins)
    expect_good_pinned_pairing(first, second, pins, outcome)
    successes += Int(outcome is :untangled(_))
  }

  expect successes >= fewest_successes
}

test "a path is built along a line, and back beside it, between ends that are close" {
  points = grid(20, 2)
  pins = PathPins { first: 9, last: 10 }
  outcome = pinned_path(points, pins)
  expect_good_pinned_route(points, :path, pins, outcome)
  expect outcome is :untangled(_)
}

test "when pins cross, the rest is still built around them" {
  points = [at(100, 100), at(130, 131), at(100, 130), at(131, 100)] + scattered(1, 100)
  pins = PathPins { links: [Link { from: 0, to: 1 }, Link { from: 2, to: 3 }] }
  outcome = pinned_tour(points, pins.links)
  expect_good_pinned_route(points, :tour, pins, outcome)
  expect outcome is :blocked(_, contacts) and contacts.size == 2
}
