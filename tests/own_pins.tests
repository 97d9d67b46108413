// A caller keeps part of a success that the package built, pins it, and calls again.

import random
import ../untangle {
  Link, Pairing, PathPins, Point, closed_tour, open_path, pair_up, pinned_pairing, pinned_path,
  pinned_tour,
}
import ./inputs { at, cloud, points_at, scatter }
import ./rules { expect_good_pinned_pairing, expect_good_pinned_route }

const cloud_side = 10_000_000

// Any number of the links, from none to all.
fn some_of(edit rng: random.Rng, links: [Link]) -> List<Link> {
  rng.sample(links, rng.below(links.size + 1))
}

fn either_way(edit rng: random.Rng, links: [Link]) -> List<Link> {
  links.map(link => if rng.chance(0.5) { link } else { link.reversed() })
}

test "places with a ring of labels are still paired when any one of their links is pinned" {
  places = points_at(
    [89, 95, 17, 58, 23, 15, 21, 32, 65, 93, 41, 15, 98],
    [38, 56, 70, 23, 59, 60, 65, 27, 49, 36, 60, 98, 73],
  )
  labels = points_at(
    [130, 121, 95, 60, 22, -10, -28, -28, -10, 22, 60, 95, 121],
    [50, 87, 116, 129, 125, 103, 69, 31, -3, -25, -29, -16, 13],
  )
  :untangled(own) = pair_up(places, labels) else panic("an overlap was left")
  pins = [own.links[each(0..13)]]
  outcome = pinned_pairing(places, labels, pins)
  expect_good_pinned_pairing(places, labels, pins, outcome)
  expect outcome is :untangled(_)
}

test "a pairing that falls back on the answer without pins has that as its start" {
  places = points_at(
    [69, 3, 1, 70, 33, 22, 60, 19, 67, 9, 50, 19, 28, 93, 44, 82],
    [70, 86, 83, 17, 79, 45, 41, 48, 55, 59, 29, 89, 67, 53, 64, 47],
  )
  labels = points_at(
    [130, 124, 107, 81, 50, 19, -7, -24, -30, -24, -7, 19, 50, 81, 107, 124],
    [50, 81, 107, 124, 130, 124, 107, 81, 50, 19, -7, -24, -30, -24, -7, 19],
  )
  partners: List<Size> = [1, 6, 7, 13, 3, 9, 10, 8, 12, 4, 11, 5, 2, 15, 0, 14]
  :untangled(own) = pair_up(places, labels) else panic("an overlap was left")
  expect own.links.map(link => link.to) == partners and own.swaps.size == 1
  expect pinned_pairing(places, labels, [Link { from: 8, to: 12 }])
    == :untangled(Pairing { links: own.links, start: partners, swaps: [] })
}

test "1,000 scattered points or pairs still succeed when 300 of their links are pinned" {
  var rng = random.new(each(0..3))
  (first, second) =
    (cloud(edit rng, 1_000, cloud_side, cloud_side), cloud(edit rng, 1_000, cloud_side, cloud_side))
  :untangled(pairing) = pair_up(first, second) else panic("an overlap was left")
  expect pinned_pairing(first, second, rng.sample(pairing.links, 300)) is :untangled(_)
  expect pinned_tour(first, rng.sample(closed_tour(first).links, 300)) is :untangled(_)

  path = open_path(first)
  links = rng.sample(path.links, 300)
  with_ends = PathPins { links, first: path.order[0], last: path.order[999] }
  expect pinned_path(first, PathPins { links }) is :untangled(_)
  expect pinned_path(first, with_ends) is :untangled(_)
}

test "a route succeeds with any pins from its own answer" {
  (width, height) = each((12, 12), (40, 2), (200, 200))
  for seed in 0..20 {
    var rng = random.new(seed)
    points = scatter(seed, 10 + 3 * seed, width, height)
    tour_pins = PathPins {
      links: either_way(edit rng, some_of(edit rng, closed_tour(points).links)),
    }

    tour = pinned_tour(points, tour_pins.links)
    expect_good_pinned_route(points, :tour, tour_pins, tour)
    expect tour is :untangled(_)

    own = open_path(points)
    path_pins = PathPins {
      links: either_way(edit rng, some_of(edit rng, own.links)),
      first: if rng.chance(0.5) { own.order[0] } else { none },
      last: if rng.chance(0.5) { own.order[points.size - 1] } else { none },
    }

    path = pinned_path(points, path_pins)
    expect_good_pinned_route(points, :path, path_pins, path)
    expect path is :untangled(_)
  }
}

test "a pairing succeeds with any pins from its own success, mingled or apart" {
  (side, shift) = each((12, 0), (200, 0), (200, 300))
  for seed in 0..20 {
    var rng = random.new(seed)
    count = 10 + 2 * seed
    points = scatter(seed, 2 * count, side, side)
    (first, second) = (points[..count], points[count..].map(point => at(point.x + shift, point.y)))
    :untangled(own) = pair_up(first, second) else continue
    pins = some_of(edit rng, own.links)
    outcome = pinned_pairing(first, second, pins)
    expect_good_pinned_pairing(first, second, pins, outcome)
    expect outcome is :untangled(_)
  }
}

// Building around the pins leaves a few of these blocked.
test "a tour of 1,000 points succeeds when nearly all its links are pinned" {
  for seed in 0..40 {
    var rng = random.new(seed)
    points = cloud(edit rng, 1_000, cloud_side, cloud_side)
    expect pinned_tour(points, rng.sample(closed_tour(points).links, 950)) is :untangled(_)
  }
}

test "so does a path, with its ends pinned too" {
  for seed in 0..40 {
    var rng = random.new(seed)
    points = cloud(edit rng, 1_000, cloud_side, cloud_side)
    own = open_path(points)
    pins = PathPins { links: rng.sample(own.links, 950), first: own.order[0], last: own.order[999] }
    expect pinned_path(points, pins) is :untangled(_)
  }
}
