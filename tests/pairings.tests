import random
import ../untangle {
  Lengths, Link, Overlap, Pairing, Point, Swap, pair_up, pairing_lengths, pinned_pairing,
}
import ./inputs { all_orders, at, distinct_cloud, grid, indexes, link, points_at, scatter }
import ./rules { can_be_paired_clearly, expect_good_pairing }

test "crossed pairs exchange partners" {
  outcome = pair_up([at(0, 0), at(0, 2)], [at(5, 2), at(5, 0)], [0, 1])
  expect outcome == :untangled(Pairing {
    links: [link(0, 1), link(1, 0)],
    start: [0, 1],
    swaps: [Swap { removed: [link(0, 0), link(1, 1)], added: [link(0, 1), link(1, 0)] }],
  })
}

test "a link may not pass through another point" {
  outcome = pair_up([at(0, 0), at(2, 0)], [at(4, 0), at(2, 3)], [0, 1])
  :untangled(pairing) = outcome else panic("an overlap was left")
  expect pairing.links == [link(0, 1), link(1, 0)]
}

test "links that overlap head on are parted" {
  outcome = pair_up([at(0, 0), at(3, 0)], [at(2, 0), at(1, 0)], [0, 1])
  :untangled(pairing) = outcome else panic("an overlap was left")
  expect pairing.links == [link(0, 1), link(1, 0)]
}

test "links that overlap in one direction are reported, and not swapped" {
  first = [at(0, 0), at(0, 5), at(1, 0)]
  second = [at(2, 0), at(3, 5), at(3, 0)]
  :overlapping(pairing, overlaps) = pair_up(first, second, [0, 1, 2]) else panic("no overlap")
  expect pairing.swaps.is_empty()
  expect overlaps == [Overlap { links: [link(0, 0), link(2, 2)] }]
}

test "links that a chain of overlaps joins are listed together, even if they don't touch" {
  (first, second) = ([0, 10, 2, 11, 4].map(x => at(x, 0)), [3, 12, 5, 13, 7].map(x => at(x, 0)))
  :overlapping(pairing, overlaps) = pair_up(first, second, indexes(5)) else panic("no overlap")
  expect pairing.swaps.is_empty()
  expect overlaps == [
    Overlap { links: [link(0, 0), link(2, 2), link(4, 4)] },
    Overlap { links: [link(1, 1), link(3, 3)] },
  ]
  expect pairing_lengths(first, second, pairing) == Lengths { answer: 13000, start: 13000 }
}

test "a row that slides along itself is one overlap, even with a built start" {
  row = grid(24, 1)
  (first, second) = (row[..12], row[12..])
  :overlapping(pairing, overlaps) = pair_up(first, second) else panic("no overlap")
  expect pairing.links.map(each => Int(each.from)) == indexes(12)
  expect overlaps == [Overlap { links: pairing.links }]
  expect pairing_lengths(first, second, pairing) == Lengths { answer: 144000, start: 144000 }
}

test "two empty groups need no links" {
  expect pair_up([], [], []) == :untangled(Pairing { links: [], start: [], swaps: [] })
}

test "a pairing is refused for unequal groups, a repeated point or a bad start" {
  two = [at(0, 0), at(1, 0)]
  expect pair_up(two, [at(5, 5)], [0]) fails :unequal_groups(2, 1)
  expect pair_up(two, [at(5, 5), at(1, 0)], [0, 1]) fails :repeated_point(Point { x: 1, y: 0 })
  expect pair_up(two, [at(5, 5), at(6, 5)], [0, 0]) fails :invalid_start
  expect pair_up(two, [at(5, 5), at(6, 5)], [2, 3]) fails :invalid_start
}

test "every pairing along a line is untangled or reported" {
  for order in all_orders(6) {
    points = order.map(x => at(x, -2 * x))
    expect_good_pairing(points[..3], points[3..], pair_up(points[..3], points[3..], indexes(3)))
  }
}

test "a random pairing on a crowded grid is untangled or reported" (seed: Int, pairs: u8) {
  for (width, height) in [(6, 6), (18, 2), (36, 1), (30, 30)] {
    count = Int(pairs % 19)
    points = scatter(seed, 2 * count, width, height)
    (first, second) = (points[..count], points[count..])
    expect_good_pairing(first, second, pair_up(first, second, indexes(count)))
  }
}

test "two rows that are paired at random take far fewer swaps than they have crossings" {
  count = 200  // There are about 10,000 crossings.
  first = scatter(1, count, count, 1)
  second = scatter(2, count, count, 1).map(point => at(point.x, 50))
  :untangled(pairing) = pair_up(first, second, indexes(count)) else panic("an overlap was left")
  expect pairing.links.all(each => first[each.from].x == second[each.to].x)
  expect pairing.swaps.size < 2_000
}

test "a pairing is built when there's no start" (seed: Int, pairs: u8) {
  for (width, height) in [(6, 6), (18, 2), (36, 1), (30, 30)] {
    count = Int(pairs % 19)
    points = scatter(seed, 2 * count, width, height)
    (first, second) = (points[..count], points[count..])
    expect_good_pairing(first, second, pair_up(first, second))
  }
}

test "a formation that shifts aside keeps its shape" {
  first = scatter(1, 25, 5, 5)
  second = scatter(2, 25, 5, 5).map(point => at(point.x + 20, point.y + 7))
  :untangled(pairing) = pair_up(first, second) else panic("an overlap was left")
  for each in pairing.links {
    expect second[each.to] == at(first[each.from].x + 20, first[each.from].y + 7)
  }
}

test "groups that are spread very differently are paired, even with many points in line" {
  (width, height) = each((300, 1), (150, 2), (50, 6))
  first = grid(width, height).map(point => at(2 * point.x, 2 * point.y))
  second = each(
    first.map(point => at(point.y + 1, point.x)),
    first.map(point => at(point.x + 2 * width + 1, 2 * point.y)),
    indexes(300).map(i => at(2 * i + 1, 0)),
  )
  expect_good_pairing(first, second, pair_up(first, second))
}

// Each usual length is that of plain halving, with no cut turned and no link rerouted.
test "a built pairing of mingled groups is within 5% of its usual length" {
  (width, height, usual) = each(
    (1_000_000, 1_000_000, 117_467_285_247),
    (10_000_000, 100_000, 457_023_665_016),
    (300, 300, 33_143_188),
  )
  var rng = random.new(1)
  points = distinct_cloud(edit rng, 10_000, width, height)
  (first, second) = (points[..5_000], points[5_000..])
  length = match pair_up(first, second) {
    :untangled(found) | :overlapping(found, _) => pairing_lengths(first, second, found).answer
  }

  expect 95 * usual <= 100 * length <= 105 * usual
}

test "a small pairing that's built has an overlap only if every pairing of its points has one" {
  for seed in 0..200 {
    points = scatter(seed, 10, 5, 2 + seed % 2)
    (first, second) = (points[..5], points[5..])
    outcome = pair_up(first, second)
    expect_good_pairing(first, second, outcome)
    expect (outcome is :untangled(_)) == can_be_paired_clearly(first, second)
  }
}

fn expect_overlap_only_if_forced(first: [Point], second: [Point]) {
  outcome = pair_up(first, second)
  expect_good_pairing(first, second, outcome)
  if outcome is :overlapping(_, _) { expect not can_be_paired_clearly(first, second) }
}

test "the search for a start without overlaps is complete for up to 10 pairs" (seed: Int) {
  for count in 2..=10 {
    points = scatter(seed, 2 * count, 5, 4)
    expect_overlap_only_if_forced(points[..count], points[count..])
  }
}

// A search of nine links at a time leaves an overlap in each of these.
test "a start without overlaps is found when that takes all 10 pairs at once" {
  (seed, width, height) = each((16, 5, 4), (39, 5, 4), (95, 5, 4), (99, 5, 4), (32, 7, 3))
  points = scatter(seed, 20, width, height)
  outcome = pair_up(points[..10], points[10..])
  expect_good_pairing(points[..10], points[10..], outcome)
  expect outcome is :untangled(_)
}

test "a start without overlaps is found when that takes more than 10 pairs at once" {
  first = points_at([1, 3, 1, 5, 2, 5, 0, 4, 2, 5, 0], [2, 0, 3, 1, 2, 0, 2, 3, 1, 2, 3])
  second = points_at([2, 3, 3, 5, 0, 1, 3, 0, 1, 4, 2], [0, 1, 2, 3, 0, 0, 3, 1, 1, 1, 3])
  outcome = pair_up(first, second)
  expect_good_pairing(first, second, outcome)
  :untangled(pairing) = outcome else panic("an overlap was left")
  expect pairing.links.map(each => each.to) == [4, 0, 10, 9, 8, 1, 7, 3, 5, 6, 2]
  expect pairing.swaps.is_empty()

  // That takes a random search, which has to go the same way every time.
  expect pair_up(first, second) == outcome
  expect pinned_pairing(first, second, []) == :untangled(pairing)
}

test "a pairing that's already untangled comes back unchanged" (seed: Int) {
  points = scatter(seed, 12, 6, 6)
  if pair_up(points[..6], points[6..], indexes(6)) is :untangled(done) {
    partners = done.links.map(each => each.to)
    expect pair_up(points[..6], points[6..], partners.map(partner => Int(partner)))
      == :untangled(Pairing { links: done.links, start: partners, swaps: [] })
  }
}
