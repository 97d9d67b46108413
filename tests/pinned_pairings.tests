import random
import ../core/geometry { Segment }
import ../untangle { Link, Overlap, PinnedPairingOutcome, Point, pair_up, pinned_pairing }
import ./inputs { at, grid, indexes, link, scatter }
import ./model
import ./rules { can_be_paired_clearly, expect_good_pinned_pairing, pairing_in }

fn connect(
  first: [Point],
  second: [Point],
  pins: [Link],
  start: [Int]? = none,
) -> PinnedPairingOutcome {
  outcome = pinned_pairing(first, second, pins, start)
  expect_good_pinned_pairing(first, second, pins, outcome)
  if start is some(given) { expect pairing_in(outcome).start.map(to => Int(to)) == given }
  outcome
}

// The second member is at the same position in both.
const before_standing = [at(0, 0), at(2, 0), at(4, 9)]
const after_standing = [at(4, 0), at(2, 0), at(0, 9)]

// The first two members are on one line in both.
const before_sliding = [at(0, 0), at(1, 0), at(0, 5)]
const after_sliding = [at(2, 0), at(3, 0), at(3, 5)]

// Pairs point i with point i. Pins a few of those links, and has about half of them stand still.
fn draw_pins(edit rng: random.Rng, first: [Point], edit second: [Point], most: Size) -> List<Link> {
  pinned = rng.sample(indexes(first.size), rng.below(most + 1))
  for i in pinned {
    if rng.chance(0.5) { second[i] = first[i] }
  }

  pinned.map(i => link(i, i))
}

test "a link through a member who stands still is blocked" {
  outcome = connect(before_standing, after_standing, [link(1, 1)], [0, 1, 2])
  :blocked(pairing, contacts) = outcome else panic("it wasn't blocked")
  expect pairing.swaps.is_empty()
  expect contacts == [link(0, 0), link(1, 1)]
}

test "a built start goes around a member who stands still" {
  outcome = connect(before_standing, after_standing, [link(1, 1)])
  expect outcome is :untangled(pairing) and pairing.links == [link(0, 2), link(1, 1), link(2, 0)]
}

test "everybody may stand still" {
  points = grid(3, 3)
  expect connect(points, points, indexes(9).map(i => link(i, i))) is :untangled(_)
}

test "a repeat is refused unless a pin joins it across the groups" {
  unrelated: List<List<Link>> = [[], [link(0, 2)], [link(1, 0)], [link(7, 7)]]
  for pins in unrelated {
    expect pinned_pairing(before_standing, after_standing, pins) fails :repeated_point(Point {
      x: 2,
      y: 0,
    })
  }

  (once, twice) = ([at(2, 0), at(5, 5)], [at(2, 0), at(2, 0)])
  every_link = [link(0, 0), link(1, 1), link(0, 1), link(1, 0)]
  pins = every_link[..each(1..5)]
  expect pinned_pairing(once, twice, pins) fails :repeated_point(Point { x: 2, y: 0 })
  expect pinned_pairing(twice, once, pins) fails :repeated_point(Point { x: 2, y: 0 })
  expect pinned_pairing(twice, twice, pins) fails :repeated_point(Point { x: 2, y: 0 })
}

test "an overlap is reported as one, unless one of its links is pinned" {
  outcome = connect(before_sliding, after_sliding, [link(2, 2)], [0, 1, 2])
  :overlapping(pairing, overlaps) = outcome else panic("no overlap")
  expect pairing.swaps.is_empty()
  expect overlaps == [Overlap { links: [link(0, 0), link(1, 1)] }]
  expect connect(before_sliding, after_sliding, [link(0, 0)], [0, 1, 2])
    == :blocked(pairing, [link(0, 0), link(1, 1)])
}

test "pins that cross are blocked, and not refused" {
  pins = [link(0, 0), link(1, 1), link(0, 0)]
  outcome = connect([at(0, 0), at(0, 2)], [at(5, 2), at(5, 0)], pins)
  expect outcome is :blocked(_, contacts) and contacts == pins[..2]
}

test "pins that no pairing could keep are refused, even with a bad start" {
  invalid: List<List<Link>> = [
    [link(0, 1), link(2, 1)],
    [link(0, 1), link(0, 2)],
    [link(3, 0)],
    [link(0, 3)],
  ]
  for pins in invalid {
    expect pinned_pairing(before_sliding, after_sliding, pins) fails :invalid_pins
    expect pinned_pairing(before_sliding, after_sliding, pins, [0, 0]) fails :invalid_pins
  }

  expect pinned_pairing(before_standing, after_standing, [
    link(1, 1),
    link(1, 0),
  ]) fails :invalid_pins
  expect pinned_pairing([], [], [link(0, 0)]) fails :invalid_pins
}

test "unequal groups come first, and a start that doesn't keep the pins comes last" {
  expect pinned_pairing([at(1, 2), at(1, 2)], [at(5, 5)], [link(9, 9)], [7]) fails :unequal_groups(
    2,
    1,
  )
  expect pinned_pairing(before_sliding, after_sliding, [link(0, 1)], [1, 1, 2]) fails :invalid_start

  // Direction matters in a pairing: this start has 1 to 0, but not 0 to 1.
  expect pinned_pairing(before_sliding, after_sliding, [link(0, 1)], [2, 0, 1]) fails :invalid_start
}

test "a random pinned pairing is untangled, overlapping or blocked" (seed: Int, pairs: u8) {
  var rng = random.new(seed)
  for (width, height) in [(6, 6), (18, 2), (36, 1), (30, 30)] {
    count = Int(pairs % 19)
    points = scatter(seed, 2 * count, width, height)
    var second = copy points[count..]
    pins = draw_pins(edit rng, points[..count], edit second, 5)
    _ = connect(points[..count], second, pins, indexes(count))
    _ = connect(points[..count], second, pins)
  }
}

// The pins are those of `draw_pins`.
fn can_be_cleared(first: [Point], second: [Point], pins: [Link]) -> Bool {
  pinned = Set.of(pins.map(pin => Segment { from: first[pin.from], to: second[pin.to] })).keys()
  free = indexes(first.size).filter(i => not pins.has(link(i, i)))
  pinned.all(a => pinned.all(b => a == b or model.meeting(a, b) == :apart))
    and can_be_paired_clearly(free.map(i => first[i]), free.map(i => second[i]), pinned)
}

test "a built pairing of up to 10 pairs succeeds whenever any that keeps the pins does" (
  seed: Int,
) {
  var rng = random.new(seed)
  for (width, height) in [(5, 4), (30, 30)] {
    for count in 1..=10 {
      points = scatter(seed, 2 * count, width, height)
      var second = copy points[count..]
      pins = draw_pins(edit rng, points[..count], edit second, 3)
      outcome = connect(points[..count], second, pins)
      expect (outcome is :untangled(_)) == can_be_cleared(points[..count], second, pins)
    }
  }
}

test "an empty set of pins gives the answer without pins" (seed: Int, pairs: u8, has_start: Bool) {
  for (width, height) in [(6, 6), (18, 2), (36, 1), (30, 30)] {
    count = Int(pairs % 19)
    points = scatter(seed, 2 * count, width, height)
    (first, second) = (points[..count], points[count..])
    listed = indexes(count)
    start: [Int]? = if has_start { listed[..] } else { none }
    expect pinned_pairing(first, second, [], start) == match pair_up(first, second, start) {
      :untangled(pairing) => :untangled(pairing)
      :overlapping(pairing, overlaps) => :overlapping(pairing, overlaps)
    }
  }
}
