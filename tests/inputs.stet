// Makes the inputs of the tests, and of the scripts in test/, which can't import a .tests file.
// Some tests depend on just which points a seed gives.

import random
import ../untangle { Link, Point }

pub const square: List<Point> = [at(0, 0), at(4, 0), at(4, 4), at(0, 4)]

pub fn at(x: Int, y: Int) -> Point { Point { x, y } }

pub fn link(from: Size, to: Size) -> Link { Link { from, to } }

pub fn points_at(xs: [Int], ys: [Int]) -> List<Point> {
  List.filled_by(xs.size, i => at(xs[i], ys[i]))
}

pub fn grid(width: Size, height: Size) -> List<Point> {
  List.filled_by(width * height, i => at(i % width, i / width))
}

// Distinct points from a grid, in a random order. A small grid puts many of them in line.
pub fn scatter(seed: Int, count: Size, width: Size, height: Size) -> List<Point> {
  var rng = random.new(seed), points = grid(width, height)
  rng.shuffle(edit points)
  copy points.first_items(count)
}

// Random points from an area that's so large that none is likely to be repeated.
pub fn cloud(edit rng: random.Rng, count: Size, width: Int, height: Int) -> List<Point> {
  List.filled_by(count, _ => at(rng.below(width), rng.below(height)))
}

// A cloud in a square, with a seed of its own.
pub fn seeded_cloud(seed: Int, count: Size, side: Int) -> List<Point> {
  var rng = random.new(seed)
  cloud(edit rng, count, side, side)
}

// Like `cloud`, for an area of any size. A point that's repeated is drawn again.
pub fn distinct_cloud(edit rng: random.Rng, count: Size, width: Int, height: Int) -> List<Point> {
  var points = Set<Point>()
  while points.size < count { points.add(at(rng.below(width), rng.below(height))) }
  points.keys()
}

pub fn indexes(count: Size) -> List<Int> { List.filled_by(count, i => i) }

// Every order of 0..count.
pub fn all_orders(count: Size) -> List<List<Int>> {
  if count == 0 { return [[]] }

  // allow(may-not-terminate): each call has one item fewer, and the tests ask for at most 9.
  all_orders(count - 1).flat_map(order => List.filled_by(count, at => {
    var longer = copy order
    longer.insert(at, count - 1)
    longer
  }))
}

// Every set of links among the points in 0..count.
pub fn all_link_sets(count: Size) -> List<List<Link>> {
  var sets: List<List<Link>> = [[]]
  for to in 0..count {
    for from in 0..to { sets.append(sets.map(set => set + [Link { from, to }])) }
  }

  sets
}
