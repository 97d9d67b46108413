// The triangle inequality, in rounded lengths. Two Ints are less than 2^64 apart, and a common
// place has a denominator of at most 2^130, which is where the powers of two below come from.

part of distances

pub proof fn distance_is_mutual(from: Point, to: Point) {
  claim distance(from, to) == distance(to, from)
}

pub proof fn distance_is_the_root(units: Int, from: Point, to: Point, root: Int) {
  spec square = units * units * squared_length(to.x - from.x, to.y - from.y)

  require root >= 0, root * root <= square < (root + 1) * (root + 1)

  claim distance_in(units, from, to) == root
}

pub proof fn distance_in_is_mutual(units: Int, from: Point, to: Point) {
  claim distance_in(units, from, to) == distance_in(units, to, from)
}

// Cutting each unit into parts only narrows the range that a distance is known to be in.
pub proof fn finer_units_agree(units: Int, parts: Int, from: Point, to: Point) {
  require parts > 0

  spec coarse = distance_in(units, from, to)
  spec fine = distance_in(units * parts, from, to)
  claim parts * coarse <= fine < parts * (coarse + 1)

  spec square = squared_length(to.x - from.x, to.y - from.y)
  roots_scale(units * units * square, parts, coarse, fine)
}

proof fn roots_scale(square: Int, factor: Int, root: Int, scaled_root: Int) {
  spec scaled = factor * factor * square

  require factor > 0, root >= 0, root * root <= square < (root + 1) * (root + 1)
  require scaled_root >= 0,
    scaled_root * scaled_root <= scaled < (scaled_root + 1) * (scaled_root + 1)

  claim factor * root <= scaled_root < factor * (root + 1)

  prove (factor * root) * (factor * root) <= scaled
}

pub proof fn distance_is_limited(units: Int, from: Point, to: Point) {
  require units > 0
  claim distance_in(units, from, to) <= units << 65

  squared_length_is_limited(to.x - from.x, to.y - from.y)
  squares_keep_order(units << 65, distance_in(units, from, to))
}

proof fn squared_length_is_limited(run: Int, rise: Int) {
  require run.abs() <= 1 << 64, rise.abs() <= 1 << 64
  claim 0 <= squared_length(run, rise) <= 1 << 129

  // The run's square isn't above 2^128.
  product_grows(run.abs(), run.abs(), 1 << 64, 1 << 64)

  // Nor is the rise's.
  product_grows(rise.abs(), rise.abs(), 1 << 64, 1 << 64)
}

// The way to a point inside a segment is shorter than the segment.
pub proof fn stopping_early_is_shorter(from: Point, to: Point, point: Point) {
  require from < point < to or to < point < from, signed_area(from, to, point) == 0
  claim distance(from, point) + 1 <= distance(from, to)

  prove from.y <= point.y <= to.y or to.y <= point.y <= from.y

  spec part = squared_length(point.x - from.x, point.y - from.y)
  prove part < squared_length(to.x - from.x, to.y - from.y)
  distance_is_close(from, point)

  // The whole is bounded as closely as the part.
  distance_is_close(from, to)
  squares_keep_order(distance(from, to) + 1, distance(from, point) + 1)
}

// The old segments are cut at a common place, which gives two triangles. Each has a new segment as
// its third side, and at least one of them isn't flat.
pub proof fn rejoining_is_shorter(a: Segment, b: Segment) {
  require a.from != a.to, b.from != b.to, touch(a, b), not are_opposed(a, b)
  claim distance(a.from, b.from) + distance(a.to, b.to) + 2
    <= distance(a.from, a.to) + distance(b.from, b.to)

  touching.touching_shows(a, b)
  spec place = touching.common_place(a, b)
  spec a_back = Segment { from: a.to, to: a.from }
  spec b_back = Segment { from: b.to, to: b.from }
  directions_differ(a, b, place.s, place.t, place.n)
  shortcut(a, b, place)
  shortcut(a_back, b_back, Place { s: place.n - place.s, t: place.n - place.t, n: place.n })
  distance_is_mutual(a.from, a.to)
}

// True if going along a, and then backward along b, isn't going straight on.
spec fn turns(a: Segment, b: Segment) -> Bool {
  (a.to.x - a.from.x) * (b.to.y - b.from.y) != (a.to.y - a.from.y) * (b.to.x - b.from.x)
    or (a.to.x - a.from.x) * (b.to.x - b.from.x) + (a.to.y - a.from.y) * (b.to.y - b.from.y) > 0
}

proof fn directions_differ(a: Segment, b: Segment, s: Int, t: Int, n: Int) {
  require a.from != a.to, b.from != b.to, meet_at(a, s, b, t, n), not are_opposed(a, b)
  claim turns(a, b)

  spec from = signed_area(a.from, a.to, b.from)
  spec to = signed_area(a.from, a.to, b.to)
  prove part_way(from, to, t, n) == 0
  if from == to {
    parallel_ways(a.to.x - a.from.x, a.to.y - a.from.y, b.to.x - b.from.x, b.to.y - b.from.y)
  }
}

proof fn parallel_ways(ux: Int, uy: Int, vx: Int, vy: Int) {
  require ux * vy == uy * vx, ux != 0 or uy != 0, vx != 0 or vy != 0
  require (ux > 0 or (ux == 0 and uy > 0)) == (vx > 0 or (vx == 0 and vy > 0))
  claim ux * vx + uy * vy > 0
}

// Straight from a's start to b's, against going by way of the common place. All is n times as
// large.
proof fn shortcut(a: Segment, b: Segment, place: Place) {
  require meet_at(a, place.s, b, place.t, place.n), place.n <= 1 << 130, turns(a, b)

  spec straight = place.n * distance(a.from, b.from)
  spec around = place.s * (distance(a.from, a.to) + 1) + place.t * (distance(b.from, b.to) + 1)
  claim straight <= around
  claim if place.s > 0 and place.t > 0 { straight + 4 * place.n <= around }

  spec (s, t, n) = (place.s, place.t, place.n)
  spec ux = s * (a.to.x - a.from.x)
  spec uy = s * (a.to.y - a.from.y)
  spec vx = t * (b.from.x - b.to.x)
  spec vy = t * (b.from.y - b.to.y)
  spec u = s * (distance(a.from, a.to) + 1)
  spec v = t * (distance(b.from, b.to) + 1)
  spec w = n * distance(a.from, b.from)
  distance_is_close(a.from, a.to)

  // The second segment is bounded as closely as the first.
  distance_is_close(b.from, b.to)
  bounds_scale(distance(a.from, a.to) + 1, a.to.x - a.from.x, a.to.y - a.from.y, s)
  bounds_scale(distance(b.from, b.to) + 1, b.from.x - b.to.x, b.from.y - b.to.y, t)
  bounds_scale(distance(a.from, b.from), b.from.x - a.from.x, b.from.y - a.from.y, n)

  // The two legs add up to the straight way.
  prove ux + vx == n * (b.from.x - a.from.x) and uy + vy == n * (b.from.y - a.from.y)
  triangle(ux, uy, u, vx, vy, v, w)
  if s > 0 and t > 0 {
    stays_small(s, a.to.x - a.from.x)
    stays_small(s, a.to.y - a.from.y)
    stays_small(t, b.from.x - b.to.x)
    stays_small(t, b.from.y - b.to.y)
    strict_triangle(ux, uy, u, vx, vy, v, w)
  }
}

spec fn is_at_least(units: Int, run: Int, rise: Int) -> Bool {
  units >= 0 and units * units >= scale() * scale() * squared_length(run, rise)
}

spec fn is_at_most(units: Int, run: Int, rise: Int) -> Bool {
  units >= 0 and units * units <= scale() * scale() * squared_length(run, rise)
}

spec fn is_small(n: Int) -> Bool { -(1 << 194) <= n <= 1 << 194 }

proof fn distance_is_close(from: Point, to: Point) {
  claim is_at_most(distance(from, to), to.x - from.x, to.y - from.y)
  claim is_at_least(distance(from, to) + 1, to.x - from.x, to.y - from.y)
  claim distance(from, to) <= scale() << 65

  // This is why no distance is above 2^65.
  prove 0 <= squared_length(to.x - from.x, to.y - from.y) <= 1 << 129

  squares_keep_order(scale() << 65, distance(from, to))
}

proof fn bounds_scale(units: Int, run: Int, rise: Int, factor: Int) {
  require factor >= 0
  claim if is_at_least(units, run, rise) {
    is_at_least(factor * units, factor * run, factor * rise)
  }

  claim if is_at_most(units, run, rise) { is_at_most(factor * units, factor * run, factor * rise) }
}

proof fn triangle(ux: Int, uy: Int, u: Int, vx: Int, vy: Int, v: Int, w: Int) {
  require is_at_least(u, ux, uy), is_at_least(v, vx, vy), is_at_most(w, ux + vx, uy + vy)
  claim w <= u + v

  spec dot = ux * vx + uy * vy
  product_of_lengths(ux, uy, u, vx, vy, v)
  product_is_enough(u * v, dot, ux * vy - uy * vx)
  squares_keep_order(u + v, w)
}

proof fn strict_triangle(ux: Int, uy: Int, u: Int, vx: Int, vy: Int, v: Int, w: Int) {
  require is_at_least(u, ux, uy), is_at_least(v, vx, vy), is_at_most(w, ux + vx, uy + vy)
  require is_small(ux), is_small(uy), is_small(vx), is_small(vy)
  require ux * vy != uy * vx or ux * vx + uy * vy < 0
  claim w + (1 << 132) <= u + v

  spec dot = ux * vx + uy * vy
  product_is_small(ux, vx)
  product_is_small(uy, vy)
  product_of_lengths(ux, uy, u, vx, vy, v)
  product_has_room(u * v, dot, ux * vy - uy * vx)
  product_is_small(ux, ux)
  product_is_small(uy, uy)
  product_is_small(vx, vx)
  product_is_small(vy, vy)
  sum_has_room(u, squared_length(ux, uy), v, squared_length(vx, vy), w, dot)
}

proof fn sum_has_room(u: Int, u_squared: Int, v: Int, v_squared: Int, w: Int, dot: Int) {
  require u >= 0, u * u >= scale() * scale() * u_squared
  require v >= 0, v * v >= scale() * scale() * v_squared
  require w >= 0, w * w <= scale() * scale() * (u_squared + v_squared + 2 * dot)
  require u_squared + v_squared + 2 * dot <= 1 << 392
  require u * v >= scale() * scale() * dot + (scale() << 330)
  claim w + (1 << 132) <= u + v

  squares_keep_order(scale() << 196, w)
  prove w <= scale() << 196
  squares_keep_order(u + v, w + (1 << 132))
}

proof fn stays_small(factor: Int, step: Int) {
  require 0 <= factor <= 1 << 130, -(1 << 64) <= step <= 1 << 64
  claim is_small(factor * step)
}

proof fn product_is_small(a: Int, b: Int) {
  require is_small(a), is_small(b)
  claim a * b <= 1 << 388

  product_grows(a.abs(), b.abs(), 1 << 194, 1 << 194)
}

// Lagrange's identity.
proof fn product_of_lengths(ux: Int, uy: Int, u: Int, vx: Int, vy: Int, v: Int) {
  require is_at_least(u, ux, uy), is_at_least(v, vx, vy)
  claim is_at_least(u * v, scale() * (ux * vx + uy * vy), scale() * (ux * vy - uy * vx))

  square_is_nonnegative(uy)
  square_is_nonnegative(vx)
  square_is_nonnegative(vy)
  product_grows(
    scale() * scale() * squared_length(ux, uy),
    scale() * scale() * squared_length(vx, vy),
    u * u,
    v * v,
  )
}

proof fn product_is_enough(product: Int, dot: Int, cross: Int) {
  require is_at_least(product, scale() * dot, scale() * cross)
  claim product >= scale() * scale() * dot

  square_is_nonnegative(cross)
}

proof fn product_has_room(product: Int, dot: Int, cross: Int) {
  require is_at_least(product, scale() * dot, scale() * cross),
    dot <= 1 << 389,
    cross != 0 or dot < 0
  claim product >= scale() * scale() * dot + (scale() << 330)

  if dot >= 0 {
    prove cross * cross >= 1
    squares_keep_order(product, scale() * scale() * dot + (scale() << 330))
  }
}

proof fn square_is_nonnegative(n: Int) { claim n * n >= 0 }

proof fn squares_keep_order(a: Int, b: Int) {
  require a >= 0
  claim if a < b { a * a < b * b }
}
