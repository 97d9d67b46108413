// Exact tests on points and straight segments. Nothing here rounds, and any Int is a coordinate.

import big { Integer, Nat }
import ./distances { distance }
import ./touching { are_on_one_line, are_opposed, touch }

pub data Point { x: Int, y: Int }

// Points are ordered by x and then by y, which puts those on any one line in their order along it.
Point is Ordered

pub data Segment { from: Point, to: Point }

// How two segments meet.
// - apart: They have nothing in common, except perhaps a point that's an end of both.
// - crossing: They have one point in common, which is strictly inside at least one of them.
// - overlapping: They're on one line, and have a stretch of it in common.
pub type Contact = apart | crossing | overlapping

// Twice the area of the triangle, which is negative if its corners go clockwise.
pub spec fn signed_area(a: Point, b: Point, c: Point) -> Int {
  (b.x - a.x) * (c.y - a.y) - (b.y - a.y) * (c.x - a.x)
}

pub spec fn has_repeat(points: [Point]) -> Bool { not points.all_distinct(point => point) }

pub spec fn are_all_in_line(points: [Point]) -> Bool {
  every a in points {
    every b in points {
      every c in points { signed_area(a, b, c) == 0 }
    }
  }
}

// Returns 1 if c is to the left of the line from a to b, -1 if it's to the right, and 0 if on it.
pub fn side(a: Point, b: Point, c: Point) -> Int {
  claim result
    == if signed_area(a, b, c) > 0 { 1 } else if signed_area(a, b, c) < 0 { -1 } else { 0 }

  narrow_side(a, b, c) else wide_side(a, b, c)
}

// Returns none if the points are so far apart that the products might not fit in an i128.
inline fn narrow_side(a: Point, b: Point, c: Point) -> Int? {
  left = i128(try b.x.checked_sub(a.x)) * i128(try c.y.checked_sub(a.y))
  right = i128(try b.y.checked_sub(a.y)) * i128(try c.x.checked_sub(a.x))
  Int(left > right) - Int(left < right)
}

fn wide_side(a: Point, b: Point, c: Point) -> Int {
  left = difference(b.x, a.x).mul(difference(c.y, a.y))
  right = difference(b.y, a.y).mul(difference(c.x, a.x))
  left.compare(right)
}

fn difference(a: Int, b: Int) -> Integer { Integer.from_int(a).sub(Integer.from_int(b)) }

pub fn Segment.squared_length(self) -> Nat {
  claim result.value() == distances.squared_length(@to.x - @from.x, @to.y - @from.y)

  run = difference(@to.x, @from.x).magnitude
  rise = difference(@to.y, @from.y).magnitude
  run.mul(run).add(rise.mul(rise))
}

pub spec fn is_inside(segment: Segment, point: Point) -> Bool {
  (segment.from < point < segment.to or segment.to < point < segment.from)
    and signed_area(segment.from, segment.to, point) == 0
}

// True if the point is on the segment, and isn't one of its ends.
pub fn Segment.has_inside(self, point: Point) -> Bool {
  claim result == is_inside(self, point)
  claim if result { distance(@from, point) + 1 <= distance(@from, @to) } by {
    distances.stopping_early_is_shorter(@from, @to, point)
  }

  claim if result { distance(@to, point) + 1 <= distance(@to, @from) } by {
    distances.stopping_early_is_shorter(@to, @from, point)
  }

  @least() < point and point < @greatest() and side(@from, @to, point) == 0
}

fn Segment.has(self, point: Point) -> Bool { point == @from or point == @to or @has_inside(point) }

// A segment may be a single point, which overlaps any segment that it's on.
pub fn contact(a: Segment, b: Segment) -> Contact {
  claim result
    == if not touch(a, b) {
      :apart
    } else if are_on_one_line(a, b) {
      :overlapping
    } else {
      :crossing
    }

  proof if a.from != a.to and b.from != b.to {
    touching.touching_shows(a, b)
    touching.what_shows_touches(a, b)
  } else {
    touching.a_point_touches(a, b)
    touching.a_point_touches(b, a)
  }

  from_side = side(a.from, a.to, b.from)
  to_side = side(a.from, a.to, b.to)
  if from_side == 0 and to_side == 0 {
    if a.from == a.to {
      return if b.has(a.from) { :overlapping } else { :apart }
    }

    if b.from == b.to {
      return if a.has(b.from) { :overlapping } else { :apart }
    }

    return if spans_overlap(a, b) { :overlapping } else { :apart }
  }

  if from_side == to_side or share_an_end(a, b) { return :apart }
  if side(b.from, b.to, a.from) == side(b.from, b.to, a.to) { :apart } else { :crossing }
}

fn share_an_end(a: Segment, b: Segment) -> Bool {
  a.from == b.from or a.from == b.to or a.to == b.from or a.to == b.to
}

// The segments have to be on one line.
fn spans_overlap(a: Segment, b: Segment) -> Bool {
  a.least() < b.greatest() and b.least() < a.greatest()
}

fn Segment.least(self) -> Point {
  if @from < @to { @from } else { @to }
}

fn Segment.greatest(self) -> Point {
  if @from < @to { @to } else { @from }
}

// True if the segments are in contact, and it's strictly shorter to join their two `from` ends and
// their two `to` ends instead.
//
// Going by way of a common point, those new connections are exactly as long as the old ones. So the
// straight ones are shorter unless both of them pass through that point, and that only happens when
// the segments run along one line in opposite directions.
pub fn rejoining_shortens(a: Segment, b: Segment) -> Bool {
  spec are_segments = a.from != a.to and b.from != b.to
  claim if are_segments { result == (touch(a, b) and not are_opposed(a, b)) }
  claim if are_segments and result {
    distance(a.from, b.from) + distance(a.to, b.to) + 2
      <= distance(a.from, a.to) + distance(b.from, b.to)
  }

  proof if are_segments and touch(a, b) and not are_opposed(a, b) {
    distances.rejoining_is_shorter(a, b)
  }

  match contact(a, b) {
    :apart => false
    :crossing => true
    :overlapping => (a.from < a.to) == (b.from < b.to)
  }
}
