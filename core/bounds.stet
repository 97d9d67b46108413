// A cheap way to rule out many segments at once.

part proofs/bounds

import ./geometry { Point, Segment, side, signed_area }
import ./touching { Place, part_way, touch, touch_at }

data Rectangle { low: Point, high: Point }

// A rectangle around some segments' `from` ends, and another around their `to` ends. For long
// slanted segments, that says much more than one rectangle around them all.
pub type Bounds { from: Rectangle, to: Rectangle }

Bounds is Equal

// True if the segment is one of those that the bounds stand for.
pub spec fn covers(bounds: Bounds?, segment: Segment) -> Bool {
  bounds is some(own) and own.from.has(segment.from) and own.to.has(segment.to)
}

pub spec fn encloses(outer: Bounds?, inner: Bounds?) -> Bool {
  opaque

  every segment: Segment {
    if covers(inner, segment) { covers(outer, segment) }
  }
}

spec fn Rectangle.has(self, point: Point) -> Bool {
  @low.x <= point.x <= @high.x and @low.y <= point.y <= @high.y
}

pub fn Bounds.of(segment: Segment) -> Bounds {
  claim covers(result, segment)

  Bounds {
    from: Rectangle { low: segment.from, high: segment.from },
    to: Rectangle { low: segment.to, high: segment.to },
  }
}

// Returns bounds for the segments of both. None stands for no segments.
pub fn union(a: Bounds?, b: Bounds?) -> Bounds? {
  claim encloses(result, a), encloses(result, b)

  first = a else return b
  second = b else return a
  Bounds { from: first.from.joined(second.from), to: first.to.joined(second.to) }
}

// Returns false only if none of the segments has a point in common with this one.
pub fn Bounds.may_meet(self, segment: Segment) -> Bool {
  claim every other: Segment {
    if covers(self, other) and touch(segment, other) { result }
  } by {
    touching_is_near(segment, other)
  }

  own = Bounds.of(segment)
  if not @whole().meets(own.whole()) { return false }

  where_from = @from.side_of(segment)
  where_from == 0 or where_from != @to.side_of(segment)
}

fn Bounds.whole(self) -> Rectangle { @from.joined(@to) }

fn Rectangle.joined(self, other: Rectangle) -> Rectangle {
  Rectangle {
    low: Point { x: min(@low.x, other.low.x), y: min(@low.y, other.low.y) },
    high: Point { x: max(@high.x, other.high.x), y: max(@high.y, other.high.y) },
  }
}

fn Rectangle.meets(self, other: Rectangle) -> Bool {
  @low.x <= other.high.x
    and other.low.x <= @high.x
    and @low.y <= other.high.y
    and other.low.y <= @high.y
}

// Returns 1 if it's all to the left of the segment's line, -1 if it's all to the right, or else 0.
fn Rectangle.side_of(self, segment: Segment) -> Int {
  claim -1 <= result <= 1
  claim every point: Point {
    if @has(point) and result == 1 { signed_area(segment.from, segment.to, point) > 0 }
  }

  claim every point: Point {
    if @has(point) and result == -1 { signed_area(segment.from, segment.to, point) < 0 }
  }

  (left_x, right_x) = if segment.from.y < segment.to.y {
    (@low.x, @high.x)
  } else {
    (@high.x, @low.x)
  }

  (left_y, right_y) = if segment.from.x < segment.to.x {
    (@high.y, @low.y)
  } else {
    (@low.y, @high.y)
  }

  // Those two corners are the furthest to the right and to the left.
  prove every point: Point {
    if @has(point) {
      signed_area(segment.from, segment.to, Point { x: right_x, y: right_y })
        <= signed_area(segment.from, segment.to, point)
        <= signed_area(segment.from, segment.to, Point { x: left_x, y: left_y })
    }
  }

  if side(segment.from, segment.to, Point { x: right_x, y: right_y }) > 0 { return 1 }
  if side(segment.from, segment.to, Point { x: left_x, y: left_y }) < 0 { -1 } else { 0 }
}
