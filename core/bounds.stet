// A cheap way to rule out many segments at once.

import ./geometry { Point, Segment, side }

data Rectangle { low: Point, high: Point }

// A rectangle around some segments' `from` ends, and another around their `to` ends. For long
// slanted segments, that says much more than one rectangle around them all.
pub type Bounds { from: Rectangle, to: Rectangle }

Bounds is Equal

pub fn Bounds.of(segment: Segment) -> Bounds {
  Bounds {
    from: Rectangle { low: segment.from, high: segment.from },
    to: Rectangle { low: segment.to, high: segment.to },
  }
}

// Returns bounds for the segments of both. None stands for no segments.
pub fn union(a: Bounds?, b: Bounds?) -> Bounds? {
  first = a else return b
  second = b else return a
  Bounds { from: first.from.joined(second.from), to: first.to.joined(second.to) }
}

// Returns false only if none of the segments has a point in common with this one.
pub fn Bounds.may_meet(self, segment: Segment) -> Bool {
  own = Bounds.of(segment)
  if not @whole().meets(own.whole()) { return false }

  where_from = @from.side_of(segment)
  where_from == 0 or where_from != @to.side_of(segment)
}

fn Bounds.whole(self) -> Rectangle { @from.joined(@to) }

fn Rectangle.joined(self, other: Rectangle) -> Rectangle {
  Rectangle {
    low: Point { x: min(@low.x, other.low.x), y: min(@low.y, other.low.y) },
    high: Point { x: max(@high.x, other.high.x), y: max(@high.y, other.high.y) },
  }
}

fn Rectangle.meets(self, other: Rectangle) -> Bool {
  @low.x <= other.high.x
    and other.low.x <= @high.x
    and @low.y <= other.high.y
    and other.low.y <= @high.y
}

// Returns 1 if it's all to the left of the segment's line, -1 if it's all to the right, or else 0.
fn Rectangle.side_of(self, segment: Segment) -> Int {
  (left_x, right_x) = if segment.from.y < segment.to.y {
    (@low.x, @high.x)
  } else {
    (@high.x, @low.x)
  }

  (left_y, right_y) = if segment.from.x < segment.to.x {
    (@high.y, @low.y)
  } else {
    (@low.y, @high.y)
  }

  if side(segment.from, segment.to, Point { x: right_x, y: right_y }) > 0 { return 1 }
  if side(segment.from, segment.to, Point { x: left_x, y: left_y }) < 0 { -1 } else { 0 }
}
