// A cheap way to rule out many segments at once.

part proofs/bounds

import ./geometry { Point, Segment, side, signed_area }
import ./touching { Place, part_way, touch, touch_at }

data Rectangle { low: Point, high: Point }

// A slope is a line's rise over this run.
const slope_run = 1 << 30
const steepest = 1 << 60

type Slope = Int where -steepest <= it <= steepest

// Where a line crosses the y axis, times `slope_run`. No line through a point is beyond this.
const highest: i128 = 1 << 124

type Height = i128 where -highest <= it <= highest

// All that's between two parallel lines.
data Band { slope: Slope, low: Height, high: Height }

// A rectangle around some segments' `from` ends, another around their `to` ends, and a band around
// them all. The rectangles are small if the segments are alike, and the band is narrow if they run
// side by side, whatever their lengths and their slant.
pub type Bounds { from: Rectangle, to: Rectangle, band: Band }

Bounds is Equal

// True if the segment is one of those that the bounds stand for.
pub spec fn covers(bounds: Bounds?, segment: Segment) -> Bool {
  bounds is some(own)
    and own.from.has(segment.from)
    and own.to.has(segment.to)
    and own.band.has(segment.from)
    and own.band.has(segment.to)
}

pub spec fn encloses(outer: Bounds?, inner: Bounds?) -> Bool {
  opaque

  every segment: Segment {
    if covers(inner, segment) { covers(outer, segment) }
  }
}

spec fn Rectangle.has(self, point: Point) -> Bool {
  @low.x <= point.x <= @high.x and @low.y <= point.y <= @high.y
}

spec fn Band.has(self, point: Point) -> Bool { @low <= height_at(@slope, point) <= @high }

pub fn Bounds.of(segment: Segment) -> Bounds {
  claim covers(result, segment)

  Bounds {
    from: Rectangle { low: segment.from, high: segment.from },
    to: Rectangle { low: segment.to, high: segment.to },
    band: Band.of(segment, slope_of(segment)),
  }
}

// Returns bounds for the segments of both. None stands for no segments.
pub fn union(a: Bounds?, b: Bounds?) -> Bounds? {
  claim encloses(result, a), encloses(result, b)

  first = a else return b
  second = b else return a

  // Turning a band widens it, and does so least for the segments that take up less room.
  band = if first.whole().width() < second.whole().width() {
    second.band.joined(first.band_along(second.band.slope))
  } else {
    first.band.joined(second.band_along(first.band.slope))
  }

  Bounds { from: first.from.joined(second.from), to: first.to.joined(second.to), band }
}

// Returns false only if none of the segments has a point in common with this one.
pub fn Bounds.may_meet(self, segment: Segment) -> Bool {
  claim every other: Segment {
    if covers(self, other) and touch(segment, other) { result }
  } by {
    touching_is_near(segment, other)
    touching_shares_a_height(segment, other, @band.slope)
  }

  if not @whole().meets(Rectangle.around(segment)) { return false }
  own = Band.of(segment, @band.slope)
  if own.high < @band.low or @band.high < own.low { return false }

  where_from = @from.side_of(segment)
  where_from == 0 or where_from != @to.side_of(segment)
}

fn Bounds.whole(self) -> Rectangle { @from.joined(@to) }

// Returns a band around the same segments, with another slope.
fn Bounds.band_along(self, slope: Slope) -> Band {
  claim result.slope == slope
  claim every point: Point {
    if @whole().has(point) and @band.has(point) { result.has(point) }
  }

  if slope == @band.slope { return @band }
  whole = @whole()
  turn = i128(@band.slope - slope)
  (left, right) = (turn * whole.low.x, turn * whole.high.x)
  Band {
    slope,
    low: max(min(@band.low + min(left, right), highest), -highest),
    high: max(min(@band.high + max(left, right), highest), -highest),
  }
}

// Any slope gives true bounds, and a poor one only makes them wider, so floats will do here. So
// will dividing by zero, which doesn't panic. An upright link gives an infinity, which is clamped
// to the steepest slope. A member who stands still gives NaN, which `to_int_clamped` takes as its
// low end.
fn slope_of(segment: Segment) -> Slope {
  run = F64(i128(segment.to.x) - segment.from.x)
  rise = F64(i128(segment.to.y) - segment.from.y)
  (rise / run * F64(slope_run)).to_int_clamped(-steepest, steepest)
}

// The height of the line with this slope that passes through the point.
fn height_at(slope: Slope, point: Point) -> Height {
  i128(point.y) * slope_run - i128(point.x) * slope
}

fn Band.of(segment: Segment, slope: Slope) -> Band {
  (from, to) = (height_at(slope, segment.from), height_at(slope, segment.to))
  Band { slope, low: min(from, to), high: max(from, to) }
}

fn Band.joined(self, other: Band) -> Band {
  Band { slope: @slope, low: min(@low, other.low), high: max(@high, other.high) }
}

fn Rectangle.around(segment: Segment) -> Rectangle {
  from = Rectangle { low: segment.from, high: segment.from }
  from.joined(Rectangle { low: segment.to, high: segment.to })
}

fn Rectangle.width(self) -> i128 { i128(@high.x) - @low.x }

fn Rectangle.joined(self, other: Rectangle) -> Rectangle {
  Rectangle {
    low: Point { x: min(@low.x, other.low.x), y: min(@low.y, other.low.y) },
    high: Point { x: max(@high.x, other.high.x), y: max(@high.y, other.high.y) },
  }
}

fn Rectangle.meets(self, other: Rectangle) -> Bool {
  @low.x <= other.high.x
    and other.low.x <= @high.x
    and @low.y <= other.high.y
    and other.low.y <= @high.y
}

// Returns 1 if it's all to the left of the segment's line, -1 if it's all to the right, or else 0.
fn Rectangle.side_of(self, segment: Segment) -> Int {
  claim -1 <= result <= 1
  claim every point: Point {
    if @has(point) and result == 1 { signed_area(segment.from, segment.to, point) > 0 }
  }

  claim every point: Point {
    if @has(point) and result == -1 { signed_area(segment.from, segment.to, point) < 0 }
  }

  (left_x, right_x) = if segment.from.y < segment.to.y {
    (@low.x, @high.x)
  } else {
    (@high.x, @low.x)
  }

  (left_y, right_y) = if segment.from.x < segment.to.x {
    (@high.y, @low.y)
  } else {
    (@low.y, @high.y)
  }

  // Those two corners are the furthest to the right and to the left.
  prove every point: Point {
    if @has(point) {
      signed_area(segment.from, segment.to, Point { x: right_x, y: right_y })
        <= signed_area(segment.from, segment.to, point)
        <= signed_area(segment.from, segment.to, Point { x: left_x, y: left_y })
    }
  }

  if side(segment.from, segment.to, Point { x: right_x, y: right_y }) > 0 { return 1 }
  if side(segment.from, segment.to, Point { x: left_x, y: left_y }) < 0 { -1 } else { 0 }
}
