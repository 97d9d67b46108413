import ./geometry { Point, has_repeat }

pub type Refusal =
  | repeated_point(Point)
  | collinear_tour
  | unequal_groups(Size, Size)
  | invalid_start

Refusal is Shown {
  fn text(self) -> Text {
    match self {
      :repeated_point(point) => "the point ({point.x}, {point.y}) is given more than once"
      :collinear_tour => "a closed tour needs three points that aren't on one line"
      :unequal_groups(first, second) => "a group of {first} can't be paired with one of {second}"
      :invalid_start => "the start has to hold the index of each point exactly once"
    }
  }
}

// What a call with pins fails with. It's a type of its own, since a new case in Refusal would break
// a `match` in a program that gives no pins.
pub type PinnedRefusal =
  | repeated_point(Point)
  | collinear_tour
  | unequal_groups(Size, Size)
  | invalid_pins
  | invalid_start

PinnedRefusal is Shown {
  fn text(self) -> Text {
    match self {
      :repeated_point(point) => Refusal.repeated_point(point).text()
      :collinear_tour => Refusal.collinear_tour.text()
      :unequal_groups(first, second) => Refusal.unequal_groups(first, second).text()
      :invalid_pins => "no arrangement of the points could keep these pins"
      :invalid_start => "{Refusal.invalid_start.text()}, and keep the pins"
    }
  }
}

pub spec fn names_a_repeat(reason: Refusal, points: [Point]) -> Bool {
  reason is :repeated_point(point) and points.count_of(point) > 1
}

pub fn refuse_repeats(points: [Point]) fails Refusal {
  claim fails == has_repeat(points)
  claim if fails reason { names_a_repeat(reason, points) }

  if find_repeat(points) is some(point) { fail :repeated_point(point) }
}

pub fn find_repeat(points: [Point]) -> Point? {
  claim (result is not none) == has_repeat(points)
  claim if result is some(point) { points.count_of(point) > 1 }

  var seen = Set<Point>()
  for at, point in points {
    invariant every other: Point { seen.has(other) == points[..at].has(other) }

    if seen.has(point) { return point }
    seen.add(point)
  }

  none
}
