import ./geometry { Point, has_repeat }

pub type Refusal =
  | repeated_point(Point)
  | collinear_tour
  | unequal_groups(Size, Size)
  | invalid_start

Refusal is Shown {
  fn text(self) -> Text {
    match self {
      :repeated_point(point) => "the point ({point.x}, {point.y}) is given more than once"
      :collinear_tour => "a closed tour needs three points that aren't on one line"
      :unequal_groups(first, second) => "a group of {first} can't be paired with one of {second}"
      :invalid_start => "the start has to hold the index of each point exactly once"
    }
  }
}

pub spec fn names_a_repeat(reason: Refusal, points: [Point]) -> Bool {
  reason is :repeated_point(point) and points.count_of(point) > 1
}

pub fn refuse_repeats(points: [Point]) fails Refusal {
  claim fails == has_repeat(points)
  claim if fails reason { names_a_repeat(reason, points) }

  var seen = Set<Point>()
  for at, point in points {
    invariant every other: Point { seen.has(other) == points[..at].has(other) }

    if seen.has(point) { fail :repeated_point(point) }
    seen.add(point)
  }
}
