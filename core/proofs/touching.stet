// Why the signs of four areas, or the order of the ends along one line, tell if segments touch.

part of touching

// A contact that's there passes the test.
pub proof fn touching_shows(a: Segment, b: Segment) {
  require a.from != a.to, b.from != b.to
  claim if touch(a, b) { passes_the_test(a, b) }

  prove every place: Place {
    if touch_at(a, b, place) { passes_the_test(a, b) }
  } by {
    ends_straddle(a, place.s, b, place.t, place.n)
    ends_straddle(b, place.t, a, place.s, place.n)
    spans_meet(a, place.s, b, place.t, place.n)
    spans_meet(b, place.t, a, place.s, place.n)
  }
}

// A contact that passes the test is there.
pub proof fn what_shows_touches(a: Segment, b: Segment) {
  require a.from != a.to, b.from != b.to
  claim if passes_the_test(a, b) { touch(a, b) }

  if passes_the_test(a, b) { witness(a, b, common_place(a, b)) }
}

pub spec fn common_place(a: Segment, b: Segment) -> Place {
  opaque

  require a.from != a.to, b.from != b.to, passes_the_test(a, b)
  claim touch_at(a, b, result), result.n <= 1 << 130

  if are_on_one_line(a, b) { place_along(a, b) } else { place_across(a, b) }
}

pub spec fn passes_the_test(a: Segment, b: Segment) -> Bool {
  if are_on_one_line(a, b) { spans_overlap(a, b) } else { straddle(a, b) }
}

pub proof fn either_way(a: Segment, b: Segment) {
  spec a_back = Segment { from: a.to, to: a.from }
  spec b_back = Segment { from: b.to, to: b.from }
  claim if touch(a, b) { touch(b, a) and touch(a_back, b) and touch(a, b_back) }

  prove every place: Place {
    if touch_at(a, b, place) { touch(b, a) and touch(a_back, b) and touch(a, b_back) }
  } by {
    witness(b, a, Place { s: place.t, t: place.s, n: place.n })
    witness(a_back, b, Place { s: place.n - place.s, t: place.t, n: place.n })
    witness(a, b_back, Place { s: place.s, t: place.n - place.t, n: place.n })
  }
}

pub proof fn end_inside_touches(a: Segment, b: Segment) {
  require is_inside(a, b.from) or is_inside(a, b.to)
  claim touch(a, b)

  spec end = if is_inside(a, b.from) { b.from } else { b.to }
  spec upright = a.from.x == a.to.x
  prove if upright { end.x == a.from.x } else { end.x != a.from.x and end.x != a.to.x }
  spec s = if upright { (end.y - a.from.y).abs() } else { (end.x - a.from.x).abs() }
  spec n = if upright { (a.to.y - a.from.y).abs() } else { (a.to.x - a.from.x).abs() }
  prove 0 < s < n
  prove part_way(a.from.x, a.to.x, s, n) == n * end.x by { cases upright, a.from < a.to }
  prove part_way(a.from.y, a.to.y, s, n) == n * end.y by { cases upright, a.from < a.to }
  if is_inside(a, b.from) {
    witness(a, b, Place { s, t: 0, n })
  } else {
    witness(a, b, Place { s, t: n, n })
  }
}

// A segment that's a single point touches those that it's on.
pub proof fn a_point_touches(spot: Segment, other: Segment) {
  spec point = spot.from
  spec is_on = point == other.from or point == other.to or is_inside(other, point)
  claim if spot.from == spot.to { touch(spot, other) == is_on and touch(other, spot) == is_on }

  if spot.from != spot.to { return }
  either_way(spot, other)
  either_way(other, spot)
  if point == other.from { witness(spot, other, Place { s: 1, t: 0, n: 2 }) }
  if point == other.to { witness(spot, other, Place { s: 1, t: 2, n: 2 }) }
  if is_inside(other, point) { end_inside_touches(other, spot) }
  prove every place: Place {
    if touch_at(spot, other, place) { is_on }
  } by {
    stays_between(other.from.x, other.to.x, place.t, place.n)
    stays_between(other.from.y, other.to.y, place.t, place.n)
    ends_straddle(other, place.t, spot, place.s, place.n)
  }
}

// Each has its ends on different sides of the other's line, with the line itself as a third side.
spec fn straddle(a: Segment, b: Segment) -> Bool {
  signed_area(a.from, a.to, b.from).sign() != signed_area(a.from, a.to, b.to).sign()
    and signed_area(b.from, b.to, a.from).sign() != signed_area(b.from, b.to, a.to).sign()
    and a.from != b.from
    and a.from != b.to
    and a.to != b.from
    and a.to != b.to
}

spec fn spans_overlap(a: Segment, b: Segment) -> Bool {
  (a.from < b.from or a.from < b.to or a.to < b.from or a.to < b.to)
    and (b.from < a.from or b.from < a.to or b.to < a.from or b.to < a.to)
}

proof fn witness(a: Segment, b: Segment, place: Place) {
  require touch_at(a, b, place)
  claim touch(a, b)
}

pub proof fn one_line_is_mutual(a: Segment, b: Segment) {
  require a.from != a.to
  claim if are_on_one_line(a, b) { are_on_one_line(b, a) }

  spec from = signed_area(a.from, a.to, b.from)
  spec to = signed_area(a.from, a.to, b.to)
  prove signed_area(b.from, b.to, a.from) * (a.to.x - a.from.x)
    == (b.from.x - a.from.x) * to - (b.to.x - a.from.x) * from
  prove signed_area(b.from, b.to, a.from) * (a.to.y - a.from.y)
    == (b.from.y - a.from.y) * to - (b.to.y - a.from.y) * from
}

// The areas that one segment's ends make with the other tell how far along it the lines cross.
spec fn place_across(a: Segment, b: Segment) -> Place {
  opaque

  require straddle(a, b)
  claim touch_at(a, b, result), result.n <= 1 << 130

  from = signed_area(a.from, a.to, b.from)
  to = signed_area(a.from, a.to, b.to)
  across = signed_area(b.from, b.to, a.from)
  prove signed_area(b.from, b.to, a.to) == across + from - to
  prove -(1 << 129) <= from <= 1 << 129 and -(1 << 129) <= to <= 1 << 129
  place = if from > to {
    Place { s: -across, t: from, n: from - to }
  } else {
    Place { s: across, t: -from, n: to - from }
  }

  prove meet_at(a, place.s, b, place.t, place.n) by { cases from > to }
  ends_meet(a, place.s, b, place.t, place.n)
  place
}

proof fn ends_meet(a: Segment, s: Int, b: Segment, t: Int, n: Int) {
  require meet_at(a, s, b, t, n)
  claim 0 < s < n
    or 0 < t < n
    or a.from == b.from
    or a.from == b.to
    or a.to == b.from
    or a.to == b.to
}

// Going by x, or by y if the line is upright.
spec fn place_along(a: Segment, b: Segment) -> Place {
  opaque

  require a.from != a.to, b.from != b.to, are_on_one_line(a, b), spans_overlap(a, b)
  claim touch_at(a, b, result), result.n <= 1 << 130

  if a.from.x == a.to.x {
    prove b.from.x == a.from.x and b.to.x == a.from.x
    return middle_of_overlap(a.from.y, a.to.y, b.from.y, b.to.y)
  }

  x_decides(a, b.from, b.to)
  x_decides(a, b.from, a.from)
  x_decides(a, b.from, a.to)
  x_decides(a, b.to, a.from)
  x_decides(a, b.to, a.to)
  place = middle_of_overlap(a.from.x, a.to.x, b.from.x, b.to.x)
  same_x_is_same_place(a, place.s, b, place.t, place.n)
  place
}

// Two points on a line that isn't upright can't differ only in y.
proof fn x_decides(line: Segment, p: Point, q: Point) {
  require line.from.x != line.to.x
  require signed_area(line.from, line.to, p) == 0, signed_area(line.from, line.to, q) == 0
  claim if p.x == q.x { p.y == q.y }
}

proof fn same_x_is_same_place(a: Segment, s: Int, b: Segment, t: Int, n: Int) {
  require a.from.x != a.to.x, are_on_one_line(a, b)
  require part_way(a.from.x, a.to.x, s, n) == part_way(b.from.x, b.to.x, t, n)
  claim part_way(a.from.y, a.to.y, s, n) == part_way(b.from.y, b.to.y, t, n)

  spec run = part_way(b.from.x, b.to.x, t, n) - part_way(a.from.x, a.to.x, s, n)
  spec rise = part_way(b.from.y, b.to.y, t, n) - part_way(a.from.y, a.to.y, s, n)
  prove (a.to.x - a.from.x) * rise - (a.to.y - a.from.y) * run
    == part_way(signed_area(a.from, a.to, b.from), signed_area(a.from, a.to, b.to), t, n)
}

spec fn middle_of_overlap(a_from: Int, a_to: Int, b_from: Int, b_to: Int) -> Place {
  opaque

  require max(min(a_from, a_to), min(b_from, b_to)) < min(max(a_from, a_to), max(b_from, b_to))
  claim 0 < result.s < result.n, 0 < result.t < result.n
  claim if (a_to - a_from).abs() <= 1 << 64 and (b_to - b_from).abs() <= 1 << 64 {
    result.n <= 1 << 130
  }

  claim part_way(a_from, a_to, result.s, result.n) == part_way(b_from, b_to, result.t, result.n)

  twice = max(min(a_from, a_to), min(b_from, b_to)) + min(max(a_from, a_to), max(b_from, b_to))
  a_size = (a_to - a_from).abs()
  b_size = (b_to - b_from).abs()
  Place {
    s: (twice - 2 * a_from).abs() * b_size,
    t: (twice - 2 * b_from).abs() * a_size,
    n: 2 * a_size * b_size,
  }
}

// b's ends aren't on one side of a's line, and if just one is on that line, they meet there.
pub proof fn ends_straddle(a: Segment, s: Int, b: Segment, t: Int, n: Int) {
  require meet_at(a, s, b, t, n)

  spec from = signed_area(a.from, a.to, b.from)
  spec to = signed_area(a.from, a.to, b.to)
  claim not (from > 0 and to > 0) and not (from < 0 and to < 0)
  claim if from == 0 and to != 0 { t == 0 }
  claim if from != 0 and to == 0 { t == n }

  prove part_way(from, to, t, n) == 0
}

// In the order of points, one of a's ends comes before one of b's.
proof fn spans_meet(a: Segment, s: Int, b: Segment, t: Int, n: Int) {
  require a.from != a.to, b.from != b.to
  require meet_at(a, s, b, t, n), 0 < s < n or 0 < t < n
  claim a.from < b.from or a.from < b.to or a.to < b.from or a.to < b.to

  // Each coordinate of the common place is between those of a's ends, and between those of b's.
  stays_between(b.from.y, b.to.y, t, n)
}

pub proof fn stays_between(from: Int, to: Int, s: Int, n: Int) {
  require n > 0, 0 <= s <= n

  spec place = part_way(from, to, s, n)
  claim if from == to or s == 0 { place == n * from }
  claim if s == n { place == n * to }
  claim if from < to and 0 < s < n { n * from < place < n * to }
  claim if from > to and 0 < s < n { n * from > place > n * to }
}
