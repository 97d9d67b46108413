part of bounds

// Segments that touch have rectangles that meet, and b isn't all on one side of a's line.
proof fn touching_is_near(a: Segment, b: Segment) {
  claim if touch(a, b) { are_near(a, b) }

  prove every place: Place {
    if touch_at(a, b, place) { are_near(a, b) }
  } by {
    touching.ends_straddle(a, place.s, b, place.t, place.n)
    ranges_meet(a.from.x, a.to.x, place.s, b.from.x, b.to.x, place.t, place.n)
    ranges_meet(a.from.y, a.to.y, place.s, b.from.y, b.to.y, place.t, place.n)
  }
}

// The line of any slope through the place where two segments touch has a height that both span.
proof fn touching_shares_a_height(a: Segment, b: Segment, slope: Slope) {
  spec a_from = height_at(slope, a.from)
  spec a_to = height_at(slope, a.to)
  spec b_from = height_at(slope, b.from)
  spec b_to = height_at(slope, b.to)
  claim if touch(a, b) { have_common_value(a_from, a_to, b_from, b_to) }

  prove every place: Place {
    if touch_at(a, b, place) { have_common_value(a_from, a_to, b_from, b_to) }
  } by {
    ranges_meet(a_from, a_to, place.s, b_from, b_to, place.t, place.n)
  }
}

spec fn are_near(a: Segment, b: Segment) -> Bool {
  from = signed_area(a.from, a.to, b.from)
  to = signed_area(a.from, a.to, b.to)
  not (from > 0 and to > 0)
    and not (from < 0 and to < 0)
    and have_common_value(a.from.x, a.to.x, b.from.x, b.to.x)
    and have_common_value(a.from.y, a.to.y, b.from.y, b.to.y)
}

spec fn have_common_value(a_from: Int, a_to: Int, b_from: Int, b_to: Int) -> Bool {
  min(a_from, a_to) <= max(b_from, b_to) and min(b_from, b_to) <= max(a_from, a_to)
}

proof fn ranges_meet(a_from: Int, a_to: Int, s: Int, b_from: Int, b_to: Int, t: Int, n: Int) {
  require n > 0, 0 <= s <= n, 0 <= t <= n
  require part_way(a_from, a_to, s, n) == part_way(b_from, b_to, t, n)
  claim have_common_value(a_from, a_to, b_from, b_to)
}
