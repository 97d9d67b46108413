// What the test for contact means, stated without its method.

import ./core/geometry { Segment, contact, signed_area }

// n times the number that's s/n of the way from `from` to `to`.
pub spec fn part_way(from: Int, to: Int, s: Int, n: Int) -> Int { (n - s) * from + s * to }

// True if going s/n of the way along a, and t/n of the way along b, reaches the same place.
pub spec fn meet_at(a: Segment, s: Int, b: Segment, t: Int, n: Int) -> Bool {
  n > 0
    and 0 <= s <= n
    and 0 <= t <= n
    and part_way(a.from.x, a.to.x, s, n) == part_way(b.from.x, b.to.x, t, n)
    and part_way(a.from.y, a.to.y, s, n) == part_way(b.from.y, b.to.y, t, n)
}

// Segments are never called apart if a place strictly inside one of them is also on the other.
pub proof fn no_contact_is_missed(a: Segment, s: Int, b: Segment, t: Int, n: Int) {
  require a.from != a.to, b.from != b.to
  require meet_at(a, s, b, t, n), 0 < s < n or 0 < t < n
  claim contact(a, b) != :apart

  ends_straddle(a, s, b, t, n)
  ends_straddle(b, t, a, s, n)
  spans_meet(a, s, b, t, n)
  spans_meet(b, t, a, s, n)
}

// b's ends aren't on one side of a's line, and if just one is on that line, they meet there.
proof fn ends_straddle(a: Segment, s: Int, b: Segment, t: Int, n: Int) {
  require meet_at(a, s, b, t, n)

  spec from = signed_area(a.from, a.to, b.from)
  spec to = signed_area(a.from, a.to, b.to)
  claim not (from > 0 and to > 0) and not (from < 0 and to < 0)
  claim if from == 0 and to != 0 { t == 0 }
  claim if from != 0 and to == 0 { t == n }

  prove part_way(from, to, t, n) == 0
}

// In the order of points, one of a's ends comes before one of b's.
proof fn spans_meet(a: Segment, s: Int, b: Segment, t: Int, n: Int) {
  require a.from != a.to, b.from != b.to
  require meet_at(a, s, b, t, n), 0 < s < n or 0 < t < n
  claim a.from < b.from or a.from < b.to or a.to < b.from or a.to < b.to

  // Each coordinate of the common place is between those of a's ends, and between those of b's.
  stays_between(b.from.y, b.to.y, t, n)
}

proof fn stays_between(from: Int, to: Int, s: Int, n: Int) {
  require n > 0, 0 <= s <= n

  spec place = part_way(from, to, s, n)
  claim if from == to or s == 0 { place == n * from }
  claim if s == n { place == n * to }
  claim if from < to and 0 < s < n { n * from < place < n * to }
  claim if from > to and 0 < s < n { n * from > place > n * to }
}
