// What it means for two segments to touch, stated without the method of the test for contact.

part proofs/touching

import ./geometry { Point, Segment, is_inside, signed_area }

// n times the number that's s/n of the way from `from` to `to`.
pub spec fn part_way(from: Int, to: Int, s: Int, n: Int) -> Int { (n - s) * from + s * to }

// True if going s/n of the way along a, and t/n of the way along b, reaches the same place.
pub spec fn meet_at(a: Segment, s: Int, b: Segment, t: Int, n: Int) -> Bool {
  n > 0
    and 0 <= s <= n
    and 0 <= t <= n
    and part_way(a.from.x, a.to.x, s, n) == part_way(b.from.x, b.to.x, t, n)
    and part_way(a.from.y, a.to.y, s, n) == part_way(b.from.y, b.to.y, t, n)
}

// s/n of the way along one segment, and t/n of the way along another.
pub spec data Place { s: Int, t: Int, n: Int }

pub spec fn touch_at(a: Segment, b: Segment, place: Place) -> Bool {
  meet_at(a, place.s, b, place.t, place.n) and (0 < place.s < place.n or 0 < place.t < place.n)
}

// The spec's forbidden contact: a place strictly inside one of the segments is also on the other.
// Segments with whole coordinates that meet at all do so at a fraction of their lengths.
pub spec fn touch(a: Segment, b: Segment) -> Bool {
  opaque

  any place: Place { touch_at(a, b, place) }
}

pub spec fn are_on_one_line(a: Segment, b: Segment) -> Bool {
  signed_area(a.from, a.to, b.from) == 0 and signed_area(a.from, a.to, b.to) == 0
}

// True if the segments lie along one line, and go opposite ways.
pub spec fn are_opposed(a: Segment, b: Segment) -> Bool {
  are_on_one_line(a, b) and (a.from < a.to) != (b.from < b.to)
}
