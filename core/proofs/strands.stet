// Why a route that touches itself always has a swap.
//
// Suppose that it has none, so that links only touch where they overlap in opposite directions. If
// a link overlaps another, then so does the next link, on the same line. That can't go on past the
// end of a path, and all the way around a tour it means that the points are collinear.

import ../geometry { Point, Segment, are_all_in_line, has_repeat, is_inside, signed_area }
import ../touching { are_opposed, touch }

// A route's points, in the order that they're visited.
pub spec data Walk { stops: List<Point>, is_closed: Bool }

pub spec fn Walk.link_count(self) -> Int {
  if @is_closed { @stops.size } else { @stops.size - 1 }
}

spec fn Walk.next(self, i: Int) -> Int {
  if i == @stops.size - 1 { 0 } else { i + 1 }
}

pub spec fn Walk.link(self, i: Int) -> Segment {
  require 0 <= i < @link_count()

  Segment { from: @stops[i], to: @stops[@next(i)] }
}

pub spec fn Walk.touches(self, i: Int, j: Int) -> Bool {
  opaque

  0 <= i < @link_count() and 0 <= j < @link_count() and i != j and touch(@link(i), @link(j))
}

// True if two links have no swap, which for a path includes the swaps at its ends.
pub spec fn Walk.is_stuck_at(self, i: Int, j: Int) -> Bool {
  0 <= i < @link_count()
    and 0 <= j < @link_count()
    and are_opposed(@link(i), @link(j))
    and (@is_closed or i > 0 or not is_inside(@link(j), @link(i).from))
    and (@is_closed or i < @link_count() - 1 or not is_inside(@link(j), @link(i).to))
}

pub spec fn Walk.has_no_swap(self) -> Bool {
  not has_repeat(@stops) and every i in 0..@link_count() {
    every j in 0..@link_count() {
      if @touches(i, j) { @is_stuck_at(i, j) }
    }
  }
}

pub proof fn only_a_line_is_stuck(walk: Walk, i: Int, j: Int) {
  require walk.has_no_swap(), walk.touches(i, j)
  claim walk.is_closed and are_all_in_line(walk.stops)

  spec line = walk.link(i)
  stays_on_the_line(walk, line, j, i)
  spec at_the_end = follow(walk, line, j, i)
  spec at_the_start = overlap_of_next(walk, line, walk.link_count() - 1, at_the_end)
  prove follow(walk, line, 0, at_the_start) >= 0
  prove every a in walk.stops {
    every b in walk.stops {
      every c in walk.stops { signed_area(a, b, c) == 0 }
    }
  } by {
    three_on_a_line(line, a, b, c)
  }
}

spec fn is_on(line: Segment, point: Point) -> Bool {
  opaque

  signed_area(line.from, line.to, point) == 0
}

spec fn lies_on(line: Segment, link: Segment) -> Bool {
  line.from != line.to and link.from != link.to and is_on(line, link.from) and is_on(line, link.to)
}

// True if two links lie on the line, and overlap in opposite directions.
spec fn overlap(walk: Walk, line: Segment, i: Int, j: Int) -> Bool {
  if not (0 <= i < walk.link_count() and 0 <= j < walk.link_count()) { return false }
  a = walk.link(i)
  b = walk.link(j)
  lies_on(line, a)
    and lies_on(line, b)
    and if a.from < a.to {
      b.to < b.from and a.from < b.from and b.to < a.to
    } else {
      b.from < b.to and b.from < a.from and a.to < b.to
    }
}

// Goes on from link i to the last one, and returns a link that overlaps that.
spec fn follow(walk: Walk, line: Segment, i: Int, j: Int) -> Int {
  opaque

  require walk.has_no_swap(), overlap(walk, line, i, j)
  decreases walk.link_count() - i
  claim overlap(walk, line, walk.link_count() - 1, result)
  claim every k in i..walk.link_count() { is_on(line, walk.stops[k]) }

  if i == walk.link_count() - 1 {
    j
  } else {
    follow(walk, line, i + 1, overlap_of_next(walk, line, i, j))
  }
}

// Goes back along link j's strand as far as the end of link i.
spec fn overlap_of_next(walk: Walk, line: Segment, i: Int, j: Int) -> Int {
  opaque

  require walk.has_no_swap(), overlap(walk, line, i, j)
  decreases if j > i { j - i } else { j + walk.stops.size - i }
  claim overlap(walk, line, walk.next(i), result)

  a = walk.link(i)
  b = walk.link(j)
  if walk.next(i) == j { return i }
  prove a.to != b.from
  overlapping_touch(walk, line, i, j)
  prove walk.is_stuck_at(i, j) and walk.is_stuck_at(j, i)
  if (a.to < b.from) == (a.from < a.to) {
    three_on_a_line(line, b.from, b.to, a.to)
    prove is_inside(b, a.to)
    prove walk.next(i) < walk.link_count()
    end_inside(walk, line, walk.next(i), j)
    return j
  }

  three_on_a_line(line, a.from, a.to, b.from)
  prove is_inside(a, b.from)
  previous = if j == 0 { walk.stops.size - 1 } else { j - 1 }
  prove 0 <= previous < walk.link_count() and walk.next(previous) == j
  end_inside(walk, line, previous, i)
  overlap_of_next(walk, line, i, previous)
}

proof fn overlapping_touch(walk: Walk, line: Segment, i: Int, j: Int) {
  require overlap(walk, line, i, j)
  claim walk.touches(i, j), walk.touches(j, i)

  spec a = walk.link(i)
  spec b = walk.link(j)
  three_on_a_line(line, a.from, a.to, b.from)
  three_on_a_line(line, a.from, a.to, b.to)
  touching.what_shows_touches(a, b)
  touching.either_way(a, b)
}

// A link with an end inside link j touches it, and so has to overlap it.
proof fn end_inside(walk: Walk, line: Segment, i: Int, j: Int) {
  require walk.has_no_swap(), 0 <= i < walk.link_count(), 0 <= j < walk.link_count()
  require lies_on(line, walk.link(j))
  require is_inside(walk.link(j), walk.link(i).from) or is_inside(walk.link(j), walk.link(i).to)
  claim overlap(walk, line, i, j), overlap(walk, line, j, i)

  touching.end_inside_touches(walk.link(j), walk.link(i))
  stays_on_the_line(walk, line, i, j)
}

proof fn stays_on_the_line(walk: Walk, line: Segment, i: Int, j: Int) {
  require walk.has_no_swap(),
    0 <= j < walk.link_count(),
    walk.touches(j, i),
    lies_on(line, walk.link(j))
  claim overlap(walk, line, i, j), overlap(walk, line, j, i)

  spec a = walk.link(i)
  spec b = walk.link(j)
  touching.touching_shows(b, a)
  same_line(line, b, a.from)
}

proof fn same_line(line: Segment, link: Segment, point: Point) {
  require lies_on(line, link), signed_area(link.from, link.to, point) == 0
  claim is_on(line, point)

  three_on_a_line(link, line.from, line.to, point)
}

proof fn three_on_a_line(line: Segment, a: Point, b: Point, c: Point) {
  require line.from != line.to, is_on(line, a), is_on(line, b), is_on(line, c)
  claim signed_area(a, b, c) == 0

  spec off_a = signed_area(line.from, line.to, a)
  spec off_b = signed_area(line.from, line.to, b)
  spec off_c = signed_area(line.from, line.to, c)
  prove off_a == 0 and off_b == 0 and off_c == 0
  prove signed_area(a, b, c) * (line.to.x - line.from.x)
    == (b.x - a.x) * (off_c - off_a) - (c.x - a.x) * (off_b - off_a)
  prove signed_area(a, b, c) * (line.to.y - line.from.y)
    == (b.y - a.y) * (off_c - off_a) - (c.y - a.y) * (off_b - off_a)
}
