part of routes

spec fn is_shortening(shape: Shape, points: [Point], order: Permutation, stretch: Stretch) -> Bool {
  if not (order.items.size == points.size and is_proper(shape, points.size, stretch)) {
    return false
  }

  first = points[order.items[stretch.first]]
  last = points[order.items[stretch.last]]
  var saved = 0
  if stretch.first > 0 {
    previous = points[order.items[stretch.first - 1]]
    saved += distance(previous, first) - distance(previous, last) - 1
  }

  if shape == :closed or stretch.last < points.size - 1 {
    next = points[order.items[if stretch.last == points.size - 1 { 0 } else { stretch.last + 1 }]]
    saved += distance(last, next) - distance(first, next) - 1
  }

  saved >= 0
}

// True if reversing the stretch changes which points are linked.
spec fn is_proper(shape: Shape, size: Int, stretch: Stretch) -> Bool {
  stretch.first < stretch.last < size and match shape {
    :closed => stretch.first > 0 and stretch.last - stretch.first < size - 2
    :open => stretch.last - stretch.first < size - 1
  }
}

// True if reversing the stretch removes no pinned link, and moves no pinned end.
spec fn spares_pins(kind: Routes, order: Permutation, stretch: Stretch) -> Bool {
  require stretch.first < stretch.last < order.items.size

  (if stretch.first == 0 {
    kind.pins.first is none
  } else {
    not kind.pins.holds(link_from(order, stretch.first - 1))
  })
    and if kind.shape == :open and stretch.last == order.items.size - 1 {
      kind.pins.last is none
    } else {
      not kind.pins.holds(link_from(order, stretch.last))
    }
}

// The argument is in strands.stet, which goes by positions in the route.
proof fn nothing_is_stuck(kind: Routes, points: [Point], order: Permutation, stuck: [Link]) {
  require kind.pins.are_none(), kind.shape == :open or not are_all_in_line(points)
  require is_settled(kind, points, order, stuck)
  claim stuck.is_empty()

  if stuck.is_empty() { return }
  prove is_stuck(kind, points, order, stuck[0])
  prove not has_repeat(points) and kind.fits(points, order)
  spec walk = walk_of(kind.shape, points, order)
  prove every i in 0..walk.link_count() {
    every j in 0..walk.link_count() {
      if walk.touches(i, j) { walk.is_stuck_at(i, j) }
    }
  } by {
    by_position(kind, points, order, i, j)
    swapping.both_are_stuck(kind, points, order, stuck, link_from(order, i), link_from(order, j))
  }

  prove every other: Link { not clash(kind, points, order, stuck[0], other) } by {
    spec a = if kind.runs(order, stuck[0]) { stuck[0] } else { stuck[0].reversed() }
    spec b = if kind.runs(order, other) { other } else { other.reversed() }
    links.contact_is_the_same(points, stuck[0], other, a, b)
    prove a == link_from(order, order.rank(a.from)) and b == link_from(order, order.rank(b.from))
    by_position(kind, points, order, order.rank(a.from), order.rank(b.from))
    strands.only_a_line_is_stuck(walk, order.rank(a.from), order.rank(b.from))
  }
}

spec fn walk_of(shape: Shape, points: [Point], order: Permutation) -> Walk {
  opaque

  require order.items.size == points.size
  claim result.is_closed == (shape == :closed), result.stops.size == points.size
  claim every at, stop in result.stops { stop == points[order.items[at]] }
  claim if not has_repeat(points) { not has_repeat(result.stops) }
  claim if are_all_in_line(result.stops) { are_all_in_line(points) }

  stops = order.items.map(point => points[point])
  prove every i, point in points { point == stops[order.rank(i)] }
  Walk { stops, is_closed: shape == :closed }
}

spec fn link_from(order: Permutation, at: Int) -> Link {
  require 0 <= at < order.items.size

  Link {
    from: order.items[at],
    to: order.items[if at == order.items.size - 1 { 0 } else { at + 1 }],
  }
}

proof fn by_position(kind: Routes, points: [Point], order: Permutation, i: Int, j: Int) {
  require kind.pins.are_none(), kind.fits(points, order)

  spec walk = walk_of(kind.shape, points, order)

  require 0 <= i < walk.link_count(), 0 <= j < walk.link_count()

  spec a = link_from(order, i)
  spec b = link_from(order, j)
  claim kind.runs(order, a), kind.runs(order, b)
  claim walk.touches(i, j) == in_contact(points, a, b)
  claim walk.is_stuck_at(i, j) == kind.are_stuck(points, order, a, b)
}
