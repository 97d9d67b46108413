// Closed tours and open paths.

part proofs/routes

import ./distances { distance }
import ./geometry { Point, are_all_in_line, has_repeat, is_inside, rejoining_shortens, side }
import ./hilbert
import ./history { is_shorter, swaps_lead }
import ./links {
  Link, Swap, are_same, are_untangled, drawn, in_contact, is_among, is_valid, segment_of,
}
import ./permutation { Permutation, is_bad_start, uses_each_once }
import ./pins { Pins }
import ./proofs/strands { Walk }
import ./refusal { Refusal, names_a_repeat, refuse_repeats }
import ./rerouting { Movable }
import ./swapping { Kind, clash, has, is_allowed, is_settled, is_stuck, stay_stuck }
import ./touching { are_opposed, touch }

pub type Shape = closed | open

// The tours or the paths that keep some pins.
internal data Routes { shape: Shape, pins: Pins }

pub data Route {
  // The points' indexes, in the order that they're visited.
  order: List<Size>,
  // A link from each point in `order` to the next, and in a tour from the last to the first.
  links: List<Link>,
  // The order before any swaps.
  start: List<Size>,
  swaps: List<Swap>,
}

// True if the order has each point once, and each link goes from a point in it to the next.
pub spec fn visits_each_once(route: Route, count: Int) -> Bool {
  uses_each_once(route.order.map(point => Int(point)), count)
    and route.links.size <= count
    and every i, link in route.links {
      link.from == route.order[i] and link.to == route.order[if i == count - 1 { 0 } else { i + 1 }]
    }
}

// True if `start` has each point once, and the swaps lead from its links to the route's.
pub spec fn is_explained(route: Route, points: [Point]) -> Bool {
  uses_each_once(route.start.map(point => Int(point)), points.size)
    and route.links.size <= points.size
    and swaps_lead(points, first_links(route.start, route.links.size), route.swaps, route.links)
}

internal spec fn first_links(order: [Size], count: Int) -> [Link] {
  require 0 <= count <= order.size

  range_list(0, count)
    .map(i => Link { from: order[i], to: order[if i == order.size - 1 { 0 } else { i + 1 }] })
}

pub fn connect(shape: Shape, points: [Point], start: [Int]?) -> Route fails Refusal {
  claim if succeeds { visits_each_once(result, points.size) }
  claim if succeeds { are_untangled(points, points, result.links) }
  claim if succeeds { is_explained(result, points) }
  claim if succeeds and start is some(given) { result.start.map(point => Int(point)) == given }
  claim if succeeds {
    result.links.size == if shape == :closed { points.size } else { max(points.size - 1, 0) }
  }

  claim fails
    == (has_repeat(points)
      or (shape == :closed and are_all_in_line(points))
      or is_bad_start(start, points.size))
  claim if fails reason {
    if has_repeat(points) {
      names_a_repeat(reason, points)
    } else {
      reason
        == if shape == :closed and are_all_in_line(points) {
          :collinear_tour
        } else {
          :invalid_start
        }
    }
  }

  refuse_repeats(points)
  if shape == :closed and are_collinear(points) { fail :collinear_tour }
  var order = if start is some(given) {
    Permutation.of(given, points.size) else fail Refusal.invalid_start
  } else {
    Permutation.built(hilbert.curve_order(points), points.size)
  }

  kind = Routes { shape, pins: Pins.new() }
  (route, stuck) = swap_from(kind, points, edit order)
  proof nothing_is_stuck(kind, points, order, stuck)
  route
}

// Makes every swap that it can. Also returns at least one link from every two that are left in
// contact.
internal fn swap_from(
  kind: Routes,
  points: [Point],
  edit order: Permutation,
) -> (Route, List<Link>) {
  proved require kind.fits(points, order)

  spec route = result.0
  spec stuck = result.1
  claim kind.fits(points, order), is_settled(kind, points, order, stuck)
  claim route.order == order.items, route.start == old order.items
  claim visits_each_once(route, points.size), is_explained(route, points)
  claim route.links.size
    == if kind.shape == :closed { points.size } else { max(points.size - 1, 0) }
  claim every link in route.links { kind.runs(order, link) and is_valid(points, link) }
  claim every link: Link { is_among(route.links, link) == has(kind, order, link) }
  claim every link: Link {
    is_among(first_links(route.start, route.links.size), link) == has(kind, old order, link)
  }

  claim every swap in route.swaps { is_allowed(kind, points, swap) }
  claim if stuck.is_empty() { are_untangled(points, points, route.links) }

  first_order = copy order.items
  start_links = links_along(kind, order)
  prove uses_each_once(first_order.map(point => Int(point)), points.size)
  prove start_links == first_links(first_order, start_links.size)
  untangled = swapping.untangle(kind, points, edit order, start_links)
  final_links = links_along(kind, order)
  prove if untangled.stuck.is_empty() {
    every a in final_links {
      every b in final_links { not in_contact(points, a, b) }
    }
  }

  made = Route {
    order: order.items,
    links: final_links,
    start: first_order,
    swaps: untangled.swaps,
  }

  (made, untangled.stuck)
}

internal fn are_collinear(points: [Point]) -> Bool {
  proved require not has_repeat(points)
  claim result == are_all_in_line(points)

  points.size < 3 or points.all(point => side(points[0], points[1], point) == 0)
}

internal fn links_along(kind: Routes, order: Permutation) -> List<Link> {
  claim result.size
    == if kind.shape == :closed { order.items.size } else { max(order.items.size - 1, 0) }
  claim every at, link in result { link == link_at(order.items, at) }
  claim every link in result { kind.runs(order, link) }
  claim every link: Link { is_among(result, link) == has(kind, order, link) }

  count = match kind.shape {
    :closed => order.items.size
    :open => max(order.items.size - 1, 0)
  }

  List.filled_by(count, at => link_at(order.items, at))
}

internal fn link_at(order: [Size], at: Size) -> Link {
  Link { from: order[at], to: order[if at + 1 == order.size { 0 } else { at + 1 }] }
}

// The position that the route enters the link from, whichever way round the link is given.
fn position_of(order: Permutation, link: Link) -> Size {
  proved require link.from < order.items.size, link.to < order.items.size

  from = order.position_of(link.from)
  if link_at(order.items, from) == link { from } else { order.position_of(link.to) }
}

// The test that runs, for what `pins_are_in` says.
internal fn Routes.finds_pins_in(self, order: Permutation) -> Bool {
  claim result == @pins_are_in(order)

  @pins.are_within(order.items.size)
    and @pins.links.all(link => @joins(order, link) or @joins(order, link.reversed()))
    and (if @pins.first is some(point) { order.position_of(point) == 0 } else { true })
    and if @pins.last is some(point) {
      order.position_of(point) == order.items.size - 1
    } else {
      true
    }
}

// True if the order has every pinned link and end.
internal spec fn Routes.pins_are_in(self, order: Permutation) -> Bool {
  (every link: Link {
    if @pins.links.has(link) { has(self, order, link) }
  })
    and (if @pins.first is some(point) { order.items.size > 0 and order.items[0] == point })
    and if @pins.last is some(point) {
      order.items.size > 0 and order.items[order.items.size - 1] == point
    }
}

fn Routes.joins(self, order: Permutation, link: Link) -> Bool {
  proved require link.from < order.items.size, link.to < order.items.size
  claim result == @runs(order, link)

  at = order.position_of(link.from)
  link_at(order.items, at) == link and (@shape == :closed or at + 1 < order.items.size)
}

// A route's swap reverses the points at the positions in first..=last.
data Stretch { first: Size, last: Size }

pub Routes is Kind {
  spec fn fits(self, points: [Point], order: Permutation) -> Bool {
    not has_repeat(points)
      and order.items.size == points.size
      and (@shape == :open or (points.size >= 3 and @pins.first is none and @pins.last is none))
      and @pins_are_in(order)
  }

  spec fn runs(self, order: Permutation, link: Link) -> Bool {
    link.from < order.items.size
      and link.to < order.items.size
      and (order.rank(link.to) == order.rank(link.from) + 1
        or (@shape == :closed
          and order.rank(link.from) == order.items.size - 1
          and order.rank(link.to) == 0))
  }

  spec fn allows(self, points: [Point], link: Link) -> Bool {
    is_valid(points, link) and not @pins.holds(link)
  }

  spec fn are_stuck(self, points: [Point], order: Permutation, a: Link, b: Link) -> Bool {
    is_valid(points, a)
      and is_valid(points, b)
      and order.items.size == points.size
      and (@pins.holds(a) or @pins.holds(b) or are_opposed(drawn(points, a), drawn(points, b)))
      and (@shape == :closed
        or @pins.holds(b)
        or not ((@pins.first is none
            and order.rank(a.from) == 0
            and is_inside(drawn(points, b), points[a.from]))
          or (@pins.last is none
            and order.rank(a.to) == points.size - 1
            and is_inside(drawn(points, b), points[a.to]))))
  }

  fn can_swap(self, points: [Point], order: Permutation, a: Link, b: Link) -> Bool {
    find_stretch(self, points, order, a, b) is not none
  }

  fn swap(self, points: [Point], edit order: Permutation, a: Link, b: Link) -> Swap {
    stretch = find_stretch(self, points, order, a, b) else panic("these links can be swapped")
    reverse_stretch(self, points, edit order, stretch)
  }

  fn link_at_new_end(self, _points: [Point], order: Permutation, swap: Swap) -> Link? {
    // Only cutting one link short changes an end. At the path's front, that link keeps its `to`.
    if swap.added.size != 1 { return none }
    is_at_front = swap.added[0].to == swap.removed[0].to
    link_at(order.items, if is_at_front { 0 } else { order.items.size - 2 })
  }
}

fn reverse_stretch(
  kind: Routes,
  points: [Point],
  edit order: Permutation,
  stretch: Stretch,
) -> Swap {
  proved require kind.fits(points, order), is_shortening(kind.shape, points, order, stretch)
  proved require spares_pins(kind, order, stretch)
  claim order.items.size == old order.items.size, is_shorter(points, result)
  claim kind.fits(points, order), is_allowed(kind, points, result)
  claim every link in result.removed { has(kind, old order, link) }
  claim every link in result.added { not has(kind, old order, link) }
  claim every link: Link {
    has(kind, order, link)
      == (is_among(result.added, link)
        or (has(kind, old order, link) and not is_among(result.removed, link)))
  }

  removed = links_around(kind.shape, order, stretch)
  order.reverse(stretch.first, stretch.last)
  added = links_around(kind.shape, order, stretch)
  proof history.adds_up(points, added)
  Swap { removed, added }
}

// Returns the stretch whose reversal replaces one or both links, if that's shorter and undoes no
// pin.
fn find_stretch(kind: Routes, points: [Point], order: Permutation, a: Link, b: Link) -> Stretch? {
  proved require clash(kind, points, order, a, b)
  claim (result is none) == stay_stuck(kind, points, order, a, b)
  claim if result is some(stretch) {
    is_shortening(kind.shape, points, order, stretch) and spares_pins(kind, order, stretch)
  }

  i = min(position_of(order, a), position_of(order, b))
  j = max(position_of(order, a), position_of(order, b))
  earlier = segment_of(link_at(order.items, i), points)
  later = segment_of(link_at(order.items, j), points)
  proof {
    spec x = link_at(order.items, i)
    spec y = link_at(order.items, j)
    prove kind.runs(order, x) and kind.runs(order, y)
    prove (are_same(x, a) and are_same(y, b)) or (are_same(x, b) and are_same(y, a))
    links.contact_is_the_same(points, a, b, x, y)
    prove i < j
    prove earlier == drawn(points, x) and later == drawn(points, y)
    prove earlier.from != earlier.to and later.from != later.to
    prove touch(earlier, later)
    touching.one_line_is_mutual(earlier, later)
  }

  is_earlier_free = not kind.pins.has(link_at(order.items, i))
  is_later_free = not kind.pins.has(link_at(order.items, j))
  if is_earlier_free and is_later_free and rejoining_shortens(earlier, later) {
    return Stretch { first: i + 1, last: j }
  }

  if kind.shape == :closed { return none }

  // If an end of the path is inside a link, cut that link short there. The point that it let go of
  // becomes the new end.
  last = order.items.size - 1
  if i == 0 and kind.pins.first is none and is_later_free and later.has_inside(earlier.from) {
    Stretch { first: 0, last: j }
  } else if j + 1 == last
      and kind.pins.last is none
      and is_earlier_free
      and earlier.has_inside(later.to) {
    Stretch { first: i + 1, last }
  } else {
    none
  }
}

// The links that join the stretch to the rest of the route.
fn links_around(shape: Shape, order: Permutation, stretch: Stretch) -> List<Link> {
  has_next = shape == :closed or stretch.last < order.items.size - 1
  if stretch.first == 0 { return [link_at(order.items, stretch.last)] }
  leading_in = link_at(order.items, stretch.first - 1)
  if has_next { [leading_in, link_at(order.items, stretch.last)] } else { [leading_in] }
}

pub Routes is Movable {
  spec fn point_count(self, order: Permutation) -> Int { order.items.size }
  spec fn could_link(self, _count: Int, from: Size, to: Size) -> Bool { from != to }
  fn is_pinned(self, link: Link) -> Bool { @pins.has(link) }
  fn can_link(self, _order: Permutation, from: Size, to: Size) -> Bool { from != to }

  fn relink(self, edit order: Permutation, link: Link, target: Size) -> Swap? {
    size = order.items.size
    own = position_of(order, link)
    at = order.position_of(target)

    // To keep the route in one piece, both points have to let go on the same side. Past a path's
    // end there's nothing to let go of, and the path gets a new end.
    before = if at == 0 and @shape == :closed { size - 1 } else { at - 1 }
    other = if order.items[own] == link.from { at } else { before }
    stretch = Stretch { first: min(own, other) + 1, last: max(own, other) }
    if stretch.first >= stretch.last { return none }
    if @shape == :closed and stretch.last - stretch.first >= size - 2 { return none }
    if stretch.first == 0 and @pins.first is not none { return none }
    if stretch.last == size - 1 and @pins.last is not none { return none }

    removed = links_around(@shape, order, stretch)
    if removed.any(each => @pins.has(each)) { return none }
    order.reverse(stretch.first, stretch.last)
    Swap { removed, added: links_around(@shape, order, stretch) }
  }
}
