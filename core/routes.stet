// Closed tours and open paths.

part proofs/routes

import ./geometry { Point, are_all_in_line, has_repeat, is_inside, rejoining_shortens, side }
import ./hilbert
import ./history { is_shorter, swaps_lead }
import ./lengths { are_opposed, distance }
import ./links {
  Link, Swap, are_same, are_untangled, drawn, in_contact, is_among, is_valid, segment_of,
}
import ./permutation { Permutation, is_bad_start, uses_each_once }
import ./proofs/strands { Walk }
import ./refusal { Refusal, names_a_repeat, refuse_repeats }
import ./swapping { Kind, clash, has, is_stuck, stay_stuck }
import ./touching { touch }

pub type Shape = closed | open

pub data Route {
  // The points' indexes, in the order that they're visited.
  order: List<Size>,
  // A link from each point in `order` to the next, and in a tour from the last to the first.
  links: List<Link>,
  // The order before any swaps.
  start: List<Size>,
  swaps: List<Swap>,
}

// True if the order has each point once, and each link goes from a point in it to the next.
pub spec fn visits_each_once(route: Route, count: Int) -> Bool {
  uses_each_once(route.order.map(point => Int(point)), count)
    and route.links.size <= count
    and every i, link in route.links {
      link.from == route.order[i] and link.to == route.order[if i == count - 1 { 0 } else { i + 1 }]
    }
}

// True if `start` has each point once, and the swaps lead from its links to the route's.
pub spec fn is_explained(route: Route, points: [Point]) -> Bool {
  uses_each_once(route.start.map(point => Int(point)), points.size)
    and route.links.size <= points.size
    and swaps_lead(points, first_links(route.start, route.links.size), route.swaps, route.links)
}

spec fn first_links(order: [Size], count: Int) -> [Link] {
  require 0 <= count <= order.size

  range_list(0, count)
    .map(i => Link { from: order[i], to: order[if i == order.size - 1 { 0 } else { i + 1 }] })
}

pub fn connect(shape: Shape, points: [Point], start: [Int]?) -> Route fails Refusal {
  claim if succeeds { visits_each_once(result, points.size) }
  claim if succeeds { are_untangled(points, points, result.links) }
  claim if succeeds { is_explained(result, points) }
  claim if succeeds and start is some(given) { result.start.map(point => Int(point)) == given }
  claim if succeeds {
    result.links.size == if shape == :closed { points.size } else { max(points.size - 1, 0) }
  }

  claim fails
    == (has_repeat(points)
      or (shape == :closed and are_all_in_line(points))
      or is_bad_start(start, points.size))
  claim if fails reason {
    if has_repeat(points) {
      names_a_repeat(reason, points)
    } else {
      reason
        == if shape == :closed and are_all_in_line(points) {
          :collinear_tour
        } else {
          :invalid_start
        }
    }
  }

  refuse_repeats(points)
  if shape == :closed and are_collinear(points) { fail :collinear_tour }
  var order = if start is some(given) {
    Permutation.of(given, points.size) else fail Refusal.invalid_start
  } else {
    Permutation.built(hilbert.curve_order(points), points.size)
  }

  first_order = copy order.items
  start_links = links_along(shape, order)
  prove uses_each_once(first_order.map(point => Int(point)), points.size)
  prove start_links == first_links(first_order, start_links.size)
  untangled = swapping.untangle(shape, points, edit order, start_links)

  proof nothing_is_stuck(shape, points, order, untangled.stuck)
  final_links = links_along(shape, order)
  prove every a in final_links {
    every b in final_links { not in_contact(points, a, b) }
  }

  Route { order: order.items, links: final_links, start: first_order, swaps: untangled.swaps }
}

fn are_collinear(points: [Point]) -> Bool {
  proved require not has_repeat(points)
  claim result == are_all_in_line(points)

  points.size < 3 or points.all(point => side(points[0], points[1], point) == 0)
}

fn links_along(shape: Shape, order: Permutation) -> List<Link> {
  claim result.size
    == if shape == :closed { order.items.size } else { max(order.items.size - 1, 0) }
  claim every at, link in result { link == link_at(order.items, at) }
  claim every link in result { shape.runs(order, link) }
  claim every link: Link { is_among(result, link) == has(shape, order, link) }

  count = match shape {
    :closed => order.items.size
    :open => max(order.items.size - 1, 0)
  }

  List.filled_by(count, at => link_at(order.items, at))
}

fn link_at(order: [Size], at: Size) -> Link {
  Link { from: order[at], to: order[if at + 1 == order.size { 0 } else { at + 1 }] }
}

// The position that the route enters the link from, whichever way round the link is given.
fn position_of(order: Permutation, link: Link) -> Size {
  proved require link.from < order.items.size, link.to < order.items.size

  from = order.position_of(link.from)
  if link_at(order.items, from) == link { from } else { order.position_of(link.to) }
}

// A route's swap reverses the points at the positions in first..=last.
data Stretch { first: Size, last: Size }

Shape is Kind {
  spec fn fits(self, points: [Point], size: Int) -> Bool {
    size == points.size and (self == :open or size >= 3)
  }

  spec fn runs(self, order: Permutation, link: Link) -> Bool {
    link.from < order.items.size
      and link.to < order.items.size
      and (order.rank(link.to) == order.rank(link.from) + 1
        or (self == :closed
          and order.rank(link.from) == order.items.size - 1
          and order.rank(link.to) == 0))
  }

  spec fn allows(self, points: [Point], link: Link) -> Bool { is_valid(points, link) }

  spec fn are_stuck(self, points: [Point], order: Permutation, a: Link, b: Link) -> Bool {
    is_valid(points, a)
      and is_valid(points, b)
      and order.items.size == points.size
      and are_opposed(drawn(points, a), drawn(points, b))
      and (self == :closed
        or not ((order.rank(a.from) == 0 and is_inside(drawn(points, b), points[a.from]))
          or (order.rank(a.to) == points.size - 1 and is_inside(drawn(points, b), points[a.to]))))
  }

  fn can_swap(self, points: [Point], order: Permutation, a: Link, b: Link) -> Bool {
    find_stretch(self, points, order, a, b) is not none
  }

  fn swap(self, points: [Point], edit order: Permutation, a: Link, b: Link) -> Swap {
    stretch = find_stretch(self, points, order, a, b) else panic("these links can be swapped")
    reverse_stretch(self, points, edit order, stretch)
  }

  fn link_at_new_end(self, _points: [Point], order: Permutation, swap: Swap) -> Link? {
    // Only cutting one link short changes an end. At the path's front, that link keeps its `to`.
    if swap.added.size != 1 { return none }
    is_at_front = swap.added[0].to == swap.removed[0].to
    link_at(order.items, if is_at_front { 0 } else { order.items.size - 2 })
  }
}

fn reverse_stretch(
  shape: Shape,
  points: [Point],
  edit order: Permutation,
  stretch: Stretch,
) -> Swap {
  proved require shape.fits(points, order.items.size), is_shortening(shape, points, order, stretch)
  claim order.items.size == old order.items.size, is_shorter(points, result)
  claim every link in result.removed { has(shape, old order, link) }
  claim every link in result.added { not has(shape, old order, link) }
  claim every link: Link {
    has(shape, order, link)
      == (is_among(result.added, link)
        or (has(shape, old order, link) and not is_among(result.removed, link)))
  }

  removed = links_around(shape, order, stretch)
  order.reverse(stretch.first, stretch.last)
  added = links_around(shape, order, stretch)
  proof history.adds_up(points, added)
  Swap { removed, added }
}

// Returns the stretch whose reversal replaces one or both links, if that's shorter.
fn find_stretch(shape: Shape, points: [Point], order: Permutation, a: Link, b: Link) -> Stretch? {
  proved require clash(shape, points, order, a, b)
  claim (result is none) == stay_stuck(shape, points, order, a, b)
  claim if result is some(stretch) { is_shortening(shape, points, order, stretch) }

  i = min(position_of(order, a), position_of(order, b))
  j = max(position_of(order, a), position_of(order, b))
  earlier = segment_of(link_at(order.items, i), points)
  later = segment_of(link_at(order.items, j), points)
  proof {
    spec x = link_at(order.items, i)
    spec y = link_at(order.items, j)
    prove shape.runs(order, x) and shape.runs(order, y)
    prove (are_same(x, a) and are_same(y, b)) or (are_same(x, b) and are_same(y, a))
    links.contact_is_the_same(points, a, b, x, y)
    prove i < j
    prove earlier == drawn(points, x) and later == drawn(points, y)
    prove earlier.from != earlier.to and later.from != later.to
    prove touch(earlier, later)
    touching.one_line_is_mutual(earlier, later)
  }

  if rejoining_shortens(earlier, later) { return Stretch { first: i + 1, last: j } }
  if shape == :closed { return none }

  // If an end of the path is inside a link, cut that link short there. The point that it let go of
  // becomes the new end.
  last = order.items.size - 1
  if i == 0 and later.has_inside(earlier.from) {
    Stretch { first: 0, last: j }
  } else if j + 1 == last and earlier.has_inside(later.to) {
    Stretch { first: i + 1, last }
  } else {
    none
  }
}

// The links that join the stretch to the rest of the route.
fn links_around(shape: Shape, order: Permutation, stretch: Stretch) -> List<Link> {
  has_next = shape == :closed or stretch.last < order.items.size - 1
  if stretch.first == 0 { return [link_at(order.items, stretch.last)] }
  leading_in = link_at(order.items, stretch.first - 1)
  if has_next { [leading_in, link_at(order.items, stretch.last)] } else { [leading_in] }
}
