// Closed tours and open paths.

import ./geometry { Point, are_all_in_line, has_repeat, rejoining_shortens, side }
import ./hilbert
import ./links { Link, Swap, segment_of }
import ./permutation { Permutation, is_bad_start, uses_each_once }
import ./refusal { Refusal, names_a_repeat, refuse_repeats }
import ./swapping

pub type Shape = closed | open

pub data Route {
  // The points' indexes, in the order that they're visited.
  order: List<Size>,
  // A link from each point in `order` to the next, and in a tour from the last to the first.
  links: List<Link>,
  // The order before any swaps.
  start: List<Size>,
  swaps: List<Swap>,
}

// True if the order has each point once, and each link goes from a point in it to the next.
pub spec fn visits_each_once(route: Route, count: Int) -> Bool {
  uses_each_once(route.order.map(point => Int(point)), count)
    and route.links.size <= count
    and every i, link in route.links {
      link.from == route.order[i] and link.to == route.order[if i == count - 1 { 0 } else { i + 1 }]
    }
}

pub fn connect(shape: Shape, points: [Point], start: [Int]?) -> Route fails Refusal {
  claim if succeeds { visits_each_once(result, points.size) }
  claim if succeeds {
    result.links.size == if shape == :closed { points.size } else { max(points.size - 1, 0) }
  }

  claim fails
    == (has_repeat(points)
      or (shape == :closed and are_all_in_line(points))
      or is_bad_start(start, points.size))
  claim if fails reason {
    if has_repeat(points) {
      names_a_repeat(reason, points)
    } else {
      reason
        == if shape == :closed and are_all_in_line(points) {
          :collinear_tour
        } else {
          :invalid_start
        }
    }
  }

  refuse_repeats(points)
  if shape == :closed and are_collinear(points) { fail :collinear_tour }
  var order = if start is some(given) {
    Permutation.of(given, points.size) else fail Refusal.invalid_start
  } else {
    Permutation.built(hilbert.curve_order(points), points.size)
  }

  first_order = copy order.items
  untangled = swapping.untangle(points, links_along(shape, first_order), (a, b) => {
    invariant order.items.size == points.size

    try_swap(edit order, shape, points, a, b)
  })

  // Only links that overlap in opposite directions can't be swapped. Follow such an overlap until
  // one of its strands turns or ends. Unless a whole tour is on that line, this finds a corner or
  // an end that's inside a link. One of a corner's own links then either leaves the line or runs
  // the same way as that link, and so can be swapped with it. An end has a swap of its own.
  if not untangled.stuck.is_empty() { panic("a route in contact with itself always has a swap") }

  Route {
    order: order.items,
    links: links_along(shape, order.items),
    start: first_order,
    swaps: untangled.swaps,
  }
}

fn are_collinear(points: [Point]) -> Bool {
  proved require not has_repeat(points)
  claim result == are_all_in_line(points)

  points.size < 3 or points.all(point => side(points[0], points[1], point) == 0)
}

fn links_along(shape: Shape, order: [Size]) -> List<Link> {
  count = match shape {
    :closed => order.size
    :open => max(order.size - 1, 0)
  }

  List.filled_by(count, at => link_at(order, at))
}

fn link_at(order: [Size], at: Size) -> Link {
  Link { from: order[at], to: order[if at + 1 == order.size { 0 } else { at + 1 }] }
}

// The position that the route enters the link from, whichever way round the link is given.
fn position_of(order: Permutation, link: Link) -> Size {
  from = order.position_of(link.from)
  if link_at(order.items, from) == link { from } else { order.position_of(link.to) }
}

fn try_swap(edit order: Permutation, shape: Shape, points: [Point], a: Link, b: Link) -> Swap? {
  claim order.items.size == old order.items.size

  i = min(position_of(order, a), position_of(order, b))
  j = max(position_of(order, a), position_of(order, b))
  earlier = link_at(order.items, i)
  later = link_at(order.items, j)
  if rejoining_shortens(segment_of(earlier, points), segment_of(later, points)) {
    order.reverse(i + 1, j)
    return Swap {
      removed: [earlier, later],
      added: [link_at(order.items, i), link_at(order.items, j)],
    }
  }

  if shape == :closed { return none }

  // If an end of the path is inside a link, cut that link short there. The point that it let go of
  // becomes the new end.
  last = order.items.size - 1
  if i == 0 and segment_of(later, points).has_inside(points[order.items[0]]) {
    order.reverse(0, j)
    Swap { removed: [later], added: [link_at(order.items, j)] }
  } else if j + 1 == last and segment_of(earlier, points).has_inside(points[order.items[last]]) {
    order.reverse(i + 1, last)
    Swap { removed: [earlier], added: [link_at(order.items, i)] }
  } else {
    none
  }
}
