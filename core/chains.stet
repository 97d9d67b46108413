// Builds a route's order around its pins. Pinned links join points into chains, and a route has to
// go along each chain from one end to the other.

import ./pins { Pins }

// Returns the points in `preferred`'s order, but with each chain in one piece, and any pinned ends
// at the ends. If that order doesn't keep the pins, then none does.
internal fn order_around(pins: Pins, preferred: [Int]) -> List<Int> {
  require pins.are_within(preferred.size)

  var neighbors = List.filled(preferred.size, List<Int>())
  for link in pins.links {
    if link.from > link.to and pins.links.has(link.reversed()) { continue }
    neighbors[link.from].push(link.to)
    neighbors[link.to].push(link.from)
  }

  var is_placed = List.filled(preferred.size, false), order = List<Int>(), tail = List<Int>()
  if pins.first is some(point) { follow(neighbors, point, edit is_placed, edit order) }
  if pins.last is some(point) { follow(neighbors, point, edit is_placed, edit tail) }
  for point in preferred {
    if neighbors[point].size < 2 { follow(neighbors, point, edit is_placed, edit order) }
  }

  // All that can be left is loops, which have no end to begin at. One may be a whole tour.
  for point in preferred { follow(neighbors, point, edit is_placed, edit order) }

  order + tail.reversed()
}

// Adds what's left of a chain to the order, beginning at `from`.
fn follow(neighbors: [List<Int>], from: Int, edit is_placed: [Bool], edit order: List<Int>) {
  var point = from
  while not is_placed[point] {
    decreases is_placed.count(each => not each)

    is_placed[point] = true
    order.push(point)
    point = neighbors[point].first_where(next => not is_placed[next]) else return
  }
}
