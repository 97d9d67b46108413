part of routes

spec fn is_shortening(shape: Shape, points: [Point], order: Permutation, stretch: Stretch) -> Bool {
  if not (order.items.size == points.size and is_proper(shape, points.size, stretch)) {
    return false
  }

  first = points[order.items[stretch.first]]
  last = points[order.items[stretch.last]]
  var saved = 0
  if stretch.first > 0 {
    previous = points[order.items[stretch.first - 1]]
    saved += distance(previous, first) - distance(previous, last) - 1
  }

  if shape == :closed or stretch.last < points.size - 1 {
    next = points[order.items[if stretch.last == points.size - 1 { 0 } else { stretch.last + 1 }]]
    saved += distance(last, next) - distance(first, next) - 1
  }

  saved >= 0
}

// True if reversing the stretch changes which points are linked.
spec fn is_proper(shape: Shape, size: Int, stretch: Stretch) -> Bool {
  stretch.first < stretch.last < size and match shape {
    :closed => stretch.first > 0 and stretch.last - stretch.first < size - 2
    :open => stretch.last - stretch.first < size - 1
  }
}
