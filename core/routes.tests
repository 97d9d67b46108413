import ../tests/inputs { grid, square }

fn untangled_order(shape: Shape, points: [Point], take pins: Pins, start: [Int]) -> List<Size> {
  kind = Routes { shape, pins }
  var order = Permutation.built(start, points.size)
  expect kind.finds_pins_in(order)
  (route, _) = swap_from(kind, points, edit order)
  route.order
}

test "a pinned link isn't swapped, whichever way round it's given" {
  crossing = each(Link { from: 0, to: 2 }, Link { from: 2, to: 0 }, Link { from: 1, to: 3 })
  expect untangled_order(:closed, square, Pins.new([crossing]), [0, 2, 1, 3]) == [0, 2, 1, 3]

  aside = Link { from: 1, to: 2 }
  expect untangled_order(:closed, square, Pins.new([aside]), [0, 2, 1, 3]) == [0, 1, 2, 3]
}

test "a path gets a new end unless that end, or the link that it's on, is pinned" {
  line = grid(3, 1)
  start = each([1, 0, 2], [2, 0, 1])
  (inner, outer) = if start[0] == 1 {
    (Pins.new(first: 1), Pins.new(last: 2))
  } else {
    (Pins.new(last: 1), Pins.new(first: 2))
  }

  expect untangled_order(:open, line, inner, start)[1] == 0
  expect untangled_order(:open, line, Pins.new([Link { from: 0, to: 2 }]), start)[1] == 0
  expect untangled_order(:open, line, outer, start)[1] == 1
  expect untangled_order(:open, line, Pins.new([Link { from: 0, to: 1 }]), start)[1] == 1
}
