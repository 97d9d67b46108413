import ../tests/inputs { all_link_sets, all_orders, indexes, link }
import ../tests/rules { Shape, has_pins }
import ./links { Link }

test "a chain goes where its first end was, and the other points keep their order" {
  expect order_around(Pins.new(), [3, 1, 0, 2]) == [3, 1, 0, 2]
  expect order_around(Pins.new([link(4, 0), link(0, 2), link(2, 0)]), indexes(6))
    == [1, 2, 0, 4, 3, 5]
  expect order_around(Pins.new([link(1, 4)], first: 3, last: 1), indexes(5)) == [3, 0, 2, 4, 1]
}

fn expect_kept_if_possible(
  orders: [List<Int>],
  shape: Shape,
  pins: [Link],
  first: Int?,
  last: Int?,
) {
  order = order_around(Pins.new(pins, first, last), orders[0])
  expect order.sorted() == indexes(order.size) and order.size == orders[0].size
  expect has_pins(order, shape, pins, first, last)
    or not orders.any(other => has_pins(other, shape, pins, first, last))
}

test "a tour's order keeps the pins whenever any order does" {
  count = each(3..6)
  orders = all_orders(count)
  for pins in all_link_sets(count) { expect_kept_if_possible(orders, :tour, pins, none, none) }
}

test "a path's order keeps the pins whenever any order does" {
  count = each(0..6)
  orders = all_orders(count)
  end_choices: List<Int?> = [none] + indexes(count).map(point => some(point))
  for pins in all_link_sets(count) {
    for first in end_choices {
      for last in end_choices { expect_kept_if_possible(orders, :path, pins, first, last) }
    }
  }
}
