// A caller keeps part of a success that the package built, pins it, and calls again.

import ../untangle { pair_up, pinned_pairing }
import ./model { points_at }
import ./rules { expect_good_pinned_pairing }

test "places with a ring of labels are still paired when any one of their links is pinned" {
  places = points_at(
    [89, 95, 17, 58, 23, 15, 21, 32, 65, 93, 41, 15, 98],
    [38, 56, 70, 23, 59, 60, 65, 27, 49, 36, 60, 98, 73],
  )
  labels = points_at(
    [130, 121, 95, 60, 22, -10, -28, -28, -10, 22, 60, 95, 121],
    [50, 87, 116, 129, 125, 103, 69, 31, -3, -25, -29, -16, 13],
  )
  :untangled(own) = pair_up(places, labels) else panic("an overlap was left")
  pins = [own.links[each(0..13)]]
  outcome = pinned_pairing(places, labels, pins)
  expect_good_pinned_pairing(places, labels, pins, outcome)
  expect outcome is :untangled(_)
}
