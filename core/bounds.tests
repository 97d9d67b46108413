import ../tests/inputs { at }

test "an upright link and a member who stands still have slopes too" {
  expect slope_of(Segment { from: at(3, 1), to: at(3, 5) }) == steepest
  expect slope_of(Segment { from: at(3, 5), to: at(3, 1) }) == -steepest
  expect slope_of(Segment { from: at(3, 1), to: at(3, 1) }) == -steepest
}
