import ../tests/inputs { at }
import ../tests/model

// The total of a link from the origin to each of the points.
fn total_from_origin(ends: [Point]) -> i128 {
  links = List.filled_by(ends.size, to => Link { from: ends.size, to })
  total_in_thousandths(ends + [at(0, 0)], links)
}

test "the total is rounded once, to the nearest thousandth" {
  expect total_from_origin([]) == 0
  expect total_from_origin([at(0, 0)]) == 0
  expect total_from_origin([at(-3, 4)]) == 5000
  expect total_from_origin([at(1, 1)]) == 1414
  expect total_from_origin([at(2, -3)]) == 3606
  expect total_from_origin(List.filled(1000, at(1, 1))) == 1_414_214
}

test "the longest link doesn't overflow" {
  corners = [at(Int.min_value(), Int.min_value()), at(Int.max_value(), Int.max_value())]
  total = total_in_thousandths(corners, [Link { from: 0, to: 1 }])
  expect "{total}" == "26087635650665564423285"
}

// Each of these lengths is within 2^-72 of its run plus half a thousandth.
test "a link that's nearly halfway between two thousandths is rounded the right way" {
  rise = 1 << 26
  run = 1000 * rise * rise
  expect total_from_origin([at(run, rise)]) == i128(run) * 1000
  expect total_from_origin([at(run - 1, rise)]) == i128(run - 1) * 1000 + 1
}

// Links with slopes of 1, 2, 3 and so on.
fn fan(runs: [Int]) -> List<Point> {
  List.filled_by(runs.size, i => at(runs[i], runs[i] * (i + 1)))
}

// These runs were found by lattice reduction, and their totals worked out to 1,000 bits.
test "so is a total that's only 2^-290 from halfway" {
  just_below = fan([
    4385281185705452, 4315449939201126, 4786596749658510,
    4202985390263030, 4852228337983083, 4184325365983365,
  ])
  just_above = fan([
    4450711249969105, 5005975145495427, 4907280430010968,
    4276645847205203, 4635153541791577, 4465465311640415,
  ])
  expect "{total_from_origin(just_below)}" == "98511128752420914000"
  expect "{total_from_origin(just_above)}" == "101436306194393074001"
}

test "any links have the model's total" (points: List<Point>) {
  links = List.filled_by(points.size, from => Link { from, to: (from + 1) % points.size })
  expect total_in_thousandths(points, links)
    == model.thousandths(links.map(link => segment_of(link, points)))
}
