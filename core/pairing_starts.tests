import ../tests/inputs { scatter }
import ../tests/model
import ../tests/rules { is_clear }
import ./links { segment_of }
import ./pairings

fn length_of(points: [Point], partners: Permutation) -> i128 {
  model.thousandths(joined_links(partners.items).map(link => segment_of(link, points)))
}

// In a thin strip, the first clear pairing that's found is often much longer.
test "rerouting leaves no contact, and never makes a pairing 5% longer" {
  var cleared = 0
  for seed in 0..30 {
    points = scatter(seed, 60, 40, 5)
    (first, second) = (points[..30], points[30..])
    halved = halving.partners(first, second)
    :overlapping(pairing, _) = pairings.connect(first, second, halved) else continue
    stuck = Permutation.built(pairing.links.map(link => Int(link.to)), 30)
    clear = reroute_within_limits(Pairs { pins: Pins.new() }, points, stuck, :plain) else continue
    expect is_clear(points, joined_links(clear.items))
    expect 100 * length_of(points, clear) < 105 * length_of(points, stuck)
    cleared += 1
  }

  expect cleared >= 5
}
