// What it means to round a total length to the nearest thousandth. Only claims use this.

part proofs/totals

import ./distances { distance_in, scale }
import ./geometry { Point }
import ./history { applies_to, each_shortens, is_shorter, replay, swapped, swaps_lead }
import ./links { Link, Swap, are_same, is_among, is_valid }

// How many units there are in a length of 1.
spec data Precision { units: Int }

// True if the links' total length rounds to this many thousandths, as some precision shows.
pub spec fn rounds_to(points: [Point], some_links: [Link], thousandths: Int) -> Bool {
  any precision: Precision { shows(precision.units, points, some_links, thousandths) }
}

// The true total is at least `least`, and at most a unit for each link more.
spec fn shows(units: Int, points: [Point], some_links: [Link], thousandths: Int) -> Bool {
  least = total_in(units, points, some_links)
  is_nearest(thousandths, least, units) and is_nearest(thousandths, least + some_links.size, units)
}

// True if `total` units are within half a thousandth of `thousandths`.
pub spec fn is_nearest(thousandths: Int, total: Int, units: Int) -> Bool {
  units > 0 and (2 * thousandths - 1) * units <= 2000 * total < (2 * thousandths + 1) * units
}

// The total with each link rounded down to a whole unit.
pub spec fn total_in(units: Int, points: [Point], some_links: [Link]) -> Int {
  some_links.sum(link => length_in(units, points, link))
}

spec fn length_in(units: Int, points: [Point], link: Link) -> Int {
  claim result >= 0

  if link.from < points.size and link.to < points.size {
    distance_in(units, points[link.from], points[link.to])
  } else {
    0
  }
}
