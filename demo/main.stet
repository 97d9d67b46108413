// Makes a polygon, untangles a bow tie, and draws callout lines from some places to their labels.

import ../untangle { Link, Point, closed_tour, pair_up }

fn at(x: Int, y: Int) -> Point { Point { x, y } }

fn describe(links: [Link]) -> Text { links.map(link => "{link.from}-{link.to}").join(" and ") }

fn print_callouts(places: [Point], labels: [Point]) {
  match pair_up(places, labels) {
    :untangled(pairing) => for link in pairing.links {
      Console.print("place {link.from} gets label {link.to}")
    }
    :overlapping(_, overlaps) => for overlap in overlaps {
      Console.print("the lines {describe(overlap.links)} overlap, so move a label")
    }
  }
}

fn main() {
  polygon = closed_tour([at(0, 0), at(9, 8), at(4, 3), at(8, 1), at(1, 7), at(5, 9)])
  Console.print("a simple polygon: {polygon.order}")

  square = closed_tour([at(0, 0), at(4, 0), at(4, 4), at(0, 4)], start: [0, 2, 1, 3])
  for swap in square.swaps {
    Console.print("swapped {describe(swap.removed)} for {describe(swap.added)}")
  }

  print_callouts([at(2, 6), at(5, 1), at(1, 3)], [at(10, 0), at(10, 4), at(10, 8)])
  print_callouts([at(0, 0), at(1, 0)], [at(10, 0), at(11, 0)])
}
