# untangle
Connects distinct integer points with straight links that don't cross: as a simple polygon, as an open path, or as pairs between two equal groups. It builds a starting arrangement or takes yours, and then swaps links that cross or touch for shorter ones. The result is free of crossings, but isn't the shortest possible.

Add it to a Stet project with `stet add PATH/TO/untangle shapes/untangle`.

```stet
import shapes/untangle { Point, closed_tour, pair_up }

fn at(x: Int, y: Int) -> Point { Point { x, y } }

fn main() {
  corners = [at(0, 0), at(4, 0), at(4, 4), at(0, 4)]
  tour = closed_tour(corners, start: [0, 2, 1, 3])  // Leave out `start` to have one built.
  Console.print("{tour.order} after {tour.swaps.size} swap")  // [0, 1, 2, 3] after 1 swap

  match pair_up([at(0, 0), at(0, 2)], [at(5, 2), at(5, 0)]) {
    :untangled(pairing) => for link in pairing.links {
      Console.print("{link.from} goes to {link.to}")  // 0 goes to 1, and 1 goes to 0
    }
    :overlapping(_, overlaps) => Console.print("{overlaps.size} overlaps are left")
  }
}
```
demo/main.stet is a longer example, which `stet run demo/main.stet` runs.

## Calls
| Call | The optional `start` | Returns |
|-|-|-|
| `closed_tour(points, start)` | The points' indexes, in visiting order | `Route { order, links, start, swaps }` |
| `open_path(points, start)` | The same | The same, with no link from the last point to the first |
| `pair_up(first, second, start)` | For each point in `first`, its partner's index in `second` | `:untangled(pairing)` or `:overlapping(pairing, overlaps)`, with a `Pairing { links, start, swaps }` |

- A coordinate is any Int, and contacts are decided exactly.
- A `Link { from, to }` holds two indexes. In a pairing, `from` is in `first` and `to` is in `second`.
- Links may not cross, overlap or pass through another point. Neighbors in a tour or a path share their common point, and may continue in a straight line.
- Each `Swap { removed, added }` makes the total length strictly shorter. Applied in order to `start`, they give `links`. In a tour or a path a swap reverses part of the route, so a link may be named in either direction.
- Tours and paths always come out untangled. A pairing can be left with links that run the same way along one line, as when a row of points slides along itself. Each `Overlap { links }` lists the links on one such stretch.
- A call fails with a `Refusal`: `:repeated_point(point)`, `:collinear_tour`, `:unequal_groups(first_size, second_size)` or `:invalid_start`.

## Speed
These are times for random points, on one core.

| Input | Time |
|-|-|
| A built tour or path of 100,000 points, or of a million | 0.2 s, or 4 s |
| A built pairing of two mingled groups of 100,000, or of a million | 0.9 s, or 14 s |
| Your own shuffled tour of 10,000 points, or of 50,000 | 0.7 s, or 23 s |
| A pairing of two groups of 10,000 that are far apart on a slant, built or shuffled | 1.2 s, or 4.5 s |

The last two grow with about the square of the size, and so does a pairing with thousands of links on one line.

## What's proved
For every call that returns:
- A tour or a path has each point exactly once, and its links join each point to the next.
- A pairing links each point of the first group to a different point of the second, and leaves none out.
- A call is refused exactly when a point is repeated, a tour's points are all on one line (as fewer than three always are), the groups differ in size, or your start doesn't use each point once.
- The test of whether two links are in contact never misses a crossing, a touch or an overlap, at any coordinates. Applying it to all the links that might meet is only tested.

## What's only tested or checked
These are tested against a plain model, on crowded grids and at the limits of Int:
- No contact remains in a success, and a pairing's overlaps are all reported.
- Every swap is strictly shorter, so every call ends, and the swaps lead from the start to the links.

Which reason a refusal gives is tested by examples. That a built start uses each point once, and that the search left no contact that it found in a tour or a path, is checked on every call, which would otherwise panic.
