# untangle
Connects distinct integer points with straight links that don't cross: as a simple polygon, as an open path, or as pairs between two equal groups. It builds a starting arrangement or takes yours, and then swaps links that cross or touch for shorter ones. The result is free of crossings, but isn't the shortest possible. You can pin the parts that you already know, and have the rest untangled around them.

Add it to a Stet project with `stet add PATH/TO/untangle shapes/untangle`.

```stet
import shapes/untangle { Point, closed_tour, pair_up, route_lengths }

fn at(x: Int, y: Int) -> Point { Point { x, y } }

fn main() {
  corners = [at(0, 0), at(4, 0), at(4, 4), at(0, 4)]
  tour = closed_tour(corners, start: [0, 2, 1, 3])  // Leave out `start` to have one built.
  Console.print("{tour.order} after {tour.swaps.size} swap")  // [0, 1, 2, 3] after 1 swap

  lengths = route_lengths(corners, tour)  // In thousandths of a unit.
  Console.print("{lengths.answer} long, down from {lengths.start}")  // 16000 long, down from 19314

  match pair_up([at(0, 0), at(0, 2)], [at(5, 2), at(5, 0)]) {
    :untangled(pairing) => for link in pairing.links {
      Console.print("{link.from} goes to {link.to}")  // 0 goes to 1, and 1 goes to 0
    }
    :overlapping(_, overlaps) => Console.print("{overlaps.size} overlaps are left")
  }
}
```
demo/main.stet is a longer example, which `stet run demo/main.stet` runs.

## Calls
| Call | The optional `start` | Returns |
|-|-|-|
| `closed_tour(points, start)` | The points' indexes, in visiting order | `Route { order, links, start, swaps }` |
| `open_path(points, start)` | The same | The same, with no link from the last point to the first. Its ends may differ from your start's |
| `pair_up(first, second, start)` | For each point in `first`, its partner's index in `second` | `:untangled(pairing)` or `:overlapping(pairing, overlaps)`, with a `Pairing { links, start, swaps }` |

- A coordinate is any Int, and contacts are decided exactly.
- A `Link { from, to }` holds two indexes. In a pairing, `from` is in `first` and `to` is in `second`.
- Links may not cross, overlap or pass through another point. Neighbors in a tour or a path share their common point, and may continue in a straight line.
- Each `Swap { removed, added }` makes the total length strictly shorter. Applied in order to `start`, they give `links`. In a tour or a path a swap reverses part of the route, so a link may be named in either direction.
- Without pins, tours and paths always come out untangled. A pairing can be left with links that run the same way along one line, as when a row of points slides along itself. Each `Overlap { links }` lists the links on one such stretch. If you gave the start, or there are more than 10 pairs, another pairing of the same points may have no overlap.
- A call fails with a `Refusal`: `:repeated_point(point)`, `:collinear_tour`, `:unequal_groups(first_size, second_size)` or `:invalid_start`.

Above 10 pairs, a built pairing **may miss** a clear answer. It pairs a few points again around each overlap, and then reroutes the links that still overlap, unless that adds over 4% to the total length. This is how often it succeeded with random points from a grid. The other calls may have had no clear pairing at all.

| Pairs | Grid | Successes |
|-|-|-|
| 100 | 30 × 30 | 99% |
| 1,000 | 100 × 100 | 99% |
| 10,000 | 1,000 × 1,000 | 99% |
| 11 | 6 × 4, which is nearly full | 92% |
| 1,000 | 50 × 50, which is 80% full | 51% |
| 1,000 | From 400 × 250 to 250 × 400 | 35% |
| 100 | 100 × 5, a thin strip | 14% |
| 1,000 | Two of 100 × 100, side by side on the same rows | None in 100 |
| 100,000 | 1,000 × 1,000 | None in 10 |

## Pins
```stet
import shapes/untangle { Link, PathPins, Point, pinned_pairing, pinned_path }

fn at(x: Int, y: Int) -> Point { Point { x, y } }

fn main() {
  corners = [at(0, 0), at(4, 0), at(4, 4), at(0, 4)]
  match pinned_path(corners, PathPins { first: 0, last: 1 }) {
    :untangled(path) => Console.print("{path.order}")  // [0, 3, 2, 1]
    :blocked(_, contacts) => Console.print("{contacts.size} links are in contact")
  }

  // The member at (2, 0) stands still, so nobody may go from (0, 0) to (4, 0).
  before = [at(0, 0), at(2, 0), at(4, 9)]
  after = [at(4, 0), at(2, 0), at(0, 9)]
  match pinned_pairing(before, after, [Link { from: 1, to: 1 }]) {
    :untangled(pairing) => Console.print("{pairing.links.map(link => link.to)}")  // [2, 1, 0]
    :overlapping(_, overlaps) => Console.print("{overlaps.size} overlaps are left")
    :blocked(_, contacts) => Console.print("{contacts.size} links are in contact")
  }
}
```

| Call | `pins` | Returns |
|-|-|-|
| `pinned_tour(points, pins, start)` | A list of links, in either direction | `:untangled(route)` or `:blocked(route, contacts)` |
| `pinned_path(points, pins, start)` | `PathPins { links, first, last }`, each of which is optional | The same |
| `pinned_pairing(first, second, pins, start)` | A list of links, from `first` to `second` | `:untangled(pairing)`, `:overlapping(pairing, overlaps)` or `:blocked(pairing, contacts)` |

- The start and the answer keep every pin, and no swap undoes one. A pin that's given twice counts once. With no pins, you get the arrangement that the plain call gives.
- In a pairing, a pinned link may join two points at one position. That member stands still, and is in contact with any link that passes through it. No other repeat is allowed.
- Only `:untangled` is a success. A pairing is `:overlapping` if its only contacts are overlaps between unpinned links. Any other contact makes the answer `:blocked`, even one between two pins. `contacts` then has every link that's in contact with another, in the order of `links`. Two unpinned ones only ever overlap along a line.
- Your own `start` is only changed by swaps that shorten it, so a pin that's in its way often blocks it. A built start works around the pins, even if that's longer.
- **You can keep any part of a success, and call again.** If the call with no pins and no start succeeds, and its answer keeps every pin, then the call with those pins and no start succeeds too, at any size. Its answer needn't be the same one.
- With up to 9 points in a tour or a path, or up to 10 pairs, a built start succeeds whenever any arrangement that keeps the pins is clear. **With other pins, a larger one may miss,** so `:blocked` doesn't mean that there's none. With 100 scattered points and five pins from an untangled arrangement, it missed once in 8,000 tries. Pairings are blocked much more often on crowded grids, and usually are if a pin runs far across both groups.
- Many pins from some other arrangement often miss. That includes an answer to a call that had pins or a start. With 30% of such an arrangement's links pinned, 1,000 pairs were blocked 14 times in 20, and with 5%, 10,000 pairs were blocked every time. **Pass that arrangement as the `start`,** and if it's clear, it comes back as a success.
- A call fails with a `PinnedRefusal`, which is the first of these that applies: `:unequal_groups(first_size, second_size)`, `:repeated_point(point)`, `:collinear_tour`, `:invalid_pins` or `:invalid_start`. Pins are invalid if no arrangement could keep them, even if links might cross. A start that doesn't keep the pins is invalid.

## Lengths
| Call | For |
|-|-|
| `route_lengths(points, route)` | The `Route` of any tour or path, with pins or without, even if it's blocked |
| `pairing_lengths(first, second, pairing)` | The `Pairing` of any outcome |

- Both return `Lengths { answer, start }`, which are the total length of the answer's links and that of its start. Pass the points that the answer was made from. Another number of points panics, but other points of the same number are measured as they are.
- Each is a whole count of thousandths of a unit. It's an `i128`, since one long link can overflow an Int. The exact total is rounded once, to the nearest thousandth.
- A tour includes the link back to its first point, and a path doesn't. Links that overlap each count in full, and a member who stands still adds nothing.
- `answer` is never more than `start`, and they're equal if there were no swaps. They can also be equal after swaps that saved less than a thousandth.

## Speed
These are times on one core. The points are random unless they're in a grid or a row.

| Quick inputs | Time |
|-|-|
| A built tour or path of 100,000 points, or of a million | 0.2 s, or 3 s |
| A built pairing of two mingled groups of 100,000, or of a million | 0.9 s, or 14 s |
| A built pairing from a wide formation to a tall one: grids of 100,000, or random groups of 50,000 | 2 s, or 1 s |
| A built pairing of two groups that are far apart, of 10,000 or of 100,000 | 0.1 s, or 3.5 s |
| Your own path of 100,000 points in order of x, of x + y or along any other slant | 1.5 s |
| A built tour or path of 100,000 points with a few pins, short or long | 0.2 s, or up to 5 s |
| A built pairing of two mingled groups of 100,000 with a few pins, short or long | 2 s, or up to 8 s |
| The same with 30,000 pins from its own answer | 7 s |
| Both lengths of an answer with 100,000 links, or with a million | 0.1 s, or 1 s |

Long links take longer than short ones, **whether the points are random or not.** Where they run side by side, ten times the points take 30 to 50 times as long. These are slower still, and most grow with about the square of the size.

| Slow inputs | Time |
|-|-|
| Groups that are spread differently, so that links fan out. From a square to one twice as wide around it, with 100,000 pairs or 400,000 | 10 s, or 150 s |
| The same with 100,000 pairs, from a bell-shaped cloud to a square around it, or from two clusters to one between them | 15 s, or 5 s |
| Your own tour in order of angle around the center, of 100,000 points or of 300,000 | 2 s, or 12 s |
| Your own tour of 100,000 points in order of distance from the center | 25 s |
| Your own shuffled tour of 10,000 points, or of 50,000 | 0.3 s, or 6 s |
| Your own shuffled pairing of two groups that are far apart, of 10,000 or of 100,000 | 0.5 s, or 35 s |
| A route that doubles back along a line, as a built one may. A path along a line of 100,000 points, or of a million | 0.8 s, or 32 s |
| Long links that pass close to many others. A tour of 100,000 points in line and one just beside them | 11 s |
| Pins that are in the way of many long links. Two groups of 10,000 that are far apart, with two pins across the others | 2 s |
| Many pins that cross each other. A shuffled tour of 10,000 points that's all pinned | 6 s |
| Many links that overlap. A row of 10,000 that slides along itself, or of 100,000 | 3 s, or 5 minutes |
| The same in a grid of 100,000 that marches along its rows, or with 100,000 pairs on a 20,000 × 20 grid | 6 s, or 28 s |

A built start searches for a while before it settles for a contact. For 100 pairs without pins, that's 0.01 s if many overlaps are left, and a few tenths of a second if only one is. A call with pins that can't build around them also makes the call without pins, and takes that much longer.

A total that's contrived to be almost exactly halfway between two thousandths is measured again, more finely. With 100,000 links and a total 2^-290 from halfway, both lengths take 0.4 s.

## What's proved
These hold at any coordinates. The claims are on the calls in untangle.stet. With pins or without:
- A tour or a path has each point exactly once, and its links join each point to the next.
- A pairing links each point of the first group to a different point of the second, and leaves none out.
- In a success, no two links cross, touch or overlap, except at a point that's an end of both. None passes through a member who stands still.
- Without pins, a tour or a path that isn't refused is always a success.
- A pairing is only `:overlapping` if some of its links do overlap. Any two that touch then run the same way along one line, and are listed in the same `Overlap`. Every link that's listed touches another in its list.
- `start` uses each point once, and is yours if you gave one. Applied to it in order, the swaps give `links`. Each swap replaces one or two links with as many new ones.
- Every swap makes the total length strictly shorter.
- A call without pins is refused exactly when the groups differ in size, a point is repeated, a tour's points are all on one line (as fewer than three always are), or your start doesn't use each point once. The reason is the first of those that applies, and a point that it names really is repeated.
- Every call ends, and none overflows or panics, apart from what's listed under "Where the proofs stop".

With pins:
- Every answer and its `start` have every pinned link and end, and no swap removes a pinned link.
- A `:blocked` answer has at least one contact, and lists exactly the links that touch another, in order. Two unpinned links only touch by overlapping along a line.
- If the call with no pins and no start succeeds, and its answer keeps every pin, then the call with those pins and no start is never `:blocked` or `:overlapping`. Nor is a pairing refused. That a tour or a path isn't refused is only tested. These are claimed in proved.stet.
- A pairing is `:blocked` exactly when a pinned link touches another link.
- A pairing is refused exactly when the groups differ in size, a point is repeated without a pin that joins it across the groups, a pin is out of range or shares a point with another, or your start doesn't use each point once and keep the pins. The reason is the first of those that applies.
- A tour or a path is refused for repeated or collinear points just as it is without pins. Otherwise your own start is accepted exactly when it uses each point once and keeps the pins. Without such a start, it's only tested that `:invalid_pins` is given for just the pins that no order could keep.

Of lengths, for the answer of any call:
- Each is the total of just that arrangement's links, each counted once, rounded to the nearest thousandth.
- The answer's is never more than its start's, and they're equal if there were no swaps. That's claimed in proved.stet.

core/touching.stet defines touching, core/distances.stet length, core/totals.stet a rounded total and core/history.stet a list of swaps, each without calling the code that's judged.

## Where the proofs stop
- The prover has only integers, so the claims use exact fractions for where links meet, and bounds above and below for lengths. That the rules then hold of real numbers is ordinary mathematics, which it doesn't check.
- The two calls for lengths aren't proved to end. They do because a sum of square roots is never exactly halfway between two thousandths, which is ordinary mathematics too. Their square roots come from a library function that isn't proved, so each is checked as it's taken, and a wrong one would panic. So does passing the wrong number of points.
- It isn't proved that a clear arrangement is found whenever there is one. So `:overlapping` and `:blocked` are true of the answer that you got, but another might be clear.
- That a built start uses each point once and keeps the pins is checked on every call. If it didn't, the call would panic, or a tour or a path would be refused with `:invalid_pins`. Even with your own start, the package sorts the points for its search, and would panic if that lost one.
- The code that builds a pairing's start (core/halving.stet and core/detours.stet), or a start around pins, isn't proved free of panics, though the search in core/rerouting.stet is. Its indexes and arithmetic are checked as it runs. Each call's `never panics` claim lists those functions.
- The proofs rely on Stet's libraries, and say nothing of time, memory or stack depth.

## What's only tested
- A built pairing of up to 10 pairs has an overlap only if every pairing of its points has one. That's compared with a search of them all.
- A built pairing of random points succeeds at least 9 times in 10 on the first three grids above, and on others that are 5% to 20% full, with up to 510 pairs.
- Built pairings of mingled groups are within 5% of the lengths that the tests record, and rerouting overlaps doesn't add as much as 5%.
- With pins, a built start of up to 9 points or 10 pairs succeeds whenever any arrangement could. That's compared with a search of them all too.
- A built start of 100 scattered points or pairs, with five pins from an untangled arrangement, succeeds at least 9 times in 10.
- A route's pins are invalid exactly when no order keeps them. That's tried for every set of links and ends on up to 5 points.
- No swap moves a pinned end, even for a while, and an empty set of pins gives the plain call's answer.
- Each `Overlap` is exactly one stretch, no link is listed twice, and the lists are in the first group's order.
- A start that's already untangled comes back with no swaps, and a tour begins where its start does.

The tests also judge whole answers by a separate, plain model of the geometry, on crowded grids and at the limits of Int. Scripts run each call on 100,000 points, with pins and without, time asking for lengths, time routes through points on lines against scattered ones, time slanted links against upright ones, pair groups of different shapes, and run the examples above in a project of their own, where no call may cause a warning.
