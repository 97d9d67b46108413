# untangle
This Stet package connects distinct integer points with straight links that don't cross. It can make a closed tour (a simple polygon), an open path, or pairs between two equal groups, as you'd need for test shapes, callout lines or a change of formation.

It builds a starting arrangement or takes yours, and then swaps links that cross or touch for shorter ones. The result isn't the shortest possible. You can also pin the parts that you already know, and have the rest untangled around them.

## Getting started
Add the package to your project with `stet add PATH/TO/untangle shapes/untangle`. Then put this in src/main.stet, and run it with `stet run src/main.stet`. The comments show what it prints.

```stet
import shapes/untangle { Point, closed_tour, pair_up, route_lengths }

fn at(x: Int, y: Int) -> Point { Point { x, y } }

fn main() {
  corners = [at(0, 0), at(4, 0), at(4, 4), at(0, 4)]
  tour = closed_tour(corners, start: [0, 2, 1, 3])  // Leave out `start` to have one built.
  Console.print("{tour.order} after {tour.swaps.size} swap")  // [0, 1, 2, 3] after 1 swap

  lengths = route_lengths(corners, tour)  // In thousandths of a unit.
  Console.print("{lengths.answer} long, down from {lengths.start}")  // 16000 long, down from 19314

  match pair_up([at(0, 0), at(0, 2)], [at(5, 2), at(5, 0)]) {
    :untangled(pairing) => for link in pairing.links {
      Console.print("{link.from} goes to {link.to}")  // 0 goes to 1, and 1 goes to 0
    }
    :overlapping(_, overlaps) => Console.print("{overlaps.size} overlaps are left")
  }
}
```
There's a longer example in demo/main.stet.

## Tours, paths and pairings
| Call | The optional `start` | Returns |
|-|-|-|
| `closed_tour(points, start)` | The points' indexes, in visiting order | `Route { order, links, start, swaps }` |
| `open_path(points, start)` | The same | The same, with no link from the last point to the first |
| `pair_up(first, second, start)` | For each point in `first`, its partner's index in `second` | `:untangled(pairing)` or `:overlapping(pairing, overlaps)`, with a `Pairing { links, start, swaps }` |

- A coordinate can be any Int, and contacts are decided exactly.
- A `Link { from, to }` holds two indexes. In a pairing, `from` is in `first` and `to` is in `second`.
- Links may not cross, overlap or pass through another point. Neighbors in a tour or a path share their common point, and may continue in a straight line.
- Each `Swap { removed, added }` makes the total length strictly shorter, and applying them in order to `start` gives `links`. In a tour or a path a swap reverses part of the route, so a link may be named in either direction, and a path may get other ends.
- Without pins, tours and paths always come out untangled. **A pairing may not,** since no swap can part links that run the same way along one line, as when a row slides along itself. Each `Overlap { links }` lists the links on one such stretch.
- A call fails with a `Refusal`, which is the first of these that applies: `:unequal_groups(first_size, second_size)`, `:repeated_point(point)`, `:collinear_tour` or `:invalid_start`.

## Pins
A pin is a link, or an end of a path, that the answer has to keep.

```stet
import shapes/untangle { Link, PathPins, Point, pinned_pairing, pinned_path }

fn at(x: Int, y: Int) -> Point { Point { x, y } }

fn main() {
  corners = [at(0, 0), at(4, 0), at(4, 4), at(0, 4)]
  match pinned_path(corners, PathPins { first: 0, last: 1 }) {
    :untangled(path) => Console.print("{path.order}")  // [0, 3, 2, 1]
    :blocked(_, contacts) => Console.print("{contacts.size} links are in contact")
  }

  // The member at (2, 0) stands still, so nobody may go from (0, 0) to (4, 0).
  before = [at(0, 0), at(2, 0), at(4, 9)]
  after = [at(4, 0), at(2, 0), at(0, 9)]
  match pinned_pairing(before, after, [Link { from: 1, to: 1 }]) {
    :untangled(pairing) => Console.print("{pairing.links.map(link => link.to)}")  // [2, 1, 0]
    :overlapping(_, overlaps) => Console.print("{overlaps.size} overlaps are left")
    :blocked(_, contacts) => Console.print("{contacts.size} links are in contact")
  }
}
```

| Call | `pins` | Returns |
|-|-|-|
| `pinned_tour(points, pins, start)` | A list of links, in either direction | `:untangled(route)` or `:blocked(route, contacts)` |
| `pinned_path(points, pins, start)` | `PathPins { links, first, last }`, each of which is optional | The same |
| `pinned_pairing(first, second, pins, start)` | A list of links, from `first` to `second` | `:untangled(pairing)`, `:overlapping(pairing, overlaps)` or `:blocked(pairing, contacts)` |

- Only `:untangled` is a success. A pairing is `:overlapping` if its only contacts are overlaps between unpinned links. Any other contact makes an answer `:blocked`, even one between two pins, and `contacts` then lists every link that touches another.
- A pin that's given twice counts once. With no pins, you get the arrangement that the plain call gives.
- In a pairing, a pinned link may join two points at one position. That member stands still, and is in contact with any link that passes through it. No other repeat is allowed.
- Your own `start` is only changed by swaps that shorten it, so a pin that's in its way often blocks it. A built start works around the pins, even if that's longer.
- **You can keep any part of a success, and call again.** If the call with no pins and no start succeeds, and its answer keeps every pin, then the call with those pins and no start succeeds too, at any size. Its answer needn't be the same one.
- A call fails with a `PinnedRefusal`, which has the same cases in the same order, and `:invalid_pins` just before `:invalid_start`. Pins are invalid if no arrangement could keep them, even if links might cross. A start is also invalid if it doesn't keep the pins.

## Lengths
Lengths are only worked out when you ask. Call `route_lengths(points, route)` or `pairing_lengths(first, second, pairing)` on any answer, even one that isn't a success. Both return `Lengths { answer, start }`, which are the total lengths of the answer and of its start.

- Each is an `i128` that counts thousandths of a unit. The exact total is rounded once, to the nearest thousandth, so the two can be equal after swaps that saved less than that.
- A tour includes the link back to its first point. Links that overlap each count in full, and a member who stands still adds nothing.
- Pass the points that the answer was made from. **Another number of points panics,** and other points of the same number are measured as they are.

## What's proved
These hold for every input, at any coordinates. The claims are in untangle.stet and proved.stet.

The following are proved with pins and without:
- A tour or a path has each point exactly once, and its links join each point to the next. A pairing links each point of the first group to a different point of the second, and leaves none out.
- In a success, no two links cross, touch or overlap, except at a point that's an end of both. None passes through a member who stands still.
- A pairing is only `:overlapping` if some of its links do overlap. Any two that touch then run the same way along one line, and are listed in the same `Overlap`. Every link that's listed touches another in its list.
- `start` uses each point once, and is yours if you gave one. Applied to it in order, the swaps give `links`. Each replaces one or two links with as many new ones, and makes the total length strictly shorter.
- Each length is the total of just that arrangement's links, each counted once, rounded to the nearest thousandth. The answer's is never more than the start's, and they're equal if there were no swaps.
- Every call ends, and none overflows or panics, apart from what's listed under "Where the proofs stop".

These are proved of the calls without pins:
- A tour or a path that isn't refused is always a success.
- A call is refused exactly when the groups differ in size, a point is repeated, a tour's points are all on one line (as fewer than three always are), or your start doesn't use each point once. The reason is the first of those that applies, and a point that it names really is repeated.

These are proved of the calls with pins:
- Every answer and its `start` have every pinned link and end, and no swap removes a pinned link.
- A `:blocked` answer has at least one contact, and lists exactly the links that touch another, in order. Two unpinned links only touch by overlapping along a line. A pairing is `:blocked` exactly when a pinned link touches another link.
- If you keep part of a success and call again, as described under "Pins", the answer is never `:blocked` or `:overlapping`, and a pairing isn't refused.
- A pairing is refused exactly when the groups differ in size, a point is repeated without a pin that joins it across the groups, a pin is out of range or shares a point with another, or your start doesn't use each point once and keep the pins. The reason is the first of those that applies.
- A tour or a path is refused for repeated or collinear points just as it is without pins. Otherwise your own start is accepted exactly when it uses each point once and keeps the pins.

### Where the proofs stop
- It isn't proved that a clear arrangement is found whenever there is one. So `:overlapping` and `:blocked` are true of the answer that you got, but another might be clear.
- Some of the code that builds a pairing's start, or a start around pins, isn't proved free of panics. Each call's `never panics` claim lists those functions, whose indexes and arithmetic are checked as they run.
- That a built start uses each point once and keeps the pins is checked on every call. If it didn't, the call would panic, or a tour or a path would be refused with `:invalid_pins`. Even with your own start, the package sorts the points for its search, and would panic if that lost one.
- The two calls for lengths aren't proved to end. They do because a sum of square roots is never exactly halfway between two thousandths. Each root comes from a library function that isn't proved, so it's checked as it's taken, and a wrong one would panic. So does passing the wrong number of points.
- The prover has only integers, so the claims use exact fractions for where links meet, and bounds above and below for lengths. That the rules then hold of real numbers is ordinary mathematics, which it doesn't check.
- The proofs rely on Stet's libraries, and say nothing of time, memory or stack depth.

## What's only tested
- A built start of up to 10 pairs, or of up to 9 points with pins, succeeds whenever any arrangement could. That's compared with a search of them all.
- A built pairing of random points succeeds at least 9 times in 10 on the three roomy grids under "Limits", and on others that are 5% to 20% full, with up to 510 pairs. So does a built start of 100 scattered points or pairs, with five pins from an untangled arrangement.
- Built pairings of mingled groups are within 5% of the lengths that the tests record, and rerouting overlaps doesn't add as much as 5%.
- A route's pins are invalid exactly when no order keeps them, which is tried for every set of links and ends on up to 5 points. A tour or a path isn't refused for pins from its own success.
- No swap moves a pinned end, even for a while, and an empty set of pins gives the plain call's answer.
- Each `Overlap` is exactly one stretch, no link is listed twice, and the lists are in the first group's order.
- A start that's already untangled comes back unchanged, with no swaps, and a tour begins where its start does.
- The examples above run as shown in a project of their own, and no call gives its caller a warning.

The tests also judge whole answers by a separate, plain model of the geometry, on crowded grids and at the limits of Int. The scripts in test/ run each call on 100,000 points, and time several awkward shapes.

## Limits
**Above 10 pairs, a built pairing may miss a clear answer.** It reroutes the links that overlap, but not if that adds over 4% to the total length. Random points succeeded 99 times in 100 on roomy grids: 100 pairs on 30 × 30, 1,000 on 100 × 100, and 10,000 on 1,000 × 1,000. They succeeded half the time on a grid that was 80% full, and 14 times in 100 on a thin strip. They never did with 100,000 pairs on 1,000 × 1,000, or with groups of 1,000 side by side on the same rows.

**With pins, a built start of over 9 points or 10 pairs may miss too.** That's rare with scattered points and a few pins. Pairings are blocked much more often on crowded grids, and usually are if a pin runs far across both groups. Many pins from some other arrangement often miss, even if it was an answer to a call with pins or a start. Pass that arrangement as the `start`, and if it's clear, it comes back as a success.

**Long links and overlaps are slow.** These times are on one core, for 100,000 points or pairs.

| Input | Time |
|-|-|
| A built tour or path of random points | 0.2 s, or up to 5 s with a few long pins |
| A built pairing of mingled groups | 0.9 s, or up to 8 s with pins |
| A built pairing of groups that are far apart or spread differently | 2 to 15 s |
| Your own start, if it's shuffled or its links are long | 1.5 to 35 s |
| A pairing with many overlaps | 6 s for a marching grid, and 5 minutes for a row that slides along itself |
| Both lengths of an answer | 0.1 s |

A million random points take 3 s as a tour, and a million mingled pairs take 14 s. But the slow inputs grow with up to the square of their size, as do points along one line and many pins that cross each other. A built start also searches before it settles for a contact, which can take a few tenths of a second for just 100 pairs. A call with pins that can't build around them then makes the call without pins too.
