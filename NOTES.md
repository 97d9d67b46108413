# Notes

## Open questions
- Should a built pairing be allowed to grow by more than 5% if that removes its overlaps? It's taken that it shouldn't, on any one call, so such a call stays overlapping. That's rare on square grids. But 100 pairs on a 100 × 5 strip succeed 14 times in 100, and would about half the time with no limit. The limit is `most_growth` in core/pairings.stet.

## Rules that must always hold
1. A tour or a path visits every point exactly once.
2. A pairing uses every point exactly once, and each link has one end in each group.
3. Every swap makes the total length strictly shorter, and the swaps lead from the start to the links that are returned. Nothing else changes a caller's own start.
4. Every answer keeps every pin, whether it's a success or not. So does its start, and no swap undoes one.
5. In a success, no two links cross, touch or overlap, except that neighbors in a tour or a path share their common point. That includes pinned links, and no link passes through a member who stands still.
6. A pairing whose only contacts are overlaps between unpinned links is overlapping, and every overlap is reported.
7. Any other answer with a contact is blocked. It lists every link that's in contact and no others, once each, in the arrangement's order. Two unpinned links in it are in contact only by overlapping along a line.
8. These are refused, and nothing else is: unequal groups, a repeated point, a closed tour of collinear points, pins that no arrangement could keep even if links might cross, and a start that doesn't use every point once or doesn't keep the pins. The one repeat that's allowed is a point of each group at one position, joined by a pinned link.
9. No answer is wrong because of rounding or overflow, however large the coordinates are.
10. The length of an answer, and that of its start, is the total of just that arrangement's links, each counted once. It's rounded once, to the nearest thousandth.
11. An answer's length is never more than its start's, and the two are equal if there were no swaps.
12. If the call with no pins and no start succeeds, and its answer keeps every pin, then the call with those pins and no start succeeds too, at any size.
13. A built pairing of mingled groups stays within 5% of its usual length, which is the one that it has if no cut is turned and no link is rerouted.

## Other rules
- The same input always gives the same answer, and an empty set of pins gives the answer of the call without pins.
- A start that's already untangled comes back unchanged, with no swaps.
- A tour begins at the same point as its start.
- When an unpinned end of a path lies on an unpinned link, a swap may trade that one link for a shorter one, which makes another point the end. The link at the old end stays, so it may be pinned.
- A path of no points or one point, and a pairing of two empty groups, succeed with no links. The only point of a path may be pinned as both its first and its last.
- A pin from a point of a tour or a path to itself is invalid. A pin that passes through another point is valid, and gives a blocked answer.
- If several refusals apply, the first of these is given: unequal groups, a repeated point, a collinear tour, invalid pins, an invalid start.
- When a built start gets stuck and a better one is found, `start` is that better one, even if it's longer, and the swaps of the first attempt aren't listed.
- When a call with pins falls back on the answer without them, that answer is its `start`, and it has no swaps.
- If a built pairing can't be cleared of all its overlaps, it may also list some that could have been removed.
- No call gives the program that makes it a warning.
- Lengths are only worked out when they're asked for, from the answer and the points that it was made from. Passing a different number of points is a caller's mistake, and panics.
