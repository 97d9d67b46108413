# Notes

## Rules that must always hold
1. A tour or a path visits every point exactly once. A pairing uses every point exactly once, and each of its links has one end in each group.
2. Every swap makes the total length strictly shorter, and the swaps lead from the start to the links that are returned. Nothing else changes a caller's own start.
3. Every answer keeps every pin, whether it's a success or not. So does its start, and no swap undoes one.
4. In a success, no two links cross, touch or overlap, except that neighbors in a tour or a path share their common point. That includes pinned links, and no link passes through a member who stands still.
5. Every contact that's left is reported, and two unpinned links are only ever left in contact by overlapping along a line. A pairing with no other contact is overlapping, and lists every overlap. Any other answer with a contact is blocked, and lists just the links that are in contact, once each, in the arrangement's order.
6. These are refused, and nothing else is: unequal groups, a repeated point, a closed tour of collinear points, pins that no arrangement could keep even if links might cross, and a start that doesn't use every point once or doesn't keep the pins. The one repeat that's allowed is a point of each group at one position, joined by a pinned link.
7. No answer is wrong because of rounding or overflow, however large the coordinates are.
8. The length of an answer, and that of its start, is the total of just that arrangement's links, each counted once, and rounded once to the nearest thousandth. The answer's is never more than the start's, and the two are equal if there were no swaps.
9. If the call with no pins and no start succeeds, and its answer keeps every pin, then the call with those pins and no start succeeds too, at any size.
10. Without pins, a built pairing of mingled groups stays within 5% of its usual length, which is the one that it has if no cut is turned and no link is rerouted. That holds for each call, even if a longer pairing would have had no overlap.

## Other rules
- The same input always gives the same answer.
- When an unpinned end of a path lies on an unpinned link, a swap may trade that one link for a shorter one, which makes another point the end. The link at the old end stays, so it may be pinned.
- A path of no points or one point, and a pairing of two empty groups, succeed with no links. The only point of a path may be pinned as both its first and its last.
- A pin from a point of a tour or a path to itself is invalid. A pin that passes through another point is valid, and gives a blocked answer.
- When a built start gets stuck and a better one is found, `start` is that better one, even if it's longer, and the swaps of earlier attempts aren't listed. When a call with pins falls back on the answer without them, that answer is its `start`, and it has no swaps.
- If a built pairing can't be cleared of all its overlaps, it may also list some that could have been removed.
