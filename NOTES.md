# Notes

## Open questions
- **May an open path's ends change?** The spec doesn't fix them, so they may. When an end lies on one of the path's own links, a swap may trade that one link for a shorter one, which makes another point the end. Without that, a path that doubles back on itself at its end couldn't be untangled.
- **May both groups of a pairing hold the same point,** as when one member of a formation stays put? The spec asks for distinct points, so that's refused.
- **Should a pairing get longer to lose an overlap?** The spec says that every swap shortens, so the caller's own start never does. When the package builds the start, it looks for one without overlaps, even if that's longer. That search is complete for up to 10 pairs. Beyond that, a reported overlap doesn't mean that every pairing of those points has one. On small, crowded grids with 11 to 14 pairs, about 1 in 13 of the pairings that are left overlapping needn't be. A wider search would find more, but its time is exponential.
- **Do pairings with tens of thousands of links on one line have to be fast?** Each such link is compared with all that it overlaps, so they take minutes (see "Speed" in README.md). Avoiding that needs an index that knows which links share a line.

## Rules that must always hold
1. A tour or a path visits every point exactly once.
2. A pairing uses every point exactly once, and each link has one end in each group.
3. Every swap makes the total length strictly shorter, and the swaps lead from the start to the links that are returned.
4. In a success, no two links cross, touch or overlap, except that neighbors in a tour or a path share their common point.
5. When a pairing isn't a success, all that's left is collinear overlaps, and every one is reported.
6. A closed tour of collinear points is refused. So are repeated points, unequal groups and a start that doesn't use every point once. Nothing else is.
7. No answer is wrong because of rounding or overflow, however large the coordinates are.

## Other rules
- The same input always gives the same answer.
- A start that's already untangled comes back unchanged, with no swaps.
- A tour begins at the same point as its start.
- A path of no points or one point, and a pairing of two empty groups, succeed with no links.
- If several refusals apply, the first of these is given: unequal groups, a repeated point, a collinear tour, an invalid start.
- When a built pairing gets stuck and a better start is found, `start` is that better one, and the swaps of the first attempt aren't listed.
