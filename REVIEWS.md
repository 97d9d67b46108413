# Reviews

## 2027-01-09, at 7a3d69b
One bug, in speed. No wrong answer and no panic.

### What I tried
I called the package from a project of its own, and judged its answers with a separate model in exact arithmetic.
- About 190,000 random calls of all six kinds, with up to 29 points or pairs. They used crowded grids, single lines, the limits of Int, members who stand still, good and bad pins, and built and given starts. Links, swaps, contacts, overlaps and both lengths all agreed with the model. Small misses, and small refusals of pins, agreed with a search of every arrangement.
- The ticket's eight cases, which are right. Both lengths of 100,000 links took under 0.1 s, even at the limits of Int.
- Times for 1,000 to 100,000 points on grids, circles, spirals, lines, frames and clusters, with outliers, pins, and shuffled or zigzag starts.
- Pins taken from a known clear answer, with 1 to 50 of them among 30 or 100 scattered points or pairs. All 4,800 succeeded.

### Bug 1: `pair_up` takes minutes to turn a wide formation into a tall one
**Input.** Two grids of 100,000 points, each listed row by row, and no `start`:
- `first` is (10i, 10j), for i in 0..400 and j in 0..250.
- `second` is (10i + 3, 10j + 1), for i in 0..250 and j in 0..400.

**Right answer.** An untangled pairing in seconds. SPEC.md names formation changes as a use, and README.md gives 0.9 s for two mingled groups of this size, and 46 s for its slowest pairing without overlaps or pins. Seconds are enough here: a short Python script made a start in 10 s, by cutting both groups in half with one line again and again, and `pair_up` accepted it as untangled in 11 s.

**What it did.** It answered `:untangled` after **259 s** and 4,013,281 swaps. With `second` moved by (5, 5) and not (3, 1), it took 124 s.

Random points do the same, and worse. Here `first` is uniform in [0, 4·10^8) × [0, 2.5·10^8), and `second` in [0, 2.5·10^8) × [0, 4·10^8):

| Pairs | Time | Swaps |
|-|-|-|
| 10,000 | 1 s | 19,622 |
| 25,000 | 12 s | 141,662 |
| 50,000 | 110 s | 787,043 |
| 100,000 | **730 s** | 2,611,417 |

That's nearly the cube of the size, where README.md warns of the square at worst. From the script's start, the last took 78 s, with no swaps. With both groups in one square it takes 0.4 s. Up to four of these runs shared four cores.

### For the owner to decide
- **Other random groups are slow too, if they're spread differently.** 100,000 pairs took 28 s from a square to one twice as wide around it, 41 s from a bell-shaped cloud to a square around it, and 50 s from two clusters to one between them. Just checking the first one's finished answer takes 22 s. README.md's 0.9 s only holds for groups that are spread alike, and it puts this kind of slowness under points that "aren't random".
- **Above 10 pairs, a built pairing may overlap where a clear one exists,** as README.md says. With 11 pairs on a 6 × 4 grid, that was 15 of 3,948 cases known to have one. For example, these are `:overlapping`, but start 4, 0, 10, 9, 8, 1, 7, 6, 5, 3, 2 is clear. The caller can't tell that from a case with no clear pairing.
  - `first`: (1,2), (3,0), (1,3), (5,1), (2,2), (5,0), (0,2), (4,3), (2,1), (5,2), (0,3)
  - `second`: (2,0), (3,1), (3,2), (5,3), (0,0), (1,0), (3,3), (0,1), (1,1), (4,1), (2,3)
- **A caller's own start may be blocked where a built one isn't,** as README.md also says. A path on (0,0), (4,0), (4,4), (0,4) with 0–2 pinned is `:blocked` from start 0, 2, 1, 3, and `:untangled` without it.
