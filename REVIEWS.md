# Reviews

## 2027-01-09, at 7a3d69b
One bug, in speed. No wrong answer and no panic.

### What I tried
I called the package from a project of its own, and judged its answers with a separate model in exact arithmetic.
- About 190,000 random calls of all six kinds, with up to 29 points or pairs. They used crowded grids, single lines, the limits of Int, members who stand still, good and bad pins, and built and given starts. Links, swaps, contacts, overlaps and both lengths all agreed with the model. Small misses, and small refusals of pins, agreed with a search of every arrangement.
- The ticket's eight cases, which are right. Both lengths of 100,000 links took under 0.1 s, even at the limits of Int.
- Times for 1,000 to 100,000 points on grids, circles, spirals, lines, frames and clusters, with outliers, pins, and shuffled or zigzag starts.
- Pins taken from a known clear answer, with 1 to 50 of them among 30 or 100 scattered points or pairs. All 4,800 succeeded.

### Bug 1: `pair_up` takes minutes to turn a wide formation into a tall one
**Input.** Two grids of 100,000 points, each listed row by row, and no `start`:
- `first` is (10i, 10j), for i in 0..400 and j in 0..250.
- `second` is (10i + 3, 10j + 1), for i in 0..250 and j in 0..400.

**Right answer.** An untangled pairing in seconds. SPEC.md names formation changes as a use, and README.md gives 0.9 s for two mingled groups of this size, and 46 s for its slowest pairing without overlaps or pins. Seconds are enough here: a short Python script made a start in 10 s, by cutting both groups in half with one line again and again, and `pair_up` accepted it as untangled in 11 s.

**What it did.** It answered `:untangled` after **259 s** and 4,013,281 swaps. With `second` moved by (5, 5) and not (3, 1), it took 124 s.

Random points do the same, and worse. Here `first` is uniform in [0, 4·10^8) × [0, 2.5·10^8), and `second` in [0, 2.5·10^8) × [0, 4·10^8):

| Pairs | Time | Swaps |
|-|-|-|
| 10,000 | 1 s | 19,622 |
| 25,000 | 12 s | 141,662 |
| 50,000 | 110 s | 787,043 |
| 100,000 | **730 s** | 2,611,417 |

That's nearly the cube of the size, where README.md warns of the square at worst. From the script's start, the last took 78 s, with no swaps. With both groups in one square it takes 0.4 s. Up to four of these runs shared four cores.

### For the owner to decide
- **Other random groups are slow too, if they're spread differently.** 100,000 pairs took 28 s from a square to one twice as wide around it, 41 s from a bell-shaped cloud to a square around it, and 50 s from two clusters to one between them. Just checking the first one's finished answer takes 22 s. README.md's 0.9 s only holds for groups that are spread alike, and it puts this kind of slowness under points that "aren't random".
- **Above 10 pairs, a built pairing may overlap where a clear one exists,** as README.md says. With 11 pairs on a 6 × 4 grid, that was 15 of 3,948 cases known to have one. For example, these are `:overlapping`, but start 4, 0, 10, 9, 8, 1, 7, 6, 5, 3, 2 is clear. The caller can't tell that from a case with no clear pairing.
  - `first`: (1,2), (3,0), (1,3), (5,1), (2,2), (5,0), (0,2), (4,3), (2,1), (5,2), (0,3)
  - `second`: (2,0), (3,1), (3,2), (5,3), (0,0), (1,0), (3,3), (0,1), (1,1), (4,1), (2,3)
- **A caller's own start may be blocked where a built one isn't,** as README.md also says. A path on (0,0), (4,0), (4,4), (0,4) with 0–2 pinned is `:blocked` from start 0, 2, 1, 3, and `:untangled` without it.

## 2027-01-09, at b1ba373
No new bug. The code is as it was for the review above, so its Bug 1 is still open, and I didn't run that again.

### What I tried
I called the package from a project of its own. The first review checked small answers against a model, so I took the proved rules as true, and looked at larger calls with pins, at callers' own starts, and at one argument changed at a time.
- Pins from a known clear answer, at the largest sizes where success is promised: 9 points or 10 pairs. All 53,872 succeeded.
- Pins from a known clear answer beyond that: up to 70% of the links of up to 10,000 points, and one or five pins in groups that are mingled, side by side or apart, or have labels in a column or a ring. The misses are below.
- 3,000 calls with 10 to 300 points or pairs on crowded grids, with pins that could be kept, members who stand still, and some at the limits of Int. None panicked or was refused.
- 3,000 calls made again with their pins repeated, reordered and reversed, and again with their points moved to a corner of Int's range. No answer changed.
- Times for 16 shapes of 2,000 points, as routes and paired with each other, with pins and without. Ten of them again as built routes of 100,000 points, with a long pin or pinned ends, took up to 9 s. So did 100,000 scattered points or mingled pairs with five long pins.
- Times for 100,000 pairs in marching grids (up to 8 s), in crowded strips (up to 34 s), and with half or nearly all standing still (under 1 s).

### For the owner to decide
README.md allows each of these, but doesn't say how easily they happen.

- **`pair_up` often leaves overlaps that the package can remove.** On random points of a modest grid, such as pixels, it's the usual result for large groups. Pin one link of that same answer, not in an overlap, and `pinned_pairing` nearly always succeeds. So a clear pairing was there. In the first review's example of 11 pairs, pinning 2→10 does it.

  | Pairs | Grid | `pair_up` is `:overlapping` | Of those, `:untangled` with one pin |
  |-|-|-|-|
  | 100 | 30 × 30 | 114 of 400 | 114 |
  | 1,000 | 100 × 100 | 97 of 100 | 96 |
  | 1,000 | 300 × 300 | 19 of 100 | 19 |
  | 10,000 | 1,000 × 1,000 | 12 of 12 | 12 |

- **Pinning a link that the plain call already chose can turn its success into `:blocked`.** With 100 places and a ring of labels around them, that was 2 of 200 tries. With 1,000 and five such pins, it was 3 of 20. Here `pair_up` is `:untangled` and has 0→10, but with just that link pinned, `pinned_pairing` is `:blocked`. Passing the first answer as `start` succeeds.
  - `first`: (89,38), (95,56), (17,70), (58,23), (23,59), (15,60), (21,65), (32,27), (65,49), (93,36), (41,60), (15,98), (98,73)
  - `second`: (130,50), (121,87), (95,116), (60,129), (22,125), (-10,103), (-28,69), (-28,31), (-10,-3), (22,-25), (60,-29), (95,-16), (121,13)
- **Large built starts with many pins usually miss.** The pins came from an untangled shuffled start of scattered points. Two mingled groups of 1,000 were blocked 8 times in 12 with 30% of their links pinned, and every time with 70%. Groups of 10,000 were blocked in all 4 tries with 5%, as were tours and paths of 10,000 with 70%. One pin blocked 16 of 20 pairings of 1,000 places with a ring of labels.
- **A start that's already untangled can take a minute or two to come back.** These are common ways to make a test shape from points that are uniform in a square, and none needed a swap. README.md warns of long links that pass close to many others, but only "where the points aren't random", and gives 9 s for such a tour of 100,000.

  | Start | Points | Time |
  |-|-|-|
  | A path in order of x | 100,000 | 1 s |
  | A path in order of x + y | 25,000, 50,000 or 100,000 | 3 s, 15 s or **66 s** |
  | A tour in order of angle around the center | 100,000 or 300,000 | 10 s or **111 s** |
