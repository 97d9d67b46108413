part of totals

pub proof fn one_precision_is_enough(units: Int, points: [Point], all: [Link], thousandths: Int) {
  require shows(units, points, all, thousandths)
  claim rounds_to(points, all, thousandths)
}

pub proof fn fits_in_an_i128(units: Int, points: [Point], all: [Link], thousandths: Int) {
  require shows(units, points, all, thousandths), all.size <= Size.max_items()
  claim thousandths < 1 << 124

  prove every link in all { length_in(units, points, link) <= units << 65 } by {
    if link.from < points.size and link.to < points.size {
      distances.distance_is_limited(units, points[link.from], points[link.to])
    }
  }

  sum_bounds(all, link => length_in(units, points, link), 0, units << 65)
}

pub spec fn are_distinct(all: [Link]) -> Bool {
  every i, a in all {
    every j, b in all { i == j or not are_same(a, b) }
  }
}

// Swaps never lead to a greater length. The two lengths may have been shown at different
// precisions, and the swaps at a third, so all are compared at the product of the three.
pub proof fn swaps_never_lengthen(
  points: [Point],
  start: [Link],
  swaps: [Swap],
  finish: [Link],
  before: Int,
  after: Int,
) {
  require swaps_lead(points, start, swaps, finish), are_distinct(finish)
  require rounds_to(points, start, before), rounds_to(points, finish, after)
  claim after <= before

  prove every a: Precision {
    every b: Precision {
      if shows(a.units, points, start, before) and shows(b.units, points, finish, after) {
        after <= before
      }
    }
  } by {
    spec parts = a.units * b.units
    spec units = scale() * parts
    finer_units_show(a.units, scale() * b.units, points, start, before)
    finer_units_show(b.units, scale() * a.units, points, finish, after)
    replay_never_lengthens(parts, points, start, swaps)
    a_part_is_no_longer(units, points, finish, replay(start, swaps))
  }
}

proof fn finer_units_show(units: Int, parts: Int, points: [Point], all: [Link], thousandths: Int) {
  require shows(units, points, all, thousandths), parts > 0
  claim is_nearest(thousandths, total_in(units * parts, points, all), units * parts)

  finer_totals_agree(units, parts, points, all)
}

proof fn finer_totals_agree(units: Int, parts: Int, points: [Point], all: [Link]) {
  require parts > 0

  spec coarse = total_in(units, points, all)
  claim parts * coarse <= total_in(units * parts, points, all) <= parts * (coarse + all.size)

  if all.last() is some(link) {
    finer_totals_agree(units, parts, points, all[..all.size - 1])
    if link.from < points.size and link.to < points.size {
      distances.finer_units_agree(units, parts, points[link.from], points[link.to])
    }
  }
}

proof fn replay_never_lengthens(parts: Int, points: [Point], start: [Link], swaps: [Swap]) {
  require each_shortens(points, start, swaps), parts > 0
  decreases swaps.size

  spec units = scale() * parts
  claim total_in(units, points, replay(start, swaps)) <= total_in(units, points, start)

  if swaps.last() is some(swap) {
    spec earlier = swaps[..swaps.size - 1]
    replay_never_lengthens(parts, points, start, earlier)
    one_swap_never_lengthens(parts, points, replay(start, earlier), swap)
  }
}

proof fn one_swap_never_lengthens(parts: Int, points: [Point], present: [Link], swap: Swap) {
  require is_shorter(points, swap), applies_to(present, swap), parts > 0

  spec units = scale() * parts
  claim total_in(units, points, swapped(present, swap)) <= total_in(units, points, present)

  // The swap saves a unit for each link at `scale`, which is more than finer units can add back.
  total_is_in_scale(points, swap.added)
  total_is_in_scale(points, swap.removed)
  finer_totals_agree(scale(), parts, points, swap.added)
  finer_totals_agree(scale(), parts, points, swap.removed)
  prove total_in(units, points, swap.added) <= total_in(units, points, swap.removed)

  a_part_is_no_longer(
    units,
    points,
    swap.removed,
    present.filter(link => is_among(swap.removed, link)),
  )
  filter_sum(present, link => is_among(swap.removed, link), link => length_in(units, points, link))
}

proof fn total_is_in_scale(points: [Point], all: [Link]) {
  require every link in all { is_valid(points, link) }
  claim total_in(scale(), points, all) == history.total_length(points, all)
}

proof fn a_part_is_no_longer(units: Int, points: [Point], few: [Link], all: [Link]) {
  require are_distinct(few), every link in few { is_among(all, link) }
  decreases few.size
  claim total_in(units, points, few) <= total_in(units, points, all)

  if few.last() is some(last) and all.find_where(link => are_same(link, last)) is some(at) {
    a_part_is_no_longer(units, points, few[..few.size - 1], all.without(at))
    if last.from < points.size and last.to < points.size {
      distances.distance_in_is_mutual(units, points[last.from], points[last.to])
    }
  }
}
