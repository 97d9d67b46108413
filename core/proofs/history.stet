part of history

pub proof fn one_more(points: [Point], start: [Link], swaps: [Swap], swap: Swap) {
  spec present = replay(start, swaps)

  require each_shortens(points, start, swaps), is_shorter(points, swap), applies_to(present, swap)

  spec next = replay(start, swaps + [swap])
  claim each_shortens(points, start, swaps + [swap])
  claim total_length(points, next) < total_length(points, present)
  claim every link: Link {
    is_among(next, link)
      == (is_among(swap.added, link)
        or (is_among(present, link) and not is_among(swap.removed, link)))
  }

  what_is_left(present, swap)
  total_falls(points, present, swap)
}

proof fn what_is_left(present: [Link], swap: Swap) {
  claim every link: Link {
    is_among(swapped(present, swap), link)
      == (is_among(swap.added, link)
        or (is_among(present, link) and not is_among(swap.removed, link)))
  }
}

pub proof fn adds_up(points: [Point], few: [Link]) {
  claim if few.size == 1 { total_length(points, few) == length(points, few[0]) }
  claim if few.size == 2 {
    total_length(points, few) == length(points, few[0]) + length(points, few[1])
  }
}

pub proof fn total_falls(points: [Point], present: [Link], swap: Swap) {
  require is_shorter(points, swap), applies_to(present, swap)
  claim total_length(points, swapped(present, swap)) + swap.added.size
    <= total_length(points, present)

  adds_up(points, swap.removed)
  removing_saves(points, present, swap.removed)
}

proof fn removing_saves(points: [Point], present: [Link], removed: [Link]) {
  require is_one_or_two(points, removed)

  spec first = removed[0]
  spec last = removed[removed.size - 1]
  claim total_length(points, present.filter(link => not is_among(removed, link)))
      + (if is_among(present, first) { length(points, first) } else { 0 })
      + (if removed.size == 2 and is_among(present, last) { length(points, last) } else { 0 })
    <= total_length(points, present)

  if present.size > 0 {
    spec earlier = present[..present.size - 1]
    spec link = present[present.size - 1]
    removing_saves(points, earlier, removed)
    if is_valid(points, link) {
      distances.distance_is_mutual(points[link.from], points[link.to])
    }
  }
}
