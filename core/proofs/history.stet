part of history

pub proof fn one_more(points: [Point], start: [Link], swaps: [Swap], swap: Swap) {
  spec present = replay(start, swaps)

  require each_shortens(points, start, swaps), is_shorter(points, swap), applies_to(present, swap)

  spec next = replay(start, swaps + [swap])
  claim each_shortens(points, start, swaps + [swap])
  claim every link: Link {
    is_among(next, link)
      == (is_among(swap.added, link)
        or (is_among(present, link) and not is_among(swap.removed, link)))
  }

  prove (swaps + [swap])[..swaps.size] == swaps
  prove next == swapped(present, swap)
  what_is_left(present, swap)
}

proof fn what_is_left(present: [Link], swap: Swap) {
  claim every link: Link {
    is_among(swapped(present, swap), link)
      == (is_among(swap.added, link)
        or (is_among(present, link) and not is_among(swap.removed, link)))
  }
}

pub proof fn adds_up(points: [Point], few: [Link]) {
  claim if few.size == 1 { total_length(points, few) == length(points, few[0]) }
  claim if few.size == 2 {
    total_length(points, few) == length(points, few[0]) + length(points, few[1])
  }
}
