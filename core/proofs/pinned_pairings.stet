part of pinned_pairings

spec fn is_answer(
  first: [Point],
  second: [Point],
  pins: [Link],
  outcome: PinnedPairingOutcome,
) -> Bool {
  pairing = pairing_in(outcome)
  pairs_each_once(:untangled(pairing), first.size)
    and is_explained(pairing, first + second)
    and keeps_pins_throughout(pairing, pins)
    and is_reported(first, second, pins, outcome)
}

spec fn are_joined(joined: Pins, pins: [Link], size: Int) -> Bool {
  is_group_size(size)
    and (every pin in pins {
      pin.from < size
        and pin.to < size
        and joined.links.has(Link { from: pin.from, to: size + pin.to })
    })
    and every link: Link {
      if joined.links.has(link) {
        link.to >= size and pins.has(Link { from: link.from, to: link.to - size })
      }
    }
}

// True if the kind has the caller's pins, and they include every member who stands still.
spec fn is_prepared(kind: Pairs, points: [Point], pins: [Link]) -> Bool {
  kind.suits(points) and are_joined(kind.pins, pins, points.size / 2)
}

proof fn what_is_left(
  kind: Pairs,
  points: [Point],
  pins: [Link],
  partners: Permutation,
  stuck: [Link],
  all: [Link],
) {
  spec size = partners.items.size

  require kind.fits(points, partners), are_joined(kind.pins, pins, size)
  require is_settled(kind, points, partners, stuck), all.size == size
  require every from, link in all { link.from == from and link.to == partners.items[from] }

  claim unpinned_only_overlap(points[..size], points[size..], pins, all)
  claim every i in 0..size { pins.has(all[i]) == kind.pins.holds(link_of(partners, i)) }

  claim every i in 0..size {
    every j in 0..size {
      meet(points, partners, j, i) == links_touch(points[..size], points[size..], all[i], all[j])
    }
  }

  prove every i in 0..size {
    every j in 0..size {
      if meet(points, partners, j, i) {
        kind.are_stuck(points, partners, link_of(partners, i), link_of(partners, j))
      }
    }
  } by {
    swapping.both_are_stuck(
      kind,
      points,
      partners,
      stuck,
      link_of(partners, i),
      link_of(partners, j),
    )
  }
}
