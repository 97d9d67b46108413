part of overlaps

// True if the pairing has the link, in either direction.
spec fn is_linked(partners: Permutation, link: Link) -> Bool {
  upward(link).from < partners.items.size and upward(link) == link_of(partners, upward(link).from)
}

spec fn meets_another(points: [Point], partners: Permutation, link: Link) -> Bool {
  is_linked(partners, link)
    and any j in 0..partners.items.size { meet(points, partners, upward(link).from, j) }
}

// True if the links of the first group's points i and j are in contact.
internal spec fn meet(points: [Point], partners: Permutation, i: Int, j: Int) -> Bool {
  opaque

  claim result
    == (0 <= i < partners.items.size
      and 0 <= j < partners.items.size
      and in_contact(points, link_of(partners, j), link_of(partners, i)))

  if not (0 <= i < partners.items.size and 0 <= j < partners.items.size) { return false }
  links.contact_has_no_direction(points, link_of(partners, i), link_of(partners, j))
  in_contact(points, link_of(partners, i), link_of(partners, j))
}

spec fn is_part_of(index: LinkIndex, points: [Point], partners: Permutation) -> Bool {
  index.points == points and points.size == 2 * partners.items.size and every link: Link {
    if index.holds(link) { is_linked(partners, link) }
  }
}

spec fn is_taken_out(
  was: LinkIndex,
  index: LinkIndex,
  partners: Permutation,
  taken: [Size],
) -> Bool {
  (every i in taken { i < partners.items.size and was.holds(link_of(partners, i)) })
    and every link: Link {
      index.holds(link) == (was.holds(link) and not taken.has(upward(link).from))
    }
}

spec fn is_a_group(points: [Point], partners: Permutation, overlap: Overlap) -> Bool {
  overlap.links.size > 0 and every a in overlap.links {
    a.from < partners.items.size
      and a.to == partners.items[a.from]
      and any b in overlap.links { meet(points, partners, a.from, b.from) }
  }
}

spec fn are_listed(overlaps: [Overlap], partners: Permutation, i: Int, j: Int) -> Bool {
  require 0 <= i < partners.items.size, 0 <= j < partners.items.size

  any overlap in overlaps {
    overlap.links.has(Link { from: i, to: partners.items[i] })
      and overlap.links.has(Link { from: j, to: partners.items[j] })
  }
}

proof fn stuck_meet_others(kind: Pairs, points: [Point], partners: Permutation, stuck: [Link]) {
  require every link in stuck { is_stuck(kind, points, partners, link) }
  claim every link in stuck { meets_another(points, partners, link) } by {
    stuck_meets_another(kind, points, partners, link)
  }
}

proof fn stuck_meets_another(kind: Pairs, points: [Point], partners: Permutation, link: Link) {
  require is_stuck(kind, points, partners, link)
  claim any j in 0..partners.items.size { meet(points, partners, upward(link).from, j) }
  claim has(kind, partners, link)

  prove every other: Link {
    if clash(kind, points, partners, link, other) {
      meet(points, partners, upward(link).from, upward(other).from)
    }
  } by {
    links.contact_is_the_same(points, link, other, upward(link), upward(other))
  }
}

// From the joined list to the caller's two groups.
proof fn report_is_complete(
  kind: Pairs,
  points: [Point],
  partners: Permutation,
  stuck: [Link],
  chosen: [Link],
  overlaps: [Overlap],
) {
  spec size = partners.items.size

  require kind.fits(points, partners), chosen.size == size, overlaps.size > 0
  require every from, link in chosen { link.from == from and link.to == partners.items[from] }
  require every link in stuck { is_stuck(kind, points, partners, link) }
  require every overlap in overlaps { is_a_group(points, partners, overlap) }
  require every i in 0..size {
    every j in 0..size {
      if meet(points, partners, i, j) {
        not kind.pins.holds(link_of(partners, i))
          and are_listed(overlaps, partners, i, j)
          and (is_among(stuck, link_of(partners, i)) or is_among(stuck, link_of(partners, j)))
      }
    }
  }

  claim reports_all(points[..size], points[size..], chosen, overlaps)

  prove every i in 0..size {
    every j in 0..size {
      if meet(points, partners, i, j) {
        kind.are_stuck(points, partners, link_of(partners, i), link_of(partners, j))
      }
    }
  } by {
    swapping.both_are_stuck(
      kind,
      points,
      partners,
      stuck,
      link_of(partners, i),
      link_of(partners, j),
    )
  }

  prove every overlap in overlaps { is_real(points[..size], points[size..], chosen, overlap) }
}
