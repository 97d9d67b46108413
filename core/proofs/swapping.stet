part of swapping

spec fn mirrors<K: Kind>(index: LinkIndex, kind: K, points: [Point], order: Permutation) -> Bool {
  index.points == points
    and kind.fits(points, order)
    and every link: Link { index.holds(link) == has(kind, order, link) }
}

// True if the list has at least one of every two links that are in contact.
spec fn accounts_for(index: LinkIndex, list: [Link]) -> Bool {
  every a: Link {
    every b: Link {
      if index.holds(a) and index.holds(b) and in_contact(index.points, a, b) {
        is_among(list, a) or is_among(list, b)
      }
    }
  }
}

// One link may leave the list if it's gone or clear, and any that's new has to join it.
proof fn still_accounted_for(
  was: LinkIndex,
  pending: [Link],
  index: LinkIndex,
  next: [Link],
  done: Link,
) {
  require accounts_for(was, pending), index.points == was.points
  require every link in pending { link == done or next.has(link) }
  require every link: Link {
    if index.holds(link) and not was.holds(link) { is_among(next, link) }
  }

  require next.has(done)
    or not index.holds(done)
    or every other: Link { not index.has_contact(done, other) }
  claim accounts_for(index, next)

  prove every a: Link {
    every b: Link {
      if index.holds(a) and index.has_contact(a, b) { is_among(next, a) or is_among(next, b) }
    }
  } by {
    links.contact_is_the_same(index.points, a, b, done, b)
    links.contact_is_the_same(index.points, a, b, done, a)
  }
}

internal proof fn both_are_stuck<K: Kind>(
  kind: K,
  points: [Point],
  order: Permutation,
  stuck: [Link],
  a: Link,
  b: Link,
) {
  require every link in stuck { is_stuck(kind, points, order, link) }
  claim if kind.runs(order, a)
      and kind.runs(order, b)
      and in_contact(points, a, b)
      and (is_among(stuck, a) or is_among(stuck, b)) {
    kind.are_stuck(points, order, a, b)
  }

  prove every link in stuck {
    if kind.runs(order, a)
        and kind.runs(order, b)
        and in_contact(points, a, b)
        and (are_same(link, a) or are_same(link, b)) {
      kind.are_stuck(points, order, a, b)
    }
  } by {
    spec other = if are_same(link, a) { b } else { a }
    links.contact_is_the_same(points, a, b, link, other)
  }
}
