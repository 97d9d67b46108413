part of exchanges

// True if swaps that undo no pin have led to the pairing, from a start that keeps the pins too.
internal spec fn Settled.is_of(self, kind: Pairs, points: [Point]) -> Bool {
  size = @partners.items.size
  kind.fits(points, @partners)
    and is_settled(kind, points, @partners, @stuck)
    and @pairing.links.size == size
    and (every from, link in @pairing.links {
      link.from == from and link.to == @partners.items[from]
    })
    and pairs_each_once(:untangled(@pairing), size)
    and is_explained(@pairing, points)
    and (every pin: Link {
      if kind.pins.links.has(pin) {
        pin.from < size and pin.to == size + @pairing.start[pin.from]
      }
    })
    and (every swap in @pairing.swaps {
      every link in swap.removed {
        not kind.pins.holds(Link { from: link.from, to: size + link.to })
      }
    })
    and if @stuck.is_empty() {
      are_untangled(points[..size], points[size..], @pairing.links)
    }
}

proof fn lists_the_links(kind: Pairs, partners: Permutation, joined: [Link]) {
  require joined.size == partners.items.size
  require every from, link in joined { link.from == from and kind.runs(partners, link) }
  claim every link: Link { is_among(joined, link) == has(kind, partners, link) }

  prove every link: Link {
    if kind.runs(partners, link) { joined[link.from] == link }
  }
}

// True if the points are two equal groups, and every member who stands still is pinned.
internal spec fn Pairs.suits(self, points: [Point]) -> Bool {
  points.size % 2 == 0 and every link: Link {
    if stands_still(points, link) { @pins.links.has(link) }
  }
}

// True of a link from the first group to the second, whose ends are at one position.
spec fn stands_still(points: [Point], link: Link) -> Bool {
  link.from < points.size / 2 <= link.to < points.size and points[link.from] == points[link.to]
}

internal spec fn upward(link: Link) -> Link {
  if link.from < link.to { link } else { link.reversed() }
}

proof fn stuck_if_opposed(kind: Pairs, points: [Point], partners: Permutation, a: Link, b: Link) {
  require clash(kind, points, partners, a, b)

  spec forward = drawn(points, upward(a))
  spec backward = drawn(points, upward(b).reversed())
  claim touch(forward, backward)
  claim kind.pins.holds(a) or forward.from != forward.to
  claim kind.pins.holds(b) or backward.from != backward.to
  claim stay_stuck(kind, points, partners, a, b)
    == (kind.pins.holds(a) or kind.pins.holds(b) or are_opposed(forward, backward))

  links.contact_is_the_same(points, a, b, upward(a), upward(b).reversed())
  if not kind.pins.holds(a) and not kind.pins.holds(b) {
    touching.one_line_is_mutual(forward, drawn(points, upward(b)))
  }
}

proof fn exchange_is_shorter(
  kind: Pairs,
  points: [Point],
  partners: Permutation,
  a: Link,
  b: Link,
) {
  require clash(kind, points, partners, a, b), not stay_stuck(kind, points, partners, a, b)

  spec x = drawn(points, upward(a))
  spec y = drawn(points, upward(b))
  claim distance(x.from, y.to) + distance(y.from, x.to) + 2
    <= distance(x.from, x.to) + distance(y.from, y.to)

  stuck_if_opposed(kind, points, partners, a, b)
  distances.rejoining_is_shorter(x, drawn(points, upward(b).reversed()))
}

internal spec fn link_of(partners: Permutation, from: Int) -> Link {
  require 0 <= from < partners.items.size

  Link { from, to: partners.items.size + partners.items[from] }
}
