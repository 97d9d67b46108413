part of pairings

proof fn lists_the_links(partners: Permutation, joined: [Link]) {
  require joined.size == partners.items.size
  require every from, link in joined { link.from == from and Pairs {}.runs(partners, link) }
  claim every link: Link { is_among(joined, link) == has(Pairs {}, partners, link) }

  prove every link: Link {
    if Pairs {}.runs(partners, link) { joined[link.from] == link }
  }
}

spec fn upward(link: Link) -> Link {
  if link.from < link.to { link } else { link.reversed() }
}

proof fn stuck_if_opposed(points: [Point], partners: Permutation, a: Link, b: Link) {
  require clash(Pairs {}, points, partners, a, b)

  spec forward = drawn(points, upward(a))
  spec backward = drawn(points, upward(b).reversed())
  claim forward.from != forward.to, backward.from != backward.to, touch(forward, backward)
  claim stay_stuck(Pairs {}, points, partners, a, b) == are_opposed(forward, backward)

  links.contact_is_the_same(points, a, b, upward(a), upward(b).reversed())
  prove Pairs {}.runs(partners, upward(a)) and Pairs {}.runs(partners, upward(b))
  prove forward.from != forward.to and backward.from != backward.to
  touching.one_line_is_mutual(forward, drawn(points, upward(b)))
}

proof fn exchange_is_shorter(points: [Point], partners: Permutation, a: Link, b: Link) {
  require clash(Pairs {}, points, partners, a, b), not stay_stuck(Pairs {}, points, partners, a, b)

  spec x = drawn(points, upward(a))
  spec y = drawn(points, upward(b))
  claim distance(x.from, y.to) + distance(y.from, x.to) + 2
    <= distance(x.from, x.to) + distance(y.from, y.to)

  stuck_if_opposed(points, partners, a, b)
  lengths.rejoining_is_shorter(x, drawn(points, upward(b).reversed()))
  lengths.distance_is_mutual(x.to, y.from)
  lengths.distance_is_mutual(y.to, y.from)
}
