import ./geometry { Point, Segment }
import ./touching { touch }

// A straight link between two points, which are given by their indexes.
pub data Link { from: Size, to: Size }

pub fn Link.reversed(self) -> Link { Link { from: @to, to: @from } }

// One step that made the arrangement strictly shorter.
pub data Swap { removed: List<Link>, added: List<Link> }

pub fn segment_of(link: Link, points: [Point]) -> Segment {
  require link.from < points.size, link.to < points.size

  Segment { from: points[link.from], to: points[link.to] }
}

// True if the links join the same two points, in either direction.
pub fn same_ends(a: Link, b: Link) -> Bool {
  claim result == are_same(a, b)

  a == b or a == b.reversed()
}

pub spec fn are_same(a: Link, b: Link) -> Bool {
  (a.from == b.from and a.to == b.to) or (a.from == b.to and a.to == b.from)
}

pub spec fn is_among(links: [Link], link: Link) -> Bool {
  any each in links { are_same(each, link) }
}

pub spec fn is_valid(points: [Point], link: Link) -> Bool {
  link.from < points.size and link.to < points.size and link.from != link.to
}

pub spec fn drawn(points: [Point], link: Link) -> Segment {
  require is_valid(points, link)

  Segment { from: points[link.from], to: points[link.to] }
}

// True of two different links that touch.
pub spec fn in_contact(points: [Point], a: Link, b: Link) -> Bool {
  opaque

  claim if result {
    is_valid(points, a) and is_valid(points, b) and not are_same(a, b)
  }

  is_valid(points, a)
    and is_valid(points, b)
    and not are_same(a, b)
    and touch(drawn(points, a), drawn(points, b))
}

pub proof fn contact_is_the_same(points: [Point], a: Link, b: Link, x: Link, y: Link) {
  claim if (are_same(x, a) and are_same(y, b)) or (are_same(x, b) and are_same(y, a)) {
    in_contact(points, a, b) == in_contact(points, x, y)
  }

  contact_has_no_direction(points, a, b)
  contact_has_no_direction(points, a.reversed(), b)
}

pub proof fn contact_has_no_direction(points: [Point], a: Link, b: Link) {
  claim in_contact(points, a, b) == in_contact(points, b, a)
  claim in_contact(points, a, b) == in_contact(points, a.reversed(), b)
  claim in_contact(points, a, b) == in_contact(points, a, b.reversed())

  if is_valid(points, a) and is_valid(points, b) {
    touching.either_way(drawn(points, a), drawn(points, b))
    touching.either_way(drawn(points, a.reversed()), drawn(points, b))
    touching.either_way(drawn(points, a), drawn(points, b.reversed()))
  }
}

// True if no two of the links touch. Each goes from one of `starts` to one of `ends`.
pub spec fn are_untangled(starts: [Point], ends: [Point], links: [Link]) -> Bool {
  (every link in links { link.from < starts.size and link.to < ends.size })
    and every i, a in links {
      every j, b in links {
        i == j
          or not touch(
            Segment { from: starts[a.from], to: ends[a.to] },
            Segment { from: starts[b.from], to: ends[b.to] },
          )
      }
    }
}

// True if two links of one arrangement touch. Only a link itself has its `from`.
pub spec fn links_touch(starts: [Point], ends: [Point], a: Link, b: Link) -> Bool {
  a.from != b.from
    and a.from < starts.size
    and b.from < starts.size
    and a.to < ends.size
    and b.to < ends.size
    and touch(
      Segment { from: starts[a.from], to: ends[a.to] },
      Segment { from: starts[b.from], to: ends[b.to] },
    )
}
