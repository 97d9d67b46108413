import ./geometry { Point, Segment }

// A straight link between two points, which are given by their indexes.
pub data Link { from: Size, to: Size }

pub fn Link.reversed(self) -> Link { Link { from: @to, to: @from } }

// One step that made the arrangement strictly shorter.
pub data Swap { removed: List<Link>, added: List<Link> }

pub fn segment_of(link: Link, points: [Point]) -> Segment {
  Segment { from: points[link.from], to: points[link.to] }
}

// True if the links join the same two points, in either direction.
pub fn same_ends(a: Link, b: Link) -> Bool { a == b or a == b.reversed() }
