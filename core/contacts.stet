// The list of links that a blocked answer gives.

import ./geometry { Point, Segment }
import ./link_index { AnyLink, LinkIndex }
import ./links { Link, in_contact, is_valid }

// Returns the links that are in contact with another, in the order that they're given.
internal fn links_in_contact(points: [Point], all: [Link]) -> List<Link> {
  proved require every link in all { is_valid(points, link) }

  index = LinkIndex.new(points, all)
  all.filter(link => index.find_contact(link, 0, AnyLink {}) is :accepted(_))
}
