// A set of links that can be searched for those in contact with another.

import ./geometry { Point, contact }
import ./links { Link, same_ends, segment_of }

pub type LinkIndex { points: [Point], links: List<Link> }

pub fn LinkIndex.new(points: [Point]) -> LinkIndex { LinkIndex { points, links: [] } }

pub fn LinkIndex.add(edit self, link: Link) { @links.push(link) }

// Returns false if the link wasn't there. Its direction doesn't matter.
pub fn LinkIndex.remove(edit self, link: Link) -> Bool {
  at = @links.find_where(other => same_ends(link, other)) else return false
  _ = @links.swap_remove(at)
  true
}

// Offers `accept` the links that are in contact with this one, and returns the first that it takes.
pub fn LinkIndex.find_contact(self, link: Link, accept: fn(Link) -> Bool) -> Link? {
  segment = segment_of(link, @points)
  for other in @links {
    if contact(segment, segment_of(other, @points)) != :apart and accept(other) { return other }
  }

  none
}
