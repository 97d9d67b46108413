// The list of links that a blocked answer gives.

import ./geometry { Point }
import ./joining { join_all }
import ./link_index { AnyLink, LinkIndex }
import ./links { Link, links_touch }

// The links that touch another, in the order that they're given.
pub spec fn all_that_touch(starts: [Point], ends: [Point], all: [Link]) -> [Link] {
  all.filter(link => touches_another(starts, ends, all, link))
}

pub spec fn touches_another(starts: [Point], ends: [Point], all: [Link], link: Link) -> Bool {
  any other in all { links_touch(starts, ends, link, other) }
}

// Each link goes from one of `starts`, which no other does, to one of `ends`. A route's points are
// passed as both.
internal fn links_in_contact(starts: [Point], ends: [Point], all: [Link]) -> List<Link> {
  proved require every link in all { link.from < starts.size and link.to < ends.size }
  proved require all.all_distinct(link => link.from)
  claim result == all_that_touch(starts, ends, all)

  points = starts + ends
  joined = join_all(all, starts.size)
  index = LinkIndex.new(points, joined)
  var found = List<Link>()
  for at, link in all {
    invariant found == all[..at].filter(each => touches_another(starts, ends, all, each))

    prove every i in 0..all.size {
      links_touch(starts, ends, link, all[i]) == index.has_contact(joined[at], joined[i])
    }

    prove every other: Link {
      if index.has_contact(joined[at], other) { touches_another(starts, ends, all, link) }
    } by {
      links.contact_has_no_direction(points, joined[at], other)
    }

    if index.find_contact(joined[at], 0, AnyLink {}) is :accepted(_) { found.push(link) }
  }

  found
}
