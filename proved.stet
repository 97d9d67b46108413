// Rules that are about more than one call, or that no single function is responsible for.

import ./core/geometry { Point, Segment, contact, is_inside }
import ./core/history { each_shortens, replay, total_length }
import ./core/links { Link, Swap }
import ./core/touching { meet_at, touch }

// Segments are never called apart if a place strictly inside one of them is also on the other.
pub proof fn no_contact_is_missed(a: Segment, s: Int, b: Segment, t: Int, n: Int) {
  require a.from != a.to, b.from != b.to
  require meet_at(a, s, b, t, n), 0 < s < n or 0 < t < n
  claim contact(a, b) != :apart
}

// Where the claims speak of touching, that covers a member who stands still. Its link touches just
// those that pass through its position. No other link can have an end there.
pub proof fn standing_still_is_an_obstacle(position: Point, link: Segment) {
  require link.from != position, link.to != position

  spec standing = Segment { from: position, to: position }
  claim touch(standing, link) == is_inside(link, position)
  claim touch(link, standing) == is_inside(link, position)

  touching.a_point_touches(standing, link)
}

// Wherever swaps lead from a start to some links, as each call claims that they do, every one of
// them makes the whole arrangement strictly shorter, by more than rounding could account for.
pub proof fn every_swap_shortens_the_total(points: [Point], start: [Link], swaps: [Swap], at: Int) {
  require each_shortens(points, start, swaps), 0 <= at < swaps.size
  decreases swaps.size
  claim swaps[at].added.size > 0
  claim total_length(points, replay(start, swaps[..=at])) + swaps[at].added.size
    <= total_length(points, replay(start, swaps[..at]))

  spec earlier = swaps[..swaps.size - 1]
  if at < earlier.size {
    every_swap_shortens_the_total(points, start, earlier, at)
  } else {
    history.total_falls(points, replay(start, earlier), swaps[at])
  }
}
