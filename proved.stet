// Rules that are about more than one call, or that no single function is responsible for.

import ./core/geometry { Segment, contact }
import ./core/touching { Place, meet_at, touch, touch_at }

// Segments are never called apart if a place strictly inside one of them is also on the other.
pub proof fn no_contact_is_missed(a: Segment, s: Int, b: Segment, t: Int, n: Int) {
  require a.from != a.to, b.from != b.to
  require meet_at(a, s, b, t, n), 0 < s < n or 0 < t < n
  claim contact(a, b) != :apart

  prove touch_at(a, b, Place { s, t, n })
  prove touch(a, b)
}
