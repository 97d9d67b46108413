// Removes the contacts that swaps have left in a pairing, which are overlaps or contacts with pins.
// It searches for another way to pair a few points around each one. That may be longer, so it's
// only used to choose a start.
//
// All links here are joined, as joining.stet describes.

import ./geometry { Point, contact }
import ./hilbert
import ./joining { index_in_second }
import ./link_index { AnyLink, LinkIndex }
import ./links { Link, is_valid, segment_of }
import ./pins { Pins }

// How many links are paired again at a time. The search is exponential in this.
internal const patch_size = 10

// Returns new partners with fewer contacts, or none if it finds none. `start[i]` is point i's link.
// Pinned links are left out of every patch.
internal fn avoid_contacts(points: [Point], start: [Link], pins: Pins) -> List<Int>? {
  proved require every link in start { is_valid(points, link) }

  var index = LinkIndex.new(points, start), current = copy start, has_changed = false
  nearby = hilbert.curve_order(points[..start.size]).filter(point => not pins.has(start[point]))
  for at, point in nearby {
    if is_clear(index, current[point]) { continue }
    patch = nearby[..min(max(at + patch_size / 2, patch_size), nearby.size)].last_items(patch_size)
      .map(other => current[other])
    for link in patch { _ = index.remove(link) }
    if pair_clearly(index, points, patch) is some(found) {
      for link in found { current[link.from] = link }
      has_changed = true
    }

    for link in patch { index.add(current[link.from]) }
  }

  if has_changed { current.map(link => index_in_second(link.to, start.size)) } else { none }
}

fn is_clear(index: LinkIndex, link: Link) -> Bool {
  index.find_contact(link, 0, AnyLink {}) is :no_contact
}

// Pairs the ends of the patch's links so that they're clear of each other and of those in `rest`.
fn pair_clearly(rest: LinkIndex, points: [Point], patch: [Link]) -> List<Link>? {
  choices = patch.map(own => {
    patch.map(other => Link { from: own.from, to: other.to }).filter(link => is_clear(rest, link))
  })

  choose(points, choices)
}

// Picks a link from each list, so that no two have the same end or are in contact.
fn choose(points: [Point], choices: [List<Link>]) -> List<Link>? {
  claim terminates

  fewest = choices.find_min_by(options => options.size) else return List<Link>()
  others = choices[..fewest] + choices[fewest + 1..]

  // allow(deep-input): each call has one list fewer, and there are `patch_size` at first.
  for link in choices[fewest] {
    left = others.map(options => options.filter(option => are_compatible(points, link, option)))
    if choose(points, left) is some(chosen) { return chosen + [link] }
  }

  none
}

fn are_compatible(points: [Point], a: Link, b: Link) -> Bool {
  a.to != b.to and contact(segment_of(a, points), segment_of(b, points)) == :apart
}
