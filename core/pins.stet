// The parts of an arrangement that the caller has fixed.

import ./links { Link }

// A link may be pinned in either direction. Only a path has a pinned `first` or `last` point.
internal type Pins {
  internal readonly links: Set<Link>,
  internal readonly first: Int?,
  internal readonly last: Int?,
}

internal fn Pins.new(links: [Link] = [], first: Int? = none, last: Int? = none) -> Pins {
  claim every link: Link { result.links.has(link) == links.has(link) }
  claim result.first == first, result.last == last

  Pins { links: Set.of(links), first, last }
}

internal fn Pins.has(self, link: Link) -> Bool {
  claim result == @holds(link)

  // A call without pins asks this at every contact, and shouldn't pay for the hashing.
  not @links.is_empty() and (@links.has(link) or @links.has(link.reversed()))
}

internal spec fn Pins.holds(self, link: Link) -> Bool {
  @links.has(link) or @links.has(link.reversed())
}

internal spec fn Pins.are_none(self) -> Bool {
  @first is none and @last is none and every link: Link { not @links.has(link) }
}

// True if every pin names points in 0..count.
internal fn Pins.are_within(self, count: Size) -> Bool {
  @links.all(link => link.from < count and link.to < count)
    and (if @first is some(point) { 0 <= point < count } else { true })
    and (if @last is some(point) { 0 <= point < count } else { true })
}
