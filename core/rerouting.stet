// Moves links out of overlaps and out of the way of pinned ones, in an arrangement that's too large
// to search in full. That may be longer, so it's only used to choose a start.
//
// Links that are in the way are set aside as loose, and the rest are clear of each other. A move
// links one end of a loose link to a point that it can see. That point has to let go of a link, and
// the two points that are left over are linked instead. So the loose link wanders, along a pin and
// around its end, until it's clear or it merges with another.

import random
import ./geometry { Point }
import ./link_index { AnyLink, LinkIndex }
import ./links { Link, Swap, is_valid }
import ./permutation { Permutation }

// How many links a move looks past, to find a point that it can see.
const most_turns = 20

// A loose link can be walled in, so now and then one that's in its way is set aside too. That stops
// at a few more than the fewest so far, or it would undo the progress.
const loosening_chance = 0.05
const spare_loose_links = 3

internal data Search {
  // Another seed makes other random moves. The same one always gives the same answer.
  seed: Int = 0,
  // Whether to stop once the moves have long made no progress, and not only after `most_moves`.
  gives_up_early: Bool = false,
}

// A kind of arrangement whose links can be moved, even if that's longer.
internal trait Movable {
  // How many points the order is an arrangement of.
  spec point_count(self, order: Permutation) -> Int

  // True if some arrangement of this kind links the two points, which are among `count`.
  spec could_link(self, count: Int, from: Size, to: Size) -> Bool

  is_pinned(self, link: Link) -> Bool

  can_link(self, order: Permutation, from: Size, to: Size) -> Bool
    claim result == @could_link(@point_count(order), from, to)

  // Replaces one of the order's links with one from its `from` to `target`, and mends the rest.
  // Returns none if that would undo a pin, or if those two are already linked.
  relink(self, edit order: Permutation, link: Link, target: Size) -> Swap?
    proved require is_possible(self, @point_count(order), link), target < @point_count(order)
    claim @point_count(order) == @point_count(old order)
    claim if result is some(swap) {
      every each in swap.removed + swap.added { is_possible(self, @point_count(order), each) }
    }
}

internal spec fn is_possible<K: Movable>(kind: K, count: Int, link: Link) -> Bool {
  link.from < count
    and link.to < count
    and link.from != link.to
    and kind.could_link(count, link.from, link.to)
    and kind.could_link(count, link.to, link.from)
}

// Returns an order in which only pins are in contact, and only with each other, or none if it
// doesn't find one. `start` has the order's links.
internal fn reroute<K: Movable>(
  kind: K,
  points: [Point],
  take order: Permutation,
  start: [Link],
  search: Search = Search {},
) -> List<Int>? {
  proved require kind.point_count(order) == points.size
  proved require every link in start { is_possible(kind, points.size, link) }

  var drawing = Drawing { clear: LinkIndex.new(points, start), loose: Set() }
  for link in start {
    invariant drawing.is_of(kind, points)

    if not kind.is_pinned(link) and drawing.obstacle(link, 0) is not none { drawing.loosen(link) }
  }

  var rng = random.new(search.seed), fewest = drawing.loose.size, fewest_since = 0
  for move in 0..most_moves(start.size) {
    invariant drawing.is_of(kind, points), kind.point_count(order) == points.size

    if drawing.loose.is_empty() { break }
    if drawing.loose.size < fewest { (fewest, fewest_since) = (drawing.loose.size, move) }
    if search.gives_up_early and move - fewest_since > most_idle_moves(fewest) { break }
    picked = drawing.loose.key_at(rng.below(drawing.loose.size))
    link = if rng.chance(0.5) { picked } else { picked.reversed() }

    // Heading for the link's other end makes progress, and heading anywhere gets out of corners.
    var target = if rng.chance(0.5) { link.to } else { Size(rng.below(points.size)) }
    if not kind.can_link(order, link.from, target) { continue }
    for _ in 0..most_turns {
      invariant drawing.is_of(kind, points), kind.point_count(order) == points.size
      invariant target < points.size, target != link.from

      obstacle = drawing.obstacle(Link { from: link.from, to: target }, rng.next()) else {
        drawing.move(kind, edit order, link, target)
        break
      }

      has_room = drawing.loose.size < fewest + spare_loose_links
      if has_room and not kind.is_pinned(obstacle) and rng.chance(loosening_chance) {
        drawing.loosen(obstacle)
      } else {
        ends = [obstacle.from, obstacle.to].filter(end => kind.can_link(order, link.from, end))
        target = rng.choice(ends) else break
      }
    }
  }

  if drawing.loose.is_empty() { order.items.map(item => Int(item)) } else { none }
}

// There may be no clear arrangement, so the search gives up after this many. That's a fraction of a
// second for 100 links, and a few seconds for 100,000.
fn most_moves(link_count: Size) -> Int { link_count + 1_000 * min(link_count, 100) }

// How long to go on without progress, if it's to give up early. The last loose link or two may just
// be hard to clear, but when many are stuck, that's nearly always for good.
fn most_idle_moves(loose_count: Size) -> Int {
  count = max(loose_count, 1)
  max(100_000 / count / count, 1_000)
}

// Every link of the arrangement is in one of these. Pinned ones are always in `clear`, and a loose
// one goes from its lower index to its higher.
type Drawing { clear: LinkIndex, loose: Set<Link> }

spec fn Drawing.is_of<K: Movable>(self, kind: K, points: [Point]) -> Bool {
  @clear.points == points and every link: Link {
    if @clear.holds(link) or @loose.has(link) { is_possible(kind, points.size, link) }
  }
}

fn Drawing.obstacle(self, link: Link, shuffle: u64) -> Link? {
  proved require is_valid(@clear.points, link)
  claim if result is some(other) { @clear.holds(other) }

  if @clear.find_contact(link, shuffle, AnyLink {}) is :accepted(other) { other } else { none }
}

fn Drawing.loosen(edit self, link: Link) {
  proved require is_valid(@clear.points, link)

  _ = @clear.remove(link)
  @loose.add(upward(link))
}

// Links a loose link's `from` to a point that it can see.
fn Drawing.move<K: Movable>(edit self, kind: K, edit order: Permutation, link: Link, target: Size) {
  spec points = old @clear.points
  proved require @is_of(kind, points), kind.point_count(order) == points.size
  proved require is_possible(kind, points.size, link), target < points.size
  claim @is_of(kind, points), kind.point_count(order) == points.size

  change = if target == link.to {
    Swap { removed: [link], added: [link] }
  } else {
    kind.relink(edit order, link, target) else return
  }

  for each in change.removed {
    if not @clear.remove(each) { @loose.swap_remove(upward(each)) }
  }

  for each in change.added {
    if @obstacle(each, 0) is none { @clear.add(each) } else { @loose.add(upward(each)) }
  }
}

fn upward(link: Link) -> Link {
  if link.from < link.to { link } else { link.reversed() }
}
