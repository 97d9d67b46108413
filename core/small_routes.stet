// Finds a clear route through a few points, by trying every order.

import ./geometry { Point, contact }
import ./links { Link, same_ends, segment_of }
import ./permutation { Permutation }
import ./routes { Routes }

// The search is exponential in the number of points.
internal const most_points = 9

// Returns an order that keeps the pins and has no contacts, or none if there isn't one.
internal fn try_every_order(kind: Routes, points: [Point]) -> List<Int>? {
  require 0 < points.size <= most_points

  // It makes no difference where a tour begins.
  beginnings = if kind.shape == :closed { 1 } else { points.size }
  for first in 0..beginnings {
    if complete(kind, points, [first], kind.pins.links.keys()) is some(found) { return found }
  }

  none
}

// Tries every way to go on from `order`. `drawn` has its links, and the pinned ones.
fn complete(kind: Routes, points: [Point], order: [Int], drawn: [Link]) -> List<Int>? {
  decreases points.size - order.size

  from = order[order.size - 1]
  if order.size >= points.size {
    if kind.shape == :closed and not is_clear(points, drawn, Link { from, to: order[0] }) {
      return none
    }

    return if kind.finds_pins_in(Permutation.built(order, points.size)) { order } else { none }
  }

  for to in 0..points.size {
    link = Link { from, to }
    if order.has(to) or not is_clear(points, drawn, link) { continue }

    // allow(deep-input): each call has one more point, and there are at most `most_points`.
    if complete(kind, points, order + [to], drawn + [link]) is some(found) { return found }
  }

  none
}

fn is_clear(points: [Point], drawn: [Link], link: Link) -> Bool {
  drawn.all(other => {
    same_ends(link, other) or contact(segment_of(link, points), segment_of(other, points)) == :apart
  })
}
