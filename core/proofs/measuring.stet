part of measuring

pub proof fn route_lengths_compare(points: [Point], route: Route, found: Lengths) {
  require routes.visits_each_once(route, points.size), routes.is_explained(route, points)
  require route.links.size < points.size or points.size != 2
  require are_of_route(found, points, route)
  claim found.answer <= found.start, route.swaps.size > 0 or found.answer == found.start

  spec start = first_links(route.start, route.links.size)
  lengths_compare(points, start, route.swaps, route.links, found)
}

pub proof fn pairing_lengths_compare(points: [Point], pairing: Pairing, found: Lengths) {
  spec size = pairing.start.size

  require pairing_claims.pairs_each_once(:untangled(pairing), size),
    pairing_claims.is_explained(pairing, points)
  require are_of_pairing(found, points, pairing)

  claim found.answer <= found.start, pairing.swaps.size > 0 or found.answer == found.start

  spec start = start_as_joined(pairing.start)
  spec swaps = swaps_as_joined(pairing.swaps, size)
  lengths_compare(points, start, swaps, as_joined(pairing.links, size), found)
}

proof fn lengths_compare(
  points: [Point],
  start: [Link],
  swaps: [Swap],
  finish: [Link],
  found: Lengths,
) {
  require history.swaps_lead(points, start, swaps, finish)
  require totals.are_distinct(start), totals.are_distinct(finish)
  require rounds_to(points, start, found.start), rounds_to(points, finish, found.answer)
  claim found.answer <= found.start, swaps.size > 0 or found.answer == found.start

  totals.swaps_never_lengthen(points, start, swaps, finish, found.start, found.answer)

  // With no swaps, the same holds the other way round.
  if swaps.size == 0 {
    totals.swaps_never_lengthen(points, finish, swaps, start, found.answer, found.start)
  }
}
