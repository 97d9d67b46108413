// Connects points with straight links that don't cross.

pub module

import ./core/geometry
import ./core/hilbert
import ./core/links
import ./core/pairings
import ./core/refusal
import ./core/routes

pub type Point = geometry.Point
pub type Link = links.Link
pub type Swap = links.Swap
pub type Route = routes.Route
pub type Pairing = pairings.Pairing
pub type Overlap = pairings.Overlap
pub type PairingOutcome = pairings.PairingOutcome
pub type Refusal = refusal.Refusal

// Connects the points into a simple polygon. To untangle a tour of your own, pass the points'
// indexes in visiting order as `start`.
pub fn closed_tour(points: [Point], start: [Int]? = none) -> Route fails Refusal {
  routes.connect(:closed, points, start else hilbert.curve_order(points))
}

// Connects the points into a path that doesn't touch itself. `start` is as for `closed_tour`, and
// the path may end up with other ends.
pub fn open_path(points: [Point], start: [Int]? = none) -> Route fails Refusal {
  routes.connect(:open, points, start else hilbert.curve_order(points))
}

// Pairs each point in `first` with one in `second`. To untangle a pairing of your own, pass a
// `start` in which `start[i]` is the index in `second` of the partner of `first[i]`.
pub fn pair_up(first: [Point], second: [Point], start: [Int]? = none) -> PairingOutcome
    fails Refusal {
  pairings.connect(first, second, start)
}
