// Connects points with straight links that don't cross.

pub module

import ./core/geometry
import ./core/links
import ./core/pairings
import ./core/refusal
import ./core/routes

pub type Point = geometry.Point
pub type Link = links.Link
pub type Swap = links.Swap
pub type Route = routes.Route
pub type Pairing = pairings.Pairing
pub type Overlap = pairings.Overlap
pub type PairingOutcome = pairings.PairingOutcome
pub type Refusal = refusal.Refusal

// Untangles a tour into a simple polygon. `start` lists the points' indexes in visiting order.
pub fn closed_tour(points: [Point], start: [Int]) -> Route fails Refusal {
  routes.connect(:closed, points, start)
}

// Untangles a path, which may end up with other ends. `start` is as for `closed_tour`.
pub fn open_path(points: [Point], start: [Int]) -> Route fails Refusal {
  routes.connect(:open, points, start)
}

// Untangles a pairing. `start[i]` is the index in `second` of the partner of `first[i]`.
pub fn pair_up(first: [Point], second: [Point], start: [Int]) -> PairingOutcome fails Refusal {
  pairings.connect(first, second, start)
}
