// Connects points with straight links that don't cross.

pub module

import ./core/geometry

pub type Point = geometry.Point
