import ./geometry { Point }

// Returns the points' indexes in the order that a Hilbert curve visits them, so that points which
// are close together in the list are close together in the plane.
pub fn curve_order(points: [Point]) -> List<Int> {
  corner = Point {
    x: points.map(point => point.x).min() else return [],
    y: points.map(point => point.y).min() else return [],
  }

  // The distance between two Ints always fits in a u64.
  offsets = points.map(point => (u64.wrap(point.x -% corner.x), u64.wrap(point.y -% corner.y)))
  var used_bits: u64 = 0
  for (x, y) in offsets { used_bits |= x | y }
  levels = 64 - used_bits.leading_zeros()
  var keyed =
    List.filled_by(points.size, i => (curve_position(offsets[i].0, offsets[i].1, levels), i))
  keyed.sort()
  keyed.map(((_, index)) => index)
}

// Returns the high and low words of the cell's number, in a square with sides of 2^levels.
fn curve_position(cell_x: u64, cell_y: u64, levels: Int) -> (u64, u64) {
  var x = cell_x, y = cell_y, high: u64 = 0, low: u64 = 0
  for level in reverse 0..levels {
    right = (x >> level) & 1
    top = (y >> level) & 1
    high = (high <<% 2) | (low >> 62)
    low = (low <<% 2) | ((3 * right) ^ top)

    // The curve through each lower quadrant is a reflection of the whole curve.
    if top == 0 {
      (x, y) = if right == 1 { (~y, ~x) } else { (y, x) }
    }
  }

  (high, low)
}
