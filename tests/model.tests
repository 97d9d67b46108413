// A slow, plain account of the spec's geometry, for small coordinates. It calls none of the
// package's functions.

import big { Integer, Nat }
import ../core/geometry { Contact, Point, Segment }

fn minus(a: Point, b: Point) -> Point { Point { x: a.x - b.x, y: a.y - b.y } }
fn cross(a: Point, b: Point) -> Int { a.x * b.y - a.y * b.x }
fn dot(a: Point, b: Point) -> Int { a.x * b.x + a.y * b.y }

fn passes_through(segment: Segment, point: Point) -> Bool {
  back = minus(segment.from, point)
  ahead = minus(segment.to, point)
  cross(back, ahead) == 0 and dot(back, ahead) <= 0
}

// Solves a.from + s * u = b.from + t * v, where u and v are the segments' directions.
pub fn meeting(a: Segment, b: Segment) -> Contact {
  // A member who stands still is in contact with any link that passes through that position.
  if a.from == a.to {
    return if passes_through(b, a.from) { :overlapping } else { :apart }
  }

  if b.from == b.to { return meeting(b, a) }

  u = minus(a.to, a.from)
  v = minus(b.to, b.from)
  gap = minus(b.from, a.from)
  whole = cross(u, v).abs()
  if whole == 0 {
    if cross(gap, u) != 0 { return :apart }
    near = dot(gap, u)
    far = dot(minus(b.to, a.from), u)
    shared = min(max(near, far), dot(u, u)) - max(min(near, far), 0)
    return if shared > 0 { :overlapping } else { :apart }
  }

  s = cross(gap, v) * cross(u, v).sign()
  t = cross(gap, u) * cross(u, v).sign()
  on_both = 0 <= s <= whole and 0 <= t <= whole
  if on_both and (0 < s < whole or 0 < t < whole) { :crossing } else { :apart }
}

// The total length in units of 2^-40, with each segment rounded down.
fn length_rounded_down(segments: [Segment]) -> Int {
  segments.sum(segment => {
    step = minus(segment.to, segment.from)
    root = Nat.from_u64(u64(dot(step, step))).shl(80).sqrt()
    Int(root.to_u64() else panic("the model's coordinates are small"))
  })
}

// It allows for the rounding, so it's never true of equal lengths.
pub fn is_shorter(new: [Segment], than: [Segment]) -> Bool {
  length_rounded_down(new) + new.size <= length_rounded_down(than)
}

// The total length to the nearest thousandth, read off its first 100 decimal places. This one works
// at any coordinates.
pub fn thousandths(segments: [Segment]) -> i128 {
  ten = Integer.from_int(10)
  shift = ten.pow(200)
  var total = ten.pow(96).mul_int(5)
  for segment in segments {
    run = Integer.from_int(segment.to.x).sub_int(segment.from.x)
    rise = Integer.from_int(segment.to.y).sub_int(segment.from.y)
    total = total.add(run.pow(2).add(rise.pow(2)).mul(shift).magnitude.sqrt().to_integer())
  }

  division = total.div_rem_floor(ten.pow(97)) else panic("a power of ten isn't zero")
  division.quotient.to_i128() else panic("the total fits")
}
