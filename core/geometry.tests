import ../tests/inputs { at, grid }
import ../tests/model

fn segment(x0: Int, y0: Int, x1: Int, y1: Int) -> Segment {
  Segment { from: at(x0, y0), to: at(x1, y1) }
}

fn segments_between(points: [Point]) -> List<Segment> {
  points.flat_map(from => points.filter(to => to != from).map(to => Segment { from, to }))
}

test contact {
  segment(0, 0, 2, 2), segment(0, 2, 2, 0) => :crossing
  segment(0, 0, 2, 0), segment(1, 0, 1, 5) => :crossing
  segment(0, 0, 2, 0), segment(3, 0, 1, 5) => :apart
  segment(0, 0, 2, 0), segment(2, 0, 1, 5) => :apart
  segment(0, 0, 2, 0), segment(2, 0, 4, 0) => :apart
  segment(0, 0, 2, 0), segment(2, 0, 1, 0) => :overlapping
  segment(0, 0, 0, 9), segment(0, 3, 0, 4) => :overlapping
}

test "every two segments on a small grid meet as the model says" {
  segments = segments_between(grid(4, 4))
  for a in segments {
    for b in segments { expect contact(a, b) == model.meeting(a, b) }
  }
}

test "a single point is in contact with just the segments that it's on" {
  expect contact(segment(1, 1, 1, 1), segment(0, 0, 2, 2)) == :overlapping
  expect contact(segment(1, 0, 1, 0), segment(0, 0, 2, 2)) == :apart

  cells = grid(4, 4)
  spots = cells.map(point => Segment { from: point, to: point })
  for spot in spots {
    for other in spots + segments_between(cells) {
      expect contact(spot, other) == model.meeting(spot, other)
      expect contact(other, spot) == model.meeting(spot, other)
    }
  }
}

test "segments in contact are rejoined exactly when that's shorter" {
  segments = segments_between(grid(4, 3))
  for a in segments {
    for b in segments.filter(other => model.meeting(a, other) != :apart) {
      rejoined = [Segment { from: a.from, to: b.from }, Segment { from: a.to, to: b.to }]
      expect rejoining_shortens(a, b) == model.is_shorter(rejoined, [a, b])
    }
  }
}

test "one unit off the longest diagonal is noticed" {
  low = Int.min_value()
  high = Int.max_value()
  diagonal = segment(low, low, high, high)
  expect contact(diagonal, segment(low, high, high, low)) == :crossing
  expect contact(diagonal, segment(low, high, high - 1, high - 1)) == :crossing
  expect contact(diagonal, segment(low, high, high - 2, high - 1)) == :apart
  expect contact(diagonal, segment(0, 0, high - 1, high - 1)) == :overlapping
}
