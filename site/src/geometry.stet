// Plain geometry of spots and of lines through them. It knows nothing of strokes or plants.
import vectors { Vec2, vec2 }

pub type Spot = Vec2<F64>

// A turn is a vector of length one. On the page, a positive one is clockwise.
pub fn turn_of(degrees: F64) -> Spot {
  vec2(degrees.to_radians().cos(), degrees.to_radians().sin())
}

pub fn center_of(points: [Spot]) -> Spot {
  vec2(points.sum(point => point.x), points.sum(point => point.y)) / F64(points.size)
}

// How far the points typically are from their center.
pub fn radius_of(points: [Spot]) -> F64 {
  center = center_of(points)
  (points.sum(point => (point - center).length_squared()) / F64(points.size)).sqrt()
}

// That of the upright box which just holds the points.
pub fn longer_side_of(points: [Spot]) -> F64 {
  var low = points[0], high = points[0]
  for point in points {
    low = low.min(point)
    high = high.max(point)
  }

  (high - low).max_abs_component()
}

pub fn farthest_from(spot: Spot, points: [Spot]) -> Spot {
  points.max_by(point => (point - spot).length_squared()) else panic("there are no points")
}

// Averages lists of one size, point by point.
pub fn average_of(shapes: [List<Spot>]) -> List<Spot> {
  List.filled_by(shapes[0].size, i => center_of(shapes.map(shape => shape[i])))
}

pub fn length_of(line: [Spot]) -> F64 {
  var length = 0.0
  for i in 1..line.size { length += (line[i] - line[i - 1]).length() }
  length
}

// `count` spots from the start of a line, `stride` apart along it. Any left over are at its end.
pub fn walk(line: [Spot], stride: F64, count: Int) -> List<Spot> {
  var points: List<Spot> = [line[0]], walked = 0.0
  for i in 1..line.size {
    length = (line[i] - line[i - 1]).length()
    while points.size < count and F64(points.size) * stride < walked + length {
      points.push(line[i - 1].mix(line[i], (F64(points.size) * stride - walked) / length))
    }

    walked += length
  }

  while points.size < count { points.push(line[line.size - 1]) }
  points
}

// The nearest spot on a line, which may be between two of its points.
pub fn nearest_on(line: [Spot], spot: Spot) -> Spot {
  var nearest = line[0], least = (line[0] - spot).length_squared()
  for i in 1..line.size {
    (from, way) = (line[i - 1], line[i] - line[i - 1])
    along = (spot - from).dot(way) / max(way.length_squared(), 0.001)
    closest = from + way * along.clamp(0.0, 1.0)
    squared = (closest - spot).length_squared()
    if squared < least {
      nearest = closest
      least = squared
    }
  }

  nearest
}

// Where a shape lies and how large it is, which is much quicker to work with than its points.
pub data Disc { center: Spot, radius: F64 }

// The disc of several shapes' points, taken together.
pub fn span_of(discs: [Disc]) -> Disc {
  center = center_of(discs.map(disc => disc.center))
  squares = discs.sum(disc => (disc.center - center).length_squared() + disc.radius.powi(2))
  Disc { center, radius: (squares / F64(discs.size)).sqrt() }
}
