// What the illustrator draws, and how its order and direction are forgotten.
import json { Json }
import vectors { vec2 }
import ./geometry { Spot, nearest_on }
import ./ink { Ink }

pub const pad_size = 400

pub type Coordinate = Int where 0 <= it <= pad_size

pub data Point { x: Coordinate, y: Coordinate }
pub Point is Json
pub Point is Ordered

// A marked stroke is one that she has said is rare.
pub data Stroke { points: List<Point>, ink: Ink, is_marked: Bool = false } where points.size >= 1
pub Stroke is Json

pub type Example = List<Stroke>

// The nearest point that's on the pad.
pub fn Point.near(x: F64, y: F64) -> Point {
  Point { x: x.round().to_int_clamped(0, pad_size), y: y.round().to_int_clamped(0, pad_size) }
}

pub fn spot_of(point: Point) -> Spot { vec2(F64(point.x), F64(point.y)) }

pub fn Stroke.backward(self) -> Stroke { Stroke { ..self, points: @points.reversed() } }

pub fn Stroke.bottom(self) -> Int {
  @points.map(point => point.y).max() else panic("a stroke has no points")
}

// Of a stroke's two directions, this picks the one that sorts first.
fn undirected(stroke: Stroke) -> Stroke {
  if stroke.points.reversed() < stroke.points { stroke.backward() } else { stroke }
}

// Drops the points that crowd each other, but for corners. Which ones go depends on the end that it
// starts from, so it forgets the direction first.
pub fn Stroke.thinned(self) -> Stroke {
  claim result.ink == @ink
  claim every point in result.points { @points.has(point) }
  claim every point in @points {
    any kept in result.points { are_close(point, kept) }
  }

  Stroke { ..self, points: spaced_out(undirected(self).points) }
}

fn are_close(a: Point, b: Point) -> Bool { (a.x - b.x).abs() + (a.y - b.y).abs() < 5 }

pub fn spaced_out(points: [Point]) -> List<Point> {
  claim every point in points {
    any other in result { are_close(point, other) }
  }

  var kept: List<Point> = [points[0]], last = 0
  for i, point in points {
    if are_close(point, points[last]) { continue }
    if corner_of(points[last..=i]) is some(corner) { kept.push(corner) }
    kept.push(point)
    last = i
  }

  kept
}

// The point that a short cut from end to end would miss by most, if that would show. It may be all
// that there is of the notch between two small petals.
fn corner_of(points: [Point]) -> Point? {
  claim if result is some(corner) { points.has(corner) }

  cut = [spot_of(points[0]), spot_of(points[points.size - 1])]
  misses = points.map(point => (nearest_on(cut, spot_of(point)) - spot_of(point)).length())
  worst = try misses.max()
  if worst > 2.0 { points[try misses.find(worst)] } else { none }
}

pub proof fn either_direction_thins_alike(stroke: Stroke) {
  claim if stroke.thinned() returns forward {
    if stroke.backward().thinned() returns backward { identical(forward, backward) }
  }

  only_direction_is_forgotten(stroke)
}

fn sorts_before(a: Stroke, b: Stroke) -> Bool {
  a.points < b.points
    or (a.points == b.points and (Int(a.ink), a.is_marked) < (Int(b.ink), b.is_marked))
}

// Puts an example in a standard form, which doesn't tell how its strokes were made.
pub fn tidy(example: [Stroke]) -> Example {
  claim is_permutation(result, example.map(undirected))
  claim result.sorted(sorts_before)

  var strokes = example.map(undirected)
  proof can_be_sorted(strokes)
  strokes.sort_with(sorts_before)
  strokes
}

// Two examples are the same drawing if they have each stroke equally often, in either direction.
pub spec fn is_same_drawing(a: [Stroke], b: [Stroke]) -> Bool {
  is_permutation(a.map(undirected), b.map(undirected))
}

pub proof fn only_direction_is_forgotten(stroke: Stroke) {
  claim identical(undirected(stroke.backward()), undirected(stroke))
  claim undirected(stroke) == stroke or undirected(stroke) == stroke.backward()
}

proof fn can_be_sorted(strokes: [Stroke]) { claim is_strict_weak_order(strokes, sorts_before) }

pub proof fn same_drawings_tidy_alike(a: [Stroke], b: [Stroke]) {
  require is_same_drawing(a, b)
  claim identical(tidy(a), tidy(b))

  tidied = tidy(b)
  prove every i in 1..tidied.size {
    sorts_before(tidied[i - 1], tidied[i]) or identical(tidied[i - 1], tidied[i])
  }

  // With no ties, there's only one way to sort the same strokes.
  permutation_sorted(tidy(a), tidy(b), sorts_before)
}
