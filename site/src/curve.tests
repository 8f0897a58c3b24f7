import random
import ./geometry { turn_of }
import ./helpers { curve_through }
import ./sketch { Stroke }

test "points are evenly spaced, however fast the hand moved" {
  line = curve_through([(0, 0), (1, 0), (1, 0), (3, 0), (94, 0)])
  expect not line.is_loop
  for i, point in line.points { expect point.x.is_near(2.0 * F64(i), 0.001) }
}

test "any stroke gives a full curve of real points" (stroke: Stroke) {
  points = Curve.through(stroke.points).points
  expect points.size == curve_size and points.all(point => point.is_finite())
}

test "a shape that's almost closed is a loop, and a cup isn't" {
  expect curve_through([(0, 0), (60, 0), (60, 60), (0, 60), (0, 20)]).is_loop
  expect not curve_through([(0, 0), (60, 0), (60, 60), (0, 60)]).is_loop
}

// A tuft of grass in one stroke, which ends level with where it began.
fn tuft(blades: Int, width: Int, height: Int) -> Curve {
  curve_through(
    List.filled_by(2 * blades + 1, i => (width * i / (2 * blades), 400 - height * (i % 2)))
  )
}

// It goes round by `degrees` from `start`, and its radius changes evenly from `from` to `to`.
fn arc(start: F64, degrees: F64, from: F64, to: F64, squash: F64 = 1.0) -> Curve {
  Curve.through(List.filled_by(201, i => {
    t = F64(i) / 200.0
    at = turn_of(start + degrees * t) * (from + (to - from) * t)
    Point.near(200.0 + at.x * squash, 200.0 + at.y)
  }))
}

test "a tuft of grass and a fern's curl aren't closed shapes" {
  expect not tuft(5, 150, 150).is_loop
  expect not arc(90.0, 900.0, 120.0, 0.0).is_loop
}

test "a line whose ends are far apart is open, however much it winds" (seed: u32) {
  var rng = random.new(seed)
  height = rng.between(20, 400)
  expect not tuft(rng.between(1, 20), rng.between(height / 2, 400), height).is_loop
  (start, degrees) = (360.0 * rng.float(), 360.0 + 1800.0 * rng.float())
  expect not arc(start, degrees, F64(rng.between(20, 200)), 0.0).is_loop
}

test "an oval is closed, wherever it begins and if it stops a little short or runs over" (
  seed: u32,
) {
  var rng = random.new(seed)
  (start, degrees) = (360.0 * rng.float(), 330.0 + 60.0 * rng.float())
  radius = F64(rng.between(20, 200))
  expect arc(start, degrees, radius, radius, squash: 0.2 + 0.8 * rng.float()).is_loop
}
