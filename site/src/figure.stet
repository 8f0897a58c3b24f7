// A finished drawing of one plant. It owes nothing more to the brush that grew it.
import json { Json }
import ./curve { curve_size }
import ./geometry { Spot, length_of }
import ./ink { Ink }
import ./lobes { winding_of }

// An average figure is this many units across its longer side, and has its root at zero.
pub const figure_size = 500.0
pub const line_width = 9

// One stroke of a figure, as it's painted.
pub data GrownStroke { path: Text, ink: Ink, is_filled: Bool, is_rare: Bool }
pub GrownStroke is Json

// `reach` is the side of a square that stands on the root and holds the figure.
pub data Figure { strokes: List<GrownStroke>, reach: Int }
pub Figure is Json { strokes as "marks" }  // Saves have always used that key.

pub fn Figure.is_rare(self) -> Bool { @strokes.any(stroke => stroke.is_rare) }

pub fn GrownStroke.fill(self) -> Literal {
  if @is_filled { @ink.wash } else { "none" }
}

pub fn reach_of(points: [Spot]) -> Int {
  (points.map(point => max(2.0 * point.x.abs(), -point.y)).max() else 0.0).to_int_clamped()
}

// A smooth SVG path, which is kept short because thousands of them are saved. It passes midway
// between each two knots, where SVG's `t` can work out the rest of the curve by itself.
pub fn path_through(points: [Spot], is_loop: Bool) -> Text {
  halves = knots_of(points, is_loop).map(knot => (half(knot.x), half(knot.y)))
  (a, b, c) = (halves[0], halves[1], halves[2])
  var pieces: List<Text> = ["M{a.0 + b.0} {a.1 + b.1}Q{2 * b.0} {2 * b.1} {b.0 + c.0} {b.1 + c.1}t"]
  for i in 3..halves.size {
    pieces.push("{halves[i].0 - halves[i - 2].0} {halves[i].1 - halves[i - 2].1}")
  }

  pieces.join(" ")
}

// Points along that path, which cuts its corners.
pub fn traced_through(points: [Spot], is_loop: Bool) -> List<Spot> {
  knots = knots_of(points, is_loop)
  var traced: List<Spot> = [knots[0].mix(knots[1], 0.5)]
  for i in 1..knots.size - 1 {
    traced.push((knots[i - 1] + knots[i] * 6.0 + knots[i + 1]) / 8.0)
    traced.push(knots[i].mix(knots[i + 1], 0.5))
  }

  traced
}

// Knots are rounded to even numbers, which can put two paths up to this much further apart.
pub const rounding_error = 3.0

fn half(x: F64) -> Int { (x / 2.0).round().to_int_clamped(-1_000_000, 1_000_000) }

// Each knot makes a save longer, so a curve has only those that keep its shape. That's about one
// for each 37.5 units of its length, or 4 in the meadow at the usual size, and one for each 50
// degrees that it turns. But even a short, plain curve has one for every fourth point.
const length_per_knot = 37.5
const degrees_per_knot = 50.0
const most_points_per_knot = 4

// Repeating some knots closes a loop, or takes a line out to its ends.
fn knots_of(points: [Spot], is_loop: Bool) -> List<Spot> {
  winding = winding_of(points)
  by_length = F64(curve_size) * length_per_knot / (length_of(points) + 1.0)
  by_turning = F64(curve_size) * degrees_per_knot / (winding.degrees + 1.0)
  stride = min(by_length, by_turning).to_int_clamped(1, most_points_per_knot)
  var knots = List.filled_by(points.size.ceil_div(stride), i => points[i * stride])
  if winding.has_lobes() { knots = sharpened(knots, is_loop) }
  last = points[points.size - 1]
  if is_loop { knots + knots[..2] } else { [points[0]] + knots + [last, last] }
}

// Moves each knot out by as much as the path will cut its corner, which is much of a small lobe.
fn sharpened(knots: [Spot], is_loop: Bool) -> List<Spot> {
  List.filled_by(knots.size, i => {
    if not is_loop and (i == 0 or i == knots.size - 1) { return knots[i] }
    neighbors = knots[(i - 1).floor_mod(knots.size)] + knots[(i + 1) % knots.size]
    knots[i] + (knots[i] * 2.0 - neighbors) / 8.0
  })
}
