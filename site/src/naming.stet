// Finds plain words for a difference that the brush has learned.
import ./anatomy { part_of }
import ./curve { curve_size }
import ./geometry { Spot, center_of }

pub table Kind | label: Str | less: Str  | more: Str {
  height       | "Height"   | "shorter"  | "taller"
  width        | "Width"    | "narrower" | "wider"
  lean         | "Lean"     | "left"     | "right"
  twist        | "Twist"    | "left"     | "right"
  detail       | "Detail"   | "one way"  | "the other"
}

// Picks the unused name that best fits how `step` moves a body, if any fits well.
pub fn kind_of(body: [Spot], step: [Spot], used: [Kind]) -> Kind {
  strongest = Kind.all.map(kind => kind.effect(body, step).abs()).max() else 0.0
  fitting =
    Kind.all.filter(kind => not used.has(kind) and kind.effect(body, step).abs() > 0.3 * strongest)
  fitting.max_by(kind => kind.effect(body, step).abs()) else :detail
}

// How much taller, wider and so on `step` makes a body. It's negative for the opposite.
pub fn Kind.effect(self, body: [Spot], step: [Spot]) -> F64 {
  match self {
    :height => stretch(body.map(point => point.y), step.map(point => point.y))
    :width => stretch(body.map(point => point.x), step.map(point => point.x))
    :lean => center_of(step).x
    :twist => clockwise_motion(body, step)
    :detail => 0.0
  }
}

// A head that's twisted either way gets wider, and that's no difference of width.
fn stretch(positions: [F64], step: [F64]) -> F64 {
  forward = span(List.filled_by(positions.size, i => positions[i] + step[i])) - span(positions)
  back = span(List.filled_by(positions.size, i => positions[i] - step[i])) - span(positions)
  if forward * back > 0.0 { 0.0 } else { forward }
}

fn span(numbers: [F64]) -> F64 { (numbers.max() else 0.0) - (numbers.min() else 0.0) }

// How far the points move round the centers of their own parts, on average.
fn clockwise_motion(body: [Spot], step: [Spot]) -> F64 {
  var total = 0.0
  for part in 0..body.size / curve_size {
    (center, drift) = (center_of(part_of(body, part)), center_of(part_of(step, part)))
    for i, point in part_of(body, part) {
      total += (point - center).normalize_or_zero().cross(part_of(step, part)[i] - drift)
    }
  }

  total / F64(body.size)
}
