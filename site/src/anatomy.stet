// Lines the examples up, so that each has the same points in the same order.
import vectors { vec2 }
import ./curve { Curve, Spot, average_of, center_of, curve_size, radius_of }

// A body is the points of every part, one part after another.
pub type Body = List<Spot>

pub fn part_of(body: [Spot], part: Int) -> [Spot] {
  body[part * curve_size..(part + 1) * curve_size]
}

// `parts` has each part's curve in each example, if it's there. An example that lacks a part is
// lent one, so that every body is whole.
pub fn bodies_of(parts: [List<Curve?>], examples: Size) -> List<Body> {
  List.filled_by(examples, example => parts.flat_map(part => {
    if part[example] is some(curve) { copy curve.points } else { lend(part, example, parts) }
  }))
}

// Moves a body so that these points of it are at zero.
pub fn rooted(body: Body, root: [Int]) -> Body {
  origin = center_of(root.map(i => body[i]))
  body.map(point => point - origin)
}

// Where the average meets the ground. A rare part doesn't count, since most plants lack it.
pub fn root_of(average: [Spot], shared: [Int]) -> List<Int> {
  all = List.filled_by(average.size, i => i)
  candidates = all.filter(i => shared.is_empty() or shared.has(i / curve_size))
  bottom = candidates.map(i => average[i].y).max() else panic("a body has no points")
  candidates.filter(i => average[i].y > bottom - 2.0)
}

// Copies a part from an example that has it, and keeps it attached where it touched the others.
fn lend(part: [Curve?], borrower: Int, parts: [List<Curve?>]) -> List<Spot> {
  lender = part.find_where(curve => curve is not none) else panic("a part is in no example")
  lent = part[lender] else panic("the lender lacks the part")
  var from = List<Spot>(), to = List<Spot>()
  for other in parts {
    if other[lender] is some(theirs) and other[borrower] is some(ours) {
      from.extend(theirs.points)
      to.extend(ours.points)
    }
  }

  if from.is_empty() { return lent.points }
  var old_joint: Spot = vec2(0.0, 0.0), new_joint: Spot = vec2(0.0, 0.0), total = 0.0
  for i, point in from {
    weight = 1.0 / (squared_gap(point, lent.points) + 9.0).powi(2)
    old_joint += point * weight
    new_joint += to[i] * weight
    total += weight
  }

  scale = ((radius_of(to) + 1.0) / (radius_of(from) + 1.0)).clamp(0.25, 4.0)
  lent.points.map(point => new_joint / total + (point - old_joint / total) * scale)
}

fn squared_gap(point: Spot, curve: [Spot]) -> F64 {
  var least = F64.max_value()
  for i in 0..curve.size by 2 { least = min(least, (curve[i] - point).length_squared()) }
  least
}
