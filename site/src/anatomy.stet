// Lines the examples up, so that each has the same points in the same order.
import vectors { vec2 }
import ./curve { Curve, curve_size }
import ./geometry { Spot, center_of, longer_side_of, radius_of }

// A body is the points of every part, one part after another.
pub type Body = List<Spot>

pub fn part_of(body: [Spot], part: Int) -> [Spot] {
  body[part * curve_size..(part + 1) * curve_size]
}

// `parts` has each part's curve in each example, if it's there. An example that lacks a part is
// lent one, so that every body is whole.
pub fn bodies_of(parts: [List<Curve?>], examples: Size) -> List<Body> {
  List.filled_by(examples, example => parts.flat_map(part => {
    if part[example] is some(curve) { copy curve.points } else { lend(part, example, parts) }
  }))
}

// Moves a body so that these points of it are at zero.
pub fn rooted(body: Body, root: [Int]) -> Body {
  origin = center_of(root.map(i => body[i]))
  body.map(point => point - origin)
}

// A thing that slopes by less than this, which is about 11 degrees, is taken to be level.
const slight_slope = 0.2

// The two points that the average would rest on if it were rocked a little each way. It stands
// midway between them, which for a stem is on its foot. A rare part doesn't count, since most
// plants lack it.
pub fn root_of(average: [Spot], shared: [Int]) -> List<Int> {
  all = List.filled_by(average.size / curve_size, i => i)
  parts = bearing(average, all.filter(part => shared.is_empty() or shared.has(part)))
  points = parts.flat_map(part => List.filled_by(curve_size, i => part * curve_size + i))
  [-slight_slope, slight_slope].map(slope => {
    points.max_by(i => average[i].y + slope * average[i].x) else panic("a body has no points")
  })
}

// The parts that a body stands on. Those are its stems or legs if it has any, even if a leaf lies
// as low, and else all of them.
fn bearing(body: [Spot], parts: List<Int>) -> List<Int> {
  points = parts.flat_map(part => part_of(body, part))
  (side, ground) = (longer_side_of(points), points.map(point => point.y).max() else 0.0)

  // How far each one's ends are apart in height, if either is on the ground.
  rises = Map.of(parts, part => {
    (first, last) = (part_of(body, part)[0].y, part_of(body, part)[curve_size - 1].y)
    (part, if max(first, last) >= ground - side / 20.0 { (first - last).abs() } else { 0.0 })
  })

  tallest = rises.values().max() else 0.0
  if tallest < side / 5.0 { parts } else { parts.filter(part => rises[part] >= tallest / 2.0) }
}

// Copies a part from an example that has it, and keeps it attached where it touched the others.
fn lend(part: [Curve?], borrower: Int, parts: [List<Curve?>]) -> List<Spot> {
  lender = part.find_where(curve => curve is not none) else panic("a part is in no example")
  lent = part[lender] else panic("the lender lacks the part")
  var from = List<Spot>(), to = List<Spot>()
  for other in parts {
    if other[lender] is some(theirs) and other[borrower] is some(ours) {
      from.extend(theirs.points)
      to.extend(ours.points)
    }
  }

  if from.is_empty() { return lent.points }
  var old_joint: Spot = vec2(0.0, 0.0), new_joint: Spot = vec2(0.0, 0.0), total = 0.0
  for i, point in from {
    weight = 1.0 / (squared_gap(point, lent.points) + 9.0).powi(2)
    old_joint += point * weight
    new_joint += to[i] * weight
    total += weight
  }

  scale = ((radius_of(to) + 1.0) / (radius_of(from) + 1.0)).clamp(0.25, 4.0)
  lent.points.map(point => new_joint / total + (point - old_joint / total) * scale)
}

fn squared_gap(point: Spot, curve: [Spot]) -> F64 {
  var least = F64.max_value()
  for i in 0..curve.size by 2 { least = min(least, (curve[i] - point).length_squared()) }
  least
}
