// The order of drawing is forgotten, so this works out an order to paint an example's strokes in.
import ./curve { Curve }
import ./geometry { Spot, center_of }
import ./sketch { Stroke }

// `area` is about how much it fills, which is nothing for an open line.
data Layer { stroke: Stroke, outline: List<Spot>, area: F64 }

// Strokes go from the ground up, which puts a stem behind its flower. But one that larger shapes
// would all but hide, such as a leaf's vein, waits until they've been painted.
pub fn back_to_front(example: [Stroke]) -> List<Stroke> {
  var waiting = example.sorted_by(stroke => -stroke.bottom()).map(layer_of)
  var painted = List<Stroke>()
  while not waiting.is_empty() {
    next = waiting.find_where(layer => not layer.would_be_hidden(waiting))
      else panic("the largest shape has nothing to hide it")
    painted.push(waiting.remove(next).stroke)
  }

  painted
}

fn layer_of(stroke: Stroke) -> Layer {
  curve = Curve.through(stroke.points)
  Layer {
    stroke,
    outline: curve.points,
    area: if curve.is_loop { area_in(curve.points) } else { 0.0 },
  }
}

fn Layer.would_be_hidden(self, later: [Layer]) -> Bool {
  hidden = @outline.count(
    point => later.any(other => other.area > @area and encloses(other.outline, point))
  )
  3 * hidden > 2 * @outline.size
}

// Each slice counts whichever way it's swept, or the halves of a figure of eight would cancel.
fn area_in(outline: [Spot]) -> F64 {
  center = center_of(outline)
  var area = 0.0, from = outline[outline.size - 1]
  for to in outline {
    area += (from - center).cross(to - center).abs() / 2.0
    from = to
  }

  area
}

// SVG fills the points that an outline winds round.
fn encloses(outline: [Spot], point: Spot) -> Bool {
  var winding = 0, from = outline[outline.size - 1]
  for to in outline {
    if (from.y <= point.y) != (to.y <= point.y) {
      side = (to - from).cross(point - from)
      if to.y > from.y and side > 0.0 { winding += 1 }
      if to.y < from.y and side < 0.0 { winding -= 1 }
    }

    from = to
  }

  winding != 0
}
