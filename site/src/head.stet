// Which of an example's strokes make up its head, which may be tilted on its stem.
import vectors { vec2 }
import ./curve { Curve, Spot, center_of }

// The head turns about `pivot`.
pub data Head { strokes: List<Int>, pivot: Spot }

// The head is the strokes that gather round the top of the stem. A leaf lower down isn't among
// them, or turning the head would swing it onto whatever another example has nearby.
pub fn head_of(curves: [Curve]) -> Head {
  all = List.filled_by(curves.size, i => i)

  // The stem reaches lowest, but height counts too, so that it isn't a line for the ground.
  stem = all.max_by(i => {
    (high, low) = (top_of(curves[i]).y, bottom_of(curves[i]).y)
    low + (low - high) / 2.0
  }) else return Head { strokes: [], pivot: vec2(0.0, 0.0) }

  top = top_of(curves[stem])
  distances = curves.map(curve => (center_of(curve.points) - top).length())
  others = all.filter(i => i != stem)
  if others.is_empty() { return Head { strokes: [], pivot: top } }

  // A head reaches halfway down its stem, or further if most of its strokes do.
  median = others.map(i => distances[i]).sorted()[(others.size - 1) / 2]
  strokes = others.filter(i => distances[i] <= max(distances[stem], 1.5 * median))
  Head { pivot: center_of(strokes.flat_map(i => curves[i].points)), strokes }
}

fn top_of(curve: Curve) -> Spot {
  curve.points.min_by(point => point.y) else panic("a curve has no points")
}

fn bottom_of(curve: Curve) -> Spot {
  curve.points.max_by(point => point.y) else panic("a curve has no points")
}
