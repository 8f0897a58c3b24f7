// An example's head, which may be tilted on its stem, and how far to turn it to fit the others'.
import ./curve { Curve, Spot, center_of, radius_of, turn_of, unlikeness }

pub data Head { strokes: List<Int> }

// The head is the strokes that gather round the top of the stem. A leaf lower down isn't among
// them, or turning the head would swing it onto whatever another example has nearby.
pub fn head_of(curves: [Curve]) -> Head {
  all = List.filled_by(curves.size, i => i)

  // The stem reaches lowest, but height counts too, so that it isn't a line for the ground.
  stem = all.max_by(i => {
    (high, low) = (top_of(curves[i]).y, bottom_of(curves[i]).y)
    low + (low - high) / 2.0
  }) else return Head { strokes: [] }

  top = top_of(curves[stem])
  distances = curves.map(curve => (center_of(curve.points) - top).length())
  others = all.filter(i => i != stem)
  if others.is_empty() { return Head { strokes: [] } }

  // A head reaches halfway down its stem, or further if most of its strokes do.
  median = others.map(i => distances[i]).sorted()[(others.size - 1) / 2]
  Head { strokes: others.filter(i => distances[i] <= max(distances[stem], 1.5 * median)) }
}

fn top_of(curve: Curve) -> Spot {
  curve.points.min_by(point => point.y) else panic("a curve has no points")
}

fn bottom_of(curve: Curve) -> Spot {
  curve.points.max_by(point => point.y) else panic("a curve has no points")
}

// The example, with its head turned clockwise about its own middle.
pub fn Head.turned(self, curves: [Curve], degrees: F64) -> List<Curve> {
  (pivot, turn) = (center_of(@strokes.flat_map(i => curves[i].points)), turn_of(degrees))
  List.filled_by(curves.size, i => Curve {
    ..curves[i],
    points: curves[i].points.map(point => {
      if @strokes.has(i) { pivot + (point - pivot).rotate(turn) } else { point }
    }),
  })
}

// One way to pair a head with the others': how many degrees that turns it, and how well it then
// fits.
pub data Fit { turn: F64, closeness: F64 }

// To be taken, a pairing that turns the head further has to fit better by 1% for each 10 degrees.
const allowance_per_degree = 0.001

// Evenly spaced leaves fit about equally well in several ways, and then the least turn is taken.
pub fn least_turn(fits: [Fit]) -> F64 {
  best = fits
    .filter(fit => fit.closeness > 0.0)
    .max_by(fit => fit.closeness * (1.0 - allowance_per_degree * fit.turn.abs()))
  best?.turn else 0.0
}

// Each of `own` is paired with the same one of `theirs`, and has been turned by `tilt` already.
// This finds the rest of the turn, so that no pairing wins just by lying nearer a tilt that was
// tried.
pub fn fit_of(own: [Curve], theirs: [Curve], weights: [F64], tilt: F64) -> Fit {
  (from, to) = (layout_of(own), layout_of(theirs))
  var along = 0.0, across = 0.0
  for i, place in from {
    // Strokes that share one center say nothing of the turn, so their sizes hold it near `tilt`.
    along += place.center.dot(to[i].center) + 0.2 * place.radius * to[i].radius
    across += place.center.cross(to[i].center)
  }

  rest = across.atan2(along).to_degrees()
  var closeness = 0.0
  for i, place in from {
    // Together these are the mean squared distance between the two strokes' points.
    apart = (place.center.rotate(turn_of(rest)) - to[i].center).length_squared()
    resized = (place.radius - to[i].radius).powi(2)
    shape = unlikeness(own[i].silhouette(), theirs[i].silhouette(), [turn_of(rest)])[0]
    closeness += weights[i] * max(1.0 - apart - resized - shape * place.radius * to[i].radius, 0.0)
  }

  Fit { turn: tilt + rest, closeness }
}

data Place { center: Spot, radius: F64 }

// Where each curve lies, and how large it is, once they're together centered and given a radius of
// one.
fn layout_of(curves: [Curve]) -> List<Place> {
  points = curves.flat_map(curve => curve.points)
  (center, radius) = (center_of(points), max(radius_of(points), 0.001))
  curves.map(curve => Place {
    center: (center_of(curve.points) - center) / radius,
    radius: radius_of(curve.points) / radius,
  })
}
