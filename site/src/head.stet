// An example's head, which may be tilted on its stem, and how far to turn it to fit the others'.
import ./curve { Curve }
import ./geometry { Disc, Spot, center_of, span_of, turn_of }

pub data Head { strokes: List<Int> }

// The head is the strokes that gather round the top of the stem. A leaf lower down isn't among
// them, or turning the head would swing it onto whatever another example has nearby.
pub fn head_of(curves: [Curve]) -> Head {
  all = List.filled_by(curves.size, i => i)
  stem = all.max_by(i => curves[i].likeness_to_stem()) else return Head { strokes: [] }
  top = curves[stem].top()
  distances = curves.map(curve => (center_of(curve.points) - top).length())
  others = all.filter(i => i != stem)
  if others.is_empty() { return Head { strokes: [] } }

  // A head reaches halfway down its stem, or further if most of its strokes do.
  median = others.map(i => distances[i]).sorted()[(others.size - 1) / 2]
  Head { strokes: others.filter(i => distances[i] <= max(distances[stem], 1.5 * median)) }
}

// The example, with its head turned clockwise about its own middle.
pub fn Head.turned(self, curves: [Curve], degrees: F64) -> List<Curve> {
  (pivot, turn) = (center_of(@strokes.map(i => center_of(curves[i].points))), turn_of(degrees))
  var turned: List<Curve> = curves
  for i in @strokes {
    for edit point in turned[i].points { point = pivot + (point - pivot).rotate(turn) }
  }

  turned
}

// The same, for just the strokes' discs.
pub fn Head.turned_discs(self, discs: [Disc], degrees: F64) -> List<Disc> {
  (pivot, turn) = (center_of(@strokes.map(i => discs[i].center)), turn_of(degrees))
  var turned: List<Disc> = discs
  for i in @strokes {
    turned[i].center = pivot + (discs[i].center - pivot).rotate(turn)
  }

  turned
}

// One way to pair a head with the others': how many degrees that turns it, and how well it then
// fits.
pub data Fit { turn: F64, closeness: F64 }

// To be taken, a pairing that turns the head further has to fit better by 1% for each 10 degrees.
const allowance_per_degree = 0.001

// Evenly spaced leaves fit about equally well in several ways, and then the least turn is taken.
pub fn least_turn(fits: [Fit]) -> F64 {
  best = fits
    .filter(fit => fit.closeness > 0.0)
    .max_by(fit => fit.closeness * (1.0 - allowance_per_degree * fit.turn.abs()))
  best?.turn else 0.0
}

// Each of `own` is paired with the same one of `theirs`, and has been turned by `tilt` already.
// This finds the rest of the turn, so that no pairing wins just by lying nearer a tilt that was
// tried. `shape_cost` says how unlike a pair's shapes are, at a whole turn.
pub fn fit_of(
  own: [Disc],
  theirs: [Disc],
  weights: [F64],
  tilt: F64,
  shape_cost: fn(Int, Spot) -> F64,
) -> Fit {
  (from, to) = (normalized(own), normalized(theirs))
  var along = 0.0, across = 0.0
  for i, disc in from {
    // Strokes that share one center say nothing of the turn, so their sizes hold it near `tilt`.
    along += disc.center.dot(to[i].center) + 0.2 * disc.radius * to[i].radius
    across += disc.center.cross(to[i].center)
  }

  turn = tilt + across.atan2(along).to_degrees()
  (rest, whole) = (turn_of(turn - tilt), turn_of(turn))
  var closeness = 0.0
  for i, disc in from {
    // These add up to the mean squared distance between the two strokes' points.
    apart = (disc.center.rotate(rest) - to[i].center).length_squared()
    resized = (disc.radius - to[i].radius).powi(2)
    reshaped = shape_cost(i, whole) * disc.radius * to[i].radius
    closeness += weights[i] * max(1.0 - apart - resized - reshaped, 0.0)
  }

  Fit { turn, closeness }
}

// Together, they're centered on zero and have a radius of one.
fn normalized(discs: [Disc]) -> List<Disc> {
  span = span_of(discs)
  scale = 1.0 / max(span.radius, 0.001)
  discs.map(disc => Disc {
    center: (disc.center - span.center) * scale,
    radius: disc.radius * scale,
  })
}
