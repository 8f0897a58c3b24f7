// Compares the shapes of curves, wherever and however large they are.
import vectors { vec2 }
import ./curve { Curve, curve_size }
import ./geometry { Spot, center_of, radius_of }
import ./lobes { winding_of }
import ./routes { Route, routes_along, turnings_of }

// A curve's shape alone, centered on zero and with a radius of one.
pub type Silhouette { curve: Curve, is_speck: Bool }

pub fn silhouette_of(curve: Curve) -> Silhouette {
  (center, radius) = (center_of(curve.points), max(radius_of(curve.points), 0.001))
  points = curve.points.map(point => (point - center) / radius)
  Silhouette { curve: Curve { points, is_loop: curve.is_loop }, is_speck: radius < 4.0 }
}

// Compares two silhouettes. The result's x is 1 if they agree as they stand, and its length is 1
// if they would agree once one was turned.
fn agreement(a: [Spot], route: Route, b: [Spot], stride: Int) -> Spot {
  var along = 0.0, across = 0.0
  for i in 0..curve_size / stride {
    point = a[route.index(i * stride)]
    along += point.dot(b[i * stride])
    across += point.cross(b[i * stride])
  }

  vec2(along, across) / F64(curve_size / stride)
}

// How unlike two shapes are, once the first is given each of `turns`. It's 0 for the same shape,
// and 2 for lines at right angles.
pub fn unlikeness(a: Silhouette, b: Silhouette, turns: [Spot]) -> List<F64> {
  if b.curve.is_loop and not a.curve.is_loop {
    return unlikeness(b, a, turns.map(turn => vec2(turn.x, -turn.y)))
  }

  // A speck's shape is an accident.
  if a.is_speck and b.is_speck { return List.filled(turns.size, 0.0) }
  var best = List.filled(turns.size, 0.0)
  for route in routes_along(a.curve, 2) {
    fit = agreement(a.curve.points, route, b.curve.points, 3)
    for i, turn in turns { best[i] = max(best[i], fit.dot(turn)) }
  }

  mismatch = if a.curve.is_loop == b.curve.is_loop { 0.0 } else { 0.25 }
  best.map(fit => max(2.0 * (1.0 - fit), 0.0) + mismatch)
}

// The same curve, renumbered so that each point is at the same feature as the guide's.
pub fn following(curve: Curve, guide: Curve) -> Curve {
  best_route(curve, guide, routes_along(curve, 1)).renumbered(curve)
}

// Of `choices`, the route along the curve that makes it agree best with the guide.
pub fn best_route(curve: Curve, guide: Curve, choices: [Route]) -> Route {
  (own, other) = (silhouette_of(curve), silhouette_of(guide))
  choices.max_by(route => {
    // Allowing a turn keeps a leaf's notch on its notch. Plain agreement settles a near tie.
    fit = agreement(own.curve.points, route, other.curve.points, 1)
    if curve.is_loop { fit.length() + 0.06 * fit.x } else { fit.x }
  }) else panic("a curve has no routes")
}

// The turnings of a curve that don't put its tips, if it has lobes, on the guide's notches.
pub fn turnings_in_step(curve: Curve, guide: Curve) -> List<Route> {
  all = turnings_of(curve)
  if not (curve.is_loop and winding_of(curve.points).has_lobes()) { return all }
  (own, other) = (silhouette_of(curve), silhouette_of(guide))
  fits = all.map(route => agreement(own.curve.points, route, other.curve.points, 1).length())
  all.filter(route => fits[route.start] >= max(fits[route.index(-1)], fits[route.index(1)]))
}
