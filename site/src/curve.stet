// A stroke as points that are spaced evenly, or by its lobes, so that any two can be compared and
// averaged.
import vectors { vec2 }
import ./geometry { Disc, Spot, center_of, length_of, radius_of, walk }
import ./lobes { lobed_winding, spaced_by_lobes, winding_of }
import ./sketch { Point, spot_of }

pub const curve_size = 48

// A loop's last point leads back to its first.
pub data Curve { points: List<Spot>, is_loop: Bool }

pub fn Curve.through(drawn: [Point]) -> Curve {
  var line = drawn.map(spot_of)
  is_loop = is_nearly_closed(line)
  if is_loop { line = closed_at_tip(drawn).map(spot_of) }
  gaps = if is_loop { curve_size } else { curve_size - 1 }
  even = walk(line, length_of(line) / F64(gaps), curve_size)
  if winding_of(even) <= lobed_winding { return Curve { points: even, is_loop } }
  if is_loop { line = closed_at_tip(without_overrun(drawn)).map(spot_of) }
  Curve { points: spaced_by_lobes(line, gaps) else even, is_loop }
}

// Hands seldom close a shape exactly, so a stroke is a loop if it ends near where it began. The gap
// has to be small for its size as well as its length, since a line that winds can be any length.
fn is_nearly_closed(line: [Spot]) -> Bool {
  (gap, length) = ((line[line.size - 1] - line[0]).length(), length_of(line))
  gap <= 0.16 * length
    and gap <= 1.2 * radius_of(walk(line, length / F64(curve_size - 1), curve_size))
}

// Goes once round a loop from its outermost point, so that it's the same wherever the hand began.
fn closed_at_tip(drawn: [Point]) -> List<Point> {
  ring = if drawn.size > 1 and drawn.first() == drawn.last() { drawn[1..] } else { drawn }
  center = center_of(ring.map(spot_of))
  tip = List
      .filled_by(ring.size, i => i)
      .max_by(i => ((spot_of(ring[i]) - center).length_squared().to_int_clamped(), ring[i]))
    else panic("a stroke has no points")
  ring[tip..] + ring[..=tip]
}

// A hand that runs on past its start goes over some of a lobe again, which would count as another.
fn without_overrun(drawn: [Point]) -> [Point] {
  center = center_of(drawn.map(spot_of))
  rays = drawn.map(point => spot_of(point) - center)
  way = List.filled_by(rays.size - 1, i => rays[i].cross(rays[i + 1])).sum()
  for end in reverse rays.size * 7 / 8..rays.size {
    if rays[0].cross(rays[end]) * way <= 0.0 { return drawn[..=end] }
  }

  drawn
}

// Its points, and for a loop the first one again.
pub fn Curve.line(self) -> List<Spot> {
  if @is_loop { @points + @points[..1] } else { @points }
}

pub fn Curve.top(self) -> Spot {
  @points.min_by(point => point.y) else panic("a curve has no points")
}

pub fn Curve.bottom(self) -> Spot {
  @points.max_by(point => point.y) else panic("a curve has no points")
}

// A stem reaches lowest, but height counts too, so that it isn't a line for the ground.
pub fn Curve.likeness_to_stem(self) -> F64 {
  (high, low) = (@top().y, @bottom().y)
  low + (low - high) / 2.0
}

pub fn Curve.disc(self) -> Disc {
  Disc { center: center_of(@points), radius: radius_of(@points) }
}

// The curve's shape alone, centered on zero and with a radius of one.
pub type Silhouette { curve: Curve, is_speck: Bool }

pub fn Curve.silhouette(self) -> Silhouette {
  (center, radius) = (center_of(@points), max(radius_of(@points), 0.001))
  points = @points.map(point => (point - center) / radius)
  Silhouette { curve: Curve { points, is_loop: @is_loop }, is_speck: radius < 4.0 }
}

// One way to run along a curve: from which point, and with a step of 1 or -1.
pub data Route { start: Int, step: Int }

// Learning calls this millions of times, and a `%` here took a third of its time.
pub fn Route.index(self, i: Int) -> Int {
  at = @start + @step * i
  if at < 0 { at + curve_size } else if at >= curve_size { at - curve_size } else { at }
}

fn Curve.routes(self, stride: Int) -> List<Route> {
  if not @is_loop {
    return [Route { start: 0, step: 1 }, Route { start: curve_size - 1, step: -1 }]
  }

  var routes = List<Route>()
  for i in 0..curve_size / stride {
    routes.push(Route { start: i * stride, step: 1 })
    routes.push(Route { start: i * stride, step: -1 })
  }

  routes
}

// The routes that turn a curve. Running a loop backward would mirror it.
pub fn Curve.turnings(self) -> List<Route> {
  @routes(1).filter(route => route.step == 1 or not @is_loop)
}

// Those that don't put its tips, if it has lobes, on the guide's notches.
pub fn Curve.turnings_in_step(self, guide: Curve) -> List<Route> {
  all = @turnings()
  if not @is_loop or winding_of(@points) <= lobed_winding { return all }
  (own, other) = (@silhouette(), guide.silhouette())
  fits = all.map(route => agreement(own.curve.points, route, other.curve.points, 1).length())
  all.filter(route => fits[route.start] >= max(fits[route.index(-1)], fits[route.index(1)]))
}

// Compares two silhouettes. The result's x is 1 if they agree as they stand, and its length is 1
// if they would agree once one was turned.
fn agreement(a: [Spot], route: Route, b: [Spot], stride: Int) -> Spot {
  var along = 0.0, across = 0.0
  for i in 0..curve_size / stride {
    point = a[route.index(i * stride)]
    along += point.dot(b[i * stride])
    across += point.cross(b[i * stride])
  }

  vec2(along, across) / F64(curve_size / stride)
}

// The same curve, renumbered so that each point is at the same feature as the guide's.
pub fn Curve.following(self, guide: Curve) -> Curve { @along(@best_route(guide, @routes(1))) }

pub fn Curve.best_route(self, guide: Curve, choices: [Route]) -> Route {
  (own, other) = (@silhouette(), guide.silhouette())
  choices.max_by(route => {
    // Allowing a turn keeps a leaf's notch on its notch. Plain agreement settles a near tie.
    fit = agreement(own.curve.points, route, other.curve.points, 1)
    if @is_loop { fit.length() + 0.06 * fit.x } else { fit.x }
  }) else panic("a curve has no routes")
}

pub fn Curve.along(self, route: Route) -> Curve {
  Curve { points: List.filled_by(curve_size, i => @points[route.index(i)]), is_loop: @is_loop }
}

// How unlike two shapes are, wherever and however large they are, once the first is given each of
// `turns`. It's 0 for the same shape, and 2 for lines at right angles.
pub fn unlikeness(a: Silhouette, b: Silhouette, turns: [Spot]) -> List<F64> {
  if b.curve.is_loop and not a.curve.is_loop {
    return unlikeness(b, a, turns.map(turn => vec2(turn.x, -turn.y)))
  }

  // A speck's shape is an accident.
  if a.is_speck and b.is_speck { return List.filled(turns.size, 0.0) }
  var best = List.filled(turns.size, 0.0)
  for route in a.curve.routes(2) {
    fit = agreement(a.curve.points, route, b.curve.points, 3)
    for i, turn in turns { best[i] = max(best[i], fit.dot(turn)) }
  }

  mismatch = if a.curve.is_loop == b.curve.is_loop { 0.0 } else { 0.25 }
  best.map(fit => max(2.0 * (1.0 - fit), 0.0) + mismatch)
}
