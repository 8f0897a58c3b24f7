// The ways to number a curve's points, since a stroke may have been begun anywhere and drawn either
// way round.
import ./curve { Curve, curve_size }

// One way to run along a curve: from which point, and with a step of 1 or -1.
pub data Route { start: Int, step: Int }

// Learning calls this millions of times, and a `%` here took a third of its time.
pub fn Route.index(self, i: Int) -> Int {
  at = @start + @step * i
  if at < 0 { at + curve_size } else if at >= curve_size { at - curve_size } else { at }
}

pub fn Route.renumbered(self, curve: Curve) -> Curve {
  Curve { points: List.filled_by(curve_size, i => curve.points[@index(i)]), is_loop: curve.is_loop }
}

// A line can start at either end, and a loop at one in every `stride` of its points.
pub fn routes_along(curve: Curve, stride: Int) -> List<Route> {
  if not curve.is_loop {
    return [Route { start: 0, step: 1 }, Route { start: curve_size - 1, step: -1 }]
  }

  var routes = List<Route>()
  for i in 0..curve_size / stride {
    routes.push(Route { start: i * stride, step: 1 })
    routes.push(Route { start: i * stride, step: -1 })
  }

  routes
}

// The routes that turn a curve. Running a loop backward would mirror it.
pub fn turnings_of(curve: Curve) -> List<Route> {
  routes_along(curve, 1).filter(route => route.step == 1 or not curve.is_loop)
}
