// A stroke as points that are spaced evenly, or by its lobes, so that any two can be compared and
// averaged.
import ./geometry { Disc, Spot, center_of, length_of, radius_of, walk }
import ./lobes { spaced_by_lobes, winding_of }
import ./sketch { Point, spot_of }

pub const curve_size = 48

// A loop's last point leads back to its first.
pub data Curve { points: List<Spot>, is_loop: Bool }

pub fn Curve.through(drawn: [Point]) -> Curve {
  line = drawn.map(spot_of)
  if is_nearly_closed(line) {
    Curve { points: spaced_round(drawn), is_loop: true }
  } else {
    Curve { points: spaced_along(line), is_loop: false }
  }
}

// A line has a gap fewer than it has points, but a loop has as many.
const line_gaps = curve_size - 1
const loop_gaps = curve_size

fn spaced_evenly(line: [Spot], gaps: Int) -> List<Spot> {
  walk(line, length_of(line) / F64(gaps), curve_size)
}

fn spaced_along(line: [Spot]) -> List<Spot> {
  even = spaced_evenly(line, line_gaps)
  if not winding_of(even).has_lobes() { return even }
  spaced_by_lobes(line, curve_size, line_gaps) else even
}

// Even spacing takes in all that was drawn. Spacing by lobes leaves out an overrun, since a hand
// that runs on past its start goes over some of a lobe again, which would count as another.
fn spaced_round(drawn: [Point]) -> List<Spot> {
  even = spaced_evenly(closed_at_tip(drawn), loop_gaps)
  if not winding_of(even).has_lobes() { return even }
  spaced_by_lobes(closed_at_tip(without_overrun(drawn)), curve_size, loop_gaps) else even
}

// Hands seldom close a shape exactly, so a stroke is a loop if it ends near where it began. The gap
// has to be small for its size as well as its length, since a line that winds can be any length.
fn is_nearly_closed(line: [Spot]) -> Bool {
  (gap, length) = ((line[line.size - 1] - line[0]).length(), length_of(line))
  gap <= 0.16 * length and gap <= 1.2 * radius_of(walk(line, length / F64(line_gaps), curve_size))
}

// Goes once round a loop from its outermost point, so that it's the same wherever the hand began.
fn closed_at_tip(drawn: [Point]) -> List<Spot> {
  ring = if drawn.size > 1 and drawn.first() == drawn.last() { drawn[1..] } else { drawn }
  center = center_of(ring.map(spot_of))
  tip = List
      .filled_by(ring.size, i => i)
      .max_by(i => ((spot_of(ring[i]) - center).length_squared().to_int_clamped(), ring[i]))
    else panic("a stroke has no points")
  (ring[tip..] + ring[..=tip]).map(spot_of)
}

// An overrun is short, so at most one point in this many is cut. If more than that seem to be past
// the start, they're taken to be part of the shape, and it's left whole.
const points_per_overrun = 8

// Ends a loop at its last point that hasn't passed its first, as seen from its center.
fn without_overrun(drawn: [Point]) -> [Point] {
  center = center_of(drawn.map(spot_of))
  rays = drawn.map(point => spot_of(point) - center)
  way = List.filled_by(rays.size - 1, i => rays[i].cross(rays[i + 1])).sum()
  for end in reverse rays.size - rays.size.ceil_div(points_per_overrun)..rays.size {
    if rays[0].cross(rays[end]) * way <= 0.0 { return drawn[..=end] }
  }

  drawn
}

// Its points, and for a loop the first one again.
pub fn Curve.line(self) -> List<Spot> {
  if @is_loop { @points + @points[..1] } else { @points }
}

pub fn Curve.top(self) -> Spot {
  @points.min_by(point => point.y) else panic("a curve has no points")
}

pub fn Curve.bottom(self) -> Spot {
  @points.max_by(point => point.y) else panic("a curve has no points")
}

// A stem reaches lowest, but height counts too, so that it isn't a line for the ground.
pub fn Curve.likeness_to_stem(self) -> F64 {
  (high, low) = (@top().y, @bottom().y)
  low + (low - high) / 2.0
}

pub fn Curve.disc(self) -> Disc {
  Disc { center: center_of(@points), radius: radius_of(@points) }
}
