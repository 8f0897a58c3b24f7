// Examples drawn exactly, on one straight stem. An angle of 0 points up, and one of 90 points
// right.
import vectors { vec2 }
import ./geometry { Spot, turn_of }
import ./helpers { stroke_through }
import ./samples { clover }
import ./sketch { Example, Point, Stroke }

const hub: Spot = vec2(200.0, 150.0)

fn stem() -> Example { [stroke_through([(200, 370), (200, 150)])] }

// A stem, and then a heart at each angle.
pub fn neat_clover(angles: [F64]) -> Example {
  stem() + angles.map(angle => clover(hub, 0.0, 90.0, 1.0, [angle])[1])
}

pub fn three_leaves(tilt: F64) -> Example { neat_clover([tilt - 105.0, tilt, tilt + 105.0]) }

pub fn four_leaves() -> Example { neat_clover([-90.0, 0.0, 90.0, 180.0]) }

// A stem, and then evenly spaced petals, clockwise from the top one.
pub fn neat_daisy(petals: Int, tilt: F64) -> Example {
  stem()
    + List.filled_by(petals, i => petal(hub, tilt + 360.0 * F64(i) / F64(petals), 18.0, 72.0, 30.0))
}

// An oval that begins `gap` away from `base`.
pub fn petal(base: Spot, angle: F64, gap: F64, length: F64, width: F64) -> Stroke {
  outline = List.filled_by(25, i => {
    round = turn_of(15.0 * F64(i % 24))
    vec2(round.y * width / 2.0, (round.x - 1.0) * length / 2.0 - gap)
  })

  placed(outline, base, angle)
}

// It's 60 long and 20 high.
pub fn zigzag(center: Spot, angle: F64 = 0.0) -> Stroke {
  corners = List.filled_by(5, i => vec2(15.0 * F64(i - 2), 10.0 - 20.0 * F64(i % 2)))
  placed(corners, center, angle)
}

fn placed(outline: [Spot], at: Spot, angle: F64) -> Stroke {
  spots = outline.map(spot => at + spot.rotate(turn_of(angle)))
  Stroke { points: spots.map(spot => Point.near(spot.x, spot.y)), ink: :clover }
}
