// Examples as an unsteady hand would draw them.
import random { Rng }
import vectors { vec2 }
import ./geometry { Spot }
import ./helpers { square }
import ./neat { petal, zigzag }
import ./samples { clover }
import ./sketch { Example, Point, Stroke, spot_of }

// Each has a stem, and then each leaf and its marking, clockwise. `leaves` has each one's number
// of leaves, and each head is tilted by up to `most_tilt` degrees either way.
pub fn shaky_clovers(leaves: [Int], most_tilt: F64, edit rng: Rng) -> List<Example> {
  leaves.map(count => {
    tilt = up_to(most_tilt, edit rng)
    (first, spacing) = if count == 3 {
      (-106.0, 106.0)
    } else {
      (-112.0 + up_to(23.0, edit rng), 90.0)
    }

    angles = List.filled_by(count, i => tilt + first + spacing * F64(i) + up_to(8.0, edit rng))
    hub = vec2(200.0 + up_to(40.0, edit rng), 165.0 + up_to(50.0, edit rng))
    (bend, leaf) = (up_to(30.0, edit rng), 85.0 + up_to(13.0, edit rng))
    width = 1.0 + up_to(0.15, edit rng)
    clover(hub, bend, leaf, width, angles).map(stroke => shaken(stroke, edit rng))
  })
}

// Each has a stem, and then its petals, clockwise from the top one. The stems lean and differ in
// length, and each petal is out of place by up to a twelfth of the way to the next.
pub fn shaky_daisies(count: Int, petals: Int, most_tilt: F64, edit rng: Rng) -> List<Example> {
  spacing = 360.0 / F64(petals)
  List.filled_by(count, _ => {
    (tilt, size) = (up_to(most_tilt, edit rng), 1.0 + up_to(0.15, edit rng))
    hub = vec2(200.0 + up_to(40.0, edit rng), 165.0 + up_to(40.0, edit rng))
    var strokes: Example = [clover(hub, up_to(30.0, edit rng), 0.0, 0.0, [])[0]]
    for i in 0..petals {
      angle = tilt + spacing * (F64(i) + up_to(1.0 / 12.0, edit rng))
      strokes.push(petal(hub, angle, 18.0 * size, (72.0 + up_to(5.0, edit rng)) * size, 30.0))
    }

    strokes.map(stroke => shaken(stroke, edit rng))
  })
}

// Strokes that an example might have besides its stem and its head.
pub type Extra = stem_leaf | low_zigzag | stray_zigzag | scribble

pub fn Extra.drawn(self, edit rng: Rng) -> Stroke {
  on_stem = vec2(200.0, 305.0 + up_to(30.0, edit rng))
  anywhere = vec2(200.0 + up_to(150.0, edit rng), 190.0 + up_to(140.0, edit rng))
  match self {
    :stem_leaf => petal(on_stem, 60.0 + up_to(20.0, edit rng), 12.0, 48.0, 20.0)
    :low_zigzag => zigzag(on_stem + vec2(up_to(110.0, edit rng), 0.0))
    :stray_zigzag => zigzag(anywhere, angle: up_to(90.0, edit rng))
    :scribble => Stroke {
      points: List.filled_by(5, _ => {
        Point.near(anywhere.x + up_to(40.0, edit rng), anywhere.y + up_to(40.0, edit rng))
      }),
      ink: :clover,
    }
  }
}

// As much as a sketchbook holds: 8 examples, each with the same 30 squares in the same order.
pub fn shaky_grids(edit rng: Rng) -> List<Example> {
  List.filled_by(8, _ => {
    (across, down) = (rng.between(52, 60), rng.between(52, 60))
    List.filled_by(30, i => shaken(square(20 + i % 6 * across, 20 + i / 6 * down, 40), edit rng))
  })
}

pub fn up_to(most: F64, edit rng: Rng) -> F64 { most * (2.0 * rng.float() - 1.0) }

// The hand drifts off the line and back.
fn shaken(stroke: Stroke, edit rng: Rng) -> Stroke {
  var drift: Spot = vec2(0.0, 0.0)
  points = stroke.points.map(point => {
    drift = drift * 0.8 + vec2(up_to(2.0, edit rng), up_to(2.0, edit rng))
    at = spot_of(point) + drift
    Point.near(at.x, at.y)
  })

  Stroke { ..stroke, points }
}
