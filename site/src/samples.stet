// Ready-made examples. They're ordinary strokes, and the brush is told nothing else about them.
import vectors { vec2 }
import ./geometry { Spot, turn_of }
import ./ink { Ink }
import ./sketch { Example, Point, Stroke }

pub table Sample | label: Str        | brush_name: Str {
  clovers        | "Five clovers"    | "Clovers"
  toadstools     | "Four toadstools" | "Toadstools"
  tulips         | "Four tulips"     | "Tulips"
}

pub fn Sample.examples(self) -> List<Example> {
  match self {
    :clovers => [
      clover(vec2(200.0, 150.0), bend: 22.0, leaf: 92.0, width: 1.0, angles: [-104.0, 0.0, 104.0]),
      clover(vec2(160.0, 112.0), bend: 26.0, leaf: 78.0, width: 1.08, angles: [
        -118.0, -16.0, 88.0,
      ]),
      clover(vec2(236.0, 200.0), bend: -20.0, leaf: 96.0, width: 0.84, angles: [
        -82.0, 14.0, 114.0,
      ]),
      clover(
        vec2(186.0, 218.0),
        bend: -24.0,
        leaf: 72.0,
        width: 1.12,
        angles: [-110.0, -4.0, 102.0],
        ink: :lime,
      ),
      clover(vec2(226.0, 136.0), bend: -30.0, leaf: 92.0, width: 0.86, angles: [
        -98.0, -8.0, 82.0, 168.0,
      ]),
    ]
    :toadstools => [
      toadstool(vec2(200.0, 200.0), width: 120.0, height: 110.0, ink: :poppy),
      toadstool(vec2(176.0, 160.0), width: 84.0, height: 124.0, ink: :poppy),
      toadstool(vec2(226.0, 250.0), width: 112.0, height: 78.0, ink: :bark),
      toadstool(vec2(204.0, 210.0), width: 142.0, height: 104.0, ink: :poppy) + door(),
    ]
    :tulips => [
      tulip(vec2(200.0, 160.0), width: 52.0, leaf: 170.0, ink: :poppy),
      tulip(vec2(166.0, 130.0), width: 42.0, leaf: 150.0, ink: :butter),
      tulip(vec2(232.0, 200.0), width: 60.0, leaf: 130.0, ink: :violet),
      tulip(vec2(196.0, 190.0), width: 46.0, leaf: 160.0, ink: :poppy)
        + butterfly(vec2(200.0, 82.0)),
    ]
  }
}

const ground: Spot = vec2(200.0, 372.0)

// These outlines are a unit long, and point upward from zero.
const heart: List<(F64, F64)> = [
  (0.0, 0.0), (-0.27, -0.3), (-0.49, -0.64), (-0.42, -0.93), (-0.19, -1.0), (0.0, -0.86),
  (0.19, -1.0), (0.42, -0.93), (0.49, -0.64), (0.27, -0.3), (0.0, 0.0),
]

const chevron: List<(F64, F64)> = [(-0.2, -0.58), (0.0, -0.4), (0.2, -0.58)]
const blade: List<(F64, F64)> = [(0.0, 0.0), (-0.13, -0.45), (0.0, -1.0), (0.13, -0.45), (0.0, 0.0)]

const oval: List<(F64, F64)> = [
  (0.0, 0.0), (-0.43, -0.25), (-0.43, -0.75), (0.0, -1.0), (0.43, -0.75), (0.43, -0.25), (0.0, 0.0),
]

const dome: List<(F64, F64)> = [
  (0.0, 0.08), (-0.7, 0.05), (-1.0, -0.12), (-0.68, -0.74), (0.0, -1.0), (0.68, -0.74),
  (1.0, -0.12), (0.7, 0.05), (0.0, 0.08),
]

const cup: List<(F64, F64)> = [
  (0.0, 0.0), (-0.8, -0.18), (-1.0, -0.55), (-0.85, -0.98), (-0.42, -0.7), (0.0, -1.0),
  (0.42, -0.7), (0.85, -0.98), (1.0, -0.55), (0.8, -0.18), (0.0, 0.0),
]

pub fn clover(
  hub: Spot,
  bend: F64,
  leaf: F64,
  width: F64,
  angles: [F64],
  ink: Ink = :clover,
) -> Example {
  var strokes: Example = [stem(hub, bend)]
  for angle in angles {
    strokes.push(stamp(heart, hub, vec2(leaf * width, leaf), angle, ink))
    strokes.push(stamp(chevron, hub, vec2(leaf * width, leaf), angle, ink))
  }

  strokes
}

fn toadstool(neck: Spot, width: F64, height: F64, ink: Ink) -> Example {
  (waist, side) = (ground.mix(neck, 0.3), vec2(40.0, 0.0))
  stalk = [
    ground,
    ground - side,
    waist - side,
    neck - side * 0.6,
    neck + side * 0.6,
    waist + side,
    ground + side,
    ground,
  ]
  var strokes: Example = [smooth(stalk, :cream), stamp(dome, neck, vec2(width, height), 0.0, ink)]
  for (x, y, size) in [(-0.55, -0.18, 0.28), (0.0, -0.5, 0.34), (0.52, -0.14, 0.24)] {
    at = neck + vec2(x * width, y * height)
    strokes.push(stamp(oval, at, vec2(width, height) * size, 0.0, :cream))
  }

  strokes
}

fn door() -> Example {
  [
    stamp(dome, ground - vec2(0.0, 7.0), vec2(25.0, 72.0), 0.0, :violet),
    stamp(oval, ground - vec2(0.0, 96.0), vec2(30.0, 30.0), 0.0, :butter),
  ]
}

fn tulip(head: Spot, width: F64, leaf: F64, ink: Ink) -> Example {
  lean = (head.x - ground.x) * 0.4
  [
    stem(head, -lean),
    stamp(cup, head, vec2(width, 104.0), lean, ink),
    stamp(blade, ground, vec2(leaf, leaf), lean - 28.0, :lime),
    stamp(blade, ground, vec2(leaf, leaf * 0.85), lean + 30.0, :lime),
  ]
}

fn butterfly(at: Spot) -> Example {
  [
    stamp(heart, at, vec2(60.0, 52.0), -64.0, :violet),
    stamp(heart, at, vec2(60.0, 52.0), 76.0, :violet),
  ]
}

fn stem(top: Spot, bend: F64) -> Stroke {
  smooth([ground, ground.mix(top, 0.5) + vec2(bend, 0.0), top], :clover)
}

fn stamp(outline: [(F64, F64)], at: Spot, size: Spot, degrees: F64, ink: Ink) -> Stroke {
  turn = turn_of(degrees)
  smooth(outline.map(((x, y)) => at + vec2(x * size.x, y * size.y).rotate(turn)), ink)
}

// Draws a Catmull-Rom spline through the knots.
fn smooth(knots: [Spot], ink: Ink) -> Stroke {
  var points: List<Point> = [Point.near(knots[0].x, knots[0].y)]
  for i in 1..knots.size {
    (a, b, c, d) = (knots[max(i - 2, 0)], knots[i - 1], knots[i], knots[min(i + 1, knots.size - 1)])
    for t in [0.25, 0.5, 0.75, 1.0] {
      bow = (a * 2.0 - b * 5.0 + c * 4.0 - d) + (b * 3.0 - a - c * 3.0 + d) * t
      at = b + (c - a + bow * t) * (t / 2.0)
      points.push(Point.near(at.x, at.y))
    }
  }

  Stroke { points, ink }
}
