// What the tests of the rules share: simple strokes, seeds, and ways to grow and read figures.
import random { Rng }
import vectors { vec2 }
import ./brush { Brush, learn }
import ./curve { Curve }
import ./figure { Figure }
import ./geometry { Spot }
import ./ground { Place }
import ./growth { Leeway, Rareness, grow, portrait }
import ./ink { Ink }
import ./meadow { Meadow, Seeds }
import ./shelf { BrushId }
import ./sketch { Example, Point, Stroke, tidy }

pub fn stroke_through(corners: [(Int, Int)], ink: Ink = :clover) -> Stroke {
  Stroke { points: corners.map(((x, y)) => Point { x, y }), ink }
}

pub fn curve_through(corners: [(Int, Int)]) -> Curve {
  Curve.through(stroke_through(corners).points)
}

pub fn square(x: Int, y: Int, side: Int, ink: Ink = :clover) -> Stroke {
  stroke_through([(x, y), (x + side, y), (x + side, y + side), (x, y + side), (x, y)], ink: ink)
}

pub fn marked(example: [Stroke], stroke: Int) -> Example {
  var strokes = example.list()
  strokes[stroke].is_marked = true
  strokes
}

pub fn scrawl(corners: Size, edit rng: Rng) -> Stroke {
  stroke_through(List.filled_by(corners, _ => (rng.between(0, 400), rng.between(0, 400))))
}

pub fn seeds_of(examples: [Example], size: Int = 40) -> Seeds {
  Seeds {
    owner: 0,
    brush: Frozen.of(learn(examples)),
    leeways: List.filled(4, Leeway { low: -1.0, high: 1.0 }),
    size,
  }
}

// An ordinary plant is one stroke, and a rare one is two.
pub fn stalks(has_bud: Bool) -> Seeds {
  var tall: Example = [stroke_through([(200, 380), (200, 180)])]
  if has_bud { tall.push(square(180, 140, 40)) }
  seeds_of([tall, [stroke_through([(200, 380), (210, 220)])]])
}

// All that regrowing has to keep, in the order of painting.
pub fn arrangement(meadow: Meadow) -> List<(Int, Place, Int, BrushId, Bool)> {
  meadow.plants().map(plant => (plant.id, plant.place, plant.size, plant.owner, plant.is_rare()))
}

// The points that a path such as "M0 0Q0 0 0 -20t 0 -40 0 -20" passes through.
pub fn points_on(path: Str) -> List<Spot> {
  spaced = path.replace("M", " ").replace("Q", " ").replace("t", " ")
  pairs = spaced.words()
    .list()
    .filter_map(word => word.to_float())
    .chunks(2)
    .map(pair => vec2(pair[0], pair[1]))
  var points: List<Spot> = [pairs[0], pairs[2]]
  for step in pairs[3..] { points.push(points[points.size - 1] + step) }
  points
}

// Points all along a path, between those too. Each `t` mirrors the control point before it.
pub fn points_along(path: Str) -> List<Spot> {
  ends = points_on(path)
  numbers = path.replace("Q", " ").words().list()[2..4].filter_map(word => word.to_float())
  var control: Spot = vec2(numbers[0], numbers[1]), points: List<Spot> = [ends[0]]
  for i in 1..ends.size {
    for step in 1..=8 {
      t = F64(step) / 8.0
      points.push(ends[i - 1].mix(control, t).mix(control.mix(ends[i], t), t))
    }

    control = ends[i] * 2.0 - control
  }

  points
}

// Each slider's handles, as they start.
pub const usual_leeways = [Leeway { low: -2.0, high: 2.0 }; 4]

// Where a slider's handle can be, in tenths of a standard deviation.
pub type Handle = Int where -35 <= it <= 35

pub fn grown(
  brush: Brush,
  rareness: Rareness,
  count: Size,
  leeways: [Leeway] = usual_leeways,
) -> List<Figure> {
  var rng = random.new(1)
  List.filled_by(count, _ => grow(brush, leeways, rareness, edit rng) else panic("nothing grew"))
}

pub fn rare_strokes(brush: Brush) -> List<Stroke> {
  brush.parents.flat_map(parent => parent.features).filter(it => it.is_rare).map(it => it.stroke)
}

// The average, the sliders' pictures and `count` ordinary plants, with the handles at these
// amounts.
pub fn figures_of(brush: Brush, low: F64, high: F64, count: Size, edit rng: Rng) -> List<Figure> {
  var figures = [portrait(brush, [0.0; 4])].list()
  for which in 0..brush.differences.size {
    for amount in [low, high] {
      figures.push(portrait(brush, List.filled_by(4, i => if i == which { amount } else { 0.0 })))
    }
  }

  for _ in 0..count {
    figures.push(grow(brush, [Leeway { low, high }; 4], :ordinary, edit rng))
  }

  figures.map(figure => figure else panic("nothing grew"))
}

// A small plant, and an extra part of any size that may be anywhere on the pad.
pub fn sprig_and_extra(edit rng: Rng) -> (Example, Stroke) {
  (x, y, height) = (rng.between(30, 370), rng.between(200, 400), rng.between(20, 170))
  sprig: Example = [stroke_through([(x, y), (x, y - height)]), square(x - 15, y - height - 30, 30)]
  (sprig, square(rng.below(340), rng.below(340), rng.between(10, 60), ink: :poppy))
}

// The part that the brush takes each stroke for, numbered in the order that they first appear.
pub fn parts_of(examples: [Example]) -> List<List<Int>> {
  brush = learn(examples)
  var numbers = Map<Int, Int>(), parts = List<List<Int>>()
  for i, example in examples {
    parts.push(example.map(stroke => {
      feature = brush.parents[i].features.first_where(it => [it.stroke] == tidy([stroke]))
      next = numbers.size
      numbers.get_or_insert(feature?.part else panic("a stroke was lost"), next)
    }))
  }

  parts
}
