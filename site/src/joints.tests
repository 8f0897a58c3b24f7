// Whether leaves stay on their stems. It's measured on the paths that the page draws.
import random { Rng }
import vectors { vec2 }
import ./brush { Brush, learn }
import ./curve { Curve, Spot, center_of, radius_of }
import ./figure { Figure }
import ./growth { Leeway, grow, portrait }
import ./helpers { points_on }
import ./neat { neat_clover, three_leaves }

// Points all along a path. Each `t` mirrors the control point before it.
fn traced(path: Str) -> List<Spot> {
  ends = points_on(path)
  numbers = path.replace("Q", " ").words().list()[2..4].filter_map(word => word.to_float())
  var control: Spot = vec2(numbers[0], numbers[1]), points: List<Spot> = [ends[0]]
  for i in 1..ends.size {
    for step in 1..=8 {
      t = F64(step) / 8.0
      points.push(ends[i - 1].mix(control, t).mix(control.mix(ends[i], t), t))
    }

    control = ends[i] * 2.0 - control
  }

  points
}

fn nearest_to(spot: Spot, outline: [Spot]) -> Int {
  List.filled_by(outline.size, i => i).min_by(i => (outline[i] - spot).length())
    else panic("an outline has no points")
}

// Its gap is over a tenth of its length.
fn is_adrift(leaf: [Spot], from: Spot) -> Bool {
  base = leaf[nearest_to(from, leaf)]
  leaf.all(point => (point - base).length() < 10.0 * (base - from).length())
}

// A clover's stem is its longest open stroke.
fn top_of_stem(clover: Figure) -> Spot {
  lines = clover.marks.filter(mark => not mark.is_filled).map(mark => traced(mark.path))
  stem = lines.max_by(line => radius_of(line)) else panic("there's no stem")
  [stem[0], stem[stem.size - 1]].min_by(end => end.y) else panic("a stem has no ends")
}

fn leaves_of(figure: Figure) -> List<List<Spot>> {
  figure.marks.filter(mark => mark.is_filled).map(mark => traced(mark.path))
}

fn has_leaf_adrift(clover: Figure) -> Bool {
  top = top_of_stem(clover)
  leaves_of(clover).any(leaf => is_adrift(leaf, top))
}

const heart: List<Spot> = Curve.through(neat_clover([0.0])[1].points).points

// It's 1 if the outline is a heart whose point is at `start`, however it's turned.
fn likeness_to_heart(outline: [Spot], start: Int, way: Int) -> F64 {
  own = List.filled_by(
    48,
    i => outline[(start + way * i * outline.size / 48).floor_mod(outline.size)],
  )
  (center, ideal_center) = (center_of(own), center_of(heart))
  products = List.filled_by(48, i => {
    (a, b) = (own[i] - center, heart[i] - ideal_center)
    vec2(a.dot(b), a.cross(b))
  })

  center_of(products).length() / (radius_of(own) * radius_of(heart))
}

// A heart is nearly a triangle, so its point is told from its lobes by which fits best.
fn is_heart_pointing_at(leaf: [Spot], spot: Spot) -> Bool {
  fits = [0, 1, 2].map(third => {
    start = nearest_to(spot, leaf) + third * leaf.size / 3
    max(likeness_to_heart(leaf, start, 1), likeness_to_heart(leaf, start, -1))
  })

  fits[0] > 0.98 and fits[0] == fits.max()
}

// The average, the sliders' pictures and `count` plants, with the handles at these amounts.
fn figures_of(brush: Brush, low: F64, high: F64, count: Size, edit rng: Rng) -> List<Figure> {
  var figures = [portrait(brush, [0.0; 4])].list()
  for which in 0..brush.differences.size {
    for amount in [low, high] {
      figures.push(portrait(brush, List.filled_by(4, i => if i == which { amount } else { 0.0 })))
    }
  }

  for _ in 0..count {
    figures.push(grow(brush, [Leeway { low, high }; 4], false, edit rng))
  }

  figures.map(figure => figure else panic("nothing grew"))
}

test "heads tilted 35 degrees each way give three hearts with their points on top of the stem" {
  (low, high) = each((-2.0, 2.0), (-3.5, -3.5), (3.5, 3.5), (-3.5, 3.5))
  var rng = random.new(1)
  clovers = figures_of(learn([three_leaves(-35.0), three_leaves(35.0)]), low, high, 200, edit rng)
  expect clovers.count(has_leaf_adrift) == 0
  for clover in clovers {
    expect leaves_of(clover).count(leaf => is_heart_pointing_at(leaf, top_of_stem(clover))) == 3
  }
}
