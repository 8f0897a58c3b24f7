// Whether leaves stay on their stems. It's measured on the paths that the page draws.
import random { Rng }
import vectors { vec2 }
import ./brush { Brush, learn }
import ./curve { Curve, Spot, center_of, radius_of, spot_of, turn_of }
import ./figure { Figure }
import ./growth { Leeway, grow, portrait }
import ./helpers { points_on }
import ./neat { neat_clover, petal, three_leaves }
import ./samples { clover }
import ./shaky { shaky_clovers, up_to }
import ./sketch { Example, Point, Stroke }

// Points all along a path. Each `t` mirrors the control point before it.
fn traced(path: Str) -> List<Spot> {
  ends = points_on(path)
  numbers = path.replace("Q", " ").words().list()[2..4].filter_map(word => word.to_float())
  var control: Spot = vec2(numbers[0], numbers[1]), points: List<Spot> = [ends[0]]
  for i in 1..ends.size {
    for step in 1..=8 {
      t = F64(step) / 8.0
      points.push(ends[i - 1].mix(control, t).mix(control.mix(ends[i], t), t))
    }

    control = ends[i] * 2.0 - control
  }

  points
}

fn nearest_to(spot: Spot, outline: [Spot]) -> Int {
  List.filled_by(outline.size, i => i).min_by(i => (outline[i] - spot).length())
    else panic("an outline has no points")
}

// Its gap is over a tenth of its length.
fn is_adrift(leaf: [Spot], from: Spot) -> Bool {
  base = leaf[nearest_to(from, leaf)]
  leaf.all(point => (point - base).length() < 10.0 * (base - from).length())
}

// A clover's stem is its longest open stroke.
fn top_of_stem(plant: Figure) -> Spot {
  lines = plant.marks.filter(mark => not mark.is_filled).map(mark => traced(mark.path))
  stem = lines.max_by(line => radius_of(line)) else panic("there's no stem")
  [stem[0], stem[stem.size - 1]].min_by(end => end.y) else panic("a stem has no ends")
}

fn leaves_of(figure: Figure) -> List<List<Spot>> {
  figure.marks.filter(mark => mark.is_filled).map(mark => traced(mark.path))
}

fn has_leaf_adrift(plant: Figure) -> Bool {
  top = top_of_stem(plant)
  leaves_of(plant).any(leaf => is_adrift(leaf, top))
}

const heart: List<Spot> = Curve.through(neat_clover([0.0])[1].points).points

// It's 1 if the outline is a heart whose point is at `start`, however it's turned.
fn likeness_to_heart(outline: [Spot], start: Int, way: Int) -> F64 {
  own = List.filled_by(
    48,
    i => outline[(start + way * i * outline.size / 48).floor_mod(outline.size)],
  )
  (center, ideal_center) = (center_of(own), center_of(heart))
  products = List.filled_by(48, i => {
    (a, b) = (own[i] - center, heart[i] - ideal_center)
    vec2(a.dot(b), a.cross(b))
  })

  center_of(products).length() / (radius_of(own) * radius_of(heart))
}

// A heart is nearly a triangle, so its point is told from its lobes by which fits best.
fn is_heart_pointing_at(leaf: [Spot], spot: Spot) -> Bool {
  fits = [0, 1, 2].map(third => {
    start = nearest_to(spot, leaf) + third * leaf.size / 3
    max(likeness_to_heart(leaf, start, 1), likeness_to_heart(leaf, start, -1))
  })

  fits[0] > 0.98 and fits[0] == fits.max()
}

// The average, the sliders' pictures, a rare plant if there's any and `count` ordinary ones, with
// the handles at these amounts.
fn figures_of(brush: Brush, low: F64, high: F64, count: Size, edit rng: Rng) -> List<Figure> {
  var figures = [portrait(brush, [0.0; 4])].list()
  for which in 0..brush.differences.size {
    for amount in [low, high] {
      figures.push(portrait(brush, List.filled_by(4, i => if i == which { amount } else { 0.0 })))
    }
  }

  for _ in 0..count {
    figures.push(grow(brush, [Leeway { low, high }; 4], false, edit rng))
  }

  figures.map(figure => figure else panic("nothing grew"))
}

test "heads tilted 35 degrees each way give three hearts with their points on top of the stem" {
  (low, high) = each((-2.0, 2.0), (-3.5, -3.5), (3.5, 3.5), (-3.5, 3.5))
  var rng = random.new(1)
  clovers = figures_of(learn([three_leaves(-35.0), three_leaves(35.0)]), low, high, 200, edit rng)
  expect clovers.count(has_leaf_adrift) == 0
  for plant in clovers {
    expect leaves_of(plant).count(leaf => is_heart_pointing_at(leaf, top_of_stem(plant))) == 3
  }
}

// How many of `sets` sets of five shaky clovers give any figure with a leaf adrift.
fn sets_adrift(most_tilt: F64, low: F64, high: F64, sets: Int) -> Int {
  List.filled_by(sets, seed => seed).count(seed => {
    var rng = random.new(seed)
    brush = learn(shaky_clovers([3, 3, 3, 3, 4], most_tilt, edit rng))
    figures_of(brush, low, high, 10, edit rng).any(has_leaf_adrift)
  })
}

test "shaky clovers keep their leaves, however they're tilted and wherever the handles are" {
  set_time_limit(120s)
  (low, high) = each((-2.0, 2.0), (-3.5, -3.5), (3.5, 3.5))
  expect sets_adrift(each(15.0, 35.0, 60.0), low, high, 30) == 0
}

type Several = Int where 2 <= it <= 5
type Handle = Int where -35 <= it <= 35

test "hearts meet by their points, with or without a stem" (
  has_stem: Bool,
  count: Several,
  seed: u32,
) {
  set_time_limit(120s)
  var rng = random.new(seed)
  examples =
    List.filled_by(count, _ => three_leaves(up_to(if has_stem { 50.0 } else { 35.0 }, edit rng)))
  brush = learn(examples.map(example => example[if has_stem { 0 } else { 1 }..].list()))
  for plant in figures_of(brush, -1.0, 1.0, 3, edit rng) {
    leaves = leaves_of(plant)
    hub = if has_stem {
      top_of_stem(plant)
    } else {
      center_of(
        leaves.map(leaf => leaf[nearest_to(center_of(leaves.map(it => center_of(it))), leaf)])
      )
    }

    expect leaves.all(leaf => not is_adrift(leaf, hub) and is_heart_pointing_at(leaf, hub))
  }
}

type Leaf = heart | oval | round | line

// It's 70 long, and begins at `base`.
fn Leaf.drawn(self, base: Spot, angle: F64) -> Stroke {
  tip = base + vec2(0.0, -70.0).rotate(turn_of(angle))
  stroke = match self {
    :heart => clover(base, 0.0, 70.0, 1.0, [angle])[1]
    :oval => petal(base, angle, 0.0, 70.0, 26.0)
    :round => petal(base, angle, 0.0, 70.0, 70.0)
    :line => Stroke { points: [base, tip].map(spot => Point.near(spot.x, spot.y)), ink: :clover }
  }

  Stroke { ..stroke, ink: :lime }
}

test "a leaf that meets a bent stem anywhere, at any angle, meets it in every figure" (
  leaf: Leaf,
  is_on_top: Bool,
  count: Several,
  handle: Handle,
  seed: u32,
) {
  set_time_limit(120s)
  var rng = random.new(seed)
  examples: List<Example> = List.filled_by(count, _ => {
    top = vec2(200.0 + up_to(40.0, edit rng), 130.0 + up_to(30.0, edit rng))
    stem = clover(top, up_to(30.0, edit rng), 0.0, 0.0, [])[0]
    base = spot_of(stem.points[if is_on_top { 8 } else { rng.between(3, 5) }])
    [stem, leaf.drawn(base, 80.0 + up_to(55.0, edit rng))]
  })

  amount = F64(handle) / 10.0
  for plant in figures_of(learn(examples), amount, amount, 2, edit rng) {
    stem = plant.marks.first_where(mark => mark.ink == :clover) else panic("there's no stem")
    places = if is_on_top { [top_of_stem(plant)].list() } else { traced(stem.path) }
    for mark in plant.marks.filter(mark => mark.ink == :lime) {
      outline = traced(mark.path)
      expect places.any(place => not is_adrift(outline, place))
    }
  }
}
