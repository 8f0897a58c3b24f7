// Whether leaves stay on their stems. It's measured on the paths that the page draws.
import random { Rng }
import vectors { vec2 }
import ./brush { Brush, learn }
import ./curve { Curve }
import ./figure { Figure }
import ./geometry { Spot, center_of, radius_of, turn_of }
import ./helpers { Handle, figures_of, points_along, square, stroke_through }
import ./neat { neat_clover, petal, three_leaves }
import ./samples { clover }
import ./shaky { shaky_clovers, up_to }
import ./sketch { Example, Point, Stroke, spot_of }

fn nearest_to(spot: Spot, outline: [Spot]) -> Int {
  List.filled_by(outline.size, i => i).min_by(i => (outline[i] - spot).length())
    else panic("an outline has no points")
}

// Its gap is over a tenth of its length.
fn is_adrift(leaf: [Spot], from: Spot) -> Bool {
  base = leaf[nearest_to(from, leaf)]
  leaf.all(point => (point - base).length() < 10.0 * (base - from).length())
}

// Each example's first stroke is its stem. A slider can make that shorter than a leaf's marking, so
// it's given an ink to be known by.
fn learn_stemmed(examples: [Example]) -> Brush {
  learn(examples.map(example => [Stroke { ..example[0], ink: :bark }] + example[1..]))
}

fn stem_of(plant: Figure) -> List<Spot> {
  points_along(
    plant.strokes.first_where(stroke => stroke.ink == :bark)?.path else panic("there's no stem")
  )
}

fn top_of_stem(plant: Figure) -> Spot {
  stem = stem_of(plant)
  [stem[0], stem[stem.size - 1]].min_by(end => end.y) else panic("a stem has no ends")
}

fn leaves_of(figure: Figure) -> List<List<Spot>> {
  figure.strokes.filter(stroke => stroke.is_filled).map(stroke => points_along(stroke.path))
}

fn has_leaf_adrift(plant: Figure) -> Bool {
  top = top_of_stem(plant)
  leaves_of(plant).any(leaf => is_adrift(leaf, top))
}

const heart: List<Spot> = Curve.through(neat_clover([0.0])[1].points).points

// It's 1 if the outline is a heart whose point is at `start`, however it's turned.
fn likeness_to_heart(outline: [Spot], start: Int, way: Int) -> F64 {
  own = List.filled_by(
    48,
    i => outline[(start + way * i * outline.size / 48).floor_mod(outline.size)],
  )
  (center, ideal_center) = (center_of(own), center_of(heart))
  products = List.filled_by(48, i => {
    (a, b) = (own[i] - center, heart[i] - ideal_center)
    vec2(a.dot(b), a.cross(b))
  })

  center_of(products).length() / (radius_of(own) * radius_of(heart))
}

// A heart is nearly a triangle, so its point is told from its lobes by which fits best.
fn is_heart_pointing_at(leaf: [Spot], spot: Spot) -> Bool {
  fits = [0, 1, 2].map(third => {
    start = nearest_to(spot, leaf) + third * leaf.size / 3
    max(likeness_to_heart(leaf, start, 1), likeness_to_heart(leaf, start, -1))
  })

  fits[0] > 0.98 and fits[0] == fits.max()
}

test "heads tilted 35 degrees each way give three hearts with their points on top of the stem" {
  (low, high) = each((-2.0, 2.0), (-3.5, -3.5), (3.5, 3.5), (-3.5, 3.5))
  var rng = random.new(1)
  clovers =
    figures_of(learn_stemmed([three_leaves(-35.0), three_leaves(35.0)]), low, high, 200, edit rng)
  expect clovers.count(has_leaf_adrift) == 0
  for plant in clovers {
    expect leaves_of(plant).count(leaf => is_heart_pointing_at(leaf, top_of_stem(plant))) == 3
  }
}

expect learn([three_leaves(-35.0), three_leaves(35.0)]).differences.map(it => it.kind) == [:twist]

// How many of `sets` sets of five shaky clovers give any figure with a leaf adrift.
fn sets_adrift(most_tilt: F64, low: F64, high: F64, sets: Int) -> Int {
  List.filled_by(sets, seed => seed).count(seed => {
    var rng = random.new(seed)
    brush = learn_stemmed(shaky_clovers([3, 3, 3, 3, 4], most_tilt, edit rng))
    figures_of(brush, low, high, 10, edit rng).any(has_leaf_adrift)
  })
}

test "shaky clovers keep their leaves, however they're tilted and wherever the handles are" {
  set_time_limit(120s)
  (low, high) = each((-2.0, 2.0), (-3.5, -3.5), (3.5, 3.5))
  expect sets_adrift(each(15.0, 35.0, 60.0), low, high, 30) == 0
}

type Several = Int where 2 <= it <= 5

// The middle of the leaves' innermost points.
fn hub_of(leaves: [List<Spot>]) -> Spot {
  middle = center_of(leaves.map(leaf => center_of(leaf)))
  center_of(leaves.map(leaf => leaf[nearest_to(middle, leaf)]))
}

test "hearts meet by their points, with or without a stem" (
  has_stem: Bool,
  count: Several,
  seed: u32,
) {
  set_time_limit(120s)
  var rng = random.new(seed)
  most_tilt = if has_stem { 50.0 } else { 35.0 }
  heads = List.filled_by(count, _ => three_leaves(up_to(most_tilt, edit rng)))
  brush = if has_stem { learn_stemmed(heads) } else { learn(heads.map(head => head[1..].list())) }
  for plant in figures_of(brush, -1.0, 1.0, 3, edit rng) {
    leaves = leaves_of(plant)
    hub = if has_stem { top_of_stem(plant) } else { hub_of(leaves) }
    for leaf in leaves {
      others = leaves.filter(other => other != leaf).flat_map(other => other)
      holder = if has_stem { hub } else { others[nearest_to(leaf[nearest_to(hub, leaf)], others)] }
      expect not is_adrift(leaf, holder) and is_heart_pointing_at(leaf, hub)
    }
  }
}

type Leaf = heart | oval | round | line

// It's 70 long, and begins at `base`.
fn Leaf.drawn(self, base: Spot, angle: F64) -> Stroke {
  tip = base + vec2(0.0, -70.0).rotate(turn_of(angle))
  stroke = match self {
    :heart => clover(base, 0.0, 70.0, 1.0, [angle])[1]
    :oval => petal(base, angle, 0.0, 70.0, 26.0)
    :round => petal(base, angle, 0.0, 70.0, 70.0)
    :line => Stroke { points: [base, tip].map(spot => Point.near(spot.x, spot.y)), ink: :clover }
  }

  Stroke { ..stroke, ink: :lime }
}

test "a leaf that meets a bent stem anywhere, at any angle, meets it in every figure" (
  leaf: Leaf,
  is_on_top: Bool,
  count: Several,
  handle: Handle,
  seed: u32,
) {
  set_time_limit(120s)
  check_leaf(leaf, is_on_top, count, handle, seed)
}

test "a heart that's smoothed differently once it's stretched still meets the stem" {
  check_leaf(:heart, false, 2, -33, 48)
}

fn check_leaf(leaf: Leaf, is_on_top: Bool, count: Several, handle: Handle, seed: u32) {
  var rng = random.new(seed)
  examples: List<Example> = List.filled_by(count, _ => {
    top = vec2(200.0 + up_to(40.0, edit rng), 130.0 + up_to(30.0, edit rng))
    stem = clover(top, up_to(30.0, edit rng), 0.0, 0.0, [])[0]
    base = spot_of(stem.points[if is_on_top { 8 } else { rng.between(3, 5) }])
    [stem, leaf.drawn(base, 80.0 + up_to(55.0, edit rng))]
  })

  amount = F64(handle) / 10.0
  for plant in figures_of(learn_stemmed(examples), amount, amount, 2, edit rng) {
    places = if is_on_top { [top_of_stem(plant)].list() } else { stem_of(plant) }
    for stroke in plant.strokes.filter(stroke => stroke.ink == :lime) {
      outline = points_along(stroke.path)
      expect places.any(place => not is_adrift(outline, place))
    }
  }
}

test "both ends of a handle stay on a cup, wherever the sliders' handles are" (
  handle: Handle,
  seed: u32,
) {
  set_time_limit(120s)
  var rng = random.new(seed)
  cups: List<Example> = List.filled_by(4, _ => {
    (high, low) = (rng.between(200, 220), rng.between(300, 320))
    (first, last) = (260 + rng.between(-6, 6), 260 + rng.between(-6, 6))
    [square(60, 170, 200), stroke_through([(first, high), (330, high), (330, low), (last, low)])]
  })

  amount = F64(handle) / 10.0
  for cup in figures_of(learn_stemmed(cups), amount, amount, 2, edit rng) {
    (side, grip) = (
      stem_of(cup),
      points_along(cup.strokes.first_where(stroke => not stroke.is_filled)?.path else ""),
    )
    for end in [grip[0], grip[grip.size - 1]] {
      expect 10.0 * (nearest_on(side, end) - end).length()
        <= (farthest_from(end, grip) - end).length()
    }
  }
}
