import random
import ./helpers { parts_of, rare_strokes, scrawl, square, stroke_through }
import ./samples { Sample }
import ./shaky { shaky_clovers, shaky_grids }
import ./sketch { Point, spot_of }

fn stem(x: Int, height: Int) -> Stroke { stroke_through([(x, 380), (x, 380 - height)]) }

expect not learn([[], []]).can_plant()

test "stems of 100 and 200 average 150, and differ by 50 either way" {
  brush = learn([[stem(100, 100)], [stem(300, 200).backward()]])
  expect brush.average.map(point => point.y.round()).min() == -150.0
  expect brush.average.all(point => point.x.abs() < 0.001)
  expect brush.differences.map(difference => difference.share.round_to(3)) == [1.0]
  expect brush.differences[0].step.map(point => point.length().round()).max() == 50.0
}

test "a part is rare when just one of several examples has it" {
  (stalk, bud) = (stem(200, 200), square(180, 140, 40))
  expect rare_strokes(learn([[stalk, bud], []])) == []
  expect rare_strokes(learn([[stalk, bud], [stalk]])) == tidy([bud])
  expect rare_strokes(learn([[stalk, bud], [stalk], [bud, stalk]])) == []
}

test "a rare part stays attached when it's lent to a shorter example" {
  brush = learn([[stem(200, 200), square(180, 140, 40)], [stem(200, 150)]])
  bud = brush.parents[0].features.first_where(feature => feature.is_rare) else panic("no bud")
  base = part_of(brush.parents[1].body, bud.part).map(point => point.y).max() else 0.0
  expect (base + 150.0).abs() < 2.0
}

test "order and direction don't change what's learned" {
  var rng = random.new(each(0..5))
  examples = each(Sample.clovers, Sample.toadstools, Sample.tulips).examples()
  var redrawn = copy examples
  for edit example in redrawn {
    rng.shuffle(edit example)
    for edit stroke in example {
      if rng.chance(0.5) { stroke = stroke.backward() }
    }
  }

  expect redrawn != examples and learn(redrawn) == learn(examples)
}

// The same outline, begun at a random point of it. An open stroke is left alone.
fn begun_elsewhere(stroke: Stroke, edit rng: random.Rng) -> Stroke {
  points = stroke.points
  if points.first() != points.last() { return stroke }
  start = rng.between(1, points.size - 2)
  Stroke { ..stroke, points: points[start..] + points[1..=start] }
}

// Each part's strokes and whether they're rare, in a form that doesn't tell where they began.
fn parts_in(brush: Brush) -> List<List<(List<Point>, Bool)>> {
  var parts = Map<Int, List<(List<Point>, Bool)>>()
  for feature in brush.parents.flat_map(parent => parent.features) {
    points = feature.stroke.points[if feature.is_loop { 1 } else { 0 }..]
    parts.get_or_insert(feature.part, []).push((points.sorted(), feature.is_rare))
  }

  parts.values().sorted()
}

fn lies_on(body: Body, other: Body) -> Bool {
  body.all(point => other.any(twin => (twin - point).length() < 0.001))
}

test "where a closed stroke begins doesn't change the matches, the average or the differences" {
  set_time_limit(120s)
  var rng = random.new(each(0..20))
  examples = each(Sample.clovers, Sample.toadstools, Sample.tulips).examples()
  redrawn = examples.map(example => example.map(stroke => begun_elsewhere(stroke, edit rng)))
  (was, now) = (learn(examples), learn(redrawn))
  expect redrawn != examples and parts_in(now) == parts_in(was)
  expect lies_on(now.average, was.average) and lies_on(was.average, now.average)
  expect now.differences.size == was.differences.size
  for i, difference in was.differences {
    expect now.differences[i].kind == difference.kind
    expect now.differences[i].share.is_near(difference.share, 0.000001)
  }
}

// The stroke as the pad keeps it, when a slow hand begins it at a random point.
fn redrawn_slowly(stroke: Stroke, edit rng: random.Rng) -> Stroke {
  corners = begun_elsewhere(stroke, edit rng).points.map(spot_of)
  spots = List.filled_by(6 * corners.size - 5, i => {
    corners[i / 6].mix(corners[i.ceil_div(6)], F64(i % 6) / 6.0)
  })

  Stroke { ..stroke, points: spots.map(spot => Point.near(spot.x, spot.y)) }.thinned()
}

test "outlines that are begun anywhere on the pad, and thinned, are still matched alike" {
  set_time_limit(120s)
  var rng = random.new(each(0..20))
  examples = each(Sample.clovers, Sample.toadstools, Sample.tulips).examples()
  redrawn = examples.map(example => example.map(stroke => redrawn_slowly(stroke, edit rng)))
  expect parts_of(redrawn) == parts_of(examples)
}

// Each clover has the same stem, three leaves and three markings. What's left is one leaf with its
// own marking, which is rare if no other clover has a fourth.
fn is_understood(clovers: [Example]) -> Bool {
  brush = learn(clovers)
  features = brush.parents.flat_map(parent => parent.features)
  sightings = List.filled_by(9, part => features.count(feature => feature.part == part)).sorted()
  lucky = clovers.filter(clover => clover.size == 9)
  if sightings != List.filled(2, lucky.size) + List.filled(7, clovers.size) { return false }

  rare = tidy(rare_strokes(brush))
  [only] = lucky else return rare.is_empty()
  [1, 3, 5, 7].any(leaf => tidy(only[leaf..leaf + 2]) == rare)
}

test "a fourth leaf is found among shaky clovers whose heads tilt by up to 35 degrees" {
  set_time_limit(120s)
  leaves: List<Int> = each([3, 3, 3, 3, 4], [4, 3, 3], [3, 4], [3, 3, 3], [3, 3, 3, 4, 4])
  var rng = random.new(each(0..30))
  expect is_understood(shaky_clovers(leaves, 35.0, edit rng))
}

test "each part is found in a sketchbook of 8 examples of 30 strokes" {
  set_time_limit(120s)
  var rng = random.new(each(0..3))
  drawn = shaky_grids(edit rng)
  brush = learn(drawn)
  grids = drawn.map(grid => grid.flat_map(stroke => tidy([stroke])))
  for i, parent in brush.parents {
    expect parent.features.size == 30
    for feature in parent.features {
      first = brush.parents[0].features.first_where(other => other.part == feature.part)
      expect grids[0].find(first?.stroke else panic("no match")) == grids[i].find(feature.stroke)
    }
  }

  expect brush.parents.size == 8 and brush.differences.size == 4 and not brush.has_rarity()
}

test "8 examples of 30 unrelated strokes can be learned, and each stroke is used once" {
  set_time_limit(120s)
  var rng = random.new(1)
  pages = List.filled_by(8, _ => List.filled_by(30, _ => scrawl(6, edit rng)))
  brush = learn(pages)
  expect brush.parents.map(parent => tidy(parent.features.map(feature => feature.stroke)))
    == pages.map(page => tidy(page))
  expect brush.has_rarity() and brush.average.all(point => point.is_finite())
}

type Scribble = List<Stroke> where it.size <= 5

test "any scribbles can be learned, and each stroke is used once" (
  a: Scribble,
  b: Scribble,
  c: Scribble,
) {
  set_time_limit(120s)
  brush = learn([a, b, c])
  drawn = [a, b, c].filter(example => not example.is_empty()).map(example => tidy(example))
  expect brush.parents.map(parent => tidy(parent.features.map(feature => feature.stroke))) == drawn
  expect brush.average.all(point => point.is_finite())
  expect brush.differences.all(difference => difference.step.all(point => point.is_finite()))
}

test "a difference is named for what it does, and points the way that its name says" {
  (kind, other) = each(
    (Kind.height, [stem(200, 300), square(160, 0, 80)]),
    (Kind.lean, [stroke_through([(200, 380), (240, 180)]), square(200, 100, 80)]),
  )
  plain: Example = [stem(200, 200), square(160, 100, 80)]
  brush = learn(if each(true, false) { [plain, tidy(other)] } else { [tidy(other), plain] })
  expect brush.differences.map(difference => difference.kind) == [kind]
  expect brush.differences[0].step.sum(point => if kind == :height { -point.y } else { point.x })
    > 0.0
}

// An upright square, for which it's plain what lies inside.
data Tile { x: Int, y: Int, side: Int }

fn Tile.outline(self) -> Stroke { tidy([square(@x, @y, @side)])[0] }

fn Tile.covers(self, point: Spot) -> Bool {
  F64(@x) < point.x < F64(@x + @side) and F64(@y) < point.y < F64(@y + @side)
}

type Few = Int where 1 <= it <= 6

// Only a smaller shape may hide a stroke, as a spot hides some of its leaf.
test "however strokes overlap, the larger shapes leave a good part of each in view" (
  count: Few,
  seed: u32,
) {
  set_time_limit(120s)
  var rng = random.new(seed)
  tiles = List.filled_by(count, i => Tile {
    x: rng.between(100, 160),
    y: rng.between(40, 100) + 25 * i,
    side: 170 - 25 * i,
  })

  lines = List.filled_by(3, _ => stroke_through([
    (rng.between(140, 260), rng.between(60, 120)),
    (rng.between(140, 260), rng.between(200, 280)),
  ]))

  painted = learn([tiles.map(tile => tile.outline()) + lines]).parents[0].features
  for i, feature in painted {
    side = tiles.first_where(tile => tile.outline() == feature.stroke)?.side else 0
    over = tiles.filter(
      tile => tile.side > side and painted[i..].any(later => later.stroke == tile.outline())
    )
    points = Curve.through(feature.stroke.points).points
    expect 4 * points.count(point => not over.any(tile => tile.covers(point))) >= points.size
  }
}

test "a stem that only reaches into its flower stays behind it" {
  (stalk, flower) = (stem(200, each(150, 200, 250)), square(140, 120, 120))
  expect learn([[flower, stalk]]).parents[0].features.map(feature => feature.is_loop)
    == [false, true]
}
