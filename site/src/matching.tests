import random
import ./brush { learn }
import ./helpers { parts_of, square, stroke_through }
import ./neat { neat_clover, neat_daisy, petal, three_leaves, zigzag }
import ./samples { Sample }
import ./shaky { Extra, shaky_clovers, shaky_daisies, up_to }
import ./sketch { Example, Point, Stroke, spot_of }

fn matched(examples: [Example]) -> List<List<Int?>> {
  curves = examples.map(example => example.map(stroke => Curve.through(stroke.points)))
  find_parts(curves).map(part => part.strokes)
}

expect matched([]) == []
expect matched([[], [square(0, 0, 9)]]) == [[none, 0]]

test "like shapes are told apart by their position" {
  (left, right) = (square(50, 100, 80), square(250, 100, 80))
  expect matched([[left, right], [right, left]]) == [[0, 1], [1, 0]]
}

test "shapes in one place are told apart by their shape, whatever their ink" {
  upright = stroke_through([(200, 100), (200, 300)], ink: :poppy)
  level = stroke_through([(100, 200), (300, 200)], ink: :violet)
  swapped: Example = [Stroke { ..level, ink: :poppy }, Stroke { ..upright, ink: :violet }]
  expect matched([[upright, level], swapped]) == [[0, 1], [1, 0]]
}

test "a new stroke isn't taken for a missing part that it doesn't resemble" {
  (stem, head) = (stroke_through([(200, 380), (200, 200)]), square(150, 100, 100))
  parts = matched([[stem, head, square(100, 280, 90)], [stem, head, square(290, 60, 16)]])
  expect parts.size == 4 and parts.has([2, none]) and parts.has([none, 2])
}

test "a half-drawn example matches the parts that it has so far" {
  clovers = Sample.clovers.examples()
  parts = matched([clovers[0], clovers[1], [clovers[2][0], clovers[2][5]]])
  expect parts.size == 7 and parts.has([0, 0, 0]) and parts.has([5, 5, 1])
}

// Redraws an example smaller, elsewhere on the pad, and with each stroke a little out of place.
fn redrawn(example: Example, edit rng: random.Rng) -> Example {
  scale = 0.5 + 0.45 * rng.float()
  corner = vec2(rng.float(), rng.float()) * (400.0 * (1.0 - scale))
  example.map(stroke => {
    slip = vec2(rng.float() - 0.5, rng.float() - 0.5) * 8.0
    spots = stroke.points.map(point => corner + (spot_of(point) + slip) * scale)
    Stroke { ..stroke, points: spots.map(spot => Point.near(spot.x, spot.y)) }
  })
}

test "the samples' parts are found wherever and however large they're drawn" (
  sample: Sample,
  seed: u32,
) {
  set_time_limit(120s)
  var rng = random.new(seed)
  examples = sample.examples().map(example => redrawn(example, edit rng))
  (parts, last) = (matched(examples), examples.size - 1)

  // The ordinary examples list their strokes in one order, and the last example has two more.
  expect parts.size == examples[0].size + 2
  for part in parts {
    expect part[..last].all(stroke => stroke == part[0]) and part[last] is not none
  }

  extras = parts.filter(part => part[0] is none).filter_map(part => part[last]).sorted()
  expect extras == [examples[0].size, examples[0].size + 1]
}

test "a leaf that leans toward another example's fourth leaf isn't taken for it" {
  parts = matched(Sample.clovers.examples())
  expect parts.map(part => part.count(stroke => stroke is not none)) == [5, 5, 5, 5, 5, 5, 5, 1, 1]
}

test "a leaf on one stem and a zigzag beside another are two parts" {
  leaf = petal(vec2(200.0, 300.0), 60.0, 12.0, 48.0, 20.0)
  clovers = [
    three_leaves(0.0) + [leaf],
    three_leaves(5.0) + [zigzag(vec2(130.0, 290.0))],
    three_leaves(-5.0),
  ]
  expect parts_of(clovers) == [[0, 1, 2, 3, 4], [0, 1, 2, 3, 5], [0, 1, 2, 3]]
}

// Draws `sets` sets of three clovers, and counts those in which two extra strokes became one part.
fn merges(first: Extra, second: Extra, are_shaky: Bool, sets: Int) -> Int {
  List.filled_by(sets, seed => seed).count(seed => {
    var rng = random.new(seed)
    clovers = if are_shaky {
      shaky_clovers([3, 3, 3], 35.0, edit rng)
    } else {
      List.filled_by(3, _ => three_leaves(up_to(10.0, edit rng)))
    }

    extras = [first.drawn(edit rng), second.drawn(edit rng)]
    parts = parts_of([clovers[0] + [extras[0]], clovers[1] + [extras[1]], clovers[2]])
    parts[0].last() == parts[1].last()
  })
}

// Each limit is how many of the same 500 sets were merged by a matcher that never tilted a head.
test "allowing for tilted heads merges no more unrelated strokes" {
  set_time_limit(120s)
  (first, second, neat_limit, shaky_limit) = each(
    (Extra.stem_leaf, Extra.low_zigzag, 290, 202),
    (Extra.stem_leaf, Extra.stray_zigzag, 60, 48),
    (Extra.stray_zigzag, Extra.stray_zigzag, 103, 70),
    (Extra.scribble, Extra.scribble, 56, 36),
  )
  expect merges(first, second, false, 500) <= neat_limit
  expect merges(first, second, true, 500) <= shaky_limit
}

test "strokes beside the stem stay where they are, however the heads are tilted" {
  (left, right) = (each(-40.0, -20.0, 0.0), each(0.0, 20.0, 40.0))
  leaf = petal(vec2(200.0, 300.0), 60.0, 12.0, 48.0, 20.0)
  (other, part) = each((leaf, 4), (zigzag(vec2(130.0, 290.0)), 5))
  expect parts_of([three_leaves(left) + [leaf], three_leaves(right) + [other], three_leaves(0.0)])
    == [[0, 1, 2, 3, 4], [0, 1, 2, 3, part], [0, 1, 2, 3]]
}

// Each example has its strokes in the order of their parts, and any extra ones last.
fn is_paired_in_order(examples: [Example]) -> Bool {
  parts_of(examples) == examples.map(example => List.filled_by(example.size, i => i))
}

fn jumbled(example: Example, edit rng: random.Rng) -> Example {
  var strokes = example.map(stroke => if rng.chance(0.5) { stroke.backward() } else { stroke })
  rng.shuffle(edit strokes)
  strokes
}

test "a head that fits in several ways is turned least, and its bottom leaf is the rare one" {
  (leaning, lucky) = (neat_clover([-110.0, -10.0, 90.0]), neat_clover([-90.0, 0.0, 90.0, 180.0]))
  examples: List<Example> = each(
    [leaning, leaning, neat_clover([-75.0, 15.0, 105.0, 195.0])],
    [-30.0, 0.0, 30.0].map(three_leaves) + [lucky],
    [-30.0, -30.0, 30.0, 30.0].map(three_leaves) + [lucky],
    [-10.0, 0.0, 10.0].map(tilt => neat_daisy(8, tilt)),
    [-5.0, 0.0, 5.0].map(tilt => neat_daisy(12, tilt)),
  )
  expect is_paired_in_order(examples)

  var rng = random.new(1)
  expect learn(examples.map(example => jumbled(example, edit rng))) == learn(examples)
}

type Petals = Int where 3 <= it <= 24
type Several = Int where 2 <= it <= 4

// No two heads differ by as much as half the angle between petals, so any other turn is larger.
test "flowers of any number of petals are paired by their least turn" (
  petals: Petals,
  count: Several,
  seed: u32,
) {
  set_time_limit(120s)
  var rng = random.new(seed)
  most_tilt = 0.22 * 360.0 / F64(petals)
  expect is_paired_in_order(
    List.filled_by(count, _ => neat_daisy(petals, up_to(most_tilt, edit rng)))
  )
}

test "a four-leaf clover is turned least from the others' average, however they're tilted" (
  count: Several,
  seed: u32,
) {
  set_time_limit(120s)
  var rng = random.new(seed)
  tilts = List.filled_by(count, _ => up_to(35.0, edit rng))
  tilt = tilts.sum() / F64(count) + up_to(38.0, edit rng)
  lucky = neat_clover([tilt - 90.0, tilt, tilt + 90.0, tilt + 180.0])
  expect is_paired_in_order(tilts.map(three_leaves) + [lucky])
}

test "a head is still turned far when that fits clearly better" {
  tilt = each(-60.0, -45.0, -30.0, 30.0, 45.0, 60.0)
  gappy = [0.0, tilt].map(turn => neat_daisy(8, turn)[..8].list())
  expect is_paired_in_order(gappy)
}

// How many of `sets` sets of five shaky daisies have a petal that isn't paired with its own kind.
fn wrong_daisies(petals: Int, most_tilt: F64, sets: Int) -> Int {
  List.filled_by(sets, seed => seed).count(seed => {
    var rng = random.new(seed)
    not is_paired_in_order(shaky_daisies(5, petals, most_tilt, edit rng))
  })
}

test "shaky daisies that are nearly upright are paired petal for petal" {
  set_time_limit(120s)
  (petals, most_tilt) = each((5, 15.0), (8, 10.0), (12, 5.0))
  expect wrong_daisies(petals, most_tilt, 60) == 0
}

// How far a shaky clover's head is tilted, if its leaves are counted from `first`.
fn tilt_from(clover: Example, first: Int) -> F64 {
  hub = spot_of(clover[0].points[clover[0].points.size - 1])
  offsets = List.filled_by(3, i => {
    leaf = clover[1 + (2 * (first + i)) % (clover.size - 1)]
    toward = Curve.through(leaf.points).disc().center - hub
    (toward.x.atan2(-toward.y).to_degrees() - 90.0 * F64(i - 1) + 180.0).floor_mod(360.0) - 180.0
  })

  offsets.sum() / 3.0
}

// The first clover has three leaves. The others' leaves and markings have to go round in the same
// order, and from the same left leaf. A four-leaf clover may start from any leaf, unless starting
// from another would turn its head 15 degrees less.
fn are_clovers_paired(clovers: [Example]) -> Bool {
  var tilts = List<F64>()
  for i, parts in parts_of(clovers) {
    start = parts.find(1) else return false
    if parts[0] != 0 or start % 2 == 0 or (parts.size == 7 and start != 1) { return false }
    from_left = parts[start..] + parts[1..start]
    if from_left[..6] != [1, 2, 3, 4, 5, 6] or from_left[6..].any(part => part < 7) { return false }
    tilts.push(tilt_from(clovers[i], start / 2))
  }

  List.filled_by(clovers.size, i => i).all(i => {
    others = (tilts.sum() - tilts[i]) / F64(tilts.size - 1)
    clovers[i].size == 7 or (tilts[i] - others).abs() < 45.0 + 7.5
  })
}

fn wrong_clovers(leaves: [Int], most_tilt: F64, sets: Int) -> Int {
  List.filled_by(sets, seed => seed).count(seed => {
    var rng = random.new(seed)
    not are_clovers_paired(shaky_clovers(leaves, most_tilt, edit rng))
  })
}

// A shaky four-leaf clover can happen to fit clearly better a leaf further round. README.md has the
// figures for more sets.
test "shaky clovers are paired left with left in at least 98 sets of 100" {
  set_time_limit(120s)
  expect wrong_clovers([3, 3, 3, 3, 4], each(15.0, 35.0, 45.0), 500) <= 10
}
