import ./brush { learn }
import ./geometry { center_of }
import ./helpers {
  Handle, grown, points_on, sprig_and_extra, square, stroke_through, usual_leeways,
}
import ./samples { Sample }
import ./sketch { Example }

expect path_through(List.filled_by(9, i => vec2(0.0, -10.0 * F64(i))), false)
  == "M0 0Q0 0 0 -20t 0 -40 0 -20 0 0"

test "an ordinary clover has three leaves, and a rare one has four" {
  (rareness, leaves) = each((Rareness.ordinary, 3), (Rareness.rare, 4))
  clovers = grown(learn(Sample.clovers.examples()), rareness, 200)
  expect clovers.all(clover => clover.strokes.count(stroke => stroke.is_filled) == leaves)
}

test "no two are alike, even from a single example" {
  clovers = grown(learn(Sample.clovers.examples()[..each(1, 5)]), :ordinary, 200)
  expect Set.of(clovers.map(clover => clover.strokes.map(stroke => stroke.path))).size == 200
}

test "a part that half of the examples have is on about half of the plants" {
  (stalk, bud) = (stroke_through([(200, 380), (200, 180)]), square(180, 140, 40))
  plants = grown(learn([[stalk, bud], [stalk], [stalk], [stalk, bud]]), :ordinary, 200)
  expect 80 < plants.count(plant => plant.strokes.size == 2) < 120
}

test "plants stay within their leeway" {
  // The stems average 150 and differ by 50, so one deviation is a third of a figure's 500.
  brush = learn([[stroke_through([(9, 380), (9, 280)])], [stroke_through([(9, 380), (9, 180)])]])
  expect ((portrait(brush, [0.0])?.reach else 0) - 500).abs() <= 4
  gaps = grown(brush, :ordinary, 200, leeways: [Leeway { low: 0.6, high: 1.5 }])
    .map(stem => (stem.reach - 500).abs())
  expect gaps.all(gap => 96 <= gap <= 254)
    and gaps.any(gap => gap < 130)
    and gaps.any(gap => gap > 220)
}

test "a rare vein that starts just below its leaf is painted on the leaf" {
  leafy: Example = [stroke_through([(200, 380), (200, 250)]), square(140, 140, 120, ink: :lime)]
  vein = stroke_through([(200, 262), (200, 160)], ink: :poppy)
  specimen = grown(learn([leafy, leafy + [vein]]), :rare, 200)[0]
  expect specimen.strokes.map(stroke => stroke.ink) == [:clover, :lime, :poppy]
}

test "a bird in the corner of one example doesn't shrink the ordinary plants" {
  sprig: Example = [stroke_through([(100, 380), (100, 260)]), square(80, 220, 40)]
  plants = grown(learn([sprig, sprig, sprig + [square(340, 20, 40)]]), :ordinary, 200)
  expect plants.all(plant => 490 <= plant.reach <= 510)
}

test "ordinary plants come up the same, whatever rare part one example is given" (seed: u32) {
  set_time_limit(120s)
  var rng = random.new(seed)
  (sprig, extra) = sprig_and_extra(edit rng)
  (plain, lucky) = (learn([sprig, sprig, sprig]), learn([sprig, sprig, sprig + [extra]]))
  expect lucky.has_rarity()
  var twin = copy rng
  expect grow(lucky, usual_leeways, :ordinary, edit rng)
    == grow(plain, usual_leeways, :ordinary, edit twin)
}

// A portrait shows this square, and a little more.
test "all of a figure is in the square that stands on its root" (rareness: Rareness, seed: u32) {
  set_time_limit(120s)
  var rng = random.new(seed)
  (sprig, extra) = sprig_and_extra(edit rng)
  figure = grow(learn([sprig, sprig + [extra]]), usual_leeways, rareness, edit rng)
    else panic("nothing grew")

  // A path is rounded to even numbers.
  side = F64(figure.reach)
  expect figure.strokes
    .flat_map(stroke => points_on(stroke.path))
    .all(point => point.x.abs() <= side / 2.0 + 2.0 and -side - 2.0 <= point.y <= 0.0)
}

// A stem with a bud on top, which is `size` times 10 units tall.
fn sprig_of_size(size: Int) -> Example {
  [
    stroke_through([(200, 400), (200, 400 - 8 * size)]),
    square(200 - size, 400 - 10 * size, 2 * size),
  ]
}

fn is_upright(sprig: Figure) -> Bool {
  middles = sprig.strokes.map(stroke => center_of(points_on(stroke.path)).y)
  sprig.strokes[1].is_filled and middles[1] < middles[0]
}

test "one large example and one small one give no plant that's upside down" {
  expect grown(learn([sprig_of_size(40), sprig_of_size(8)]), :ordinary, 200).all(is_upright)
}

type Several = Int where 2 <= it <= 8

test "plants and portraits are upright, whatever the examples' sizes and wherever the handles are" (
  count: Several,
  handle: Handle,
  seed: u32,
) {
  set_time_limit(120s)
  var rng = random.new(seed)
  brush = learn(List.filled_by(count, _ => sprig_of_size(rng.between(6, 40))))
  amount = F64(handle) / 10.0
  plant = grow(brush, [Leeway { low: amount, high: amount }; 4], :ordinary, edit rng)
  for figure in [plant, portrait(brush, [amount; 4])] {
    expect figure is some(sprig) and is_upright(sprig) and sprig.reach >= 80
  }
}
