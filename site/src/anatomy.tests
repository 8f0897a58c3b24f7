// How large a plant is, and where it stands. It's measured on the paths that the page draws.
import random { Rng }
import test_tabs { css }
import ./brush { learn }
import ./figure { Figure, figure_size, line_width }
import ./geometry { turn_of }
import ./growth { Leeway, grow, portrait }
import ./helpers { stroke_through, points_along }
import ./neat { petal }
import ./page_helpers { drag_through, open_with, saved_meadow }
import ./samples { Sample }
import ./shaky { up_to }
import ./sketch { Example, Point, Stroke, spot_of }

fn ring(center: Spot, radius: F64) -> Stroke {
  spots = List.filled_by(37, i => center + turn_of(10.0 * F64(i % 36)) * radius)
  Stroke { points: spots.map(spot => Point.near(spot.x, spot.y)), ink: :lime }
}

fn caterpillar(step: F64) -> Example {
  List.filled_by(5, i => ring(vec2(70.0 + 62.0 * F64(i), 250.0 + step * F64(i - 2)), 33.0))
}

// A figure's longer side, and how far its middle is to the right of its place. Both are shares of
// the chosen size.
fn size_and_shift(figure: Figure) -> (F64, F64) {
  points = figure.strokes.flat_map(stroke => points_along(stroke.path))
  var low = points[0], high = points[0]
  for point in points {
    low = low.min(point)
    high = high.max(point)
  }

  ((high - low).max_abs_component() / figure_size, (low.x + high.x) / 2.0 / figure_size)
}

test "a caterpillar has the chosen size at any slope, and a slight one doesn't shift it"
    with test_tabs {
  set_time_limit(120s)
  step = each(0.0, 2.0, -2.0, 20.0)
  tab = open_with([caterpillar(step)])
  for button in ["Clear", "Scatter a patch"] { tab.click(button) }
  plants = saved_meadow(tab).plants()
  measures = plants.map(plant => size_and_shift(plant.figure.value))
  expect plants.size > 10 and tab.count(css(".meadow .plant")) == plants.size
  length = measures.sum(it => it.0) / F64(plants.size)
  expect length.is_near(1.0, 0.1)
  expect step == 20.0 or measures.sum(it => it.1.abs()) / F64(plants.size) < 0.1 * length
}

fn average_from(examples: [Example]) -> Figure {
  portrait(learn(examples), [0.0; 4]) else panic("nothing grew")
}

// Turns an example clockwise about the middle of the pad.
fn sloped(example: Example, degrees: F64) -> Example {
  example.map(stroke => {
    spots =
      stroke.points.map(point => (spot_of(point) - vec2(200.0, 200.0)).rotate(turn_of(degrees)))
    Stroke { ..stroke, points: spots.map(spot => Point.near(200.0 + spot.x, 200.0 + spot.y)) }
  })
}

type LowThing = rings | pebble | log | worm | lizard

// It's level, and its middle is the pad's.
fn LowThing.drawn(self, edit rng: Rng) -> Example {
  (half, height) = (rng.between(80, 170), rng.between(20, 60))
  (left, right, top, bottom) = (200 - half, 200 + half, 200 - height / 2, 200 + height / 2)
  box = stroke_through([(left, top), (right, top), (right, bottom), (left, bottom), (left, top)])
  match self {
    :rings => {
      count = rng.between(3, 8)
      radius = F64(half) / F64(count)
      List.filled_by(count, i => ring(vec2(F64(left) + radius * F64(2 * i + 1), 200.0), radius))
    }
    :pebble => [petal(vec2(F64(left), 200.0), 90.0, 0.0, F64(2 * half), F64(height))]
    :log => [box]
    :worm => [stroke_through([(left, 200), (right, 200)])]
    :lizard =>
      [box] + [left + 20, right - 20].map(x => stroke_through([(x, bottom), (x, bottom + height)]))
  }
}

test "an average's longer side is the chosen size, at any slope" (thing: LowThing, seed: u32) {
  var rng = random.new(seed)
  average = average_from([sloped(thing.drawn(edit rng), up_to(180.0, edit rng))])
  expect size_and_shift(average).0.is_near(1.0, 0.1)
}

test "a low thing that slopes by up to 2 degrees is centered on its place" (
  thing: LowThing,
  seed: u32,
) {
  var rng = random.new(seed)
  level = thing.drawn(edit rng)
  examples = List.filled_by(rng.between(1, 3), _ => sloped(level, up_to(2.0, edit rng)))
  expect size_and_shift(average_from(examples)).1.abs() < 0.1
}

test "a plant stands on its stem's foot, however it leans and however low its leaf lies" (
  seed: u32,
) {
  check_foot(seed)
}

test "a stem that's stretched to meet a taller leaf still stands on its foot" {
  check_foot(4097566163)
}

fn check_foot(seed: u32) {
  var rng = random.new(seed)
  (foot, lean) = (vec2(200.0, 380.0), up_to(60.0, edit rng))
  top = foot + turn_of(lean - 90.0) * F64(rng.between(120, 190))
  stem = Stroke { points: [foot, top].map(spot => Point.near(spot.x, spot.y)), ink: :bark }
  leaf = petal(foot.mix(top, 12.0 / (foot.y - top.y)), up_to(90.0, edit rng), 0.0, 150.0, 20.0)
  average = average_from([[stem, leaf, ring(top, 25.0)]])
  drawn = average.strokes.first_where(stroke => stroke.ink == :bark) else panic("there's no stem")

  // A leaf that's stretched to below the foot lifts it a little.
  expect points_along(drawn.path).any(point => point.x.abs() < 4.0 and point.y > -F64(line_width))
  expect size_and_shift(average).0.is_near(1.0, 0.1)
}

test "a specimen of a plant that leans far over is as large as the others" {
  stem = stroke_through([(50, 380), (350, 200)])
  brush = learn([[stem], [stem, ring(vec2(360.0, 190.0), 30.0)]])
  var rng = random.new(1)
  specimen =
    grow(brush, [Leeway { low: 0.0, high: 0.0 }; 4], :rare, edit rng) else panic("nothing grew")
  expect size_and_shift(specimen).0.is_near(340.0 / 300.0, 0.05)
}

test "the samples' averages keep their sizes and places" {
  (sample, size, shift) = each(
    (Sample.clovers, 0.991, 0.004),
    (Sample.toadstools, 1.004, 0.014),
    (Sample.tulips, 0.993, -0.018),
  )
  measured = size_and_shift(average_from(sample.examples()))
  expect measured.0.is_near(size, 0.01) and measured.1.is_near(shift, 0.01)
}

test "a flower that lacks the others' pot stands above its place" with test_tabs {
  set_time_limit(120s)
  flower: Example = [stroke_through([(200, 280), (200, 120)]), ring(vec2(200.0, 85.0), 35.0)]
  pot = stroke_through([(150, 280), (250, 280), (235, 380), (165, 380), (150, 280)])
  tab = open_with([flower + [pot], flower + [pot], flower, flower])
  tab.click("Clear")
  drag_through(tab, ".meadow", [(100, 450), (1100, 450)])
  figures = saved_meadow(tab).plants().map(plant => plant.figure.value)
  expect Set.of(figures.map(figure => figure.strokes.size)) == Set.of([2, 3])
  for figure in figures {
    lowest = figure.strokes
        .flat_map(stroke => points_along(stroke.path))
        .map(point => point.y)
        .max()
      else 0.0
    (height, tolerance) = if figure.strokes.size == 3 { (0.0, 0.01) } else { (0.3, 0.03) }
    expect (-lowest / figure_size).is_near(height, tolerance)
  }
}
