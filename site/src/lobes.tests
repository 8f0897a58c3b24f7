// Whether an outline keeps its lobes. They're counted on the paths that the page draws.
import math { pi }
import random { Rng }
import test_tabs { BrowserTab, css }
import vectors { vec2 }
import ./brush { learn }
import ./geometry { Spot, center_of, farthest_from, nearest_on, turn_of }
import ./helpers { figures_of, stroke_through, points_along }
import ./page_helpers { attribute_of, drag_through, drawn_plants, open_blank_page }
import ./shaky { up_to }
import ./sketch { Example, Point, Stroke }

const hub: Spot = vec2(200.0, 80.0)

// How many times the numbers rise and then fall, by at least `depth` each way.
fn peaks_in(numbers: [F64], depth: F64) -> Int {
  var peaks = 0, is_rising = false, extreme = numbers[0]
  for number in numbers {
    extreme = if is_rising { max(extreme, number) } else { min(extreme, number) }
    if (extreme - number).abs() < depth { continue }
    if is_rising { peaks += 1 }
    is_rising = not is_rising
    extreme = number
  }

  peaks
}

// A petal stands out from the notches beside it by at least a sixth of the head's mean radius.
fn petals_of(path: Str) -> Int {
  outline = points_along(path)
  center = center_of(outline)
  radii = outline.map(point => (point - center).length())
  start = List.filled_by(radii.size, i => i).min_by(i => radii[i]) else panic("a path is empty")
  peaks_in(radii[start..] + radii[..=start], radii.sum() / F64(radii.size) / 6.0)
}

// A flower's head in one stroke, begun at the tip of petal `first`. Its tips are `reach` from the
// hub, and its notches 0.4 of that.
fn head(petals: Int, reach: F64, first: Int = 0) -> List<(Int, Int)> {
  List.filled_by(10 * petals + 1, i => {
    turns = F64(first) + F64(i) / 10.0
    radius = reach * (0.4 + 0.6 * (turns * pi).cos().abs())
    at = hub + turn_of(360.0 * turns / F64(petals)) * radius
    point = Point.near(at.x, at.y)
    (point.x, point.y)
  })
}

fn draw_flower(tab: BrowserTab, outline: [(Int, Int)]) {
  drag_through(tab, ".pad", [(200, 380), (200, 93)])
  drag_through(tab, ".pad", outline)
}

// The heads of the average, and then of each plant.
fn heads_shown(tab: BrowserTab) -> List<Text> {
  strokes = drawn_plants(tab).flat_map(plant => plant.strokes)
  [attribute_of(tab, ".average path:not([fill='none'])", "d")]
    + strokes.filter(stroke => stroke.fill != "none").map(stroke => stroke.path)
}

test "a small head keeps its petals on the page, after a reload and in the SVG" with test_tabs {
  set_time_limit(120s)
  (petals, reach) = each((8, 32.0), (5, 32.0), (8, 26.0), (10, 24.0), (12, 20.0))
  tab = open_blank_page(:resting)
  draw_flower(tab, head(petals, reach))
  tab.click("Scatter a patch")
  heads = heads_shown(tab)
  expect heads.size > 10 and heads.map(path => petals_of(path)) == List.filled(heads.size, petals)

  tab.reload()
  tab.click("Save SVG")
  file = tab.downloads()[0].text()
  expect heads_shown(tab) == heads and heads[1..].all(path => file.contains("d=\"{path}\""))
}

test "three heads that are begun at different petals blend to eight petals" with test_tabs {
  set_time_limit(120s)
  tab = open_blank_page(:resting)
  for outline in [head(8, 28.0), head(8, 32.0, first: 3).reversed(), head(8, 36.0, first: 6)] {
    tab.click("Add one")
    draw_flower(tab, outline)
  }

  tab.click("Scatter a patch")
  expect tab.count(css(".halo")) == 0 and tab.count(css(".difference")) == 2
  var heads = heads_shown(tab)
  for slider in 1..=2 {
    for end in ["first", "last"] {
      picture = ".difference:nth-child({slider}) .extreme:{end}-child"
      heads.push(attribute_of(tab, "{picture} path:not([fill='none'])", "d"))
    }
  }

  expect heads.size > 10 and heads.map(path => petals_of(path)) == List.filled(heads.size, 8)
}

// A flower as the pad keeps it, begun anywhere and drawn either way round. Each petal's width and
// length are out by up to the share `unevenness`, and the outline stops short or runs over by up to
// twice that share of a petal.
fn drawn_flower(petals: Int, reach: F64, unevenness: F64, edit rng: Rng) -> Example {
  widths = List.filled_by(petals, _ => 1.0 + up_to(unevenness, edit rng))
  lengths = List.filled_by(petals, _ => 1.0 + up_to(unevenness, edit rng))
  (start, tilt) = (rng.below(30 * petals), 360.0 * rng.float())
  over = up_to(60.0 * unevenness, edit rng).to_int_clamped()
  var points = List.filled_by(30 * petals + 1 + over, i => {
    (petal, along) = ((start + i) / 30 % petals, F64((start + i) % 30) / 30.0)
    angle = tilt + 360.0 * (widths[..petal].sum() + widths[petal] * along) / widths.sum()
    at = hub + turn_of(angle) * reach * (0.4 + 0.6 * lengths[petal] * (along * pi).sin())
    Point.near(at.x, at.y)
  })

  if rng.chance(0.5) { points.reverse() }
  top = Point.near(hub.x, hub.y + reach * (0.4 + 0.6 * rng.float()))
  [stroke_through([(200, 380), (top.x, top.y)]), Stroke { points, ink: :poppy }.thinned()]
}

// The number of petals in the average, each slider's pictures and ten plants.
fn petals_grown(examples: [Example], edit rng: Rng) -> List<Int> {
  strokes = figures_of(learn(examples), -2.0, 2.0, 10, edit rng).flat_map(figure => figure.strokes)
  strokes.filter(stroke => stroke.is_filled).map(stroke => petals_of(stroke.path))
}

type Petals = Int where 2 <= it <= 12
type Reach = Int where 20 <= it <= 75

test "a head of any size keeps any number of petals up to 12" (
  petals: Petals,
  reach: Reach,
  seed: u32,
) {
  set_time_limit(120s)
  var rng = random.new(seed)
  flower = drawn_flower(petals, F64(reach), 0.0, edit rng)
  expect petals_grown([flower], edit rng) == List.filled(11, petals)
}

// Of the figures from `sets` sets of three uneven flowers, how many in 1,000 have another number of
// petals.
fn miscounted(petals: Int, reach: F64, sets: Int) -> Int {
  counts = List.filled_by(sets, seed => seed).flat_map(seed => {
    var rng = random.new(seed)
    examples = List.filled_by(3, _ => {
      drawn_flower(petals, reach * (1.0 + 0.3 * rng.float()), 0.15, edit rng)
    })

    petals_grown(examples, edit rng)
  })

  1000 * counts.count(count => count != petals) / counts.size
}

// README.md has the figures for more sets.
test "uneven flowers blend petal for petal in at least 49 figures of 50" {
  set_time_limit(120s)
  expect miscounted(each(5, 8, 11, 12), each(20.0, 60.0), 100) <= 20
}

test "a line keeps any number of teeth up to 12" (teeth: Petals, seed: u32) {
  set_time_limit(120s)
  var rng = random.new(seed)
  corners = List.filled_by(2 * teeth + 1, i => (200 + 5 * i, 80 - i % 2 * rng.between(16, 24)))
  brush = learn([[stroke_through([(200, 380), (200, 80)]), stroke_through(corners, ink: :poppy)]])
  for figure in figures_of(brush, -2.0, 2.0, 3, edit rng) {
    crest =
      figure.strokes.first_where(stroke => stroke.ink == :poppy) else panic("there's no crest")
    expect peaks_in(points_along(crest.path).map(point => -point.y), 10.0) == teeth
  }
}

test "a lobed head that's on its stem in every example stays on it" {
  set_time_limit(120s)
  petals = each(3..13)
  var rng = random.new(each(0..20))
  examples: List<Example> = List.filled_by(3, _ => {
    outline = drawn_flower(petals, 30.0 + 20.0 * rng.float(), 0.15, edit rng)[1]
    base = outline.points.max_by(point => point.y) else panic("a stroke has no points")
    [stroke_through([(200, 380), (base.x, base.y)]), outline]
  })

  for figure in figures_of(learn(examples), -2.0, 2.0, 3, edit rng) {
    (stem, outline) = (points_along(figure.strokes[0].path), points_along(figure.strokes[1].path))
    gap = stem.map(point => (nearest_on(outline, point) - point).length()).min() else 0.0
    end = farthest_from(center_of(outline), outline)
    expect gap <= 0.1 * (farthest_from(end, outline) - end).length()
  }
}
