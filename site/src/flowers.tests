// Whether an outline keeps its lobes. They're counted on the paths that the page draws.
import math { pi }
import test_tabs { BrowserTab, css }
import vectors { vec2 }
import ./curve { Spot, center_of, turn_of }
import ./helpers { traced }
import ./page_helpers { attribute_of, drag_through, drawn_plants, open_resting, start_over }
import ./sketch { Point }

const hub: Spot = vec2(200.0, 80.0)

// How many times the numbers rise and then fall, by at least `depth` each way.
fn peaks_in(numbers: [F64], depth: F64) -> Int {
  var peaks = 0, is_rising = false, extreme = numbers[0]
  for number in numbers {
    extreme = if is_rising { max(extreme, number) } else { min(extreme, number) }
    if (extreme - number).abs() < depth { continue }
    if is_rising { peaks += 1 }
    is_rising = not is_rising
    extreme = number
  }

  peaks
}

// A petal stands out from the notches beside it by at least a sixth of the head's mean radius.
fn petals_of(path: Str) -> Int {
  outline = traced(path)
  center = center_of(outline)
  radii = outline.map(point => (point - center).length())
  start = List.filled_by(radii.size, i => i).min_by(i => radii[i]) else panic("a path is empty")
  peaks_in(radii[start..] + radii[..=start], radii.sum() / F64(radii.size) / 6.0)
}

// The ticket's head, begun at the tip of petal `first`.
fn head(petals: Int, reach: F64, first: Int = 0) -> List<(Int, Int)> {
  List.filled_by(10 * petals + 1, i => {
    turns = F64(first) + F64(i) / 10.0
    radius = reach * (0.4 + 0.6 * (turns * pi).cos().abs())
    at = hub + turn_of(360.0 * turns / F64(petals)) * radius
    point = Point.near(at.x, at.y)
    (point.x, point.y)
  })
}

fn draw_flower(tab: BrowserTab, outline: [(Int, Int)]) {
  drag_through(tab, ".pad", [(200, 380), (200, 93)])
  drag_through(tab, ".pad", outline)
}

fn open_bare() -> BrowserTab {
  tab = open_resting()
  tab.click("Clear")
  start_over(tab, "A blank page")
  tab
}

// The heads of the average, and then of each plant.
fn heads_shown(tab: BrowserTab) -> List<Text> {
  strokes = drawn_plants(tab).flat_map(plant => plant.strokes)
  [attribute_of(tab, ".average path:not([fill='none'])", "d")]
    + strokes.filter(stroke => stroke.fill != "none").map(stroke => stroke.path)
}

test "a small head keeps its petals on the page, after a reload and in the SVG" with test_tabs {
  set_time_limit(120s)
  (petals, reach) = each((8, 32.0), (5, 32.0), (8, 26.0), (10, 24.0), (12, 20.0))
  tab = open_bare()
  draw_flower(tab, head(petals, reach))
  tab.click("Scatter a patch")
  heads = heads_shown(tab)
  expect heads.size > 10 and heads.map(path => petals_of(path)) == List.filled(heads.size, petals)

  tab.reload()
  tab.click("Save SVG")
  file = tab.downloads()[0].text()
  expect heads_shown(tab) == heads and heads[1..].all(path => file.contains("d=\"{path}\""))
}

test "three heads that are begun at different petals blend to eight petals" with test_tabs {
  set_time_limit(120s)
  tab = open_bare()
  for outline in [head(8, 28.0), head(8, 32.0, first: 3).reversed(), head(8, 36.0, first: 6)] {
    tab.click("Add one")
    draw_flower(tab, outline)
  }

  tab.click("Scatter a patch")
  expect tab.count(css(".halo")) == 0 and tab.count(css(".difference")) == 2
  var heads = heads_shown(tab)
  for slider in 1..=2 {
    for end in ["first", "last"] {
      picture = ".difference:nth-child({slider}) .extreme:{end}-child"
      heads.push(attribute_of(tab, "{picture} path:not([fill='none'])", "d"))
    }
  }

  expect heads.size > 10 and heads.map(path => petals_of(path)) == List.filled(heads.size, 8)
}
