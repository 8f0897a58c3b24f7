// How large a plant is, and where it stands. It's measured on the paths that the page draws.
import test_tabs { css }
import ./curve { turn_of }
import ./helpers { traced }
import ./page_helpers { open_with, saved_meadow }
import ./figure { Figure, figure_size }
import ./sketch { Example, Point, Stroke }

fn ring(center: Spot, radius: F64) -> Stroke {
  spots = List.filled_by(37, i => center + turn_of(10.0 * F64(i % 36)) * radius)
  Stroke { points: spots.map(spot => Point.near(spot.x, spot.y)), ink: :lime }
}

fn caterpillar(step: F64) -> Example {
  List.filled_by(5, i => ring(vec2(70.0 + 62.0 * F64(i), 250.0 + step * F64(i - 2)), 33.0))
}

// A figure's longer side, and how far its middle is to the right of its place. Both are shares of
// the chosen size.
fn size_and_shift(figure: Figure) -> (F64, F64) {
  points = figure.marks.flat_map(mark => traced(mark.path))
  var low = points[0], high = points[0]
  for point in points {
    low = low.min(point)
    high = high.max(point)
  }

  ((high - low).max_abs_component() / figure_size, (low.x + high.x) / 2.0 / figure_size)
}

test "a caterpillar has the chosen size at any slope, and a slight one doesn't shift it"
    with test_tabs {
  set_time_limit(120s)
  step = each(0.0, 2.0, -2.0, 20.0)
  tab = open_with([caterpillar(step)])
  for button in ["Clear", "Scatter a patch"] { tab.click(button) }
  plants = saved_meadow(tab).plants()
  measures = plants.map(plant => size_and_shift(plant.figure.value))
  expect plants.size > 10 and tab.count(css(".meadow .plant")) == plants.size
  length = measures.sum(it => it.0) / F64(plants.size)
  expect length.is_near(1.0, 0.1)
  expect step == 20.0 or measures.sum(it => it.1.abs()) / F64(plants.size) < 0.1 * length
}
