import test_tabs { BrowserTab, becomes_true, css, open_blank_tab, open_tab, wait }
import ./figure { figure_size }
import ./ground { nearness }
import ./helpers { points_on }
import ./page_helpers { attribute_of, drag_through, open_cleared, position_in, saved_meadow }
import ./plant { Plant }

with test_tabs

// The goat is masked by the outline of each plant that covers it.
fn covers_goat(tab: BrowserTab, plant: Plant) -> Bool {
  tab.count(css("#before-goat .cover > [transform='{plant.transform()}']")) > 0
}

test "a row of tall plants in front of the goat covers its legs, and the saved SVG has no goat" {
  set_time_limit(120s)
  tab = open_cleared(:resting)
  tab.type("Plant size", "140")
  drag_through(tab, ".meadow", [(400, 470), (900, 470)])

  // The goat starts at (660, 410).
  near = saved_meadow(tab).plants().filter(plant => (plant.place.x - 660).abs() < 60)
  expect not near.is_empty() and near.all(plant => covers_goat(tab, plant))
  expect tab.count(css("[mask='url(#before-goat)'] .leg")) == 4

  tab.click("Save SVG")
  expect tab.downloads()[0].text().lines().size == saved_meadow(tab).plants().size + 2
}

// The goat is about 130 wide and 110 tall, halfway up the meadow.
fn is_drawn_over(plant: Plant, x: F64, y: F64) -> Bool {
  plant.figure.value.strokes.flat_map(stroke => points_on(stroke.path)).any(point => {
    offset = point * (plant.apparent_size() / figure_size)
    across = (F64(plant.place.x) + offset.x - x) / nearness(y)
    down = (F64(plant.place.y) + offset.y - y) / nearness(y)
    across.abs() < 65.0 and -110.0 < down < 0.0
  })
}

test "wherever the goat roams, the plants in front cover it, and those behind don't" {
  set_time_limit(120s)
  tab = open_tab("/")
  tab.set_frame_rate(4)
  tab.type("Plant size", each("56", "140"))
  for _ in 0..6 { tab.click("Scatter a patch") }
  var overlaps = 0
  plants = saved_meadow(tab).plants()
  for _ in 0..10 {
    wait(3s)
    (x, y) = position_in(attribute_of(tab, ".goat", "transform"))
    for plant in plants.filter(plant => is_drawn_over(plant, x, y) and F64(plant.place.y) != y) {
      expect covers_goat(tab, plant) == (F64(plant.place.y) > y)
      if F64(plant.place.y) > y { overlaps += 1 }
    }
  }

  expect overlaps > 0
}

test "a pin shows where the goat is, but only among plants that are taller than it" {
  set_time_limit(120s)
  (size, pins) = each(("30", 0), ("140", 1))
  tab = open_cleared(:resting)
  tab.type("Plant size", size)
  drag_through(tab, ".meadow", [(560, 440), (760, 440)])
  expect tab.count(css(".cover .plant")) > 0
  expect tab.count(css(".pin.shown")) == pins and tab.count(css("[mask] .pin")) == 0
}

test "a goat that's rested at a find has its pin, since there's no glow to show where it is" {
  set_time_limit(120s)
  tab = open_tab("/")
  tab.set_frame_rate(4)
  for button in ["Rest goat", "Clear", "One more rare specimen"] { tab.click(button) }
  place = saved_meadow(tab).plants()[0].place
  tab.type("Plant size", "140")
  drag_through(tab, ".meadow", [(place.x - 100, place.y), (place.x + 100, place.y)])
  tab.click("Wake goat")
  expect becomes_true(30s, () => tab.count(css(".goat.cheering")) == 1)
  expect tab.count(css(".pin.shown")) == 0
  tab.click("Rest goat")
  expect tab.count(css(".pin.shown")) == 1
}

test "a resting goat stays put until it's woken" {
  tab = open_tab("/")
  tab.set_frame_rate(4)
  tab.click("Rest goat")
  resting_at = attribute_of(tab, ".goat", "transform")
  wait(5s)
  expect attribute_of(tab, ".goat", "transform") == resting_at
  tab.click("Wake goat")
  wait(5s)
  expect attribute_of(tab, ".goat", "transform") != resting_at
}

test "the goat begins at rest if the browser prefers reduced motion" {
  tab = open_blank_tab()
  tab.set_reduced_motion(true)
  tab.set_frame_rate(4)
  tab.visit("/")
  resting_at = attribute_of(tab, ".goat", "transform")
  wait(5s)
  expect attribute_of(tab, ".goat", "transform") == resting_at
  expect tab.texts(css(".score")) == ["Found 0 of 3"]
  tab.click("Wake goat")
  wait(5s)
  expect attribute_of(tab, ".goat", "transform") != resting_at
}
