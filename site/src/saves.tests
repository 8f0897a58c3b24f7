// What's saved, and that it opens again. For saves that fail, see saves_view.tests, and for those
// that can't be read, damaged_saves.tests.
import json
import random
import test_tabs { BrowserTab, css, open_blank_tab, open_tab }
import ./artwork { svg_of }
import ./helpers { scrawl }
import ./page_helpers {
  brush_names, drag_through, open_resting, open_with, open_with_tulips, plant_count, saved_meadow,
}
import ./sketch { Example, Point, Stroke, spot_of }

with test_tabs

// Fills the meadow, and expects to get all of it back from a reload.
fn fill_and_reload(tab: BrowserTab) {
  tab.click("Rest goat")
  tab.click("Clear")
  tab.type("Plant size", "30")
  for _ in 0..24 { tab.click("One more rare specimen") }
  while tab.is_enabled("Scatter a patch") { tab.click("Scatter a patch") }
  (plants, strokes) = (plant_count(tab), tab.count(css(".meadow .plant path")))
  tab.click("Save SVG")
  picture = tab.downloads()[0].text()
  expect svg_of(saved_meadow(tab), json.decode<Shelf>(tab.stored(:local, "shelf") else ""))
    == picture

  tab.reload()
  expect tab.is_visible("The meadow is full. Weed some to make room.")
  expect plant_count(tab) == plants and tab.count(css(".meadow .plant path")) == strokes
  expect tab.texts(css("output")) == ["24"]
  tab.click("Save SVG")
  expect tab.downloads().last()?.text() == picture
}

test "a meadow that's full of clovers is saved and comes back whole" {
  set_time_limit(240s)
  tab = open_tab("/")
  fill_and_reload(tab)
  expect plant_count(tab) == 1224 and tab.count(css(".meadow .plant path")) == 1200 * 7 + 24 * 9
}

// A zigzag across the pad, with a point every 5 units or so, as a slow hand would leave.
fn long_stroke(edit rng: random.Rng) -> Stroke {
  corners = scrawl(9, edit rng).points.map(spot_of)
  spots = List.filled_by(800, i => corners[i / 100].mix(corners[i / 100 + 1], F64(i % 100) / 100.0))
  Stroke { points: spots.map(spot => Point.near(spot.x, spot.y)), ink: :clover }.thinned()
}

// Together these take about 4.6 MB, of the 5 MB that a browser allows.
test "a full sketchbook of long strokes and a meadow that's full of them are both saved" {
  set_time_limit(240s)
  var rng = random.new(1)
  page = List.filled_by(30, _ => long_stroke(edit rng))
  var pages = List.filled(8, page)
  pages[0].truncate(29)
  tab = open_with(pages)
  drag_through(tab, ".pad", [(100, 50), (100, 90)])
  fill_and_reload(tab)
  expect tab.count(css(".page .line")) == 8 * 30 and tab.count(css(".page .halo")) == 1
}

test "a save of only the examples or only the meadow is hers too" {
  set_time_limit(120s)
  tab = open_resting()
  (key, text) = each(("meadow", json.encode(Meadow())), ("sketchbook", `{"pages":[[]]}`))
  tab.store(:local, key, text, is_heard: false)
  tab.reload()
  expect brush_names(tab) == ["My brush"]
}

test "a sketchbook from before there were marks opens with none" {
  tab = open_blank_tab()
  stroke = `{"points":[{"x":200,"y":370},{"x":200,"y":150}],"ink":"clover"}`
  tab.store(:local, "sketchbook", `{"pages":[[` + stroke + `]],"open":0}`)
  tab.visit("/")
  expect tab.count(css(".pad .line")) == 1 and tab.count(css(".page")) == 1
  expect tab.count(css(".page .halo")) == 0 and tab.count(css(".page .star")) == 0
}

test "a first visit's brush is still the clovers after any work and a reload" {
  set_time_limit(120s)
  tab = open_resting()
  tab.click(each("Example 2", "Add one", "Scatter a patch", "Clear"))
  tab.reload()
  expect brush_names(tab) == ["Clovers"]
}

test "a stroke saves no other brush's examples, nor the shelf" {
  set_time_limit(120s)
  tab = open_with_tulips()
  for key in ["shelf", "sketchbook", "meadow"] {
    tab.store(:local, key, "untouched", is_heard: false)
  }

  for key in ["enter", "up", "enter"] { tab.press_in(css(".pad"), key) }
  expect tab.is_enabled("Undo in the examples")
  for key in ["shelf", "sketchbook", "meadow"] { expect tab.stored(:local, key) == "untouched" }
}
