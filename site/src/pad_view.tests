import json
import test_tabs { BrowserTab, css }
import ./helpers { stroke_through }
import ./neat { four_leaves, three_leaves }
import ./page_helpers {
  add_brush, attribute_of, drag_through, draw, drawn_plants, open_blank_page, open_resting,
  open_with, plant_count,
}
import ./sketchbook { Sketchbook }

with test_tabs

test "strokes drawn in another order and direction are matched, and then planted" {
  set_time_limit(120s)
  tab = open_blank_page(:awake)
  drag_through(tab, ".pad", [(200, 380), (200, 200)])
  drag_through(tab, ".pad", [(200, 200), (140, 100), (260, 100), (200, 200)])
  tab.click("Add one")
  tab.click("Violet")
  drag_through(tab, ".pad", [(280, 130), (160, 130), (220, 220), (280, 130)])
  drag_through(tab, ".pad", [(220, 220), (210, 370)])
  tab.click("Show matches")
  colors = ["200,380", "210,370", "140,100", "160,130"].map(
    point => attribute_of(tab, ".page .line[points*='{point}']", "stroke")
  )
  expect colors[0] == colors[1] and colors[2] == colors[3] and colors[0] != colors[2]

  tab.click("Scatter a patch")
  expect tab.count(css(".meadow .plant path")) == 2 * plant_count(tab)
  expect 0 < tab.count(css(".meadow .plant path[fill='#b39ddf']")) < plant_count(tab)
}

test "a slow line is kept the same, whichever end it began at" {
  set_time_limit(120s)
  tab = open_blank_page(:awake)
  line = List.filled_by(12, i => (100 + 2 * i, 200 + i % 3))
  drag_through(tab, ".pad", line)
  forward = attribute_of(tab, ".pad .line", "points")
  tab.click("Undo in the examples")
  drag_through(tab, ".pad", line.reversed())
  expect attribute_of(tab, ".pad .line", "points") == forward
  expect forward == "100,200 100,200 104,202 108,201 112,200 116,202 120,201"
}

test "the eraser takes the stroke that's clicked, and the rest is saved" {
  set_time_limit(120s)
  tab = open_blank_page(:awake)
  drag_through(tab, ".pad", [(100, 50), (100, 350)])
  drag_through(tab, ".pad", [(300, 200)])
  tab.click("Eraser")
  drag_through(tab, ".pad", [(200, 200)])
  expect tab.count(css(".pad .line")) == 2
  drag_through(tab, ".pad", [(106, 200)])
  tab.reload()
  expect attribute_of(tab, ".pad .line", "points") == "300,200 300,200"
}

test "an interrupted stroke is dropped, and the pad still works" {
  set_time_limit(120s)
  tab = open_blank_page(:awake)
  tab.finger_down(css(".pad"), 100.0, 100.0)
  tab.finger_move(css(".pad"), 200.0, 200.0)
  expect tab.count(css(".pad polyline")) == 1
  tab.cancel_touch()
  expect tab.count(css(".pad polyline")) == 0
  drag_through(tab, ".pad", [(100, 50), (100, 350)])
  expect tab.count(css(".pad .line")) == 1
}

test "the keyboard can draw a stroke and erase it" {
  tab = open_blank_page(:awake)
  for key in ["down", "enter", "up", "up", "right", "enter"] { tab.press_in(css(".pad"), key) }
  expect tab.count(css(".pad .line")) == 1
  expect attribute_of(tab, ".pad .line", "points") == "200,210 200,210 200,200 200,190 210,190"

  tab.press_in("Eraser", "enter")
  tab.press_in(css(".pad"), "space")
  expect tab.count(css(".pad .line")) == 0
}

test "a stroke that's begun by keyboard is kept when the focus leaves, and dropped by Escape" {
  (key, lines) = each(("tab", 1), ("escape", 0))
  tab = open_blank_page(:awake)
  for pressed in ["enter", "up", "up", key] { tab.press_in(css(".pad"), pressed) }
  expect tab.count(css(".pad .line")) == lines and tab.count(css(".pad polyline")) == lines
}

test "a stray key on the pad leaves no dot, and doesn't stop the pointer from drawing" {
  set_time_limit(120s)
  tab = open_blank_page(:awake)
  tab.press_in(css(".pad"), "space")
  drag_through(tab, ".pad", [(100, 50), (100, 350)])
  expect attribute_of(tab, ".pad .line", "points") == "100,50 100,50 100,350"
}

test "the first example shows faintly until she has as many strokes, and isn't saved with hers" {
  set_time_limit(120s)
  tab = open_resting()
  tab.click("Add one")
  drawn = List.filled_by(7, i => stroke_through([(50 + 40 * i, 100), (50 + 40 * i, 300)]))
  for stroke in drawn {
    expect tab.count(css(".pad .tracing")) == 7
    draw(tab, stroke)
  }

  expect tab.count(css(".pad .tracing")) == 0
  tab.click("Undo in the examples")
  expect tab.count(css(".pad .tracing")) == 7
  saved = json.decode<Sketchbook>(tab.stored(:local, "sketchbook") else "")
  expect saved.pages.size == 6 and saved.pages[5] == drawn[..6]
}

fn is_in_use(tab: BrowserTab, tool: Str) -> Bool { tab.attribute(tool, "aria-pressed") == "true" }

test "another brush or example puts the eraser down, and leaves the meadow's tools as they were" {
  set_time_limit(120s)
  tab = open_resting()
  tab.type("Brush width", "120")
  for control in ["Weed", "Only this brush", "Eraser"] { tab.click(control) }
  expect is_in_use(tab, "Eraser")
  add_brush(tab, "Tulips")
  expect tab.value("Brush width") == "120" and tab.is_checked("Only this brush")
  expect is_in_use(tab, "Weed") and not is_in_use(tab, "Eraser")

  tab.click("Eraser")
  expect is_in_use(tab, "Eraser")
  tab.click("Example 2")
  expect not is_in_use(tab, "Eraser")
}

fn press_stroke(tab: BrowserTab, x: Int, y: Int) { drag_through(tab, ".pad", [(x, y)]) }

// For each example, how many strokes glow and how many have a star.
fn glows(tab: BrowserTab) -> List<(Int, Int)> {
  List.filled_by(tab.count(css(".page")), i => {
    page = ".page:nth-child({i + 1})"
    (tab.count(css("{page} .halo")), tab.count(css("{page} .star")))
  })
}

fn replant(tab: BrowserTab, specimens: Int) {
  tab.click("Clear")
  drag_through(tab, ".meadow", [(600, 400)])
  for _ in 0..specimens { tab.click("One more rare specimen") }
}

// Each plant's number of strokes, from the fewest.
fn stroke_counts(tab: BrowserTab) -> List<Int> {
  drawn_plants(tab).map(plant => plant.strokes.size).sorted()
}

test "marking parts a zigzag from a line, and undoing it or reloading leaves the meadow alone" {
  set_time_limit(120s)
  zigzag = stroke_through([(215, 300), (230, 280), (245, 300), (260, 280), (275, 300)])
  (line, plain) = (stroke_through([(215, 290), (275, 290)]), three_leaves(0.0))
  tab = open_with([plain + [zigzag], plain + [line], plain])
  expect glows(tab) == [(0, 0), (0, 0), (0, 0)]
  tab.click("Mark rare")
  press_stroke(tab, 245, 300)
  expect glows(tab) == [(1, 1), (1, 0), (0, 0)]
  expect attribute_of(tab, ".pad .marked", "points").contains("230,280")

  replant(tab, 4)
  planted = drawn_plants(tab)
  expect planted.size > 7
  expect stroke_counts(tab) == List.filled(planted.size - 4, 4) + List.filled(4, 5)

  tab.click("Undo in the examples")
  expect glows(tab) == [(0, 0), (0, 0), (0, 0)] and tab.is_disabled("Undo in the examples")
  expect drawn_plants(tab) == planted and tab.texts(css("output")) == ["4"]
  tab.click("Redo in the examples")
  tab.reload()
  expect glows(tab) == [(1, 1), (1, 0), (0, 0)]
  expect drawn_plants(tab) == planted and tab.texts(css("output")) == ["4"]
}

test "the only example's marked leaf is on just the specimens that were asked for" {
  set_time_limit(120s)
  tab = open_with([four_leaves()])
  expect tab.is_disabled("One more rare specimen")
  tab.click("Mark rare")
  press_stroke(tab, 240, 220)
  replant(tab, 3)
  expect plant_count(tab) > 6
  expect stroke_counts(tab) == List.filled(plant_count(tab) - 3, 4) + List.filled(3, 5)
}

test "with two fourth leaves marked, just those glow and new plants have three leaves" {
  set_time_limit(120s)
  tab = open_with([four_leaves(), four_leaves(), three_leaves(0.0), three_leaves(0.0)])
  expect glows(tab) == List.filled(4, (0, 0))
  for example in 1..=2 {
    tab.click("Example {example}")
    tab.click("Mark rare")
    press_stroke(tab, 240, 220)
  }

  expect glows(tab) == [(1, 1), (1, 1), (0, 0), (0, 0)] and tab.is_visible("Average of 4")
  replant(tab, 0)
  expect plant_count(tab) > 3 and stroke_counts(tab) == List.filled(plant_count(tab), 4)
}

test "with every stroke marked the page says why nothing grows, and a redrawn one is unmarked" {
  set_time_limit(120s)
  tab = open_with([three_leaves(0.0)])
  tab.click("Mark rare")
  for (x, y) in [(200, 330), (200, 70), (125, 170), (275, 170)] { press_stroke(tab, x, y) }
  replant(tab, 0)
  why = "Nothing to plant: every stroke is rare. Unmark one."
  expect glows(tab) == [(4, 4)] and plant_count(tab) == 0 and tab.is_visible(why)
  expect tab.has_text(css(".desk"), "nothing ordinary is left to plant")

  tab.click("Eraser")
  press_stroke(tab, 200, 70)
  tab.click("Clover green")
  drag_through(tab, ".pad", [(200, 150), (160, 70), (240, 70), (200, 150)])
  expect glows(tab) == [(3, 3)] and tab.count(css(".pad .line")) == 4 and not tab.is_visible(why)
}

test "the keyboard marks and unmarks, each is one step, and a miss is none" {
  tab = open_with([[stroke_through([(200, 370), (200, 150)])]])
  tab.press_in("Mark rare", "enter")
  for key in ["right", "right", "enter"] { tab.press_in(css(".pad"), key) }
  expect glows(tab) == [(0, 0)] and tab.is_disabled("Undo in the examples")
  for key in ["left", "enter"] { tab.press_in(css(".pad"), key) }
  expect glows(tab) == [(1, 1)]
  tab.press_in(css(".pad"), "space")
  expect glows(tab) == [(0, 0)] and tab.count(css(".pad .line")) == 1
  for marks in [1, 0] {
    tab.click("Undo in the examples")
    expect glows(tab) == [(marks, marks)]
  }

  expect tab.is_disabled("Undo in the examples")
}
