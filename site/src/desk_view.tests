import random
import test_tabs { BrowserTab, css, open_tab }
import ./neat { neat_clover }
import ./page_helpers {
  attribute_of, drag_through, drawn_plants, open_blank_page, open_cleared, open_resting, open_with,
  plant_count, start_over, strokes_by_page, tallies,
}
import ./timeline { Timeline }

with test_tabs

test "only the fourth leaf and its marking glow" {
  tab = open_tab("/")
  expect List.filled_by(5, i => tab.count(css(".page:nth-child({i + 1}) .halo"))) == [0, 0, 0, 0, 2]
  tab.click("Remove this example")
  expect tab.count(css(".page")) == 4 and tab.count(css(".halo")) == 0
  tab.click("Undo in the examples")
  expect tab.count(css(".pad .halo")) == 2
}

test "a nearly upright four-leaf clover shows its matches, and only its bottom leaf glows" {
  leaning = neat_clover([-110.0, -10.0, 90.0])
  clovers = [leaning, leaning, neat_clover([-75.0, 15.0, 105.0, 195.0])]
  tab = open_with(clovers)
  tab.click("Show matches")

  // A leaf is known by its notch, which is halfway round its outline.
  selectors = clovers.map(clover => clover.map(stroke => {
    point = stroke.points[stroke.points.size / 2]
    "[points*=' {point.x},{point.y}']"
  }))

  colors = List.filled_by(3, i => List.filled_by(3, leaf => {
    attribute_of(tab, ".page:nth-child({i + 1}) .line{selectors[i][leaf + 1]}", "stroke")
  }))

  expect colors[0] == colors[2] and colors[1] == colors[2] and Set.of(colors[0]).size == 3
  expect tab.count(css(".page .halo")) == 1
  expect tab.count(css(".page:nth-child(3) .halo{selectors[2][4]}")) == 1
}

test "adding twice gives one blank page, and removing the last page leaves a blank one" {
  tab = open_tab("/")
  for _ in 0..2 { tab.click("Add one") }
  expect tab.count(css(".page")) == 6
  for _ in 0..7 { tab.click("Remove this example") }
  expect tab.count(css(".page")) == 1 and tab.is_disabled("Scatter a patch")
}

test "new examples and a new patch leave the clovers as they were" {
  set_time_limit(120s)
  tab = open_cleared(:awake)
  tab.click("Scatter a patch")
  clovers = drawn_plants(tab)
  tab.click("Start over")
  tab.click("Four tulips")
  for _ in 0..2 { tab.click("Scatter a patch") }
  all = drawn_plants(tab)
  expect all.size > clovers.size > 0 and all.filter(plant => clovers.has(plant)) == clovers
}

test "looking at an example in another tab doesn't stop this one from undoing a fresh start" {
  (first, second) = (open_tab("/"), open_tab("/"))
  first.click("Start over")
  first.click("Four tulips")
  second.click("Example 2")
  expect first.is_enabled("Undo in the examples")
  first.click("Undo in the examples")
  expect first.count(css(".page")) == 5 and second.count(css(".page")) == 5
}

// Only a change to the examples is a step, and only another tab's step empties this one's Undo.
test "random steps in two tabs' sketchbooks agree with a plain timeline for each" {
  set_time_limit(120s)
  var rng = random.new(each(0..4))
  tabs = [open_tab("/"), open_tab("/")]
  var models = List.filled(2, Timeline(strokes_by_page(tabs[0])))
  for _ in 0..40 {
    // A person mostly stays in one tab.
    (own, other) = if rng.chance(0.75) { (0, 1) } else { (1, 0) }
    before = copy models[own].now
    button = [
      "Example {1 + rng.below(before.size)}", "Add one", "Add one", "Remove this example",
      "Undo in the examples", "Redo in the examples",
    ][rng.below(6)]
    if tabs[own].is_disabled(button) { continue }
    tabs[own].click(button)
    match button {
      "Undo in the examples" => models[own].travel(-1)
      "Redo in the examples" => models[own].travel(1)
      else => models[own].now = strokes_by_page(tabs[own])
    }

    models[own].end_step()
    if models[own].now != before { models[other] = Timeline(models[own].now) }
    for i, model in models {
      expect strokes_by_page(tabs[i]) == model.now
      expect tabs[i].is_enabled("Undo in the examples") == (model.at > 0)
      expect tabs[i].is_enabled("Redo in the examples") == (model.at < model.versions.size - 1)
    }
  }
}

fn hint(tab: BrowserTab) -> Text { tab.texts(css(".desk .hint")).join(",") }

test "a full page says so, and a 31st stroke is neither kept nor a step to undo" {
  set_time_limit(120s)
  tab = open_resting()
  start_over(tab, "A blank page")
  for i in 0..30 {
    drag_through(tab, ".pad", [(20 + 12 * i, 100), (20 + 12 * i, 300)])
  }

  expect hint(tab) == "This page is full. Erase a stroke to draw another."
  drag_through(tab, ".pad", [(100, 350), (300, 350)])
  expect tab.count(css(".pad polyline")) == 30
  tab.click("Undo in the examples")
  expect tab.count(css(".pad polyline")) == 29
}

test "there's no adding a ninth example, until one is removed" {
  set_time_limit(120s)
  tab = open_resting()
  for _ in 0..3 {
    tab.click("Add one")
    drag_through(tab, ".pad", [(200, 380), (200, 180)])
  }

  expect tab.count(css(".page")) == 8 and not tab.is_visible("Add one")
  tab.click("Remove this example")
  expect tab.is_visible("Add one")
}

test "examples with no part in common say so, and grow only specimens" {
  set_time_limit(120s)
  tab = open_blank_page(:awake)
  drag_through(tab, ".pad", [(200, 380), (200, 180)])
  expect hint(tab) == "Now add another of the same thing, a little different."
  tab.click("Add one")
  drag_through(tab, ".pad", [(100, 280), (300, 280)])
  expect hint(tab) == "These examples have no part in common yet. Draw the same thing in each."
  expect tab.count(css(".page .halo")) == 2 and tab.is_disabled("Scatter a patch")
  tab.click("One more rare specimen")
  expect plant_count(tab) == 1 and tallies(tab) == [(1, 1)]
}

test "the last 200 steps in the examples can be undone" {
  set_time_limit(120s)
  tab = open_resting()
  start_over(tab, "A blank page")
  for key in ["enter", "up", "enter"] { tab.press_in(css(".pad"), key) }
  tab.reload()
  for button in ["Rest goat", "Mark rare"] { tab.click(button) }
  for _ in 0..205 { tab.press_in(css(".pad"), "enter") }
  for _ in 0..200 {
    expect tab.is_enabled("Undo in the examples")
    tab.click("Undo in the examples")
  }

  expect tab.is_disabled("Undo in the examples") and tab.count(css(".pad .star")) == 1
}
