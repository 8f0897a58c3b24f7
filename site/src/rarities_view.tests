import test_tabs { BrowserTab, css, open_tab, role, wait }
import ./page_helpers {
  add_brush, ask_for, choose_brush, drag_through, is_in_view, number_shown, open_cleared,
  open_resting, plant_count, saved_meadow, tallies,
}

with test_tabs

// A clover has a ninth stroke only if it has a fourth leaf.
fn holds_rare(tab: BrowserTab, count: Int) -> Bool {
  tab.count(css(".meadow .plant path:nth-child(9)")) == count
    and tab.texts(css("output")) == ["{count}"]
}

test "the four-leaf clovers are as many as were asked for, through planting, weeding and undoing" {
  set_time_limit(120s)
  tab = open_tab("/")
  expect holds_rare(tab, 3)
  tab.click("Clear")
  expect holds_rare(tab, 0) and tab.is_disabled("One fewer rare specimen")
  for _ in 0..24 { tab.click("One more rare specimen") }
  expect holds_rare(tab, 24) and tab.is_disabled("One more rare specimen")

  drag_through(tab, ".meadow", [(600, 400)])
  tab.click("Hide again")
  expect holds_rare(tab, 24) and plant_count(tab) > 24
  tab.click("Weed")
  tab.type("Brush width", "180")
  drag_through(tab, ".meadow", [(680, 400)])
  expect holds_rare(tab, 24) and plant_count(tab) == 24

  for _ in 0..2 { tab.click("One fewer rare specimen") }
  tab.click("Undo in the meadow")
  tab.reload()
  expect holds_rare(tab, 23)
}

test "without a rare part, no more can be asked for, and those planted stay" {
  tab = open_tab("/")
  tab.click("Remove this example")
  expect holds_rare(tab, 3) and tab.is_disabled("One more rare specimen")
  expect tab.is_visible(
    "To plant rare ones, give just one of your examples an extra part, or mark a stroke as rare."
  )
}

test "the goat finds them all and eats none, and starts over when they're hidden again" {
  tab = open_tab("/")
  tab.set_frame_rate(4)
  expect tab.texts(css(".score")) == ["Found 0 of 3"]
  wait(60s)
  expect tab.texts(css(".score")) == ["Found 3 of 3"] and holds_rare(tab, 3)
  expect tab.count(css(".find path:nth-child(9)")) == 3
    and tab.count(css(".found path:nth-child(9)")) == 3
  tab.click("Hide again")
  expect tab.texts(css(".score")) == ["Found 0 of 3"] and tab.count(css(".find")) == 0
}

test "a resting goat's finds keep their score and portraits, but glow only once it's woken" {
  set_time_limit(120s)
  tab = open_tab("/")
  tab.set_frame_rate(4)
  wait(60s)
  for (button, glows) in [("Rest goat", 0), ("Wake goat", 3)] {
    tab.click(button)

    // A find is painted a second time on top, and its glow is cut out of what covers the goat.
    for part in [".glow", ".find", "#before-goat circle"] { expect tab.count(css(part)) == glows }
    expect tab.texts(css(".score")) == ["Found 3 of 3"] and holds_rare(tab, 3)
    expect tab.count(css(".found path:nth-child(9)")) == 3
  }
}

// SVG paints in the document's order, so this holds wherever the specimens stand.
test "no glow is painted over a specimen that's been found" {
  tab = open_tab("/")
  tab.set_frame_rate(4)
  wait(60s)
  expect tab.count(css(".overlay > circle")) == 3 and tab.count(css(".overlay > g > .plant")) == 3
  expect tab.count(css(".find ~ circle")) + tab.count(css(".find ~ * circle")) == 0
}

test "at 1280 by 800, the portraits and the score are in view with the whole meadow" {
  set_time_limit(120s)
  (more, has_rarity) = each((0, true), (9, true), (9, false))
  tab = open_tab("/")
  tab.resize(1280, 800)
  tab.press_in("Rest goat", "enter")
  for _ in 0..more { tab.click("One more rare specimen") }
  if not has_rarity { tab.click("Remove this example") }
  tab.reload()
  boxes = tab.bounding_boxes(css(".studio > header, .meadow, .specimens li, .score"))
  expect boxes.size == 6 + more and boxes.all(box => is_in_view(box, 1280, 800))
}

test "six brushes with long names and 24 portraits fit a laptop, and don't overflow a phone" {
  set_time_limit(240s)
  tab = open_cleared(:resting)
  tab.resize(1280, 800)
  for i, sample in ["Tulips", "Toadstools", "Clovers", "Tulips", "Toadstools"] {
    add_brush(tab, sample)
    ask_for(tab, if i == 0 { 8 } else { 4 })
    tab.click("Rename this brush")
    tab.type("Name", "{"W".repeat(19)}{i}")
    tab.press("enter")
  }

  tab.reload()
  boxes =
    tab.bounding_boxes(css(".studio > header, .brush, .meadow, .specimens li, .score, .rarities p"))
  expect boxes.size == 1 + 6 + 1 + 24 + 2 and boxes.all(box => is_in_view(box, 1280, 800))
  tab.resize(390, 800)
  expect not tab.overflows_horizontally(css("html"))
  for button in ["Rename this brush", "Remove this brush"] {
    tab.click(button)
    expect is_in_view(tab.bounding_box(css("dialog")), 390, 800)
    expect not tab.overflows_horizontally(css("dialog"))
    tab.press("escape")
  }
}

test "each kind's specimens hide among that kind, at its size" {
  set_time_limit(240s)
  tab = open_cleared(:resting)
  for (size, from, to) in [("40", 20, 450), ("100", 750, 1180)] {
    if size == "100" { add_brush(tab, "Toadstools") }
    tab.type("Plant size", size)
    drag_through(tab, ".meadow", [(from, 400), (to, 400)])
  }

  for name in ["Clovers", "Toadstools"] {
    choose_brush(tab, name)
    ask_for(tab, 6)
  }

  for presses in 0..=20 {
    if presses > 0 { tab.click("Hide again") }
    found = saved_meadow(tab).rare.map(plant => (Int(plant.owner), plant.place.x < 600, plant.size))
    expect found == List.filled(6, (0, true, 40)) + List.filled(6, (1, false, 100))
  }
}

test "the brushes share 24 specimens, and Clear, Undo and a reload keep each one's number" {
  set_time_limit(120s)
  why = "The meadow holds 24 rare specimens in all. Lift one to make room."
  tab = open_resting()
  ask_for(tab, 17)
  add_brush(tab, "Tulips")
  ask_for(tab, 4)
  for (name, number) in [("Tulips", "4"), ("Clovers", "20")] {
    choose_brush(tab, name)
    expect number_shown(tab) == number
    expect tab.is_disabled("One more rare specimen") and tab.is_visible(why)
  }

  tab.click("One fewer rare specimen")
  choose_brush(tab, "Tulips")
  expect not tab.is_visible(why)
  ask_for(tab, 1)
  tab.click("Clear")
  expect tallies(tab) == [(0, 0), (0, 0)] and tab.count(css(".likeness [role='img']")) == 2
  tab.click("Undo in the meadow")
  expect tallies(tab) == [(243, 19), (5, 5)]
  tab.reload()
  expect tallies(tab) == [(243, 19), (5, 5)] and number_shown(tab) == "5"
}
