import test_tabs { BrowserTab, css, role, wait }
import ./page_helpers {
  add_brush, ask_for, attribute_of, brush_names, choose_brush, drag_through, in_hand, number_shown,
  open_resting, open_with_tulips, plant_count, remove_brush, saved_meadow, tallies,
}
import ./welcome { first_meadow }

with test_tabs

test "each brush has its own number of specimens, and the goat finds them all" {
  set_time_limit(120s)
  tab = open_resting()
  expect brush_names(tab) == ["Clovers"] and tallies(tab) == [(227, 3)]
  add_brush(tab, "Tulips")
  expect in_hand(tab) == "Tulips" and number_shown(tab) == "0"
  expect tab.is_disabled("One fewer rare specimen") and tab.is_enabled("Hide again")
  drag_through(tab, ".meadow", [(600, 400)])
  ask_for(tab, 2)
  expect plant_count(tab) > 232 and tallies(tab) == [(227, 3), (plant_count(tab) - 227, 2)]
  expect tab.texts(css(".score")) == ["Found 0 of 5"]

  tab.set_frame_rate(4)
  tab.click("Wake goat")
  wait(80s)
  expect tab.texts(css(".score")) == ["Found 5 of 5"] and tab.count(css(".found")) == 5

  before = saved_meadow(tab)
  choose_brush(tab, "Clovers")
  expect number_shown(tab) == "3"
  tab.click("One fewer rare specimen")
  expect saved_meadow(tab).ordinary == before.ordinary
  expect saved_meadow(tab).rare == before.rare[..2] + before.rare[3..]
  expect number_shown(tab) == "2" and plant_count(tab) == before.size() - 1
}

fn settings(tab: BrowserTab) -> List<Text> {
  ["Height from", "Height to", "Plant size"].map(control => tab.value(control))
}

test "a brush's marks, undo, sliders and size are as she left them" {
  set_time_limit(120s)
  tab = open_resting()
  tab.click("Mark rare")
  drag_through(tab, ".pad", [(262, 212)])
  expect tab.count(css(".pad .star")) == 1
  for handle in ["Height to", "Height from"] { tab.type(handle, "35") }
  tab.type("Plant size", "40")

  add_brush(tab, "Tulips")
  expect settings(tab) == ["-20", "20", "56"] and tab.is_disabled("Undo in the examples")
  strokes = tab.count(css(".pad .line"))
  drag_through(tab, ".pad", [(40, 300), (60, 380)])

  choose_brush(tab, "Clovers")
  expect settings(tab) == ["35", "35", "40"] and tab.count(css(".pad .star")) == 1
  tab.click("Undo in the examples")
  expect tab.count(css(".star")) == 0 and tab.is_disabled("Undo in the examples")
  choose_brush(tab, "Tulips")
  expect tab.count(css(".pad .line")) == strokes + 1 and tab.is_enabled("Undo in the examples")
}

test "each brush shows its own average, and a fresh start changes only the one in hand" {
  set_time_limit(120s)
  tab = open_resting()
  clover = attribute_of(tab, ".average path:first-child", "d")
  add_brush(tab, "A blank brush")
  expect in_hand(tab) == "New brush" and tab.count(css(".page .line")) == 0
  expect tab.count(css(".likeness [role='img']")) == 1 and tab.is_disabled("Scatter a patch")
  tab.click("Start over")
  tab.click("Four toadstools")
  toadstool = attribute_of(tab, ".average path:first-child", "d")
  tab.reload()
  for i, path in [clover, toadstool] {
    expect attribute_of(tab, ".brush:nth-child({i + 1}) path:first-child", "d") == path
  }

  expect clover != toadstool and in_hand(tab) == "New brush"
}

test "changing brushes ends a sweep and drops a wet stroke, and isn't a step to undo" {
  set_time_limit(120s)
  tab = open_resting()
  add_brush(tab, "Tulips")
  tab.point_at(css(".meadow"), 600.0, 400.0)
  tab.pointer_down()
  swept = tallies(tab)
  tab.press_in(css(".brush:first-child"), "enter")
  tab.point_at(css(".meadow"), 700.0, 500.0)
  expect in_hand(tab) == "Clovers" and swept[1].0 > 0 and tallies(tab) == swept
  expect saved_meadow(tab).size() == plant_count(tab)
  tab.pointer_up()
  tab.click("Undo in the meadow")
  expect tallies(tab) == [(227, 3), (0, 0)] and tab.is_disabled("Undo in the meadow")

  // Both are open at their first example, of four.
  add_brush(tab, "Toadstools")
  tab.point_at(css(".pad"), 40.0, 300.0)
  tab.pointer_down()
  tab.press_in(css(".brush:nth-child(2)"), "space")
  tab.pointer_up()
  expect in_hand(tab) == "Tulips" and tab.is_disabled("Undo in the examples")
}

test "the keyboard adds brushes until there are six, and they outlast a reload" {
  set_time_limit(120s)
  tab = open_resting()
  for _ in 0..5 {
    tab.press_in("Add a brush", "enter")
    for key in ["end", "enter"] { tab.press(key) }
    expect tab.is_focused(css(".brush:last-child"))
  }

  tab.press_in(css(".brush:nth-child(3)"), "enter")
  tab.reload()
  expect brush_names(tab) == ["Clovers", "Tulips", "Tulips 2", "Tulips 3", "Tulips 4", "Tulips 5"]
  expect in_hand(tab) == "Tulips 2" and tab.is_disabled("Shelf is full")
}

test "another tab follows the shelf, and loses only the undo of what was changed" {
  set_time_limit(120s)
  (first, second) = (open_resting(), open_resting())
  for button in ["Add one", "Scatter a patch"] { second.click(button) }
  second.type("Plant size", "40")
  add_brush(first, "Tulips")
  first.click("Add one")
  expect in_hand(second) == "Tulips" and second.count(css(".page")) == 5
  choose_brush(first, "Clovers")
  expect in_hand(second) == "Clovers" and second.value("Plant size") == "40"
  expect second.is_enabled("Undo in the examples") and second.is_enabled("Undo in the meadow")

  choose_brush(second, "Tulips")
  first.click("Scatter a patch")
  expect tallies(second) == tallies(first) and tallies(second)[1].0 > 0
}

test "a name is refused with its reason, or else is on her plants after a reload" {
  set_time_limit(120s)
  tab = open_with_tulips()
  (planted, counted) = (saved_meadow(tab), tallies(tab))
  tab.press_in("Rename this brush", "enter")
  expect tab.is_focused("Name") and tab.value("Name") == "Tulips"
  for (typed, reason) in [
    (" clovers ", "Another brush already has that name."),
    ("", "A brush needs a name."),
    ("abcdefghijklmnopqrstu", "A name can have up to 20 characters."),
  ] {
    tab.type("Name", typed)
    tab.press("enter")
    expect tab.texts(css("dialog [role='alert']")) == [reason] and in_hand(tab) == "Tulips"
  }

  name = `Bells & <"buds">`
  tab.type("Name", name)
  tab.click("Rename")
  expect tab.count(css("dialog")) == 0 and tab.is_focused("Rename this brush")
  tab.reload()
  expect in_hand(tab) == name and tallies(tab) == counted and saved_meadow(tab) == planted

  tab.click("Save SVG")
  lines = tab.downloads()[0].text().lines()
  expect lines.size == planted.size() + 2 and lines[0].contains("xmlns:inkscape=")
  for i, plant in planted.plants() {
    label = if plant.id < 227 { "Clovers" } else { "Bells &amp; &lt;&quot;buds&quot;&gt;" }
    names = "data-name=\"{label}\" inkscape:label=\"{label}\""
    expect lines[i + 1].starts_with("<g {names} transform=\"{plant.transform()}\">")
  }
}

test "a rename can be canceled, and one that's made shows in another tab" {
  set_time_limit(120s)
  (first, second) = (open_resting(), open_resting())
  for (key, name) in [("escape", "Clovers"), ("enter", "Trefoil")] {
    first.click("Rename this brush")
    first.type("Name", " Trefoil ")
    first.press(key)
    expect first.count(css("dialog")) == 0 and in_hand(first) == name and in_hand(second) == name
  }
}

fn has_steps(tab: BrowserTab) -> Bool {
  tab.is_enabled("Undo in the meadow") or tab.is_enabled("Redo in the meadow")
}

test "removing a brush asks first, takes just its plants, and is final" {
  set_time_limit(120s)
  tab = open_with_tulips()
  for button in ["Scatter a patch", "Undo in the meadow", "Add one"] { tab.click(button) }
  tab.type("Plant size", "90")
  (planted, counted) = (saved_meadow(tab), tallies(tab))
  tab.click("Remove this brush")
  expect tab.has_text(
    css("dialog"),
    "its {planted.size() - 227} plants, including 2 rare specimens",
  )
  tab.click("Cancel")
  expect saved_meadow(tab) == planted and tallies(tab) == counted and in_hand(tab) == "Tulips"
  expect tab.is_enabled("Undo in the meadow") and tab.is_enabled("Redo in the meadow")

  remove_brush(tab)
  expect saved_meadow(tab).plants() == first_meadow().plants() and plant_count(tab) == 227
  expect tab.texts(css(".score")) == ["Found 0 of 3"] and not has_steps(tab)
  expect in_hand(tab) == "Clovers" and tab.is_focused(css(".brush"))
  expect tab.is_disabled("Remove this brush")

  add_brush(tab, "Tulips")
  expect tallies(tab) == [(227, 3), (0, 0)] and tab.value("Plant size") == "56"
  expect tab.count(css(".page")) == 4 and tab.is_disabled("Undo in the examples")
}

test "the first brush can be removed, and its clovers don't come back with a reload" {
  set_time_limit(120s)
  tab = open_resting()
  add_brush(tab, "Tulips")
  choose_brush(tab, "Clovers")
  remove_brush(tab)
  tab.reload()
  expect brush_names(tab) == ["Tulips"] and plant_count(tab) == 0
}

test "no tab's Undo or sweep brings back the plants of a brush that another has removed" {
  set_time_limit(120s)
  (first, second) = (open_resting(), open_resting())
  add_brush(first, "Tulips")
  for button in ["Scatter a patch", "Undo in the meadow"] { second.click(button) }
  expect has_steps(second)
  if each(false, true) {
    second.point_at(css(".meadow"), 600.0, 400.0)
    second.pointer_down()
    expect plant_count(second) > 227
  }

  remove_brush(first)
  expect tallies(second) == [(227, 3)] and plant_count(second) == 227 and not has_steps(second)
}

test "the question follows another tab's planting, and goes if that removes the brush" {
  set_time_limit(120s)
  (first, second) = (open_resting(), open_resting())
  add_brush(first, "Tulips")
  first.click("Remove this brush")
  ask_for(second, 1)
  expect first.has_text(css("dialog"), "its 1 plant, including 1 rare specimen.")
  remove_brush(second)
  add_brush(second, "Toadstools")
  expect first.count(css("dialog")) == 0 and brush_names(first) == ["Clovers", "Toadstools"]
}

test "a tab that slept through a removal doesn't take the next brush for that one" {
  set_time_limit(120s)
  (awake, asleep) = (open_resting(browser: "other"), open_resting())
  for tab in [awake, asleep] { add_brush(tab, "Tulips") }
  for button in ["Scatter a patch", "Undo in the meadow"] { asleep.click(button) }
  asleep.type("Plant size", "90")
  remove_brush(awake)
  add_brush(awake, "Toadstools")
  for key in ["sketchbook-1", "shelf"] {
    asleep.store(:local, key, awake.stored(:local, key), is_heard: key == "shelf")
  }

  expect in_hand(asleep) == "Toadstools" and asleep.value("Plant size") == "56"
  expect not has_steps(asleep)
  expect asleep.count(css(".page .line")) == awake.count(css(".page .line"))
}
