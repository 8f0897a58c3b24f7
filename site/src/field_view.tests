import test_tabs { css, open_blank_tab, open_tab }
import ./page_helpers {
  add_brush, drag_through, drawn_plants, open_cleared, plant_count, position_in, saved_meadow,
  tallies,
}

with test_tabs

test "a first visit shows a meadow, and counts its plants" {
  tab = open_tab("/")
  expect plant_count(tab) > 200 and tab.texts(css(".tally")) == ["{plant_count(tab)} plants"]
  tab.click("Clear")
  expect plant_count(tab) == 0 and tab.texts(css(".tally")) == ["0 plants"]
}

test "a quick sweep plants all along its way, and is one step to undo" {
  set_time_limit(120s)
  tab = open_cleared(:awake)
  drag_through(tab, ".meadow", [(300, 400), (700, 400)])
  planted = drawn_plants(tab)
  places = planted.map(plant => position_in(plant.transform))
  expect places.all(((x, y)) => 229.0 <= x <= 771.0 and 357.0 <= y <= 443.0)
  expect places.any(((x, _)) => 470.0 < x < 530.0) and places.any(((x, _)) => x > 650.0)
  expect places == places.sorted_by(((_, y)) => y.to_int_clamped())

  tab.click("Undo in the meadow")
  expect plant_count(tab) == 0
  tab.click("Redo in the meadow")
  tab.reload()
  expect drawn_plants(tab) == planted
}

test "weeding pulls up what's under the brush" {
  set_time_limit(120s)
  tab = open_cleared(:awake)
  drag_through(tab, ".meadow", [(200, 400)])
  left = drawn_plants(tab)
  drag_through(tab, ".meadow", [(800, 400)])
  tab.click("Weed")
  drag_through(tab, ".meadow", [(800, 400)])
  expect not left.is_empty() and drawn_plants(tab) == left
}

test "a second finger plants nothing, and an interrupted touch keeps what it planted" {
  set_time_limit(120s)
  tab = open_cleared(:awake)
  tab.finger_down(css(".meadow"), 200.0, 400.0)
  planted = plant_count(tab)
  tab.finger_down(css(".meadow"), 800.0, 400.0, finger: 2)
  tab.finger_move(css(".meadow"), 1000.0, 400.0, finger: 2)
  tab.cancel_touch()
  tab.reload()
  expect planted > 0 and plant_count(tab) == planted
}

test "two tabs add to one meadow, and neither can undo the other's work" {
  set_time_limit(120s)
  (first, second) = (open_cleared(:awake), open_tab("/"))
  drag_through(first, ".meadow", [(200, 400)])
  planted = drawn_plants(first)
  drag_through(second, ".meadow", [(800, 400)])
  both = drawn_plants(first)
  expect both == drawn_plants(second)
    and both.size > planted.size
    and planted.all(plant => both.has(plant))
  expect first.is_disabled("Undo in the meadow")
}

test "the saved SVG has just the plants that are shown" {
  set_time_limit(120s)
  tab = open_cleared(:awake)
  expect tab.is_disabled("Save SVG")
  tab.click("Scatter a patch")
  tab.click("One more rare specimen")
  tab.click("Save SVG")
  file = tab.downloads()[0].text()
  lines = file.lines()
  expect lines.size == plant_count(tab) + 2 and lines[0].contains(`viewBox="0 0 1200 600"`)
  plants = drawn_plants(tab)
  names = `data-name="Clovers" inkscape:label="Clovers"`
  for i, plant in plants {
    paths = plant.strokes.map(
      stroke => "<path d=\"{stroke.path}\" fill=\"{stroke.fill}\" stroke=\"{stroke.line}\"/>"
    )
    expect lines[i + 1] == "<g {names} transform=\"{plant.transform}\">{paths.join("")}</g>"
    expect plant.strokes[0].fill == "none" and plant.strokes[0].line == "#27553a"
  }

  // The file and the page could both lack a leaf, so the leaves are counted too.
  leaves = plants.map(plant => plant.strokes.count(stroke => stroke.fill != "none"))
  expect leaves.sorted() == List.filled(plants.size - 1, 3) + [4]
}

test "the keyboard can plant and weed at a chosen spot" {
  tab = open_cleared(:awake)
  for key in ["left", "left", "down", "enter"] { tab.press_in(css(".meadow"), key) }
  places = drawn_plants(tab).map(plant => position_in(plant.transform))
  expect places.size > 3 and places.all(((x, y)) => 490.0 <= x <= 630.0 and 378.0 <= y <= 462.0)

  tab.press_in("Weed", "enter")
  tab.press_in(css(".meadow"), "space")
  expect plant_count(tab) == 0
  tab.click("Undo in the meadow")
  tab.reload()
  expect plant_count(tab) == places.size
}

// A scroll bar can take 17 of the 1280.
test "on a laptop, the meadow's tools are in one row" {
  tab = open_tab("/")
  tab.resize(each(1263, 1280, 1440), 800)
  boxes = tab.bounding_boxes(css(".tools > button"))
  expect boxes.size == 6 and boxes.all(box => box.y.is_near(boxes[0].y, 1.0))
}

test "on a phone, the meadow's buttons fill three rows, and its dials are side by side" {
  tab = open_blank_tab()
  if each(false, true) { tab.add_touch_screen() }
  tab.resize(each(360, 390, 430), 800)
  tab.visit("/")
  picture = tab.bounding_box(css(".meadow"))
  rows: List<List<Text>> = [
    [css(".segmented"), "Scatter a patch"],
    [css(".only-own"), "Regrow"],
    ["Undo in the meadow", "Redo in the meadow", "Clear", "Save SVG"],
    ["Brush width", "Plant size"],
  ]

  for row in rows {
    boxes = row.map(target => tab.bounding_box(target))
    (first, last) = (boxes[0], boxes[boxes.size - 1])
    expect boxes.all(box => (box.y + box.height / 2.0).is_near(first.y + first.height / 2.0, 1.0))
    expect first.x.is_near(picture.x, 3.0)
    expect (last.x + last.width).is_near(picture.x + picture.width, 3.0)
  }

  expect not tab.overflows_horizontally(css("html"))
}

test "tulips come up among clovers, and weeding takes one kind or both" {
  set_time_limit(120s)
  tab = open_cleared(:resting)
  for y in [400, 450, 500] { drag_through(tab, ".meadow", [(20, y), (1180, y)]) }
  add_brush(tab, "Tulips")
  line: List<(Int, Int)> = [(100, 450), (1100, 450)]
  drag_through(tab, ".meadow", line)
  [(clovers, _), (tulips, _)] = tallies(tab) else panic("a brush is missing")
  expect tulips >= 50

  // The kinds take turns, and aren't painted one after the other.
  tab.click("Save SVG")
  kinds = tab.downloads()[0].text().lines().map(group => group.contains(`"Tulips"`))
  expect kinds.chunks_by(is_tulip => is_tulip).size > 20
  painted = saved_meadow(tab).plants()
  for i in 0..painted.size by 25 {
    expect tab.attribute(css(".meadow .plant:nth-child({i + 1})"), "transform")
      == painted[i].transform()
  }

  expect not tab.is_checked("Only this brush")
  for control in ["Weed", "Only this brush"] { tab.click(control) }
  drag_through(tab, ".meadow", line)
  expect tallies(tab)[0].0 == clovers and tallies(tab)[1].0 < tulips / 5
  for control in ["Undo in the meadow", "Only this brush"] { tab.click(control) }
  drag_through(tab, ".meadow", line)
  expect tallies(tab)[0].0 < clovers and tallies(tab)[1].0 < tulips / 5
}
