// Regrowing, as she does it on the page.
import test_tabs { BrowserTab, css, open_tab, wait }
import ./helpers { arrangement, points_on }
import ./meadow { Meadow }
import ./page_helpers {
  add_brush, ask_for, drag_through, drawn_plants, open_cleared, open_resting, plant_count,
  saved_meadow, start_over, tallies,
}
import ./plant { Plant }
import ./shelf { BrushId }
import ./welcome { first_meadow }

with test_tabs

// The saved meadow, once a sample of its plants has been found drawn in their turn.
fn shown(tab: BrowserTab) -> Meadow {
  meadow = saved_meadow(tab)
  plants = meadow.plants()
  expect plant_count(tab) == plants.size
  expect tab.count(css(".meadow .plant path")) == plants.sum(plant => plant.figure.strokes.size)
  for i in 0..plants.size by 20 {
    group = ".meadow .plant:nth-child({i + 1})"
    expect tab.attribute(css(group), "transform") == plants[i].transform()
    expect tab.attribute(css("{group} path:first-child"), "d") == plants[i].figure.strokes[0].path
  }

  meadow
}

fn are_all_redrawn(was: [Plant], now: [Plant]) -> Bool {
  was.size == now.size
    and every i, plant in was { now[i].id == plant.id and now[i].figure != plant.figure }
}

fn total_height(meadow: Meadow) -> F64 {
  meadow.plants().sum(plant => {
    heights = plant.figure.strokes.flat_map(stroke => points_on(stroke.path)).map(point => -point.y)
    plant.apparent_size() * (heights.max() else 0.0)
  })
}

test "plants follow a slider only when they're regrown, and each regrowth is a step to undo" {
  set_time_limit(120s)
  tab = open_cleared(:resting)
  drag_through(tab, ".meadow", [(100, 450), (1100, 450)])
  brushed = shown(tab)
  for handle in ["Height to", "Height from"] { tab.type(handle, "35") }
  expect shown(tab) == brushed

  tab.click("Regrow")
  taller = shown(tab)
  expect arrangement(taller) == arrangement(brushed)
  expect total_height(taller) > 1.25 * total_height(brushed)
  tab.press_in("Regrow", "space")
  expect are_all_redrawn(taller.plants(), shown(tab).plants())
  expect tab.is_focused("Regrow") and tab.count(css(".toast")) == 0

  for _ in 0..2 { tab.click("Undo in the meadow") }
  expect shown(tab) == brushed
  tab.click("Redo in the meadow")
  expect shown(tab) == taller
}

test "clovers of two sizes regrow as toadstools of those sizes, in a reload and the SVG too" {
  set_time_limit(240s)
  tab = open_cleared(:resting)
  for (size, from, to) in [("40", 20, 450), ("100", 750, 1180)] {
    tab.type("Plant size", size)
    drag_through(tab, ".meadow", [(from, 400), (to, 400)])
  }

  clovers = shown(tab)
  tab.type("Plant size", "70")
  start_over(tab, "Four toadstools")
  expect shown(tab) == clovers
  tab.click("Regrow")
  toadstools = drawn_plants(tab)
  expect toadstools.map(plant => plant.transform)
    == clovers.plants().map(plant => plant.transform())
  expect toadstools.all(plant => plant.strokes.size == 5)

  tab.reload()
  expect drawn_plants(tab) == toadstools
  tab.click("Save SVG")
  lines = tab.downloads()[0].text().lines()
  expect lines.size == toadstools.size + 2
  for i, plant in toadstools {
    paths = plant.strokes.map(
      stroke => "<path d=\"{stroke.path}\" fill=\"{stroke.fill}\" stroke=\"{stroke.line}\"/>"
    )
    expect lines[i + 1].ends_with("transform=\"{plant.transform}\">{paths.join("")}</g>")
  }
}

fn plants_of(meadow: Meadow, owner: BrushId) -> List<Plant> {
  meadow.plants().filter(plant => plant.owner == owner)
}

test "only the brush in hand regrows, and only if it has plants and something to plant" {
  set_time_limit(120s)
  tab = open_resting()
  add_brush(tab, "Tulips")
  expect tab.is_disabled("Regrow")
  drag_through(tab, ".meadow", [(100, 520), (1100, 520)])
  brushed = shown(tab)
  tab.click("Regrow")
  regrown = shown(tab)
  expect are_all_redrawn(plants_of(brushed, 1), plants_of(regrown, 1))
  expect plants_of(regrown, 0) == first_meadow().plants() and tallies(tab)[0] == (227, 3)

  start_over(tab, "A blank page")
  expect tab.is_disabled("Regrow") and shown(tab) == regrown
}

fn brush_all_over(tab: BrowserTab) {
  tab.type("Plant size", "30")
  tab.type("Brush width", "180")
  drag_through(tab, ".meadow", [
    (20, 240), (1180, 240), (1180, 400), (20, 400), (20, 560), (1180, 560),
  ])
}

const over_limit = "Nothing was regrown: the new plants would have more strokes than the meadow can hold. Weed some, or use fewer strokes."

test "too many tulips to regrow as clovers stay as they are, and can regrow as toadstools" {
  set_time_limit(240s)
  tab = open_cleared(:resting)
  add_brush(tab, "Tulips")
  var earlier = Meadow()
  while plant_count(tab) < 1300 {
    earlier = saved_meadow(tab)
    brush_all_over(tab)
  }

  tulips = shown(tab)
  expect 1300 <= tulips.size() <= 1600
  start_over(tab, "Five clovers")
  tab.click("Regrow")
  expect shown(tab) == tulips and tab.is_visible(over_limit)

  tab.click("Undo in the meadow")
  expect shown(tab) == earlier
  for button in ["Redo in the meadow", "Regrow"] { tab.click(button) }
  expect shown(tab) == tulips and tab.count(css(".toast")) == 1

  start_over(tab, "Four toadstools")
  tab.click("Regrow")
  toadstools = shown(tab)
  expect arrangement(toadstools) == arrangement(tulips) and not tab.is_visible(over_limit)
  expect toadstools.plants().all(plant => plant.figure.strokes.size == 5)
}

test "a full meadow regrows, and has room again when its plants have fewer strokes" {
  set_time_limit(240s)
  is_full = "The meadow is full. Weed some to make room."
  tab = open_cleared(:resting)
  while not tab.is_visible(is_full) { brush_all_over(tab) }

  clovers = shown(tab)
  tab.click("Regrow")
  expect are_all_redrawn(clovers.plants(), shown(tab).plants()) and tab.is_visible(is_full)
  start_over(tab, "Four tulips")
  tab.click("Regrow")
  expect shown(tab).size() == 1200 and clovers.size() == 1200
  expect not tab.is_visible(is_full) and tab.is_enabled("Scatter a patch")
}

const specimens_stay =
  "This brush's rare specimens stay as they were, since its examples now have no rare part."

test "found specimens regrow and stay found, unless the examples have lost their rare part" {
  set_time_limit(120s)
  tab = open_tab("/")
  tab.set_frame_rate(4)
  wait(60s)
  tab.click("Rest goat")
  tab.click("Regrow")
  regrown = shown(tab)
  expect are_all_redrawn(first_meadow().plants(), regrown.plants())
  expect not tab.is_visible(specimens_stay)
  for i, specimen in regrown.rare {
    portrait = css(".found:nth-child({i + 1}) path:nth-child(9)")
    expect tab.attribute(portrait, "d") == specimen.figure.strokes[8].path
  }

  tab.click("Remove this example")
  tab.click("Regrow")
  plain = shown(tab)
  expect are_all_redrawn(regrown.ordinary, plain.ordinary) and plain.rare == regrown.rare
  expect tab.is_visible(specimens_stay) and tallies(tab) == [(227, 3)]
  expect tab.texts(css(".score")) == ["Found 3 of 3"]
}

test "a brush that has only specimens, and no rare part, says why nothing regrows" {
  set_time_limit(120s)
  tab = open_cleared(:resting)
  ask_for(tab, 1)
  planted = shown(tab)
  for button in ["Remove this example", "Regrow"] { tab.click(button) }
  expect shown(tab) == planted and tab.is_visible(specimens_stay)
}

test "another tab shows the regrowth, and can't undo past it" {
  set_time_limit(120s)
  (here, there) = (open_resting(), open_resting())
  there.click("Scatter a patch")
  scattered = shown(there)
  here.click("Regrow")
  expect are_all_redrawn(scattered.plants(), shown(there).plants())
  expect there.is_disabled("Undo in the meadow")
  here.click("Undo in the meadow")
  expect shown(there) == scattered
}
