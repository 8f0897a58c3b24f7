import json
import random
import test_tabs { BrowserTab, css, open_tab }
import ./components { product }
import ./geometry { Spot, center_of }
import ./helpers { points_on }
import ./page_helpers { attribute_of, drag_through, drawn_plants }
import ./shaky { shaky_clovers }
import ./sketch { Point }
import ./sketchbook { Sketchbook }

with test_tabs

expect percent(0.004) == "<1%" and percent(0.266) == "27%"

// An upright stem's path starts at its top, as in "M0 -500Q…".
fn height_of(path: Str) -> Int {
  -(path.replace("Q", " ").words().list()[1].to_int() else panic("the path has another form"))
}

test "the height slider's pictures and the new plants follow its handles" {
  set_time_limit(120s)
  tab = open_tab("/")
  tab.click("Clear")
  tab.type("Height from", "10")
  tab.click("Start over")
  tab.click("A blank page")
  drag_through(tab, ".pad", [(200, 380), (200, 200)])
  expect tab.count(css(".difference")) == 0
  tab.click("Add one")
  drag_through(tab, ".pad", [(200, 380), (200, 160)])
  expect tab.texts(css(".difference h3")) == ["Height 100% of the variety"]
  expect tab.is_visible("Average of 2") and tab.value("Height from") == "-20"

  // The stems are 200 ± 20, and the average is drawn 500 tall, so a deviation adds 50.
  tab.type("Height to", "30")
  tab.type("Height from", "20")
  for (picture, height) in [
    (".average", 500), (".extreme:first-child", 600), (".extreme:last-child", 650),
  ] {
    expect (height_of(attribute_of(tab, "{picture} path", "d")) - height).abs() <= 4
  }

  drag_through(tab, ".meadow", [(600, 400)])
  heights = drawn_plants(tab).map(plant => height_of(plant.strokes[0].path))
  expect heights.size > 3 and heights.all(height => 596 <= height <= 654)

  tab.click("Reset")
  expect tab.value("Height to") == "20" and tab.is_disabled("Reset")
}

// How the slider's right-hand picture differs from its left-hand one, at the middle of each stroke.
fn change_along(tab: BrowserTab, slider: Int) -> List<Spot> {
  middles = ["first", "last"].map(end => List.filled_by(7, stroke => {
    picture = ".difference:nth-child({slider + 1}) .extreme:{end}-child"
    center_of(points_on(attribute_of(tab, "{picture} path:nth-child({stroke + 1})", "d")))
  }))

  List.filled_by(7, i => middles[1][i] - middles[0][i])
}

fn left_handle(slider: Int) -> Text {
  css(".difference:nth-child({slider + 1}) input[aria-label$='from']")
}

// Narrows each slider on five shaky clovers, and then moves one marking a little. Afterward each
// slider has to run the same way, or else have started over.
fn touch_up(seed: Int) -> BrowserTab {
  var rng = random.new(seed)
  var pages = shaky_clovers([3, 3, 3, 3, 3], 15.0, edit rng)
  tab = open_tab("/")
  tab.store(:local, "sketchbook", json.encode(Sketchbook { pages }))
  before = List.filled_by(tab.count(css(".difference")), slider => {
    tab.type(left_handle(slider), "-10")
    change_along(tab, slider)
  })

  for edit point in pages[4][2].points { point = Point.near(F64(point.x + 2), F64(point.y)) }
  tab.store(:local, "sketchbook", json.encode(Sketchbook { pages }))
  for slider in 0..tab.count(css(".difference")) {
    expect tab.value(left_handle(slider)) == "-20"
      or product(before[slider], change_along(tab, slider)) > 0.0
  }

  tab
}

test "a touch-up doesn't turn the detail slider round under its handles, and height keeps its own" {
  tab = touch_up(5)
  expect tab.value("Height from") == "-10"
}

test "on any shaky clovers, a slider that keeps its handles keeps its direction" {
  set_time_limit(120s)
  _ = touch_up(each(10..40))
}

test "a handle that's dragged or moved by a key is kept" {
  set_time_limit(120s)
  tab = open_tab("/")
  tab.press_in("Height from", "right")
  expect tab.is_enabled("Reset")
  tab.click("Reset")
  tab.point_at("Height to", 8.0, 8.0)
  tab.pointer_down()
  tab.point_at("Height to", 40.0, 8.0)
  tab.pointer_up()
  expect tab.value("Height to") != "20" and tab.is_enabled("Reset")
}
