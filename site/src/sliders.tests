import test_tabs { css, open_tab }
import ./page_helpers { attribute_of, drag_through, drawn_plants }

with test_tabs

expect percent(0.004) == "<1%" and percent(0.266) == "27%"

// An upright stem's path starts at its top, as in "M0 -500Q…".
fn height_of(path: Str) -> Int {
  -(path.replace("Q", " ").words().list()[1].to_int() else panic("the path has another form"))
}

test "the height slider's pictures and the new plants follow its handles" {
  set_time_limit(120s)
  tab = open_tab("/")
  tab.click("Clear")
  tab.type("Height from", "10")
  tab.click("Start over")
  tab.click("A blank page")
  drag_through(tab, ".pad", [(200, 380), (200, 200)])
  expect tab.count(css(".difference")) == 0
  tab.click("Add one")
  drag_through(tab, ".pad", [(200, 380), (200, 160)])
  expect tab.texts(css(".difference h3")) == ["Height 100% of the variety"]
  expect tab.is_visible("Average of 2") and tab.value("Height from") == "-20"

  // The stems are 200 ± 20, and the average is drawn 500 tall, so a deviation adds 50.
  tab.type("Height to", "30")
  tab.type("Height from", "20")
  for (picture, height) in [
    (".average", 500), (".extreme:first-child", 600), (".extreme:last-child", 650),
  ] {
    expect (height_of(attribute_of(tab, "{picture} path", "d")) - height).abs() <= 4
  }

  drag_through(tab, ".meadow", [(600, 400)])
  heights = drawn_plants(tab).map(plant => height_of(plant.strokes[0].path))
  expect heights.size > 3 and heights.all(height => 596 <= height <= 654)

  tab.click("Reset")
  expect tab.value("Height to") == "20" and tab.is_disabled("Reset")
}
