// Steps and questions that the page tests share.
import test_tabs { BrowserTab, css }

pub fn drag_through(tab: BrowserTab, selector: Str, points: [(Int, Int)]) {
  for i, (x, y) in points {
    tab.point_at(css(selector), F64(x), F64(y))
    if i == 0 { tab.pointer_down() }
  }

  tab.pointer_up()
}

pub fn attribute_of(tab: BrowserTab, selector: Str, name: Str) -> Text {
  tab.attribute(css(selector), name) else panic("the attribute is missing")
}

pub fn plant_count(tab: BrowserTab) -> Int { tab.count(css(".meadow .plant")) }

// Each plant's place and size, and the shape of its first stroke, as they're drawn.
pub fn drawn_plants(tab: BrowserTab) -> List<(Text, Text)> {
  List.filled_by(plant_count(tab), i => {
    plant = ".meadow .plant:nth-child({i + 1})"
    (attribute_of(tab, plant, "transform"), attribute_of(tab, "{plant} path:first-child", "d"))
  })
}

// Reads the two numbers from "translate(X Y) …".
pub fn position_in(transform: Str) -> (F64, F64) {
  numbers =
    transform.replace("(", " ").replace(")", " ").words().list().filter_map(word => word.to_float())
  (numbers[0], numbers[1])
}
