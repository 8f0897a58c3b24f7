// Steps and questions that the page tests share.
import json
import test_tabs { BoundingBox, BrowserTab, css, open_blank_tab, open_tab, role }
import ./meadow { Meadow }
import ./sketch { Example, Stroke }
import ./sketchbook { Sketchbook }

pub fn open_with(pages: List<Example>) -> BrowserTab {
  tab = open_blank_tab()
  tab.store(:local, "sketchbook", json.encode(Sketchbook { pages }))
  tab.visit("/")
  tab
}

pub fn drag_through(tab: BrowserTab, selector: Str, points: [(Int, Int)]) {
  for i, (x, y) in points {
    tab.point_at(css(selector), F64(x), F64(y))
    if i == 0 { tab.pointer_down() }
  }

  tab.pointer_up()
}

pub fn draw(tab: BrowserTab, stroke: Stroke) {
  drag_through(tab, ".pad", stroke.points.map(point => (point.x, point.y)))
}

pub fn attribute_of(tab: BrowserTab, selector: Str, name: Str) -> Text {
  tab.attribute(css(selector), name) else panic("the attribute is missing")
}

pub fn plant_count(tab: BrowserTab) -> Int { tab.count(css(".meadow .plant")) }

pub data DrawnStroke { path: Text, fill: Text, line: Text }
pub data DrawnPlant { transform: Text, strokes: List<DrawnStroke> }

// All that's drawn of each plant: its place and size, and every stroke's shape and colors.
pub fn drawn_plants(tab: BrowserTab) -> List<DrawnPlant> {
  List.filled_by(plant_count(tab), i => {
    plant = ".meadow .plant:nth-child({i + 1})"
    strokes = List.filled_by(tab.count(css("{plant} *")), j => {
      stroke = "{plant} path:nth-child({j + 1})"
      DrawnStroke {
        path: attribute_of(tab, stroke, "d"),
        fill: attribute_of(tab, stroke, "fill"),
        line: attribute_of(tab, stroke, "stroke"),
      }
    })

    DrawnPlant { transform: attribute_of(tab, plant, "transform"), strokes }
  })
}

// Reads the two numbers from "translate(X Y) …".
pub fn position_in(transform: Str) -> (F64, F64) {
  numbers =
    transform.replace("(", " ").replace(")", " ").words().list().filter_map(word => word.to_float())
  (numbers[0], numbers[1])
}

pub fn is_in_view(box: BoundingBox, width: Int, height: Int) -> Bool {
  box.x >= 0.0
    and box.y >= 0.0
    and box.x + box.width <= F64(width)
    and box.y + box.height <= F64(height)
}

pub fn saved_meadow(tab: BrowserTab) -> Meadow {
  json.try_decode<Meadow>(tab.stored(:local, "meadow") else "") else panic("no meadow can be read")
}

// A tab is much quicker to drive while the goat is still.
pub fn open_resting(browser: Str = "tab") -> BrowserTab {
  tab = open_tab("/", browser: browser)
  tab.click("Rest goat")
  tab
}

// The goat begins awake.
pub type GoatState = awake | resting

// A first visit, with the meadow cleared.
pub fn open_cleared(goat: GoatState) -> BrowserTab {
  tab = if goat == :resting { open_resting() } else { open_tab("/") }
  tab.click("Clear")
  tab
}

// The same, with a blank page in place of the examples.
pub fn open_blank_page(goat: GoatState) -> BrowserTab {
  tab = open_cleared(goat)
  start_over(tab, "A blank page")
  tab
}

pub fn strokes_by_page(tab: BrowserTab) -> List<Int> {
  List.filled_by(tab.count(css(".page")), i => tab.count(css(".page:nth-child({i + 1}) .line")))
}

// The first meadow, with a patch of tulips and two rare ones.
pub fn open_with_tulips() -> BrowserTab {
  tab = open_resting()
  add_brush(tab, "Tulips")
  drag_through(tab, ".meadow", [(600, 400)])
  ask_for(tab, 2)
  tab
}

pub fn add_brush(tab: BrowserTab, choice: Str) {
  tab.click("Add a brush")
  tab.click(role(:menuitem, choice))
}

pub fn start_over(tab: BrowserTab, choice: Str) {
  tab.click("Start over")
  tab.click(role(:menuitem, choice))
}

pub fn choose_brush(tab: BrowserTab, name: Str) { tab.click(css(".brush .name", text: name)) }

pub fn remove_brush(tab: BrowserTab) {
  for button in ["Remove this brush", "Remove"] { tab.click(button) }
}

pub fn ask_for(tab: BrowserTab, more: Int) {
  for _ in 0..more { tab.click("One more rare specimen") }
}

pub fn brush_names(tab: BrowserTab) -> List<Text> { tab.texts(css(".brush .name")) }

pub fn in_hand(tab: BrowserTab) -> Text {
  tab.texts(css(".brush[aria-pressed='true'] .name")).join(",")
}

pub fn number_shown(tab: BrowserTab) -> Text { tab.texts(css("output")).join(",") }

// The numbers of plants and of specimens that the shelf shows for each brush.
pub fn tallies(tab: BrowserTab) -> List<(Int, Int)> {
  numbers =
    tab.texts(css(".brush small")).map(text => text.cut(' ').0.to_int() else panic("no number"))
  numbers.chunks(2).map(pair => (pair[0], pair[1]))
}
