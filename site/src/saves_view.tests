// What the page shows and does when her work can't be saved.
import json
import random
import test_tabs { BrowserTab, css }
import ./meadow { Meadow }
import ./page_helpers {
  add_brush, brush_names, choose_brush, drag_through, in_hand, is_in_view, open_cleared,
  open_resting, plant_count, remove_brush, saved_meadow, start_over,
}

with test_tabs

const notice = "Your changes couldn't be saved on this device."
const sign = "Unsaved work"

fn has_notice(tab: BrowserTab) -> Bool { tab.has_text(css("body"), notice) }

test "a save that fails says so, and the meadow stays on the page to be downloaded" {
  tab = open_cleared(:awake)
  expect not has_notice(tab)
  tab.set_storage_full(true)
  tab.click("Scatter a patch")
  tab.click("Save SVG")
  expect has_notice(tab)
  expect plant_count(tab) > 0 and tab.downloads()[0].text().lines().size == plant_count(tab) + 2
}

test "a brush that's added while storage is full is saved once there's room" {
  set_time_limit(120s)
  tab = open_resting()
  tab.set_storage_full(true)
  add_brush(tab, "Tulips")
  expect has_notice(tab)
  expect tab.count(css(".toast")) == 0
  tab.set_storage_full(false)
  tab.click("Scatter a patch")
  tab.reload()
  expect in_hand(tab) == "Tulips" and tab.count(css(".page")) == 4
}

test "plants that couldn't be saved have a sign, until adding a brush saves them" {
  set_time_limit(120s)
  tab = open_resting()
  tab.click("Scatter a patch")
  expect not tab.is_visible(sign)
  tab.set_storage_full(true)
  for button in ["Scatter a patch", "Dismiss", "Scatter a patch"] { tab.click(button) }
  expect tab.is_visible(sign) and not has_notice(tab)
  planted = plant_count(tab)
  expect planted > saved_meadow(tab).size()

  tab.set_storage_full(false)
  add_brush(tab, "Tulips")
  expect not tab.is_visible(sign)
  tab.reload()
  expect plant_count(tab) == planted and brush_names(tab) == ["Clovers", "Tulips"]
}

test "strokes that couldn't be saved have a sign, on a phone too, until scattering saves them" {
  set_time_limit(120s)
  (width, height) = each((1280, 800), (390, 700))
  tab = open_resting()
  tab.resize(width, height)
  start_over(tab, "A blank page")
  drag_through(tab, ".pad", [(100, 50), (100, 250)])
  tab.set_storage_full(true)
  drag_through(tab, ".pad", [(200, 50), (200, 250)])
  tab.click("Dismiss")
  drag_through(tab, ".pad", [(300, 50), (300, 250)])
  expect tab.is_visible(sign) and not tab.overflows_horizontally(css("html"))
  expect is_in_view(tab.bounding_box(css(".unsaved")), width, height)

  tab.set_storage_full(false)
  tab.click("Scatter a patch")
  expect not tab.is_visible(sign)
  tab.reload()
  expect tab.count(css(".pad .line")) == 3
}

table Change | button: Str {
  scatter    | "Scatter a patch"
  more       | "One more rare specimen"
  clear      | "Clear"
  undo       | "Undo in the meadow"
  draw       | ""
  tear_out   | "Remove this example"
  put_back   | "Undo in the examples"
  add        | "Add a brush"
  choose     | ""
  rename     | "Rename this brush"
  remove     | "Remove this brush"
}

// Returns false if it can't be made. `number` is different at each call.
fn Change.make(self, tab: BrowserTab, number: Int) -> Bool {
  brushes = brush_names(tab).size
  if (self == :choose and brushes == 1) or (self == :add and brushes == 6) { return false }
  if @button != "" and tab.is_disabled(@button) { return false }
  before = plant_count(tab)
  match self {
    :draw => for key in ["enter", "up", "enter"] { tab.press_in(css(".pad"), key) }
    :add => add_brush(tab, "Tulips")
    :choose => {
      other = brush_names(tab).first_where(name => name != in_hand(tab)) else panic("it's alone")
      choose_brush(tab, other)
    }
    :rename => {
      tab.click(@button)
      tab.type("Name", "Brush {number}")
      tab.press("enter")
    }
    :remove => remove_brush(tab)
    else => tab.click(@button)
  }

  self != :scatter or plant_count(tab) > before
}

// The twin has had the same changes, and always had room. Its plants came up elsewhere, so the
// meadow is compared with the page.
fn is_all_saved(tab: BrowserTab, twin: BrowserTab) -> Bool {
  keys = twin.stored_keys(:local).filter(key => key != "meadow")
  meadow = json.try_decode<Meadow>(tab.stored(:local, "meadow") else "")
  keys.all(key => tab.stored(:local, key) == twin.stored(:local, key))
    and meadow?.size() == plant_count(tab)
}

// Storage fills and empties, and another tab may damage what's in it.
test "whatever is unsaved has a sign, and any change saves it all once there's room" {
  set_time_limit(240s)
  var rng = random.new(each(0..6))
  var changes = Change.all.repeat(3)
  rng.shuffle(edit changes)
  (tab, twin) = (open_resting(), open_resting(browser: "other"))
  for either in [tab, twin] { either.click("Clear") }
  for number, change in changes {
    if rng.chance(0.15) {
      key = rng.choice(twin.stored_keys(:local)) else panic("nothing is saved")
      if tab.stored(:local, key) is not none { tab.store(:local, key, "[{number}]") }
      expect is_all_saved(tab, twin) or tab.is_visible(sign)
    }

    is_full = rng.chance(0.6)
    tab.set_storage_full(is_full)
    has_changed = change.make(tab, number)
    _ = change.make(twin, number)
    while tab.count(css(".toast")) > 0 { tab.click(css(".toast:first-child button")) }

    if has_notice(tab) { tab.click("Dismiss") }
    expect is_all_saved(tab, twin) or tab.is_visible(sign)
    if has_changed and not is_full { expect is_all_saved(tab, twin) and not tab.is_visible(sign) }
  }
}
