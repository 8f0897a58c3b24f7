// What the page shows and does when her work can't be saved.
import test_tabs { BrowserTab, css }
import ./page_helpers {
  add_brush, brush_names, drag_through, is_in_view, open_resting, plant_count, saved_meadow,
  start_over,
}

with test_tabs

const notice = "Your changes couldn't be saved on this device."
const sign = "Unsaved work"

fn has_notice(tab: BrowserTab) -> Bool { tab.has_text(css("body"), notice) }

test "plants that couldn't be saved have a sign, until adding a brush saves them" {
  set_time_limit(120s)
  tab = open_resting()
  tab.click("Scatter a patch")
  expect not tab.is_visible(sign)
  tab.set_storage_full(true)
  for button in ["Scatter a patch", "Dismiss", "Scatter a patch"] { tab.click(button) }
  expect tab.is_visible(sign) and not has_notice(tab)
  planted = plant_count(tab)
  expect planted > saved_meadow(tab).size()

  tab.set_storage_full(false)
  add_brush(tab, "Tulips")
  expect not tab.is_visible(sign)
  tab.reload()
  expect plant_count(tab) == planted and brush_names(tab) == ["Clovers", "Tulips"]
}

test "strokes that couldn't be saved have a sign, on a phone too, until scattering saves them" {
  set_time_limit(120s)
  (width, height) = each((1280, 800), (390, 700))
  tab = open_resting()
  tab.resize(width, height)
  start_over(tab, "A blank page")
  drag_through(tab, ".pad", [(100, 50), (100, 250)])
  tab.set_storage_full(true)
  drag_through(tab, ".pad", [(200, 50), (200, 250)])
  tab.click("Dismiss")
  drag_through(tab, ".pad", [(300, 50), (300, 250)])
  expect tab.is_visible(sign) and not tab.overflows_horizontally(css("html"))
  expect is_in_view(tab.bounding_box(css(".unsaved")), width, height)

  tab.set_storage_full(false)
  tab.click("Scatter a patch")
  expect not tab.is_visible(sign)
  tab.reload()
  expect tab.count(css(".pad .line")) == 3
}
