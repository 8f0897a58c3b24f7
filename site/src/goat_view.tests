import json
import test_tabs { BrowserTab, css, open_tab }
import ./meadow { Meadow, Plant }
import ./page_helpers { drag_through }

with test_tabs

fn saved_plants(tab: BrowserTab) -> List<Plant> {
  json.decode<Meadow>(tab.stored(:local, "meadow") else "").plants()
}

// The goat is masked by the outline of each plant that covers it.
fn covers_goat(tab: BrowserTab, plant: Plant) -> Bool {
  tab.count(css("#before-goat .cover > [transform='{plant.transform()}']")) > 0
}

test "a row of tall plants in front of the goat covers its legs, and the saved SVG has no goat" {
  set_time_limit(120s)
  tab = open_tab("/")
  for button in ["Rest goat", "Clear"] { tab.click(button) }
  tab.type("Plant size", "140")
  drag_through(tab, ".meadow", [(400, 470), (900, 470)])

  // The goat starts at (660, 410).
  near = saved_plants(tab).filter(plant => (plant.place.x - 660).abs() < 60)
  expect not near.is_empty() and near.all(plant => covers_goat(tab, plant))
  expect tab.count(css("[mask='url(#before-goat)'] .leg")) == 4

  tab.click("Save SVG")
  expect tab.downloads()[0].text().lines().size == saved_plants(tab).size + 2
}
