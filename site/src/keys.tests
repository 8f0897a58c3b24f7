import test_tabs { css }
import ./page_helpers { open_cleared, plant_count }

with test_tabs

test "Enter neither draws nor plants while Ctrl, Alt or Meta is held" {
  set_time_limit(120s)
  (enter, works) =
    each(("ctrl+enter", false), ("alt+enter", false), ("meta+enter", false), ("enter", true))
  tab = open_cleared(:resting)
  for key in [enter, "up", "up", enter] { tab.press_in(css(".pad"), key) }
  tab.press_in(css(".meadow"), enter)
  expect tab.count(css(".pad .line")) == if works { 10 } else { 9 }
  expect (plant_count(tab) > 0) == works
}
