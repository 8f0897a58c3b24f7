import random
import test_tabs { BrowserTab, css, open_tab }
import ./page_helpers { drag_through, open_cleared, plant_count }

with test_tabs

test "Enter neither draws nor plants while Ctrl, Alt or Meta is held" {
  set_time_limit(120s)
  (enter, works) =
    each(("ctrl+enter", false), ("alt+enter", false), ("meta+enter", false), ("enter", true))
  tab = open_cleared(:resting)
  for key in [enter, "up", "up", enter] { tab.press_in(css(".pad"), key) }
  tab.press_in(css(".meadow"), enter)
  expect tab.count(css(".pad .line")) == if works { 10 } else { 9 }
  expect (plant_count(tab) > 0) == works
}

// Presses an arrow key a few times, and returns each point that it leads to.
fn walk_by_keys(
  tab: BrowserTab,
  from: (Int, Int),
  step: Int,
  edit rng: random.Rng,
) -> List<(Int, Int)> {
  (key, across, down) =
    [("left", -1, 0), ("right", 1, 0), ("up", 0, -1), ("down", 0, 1)][rng.below(4)]
  List.filled_by(rng.between(1, 3), i => {
    tab.press(key)
    (from.0 + (i + 1) * step * across, from.1 + (i + 1) * step * down)
  })
}

test "the keyboard draws, erases and weeds just as a pointer does at the same points" {
  set_time_limit(120s)
  var rng = random.new(each(0..3))
  (by_keys, by_hand) = (open_tab("/"), open_tab("/", browser: "other"))
  var nib = (200, 200)
  by_keys.focus(css(".pad"))
  for _ in 0..2 {
    var path: List<(Int, Int)> = [nib]
    by_keys.press("enter")
    for _ in 0..2 {
      path.append(walk_by_keys(by_keys, nib, 10, edit rng))
      nib = path[path.size - 1]
    }

    by_keys.press("space")
    drag_through(by_hand, ".pad", path)
  }

  for tab in [by_keys, by_hand] { tab.press_in("Eraser", "enter") }
  by_keys.press_in(css(".pad"), "enter")
  drag_through(by_hand, ".pad", [nib])
  expect by_keys.count(css(".pad .line")) == 10
  expect by_keys.stored(:local, "sketchbook") == by_hand.stored(:local, "sketchbook")

  for tab in [by_keys, by_hand] {
    tab.type("Brush width", "180")
    tab.press_in("Weed", "enter")
  }

  before = plant_count(by_keys)
  by_keys.focus(css(".meadow"))
  for _ in 0..6 { by_keys.press("down") }
  spot = walk_by_keys(by_keys, (600, 520), 20, edit rng).last() else panic("no key was pressed")
  by_keys.press("enter")
  drag_through(by_hand, ".meadow", [spot])
  expect plant_count(by_keys) < before
  expect by_keys.stored(:local, "meadow") == by_hand.stored(:local, "meadow")
}
