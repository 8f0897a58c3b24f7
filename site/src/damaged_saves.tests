// What the page does when a save can't be read.
import json
import random
import test_tabs { BrowserTab, css, open_tab, wait }
import ./ground { Patch }
import ./helpers { seeds_of, stroke_through }
import ./meadow { Meadow }
import ./page_helpers {
  add_brush, ask_for, brush_names, choose_brush, drag_through, drawn_plants, is_in_view,
  number_shown, open_resting, open_with, plant_count, remove_brush, saved_meadow, strokes_by_page,
  tallies,
}
import ./samples { Sample }
import ./sketchbook { Sketchbook }

with test_tabs

const lost_meadow = "Your saved meadow couldn't be read, so this is the first meadow again."

const lost_examples = "Your saved examples couldn't be read, so these are the sample clovers."

const lost_shelf =
  "Your saved list of brushes couldn't be read. A stand-in takes the plants of any that's lost."

// Damages each of these saves. If the tab hears of that, it's as though another tab had done it.
fn cut_short(tab: BrowserTab, keys: [Str], is_heard: Bool = false) {
  for key in keys {
    text = tab.stored(:local, key) else panic("nothing is saved")
    tab.store(:local, key, text[..text.size - 20], is_heard: is_heard)
  }
}

fn losses_shown(tab: BrowserTab) -> (Bool, Bool) {
  (tab.is_visible(lost_meadow), tab.is_visible(lost_examples))
}

fn open_with_own_work() -> BrowserTab {
  tab = open_with([[stroke_through([(200, 380), (200, 180)])]])
  tab.click("Clear")
  tab.click("Scatter a patch")
  tab
}

test "a damaged meadow is announced, and the examples open as usual" {
  tab = open_with_own_work()
  cut_short(tab, ["meadow"])
  tab.reload()
  expect losses_shown(tab) == (true, false) and tab.count(css(".page .line")) == 1
}

test "damaged examples are announced, and the meadow opens as usual" {
  tab = open_with_own_work()
  planted = drawn_plants(tab)
  cut_short(tab, ["sketchbook"])
  tab.reload()
  expect losses_shown(tab) == (false, true) and drawn_plants(tab) == planted
}

type Damage = cut | emptied | wrong_shape | broken_rule

fn Damage.done_to(self, text: Str) -> Text {
  match self {
    :cut => text[..text.size / 2]
    :emptied => ""
    :wrong_shape => "[7]"
    :broken_rule => text.replace(`"x":`, `"x":9999`)
  }
}

test "whatever is lost, and whenever, the page names just that until it's dismissed" {
  set_time_limit(120s)
  (damage, is_heard) = (Damage.all[each(0..Damage.all.size)], each(false, true))
  lost = each((true, false), (false, true), (true, true))
  tab = open_with([[stroke_through([(200, 380), (200, 180)])]])
  for button in ["Rest goat", "Clear", "Scatter a patch"] { tab.click(button) }
  expect losses_shown(tab) == (false, false)
  for (key, is_lost) in [("meadow", lost.0), ("sketchbook", lost.1)] {
    text = tab.stored(:local, key) else panic("nothing is saved")
    if is_lost {
      tab.store(:local, key, damage.done_to(text), is_heard: is_heard)
    }
  }

  if not is_heard {
    tab.reload()
    tab.click("Rest goat")
  }

  expect losses_shown(tab) == lost
  for button in ["Clear", "Add one"] { tab.click(button) }
  wait(1m)
  expect losses_shown(tab) == lost
  while tab.count(css(".toast")) > 0 { tab.click(css(".toast:first-child button")) }
  expect losses_shown(tab) == (false, false)
}

test "a first visit and a sound save say nothing of a loss" {
  tab = open_tab("/")
  expect losses_shown(tab) == (false, false)
  for button in ["Clear", "Add one"] { tab.click(button) }
  tab.reload()
  expect losses_shown(tab) == (false, false)
}

test "the notice of a loss is in view without scrolling" {
  (width, height) = each((1280, 800), (390, 700))
  tab = open_with_own_work()
  tab.resize(width, height)
  cut_short(tab, ["meadow", "sketchbook"])
  tab.reload()
  notices = tab.bounding_boxes(css(".toast"))
  expect notices.size == 2 and notices.all(box => is_in_view(box, width, height))
}

test "clearing the meadow that stands in for a damaged one is saved" {
  tab = open_with_own_work()
  cut_short(tab, ["meadow"])
  damaged = tab.stored(:local, "meadow")
  tab.reload()
  tab.click("Clear")
  tab.reload()
  expect plant_count(tab) == 0 and losses_shown(tab) == (false, false)
  expect tab.stored(:local, "meadow.unread") == damaged
}

fn strokes_of(sample: Sample) -> List<Int> { sample.examples().map(example => example.size) }

// Clovers and toadstools from one brush, with five specimens.
fn old_meadow() -> Meadow {
  var meadow = Meadow(), rng = random.new(1)
  for (sample, x, wanted) in [(Sample.clovers, 200.0, 2), (Sample.toadstools, 1000.0, 5)] {
    seeds = seeds_of(sample.examples())
    meadow.sow(Patch { x, y: 400.0, radius: 90.0 }, 12, seeds, edit rng)
    _ = meadow.request_rare(wanted, seeds, edit rng)
  }

  meadow
}

test "a save from before the shelf is one brush, and stand-ins keep the plants of lost ones" {
  set_time_limit(120s)
  tab = open_resting()
  old_text = json.encode(old_meadow()).replace(`,"owner":0`, "")
  expect not old_text.contains("owner")
  tab.store(:local, "meadow", old_text, is_heard: false)
  tab.store(
    :local,
    "sketchbook",
    json.encode(Sketchbook { pages: Sample.toadstools.examples() }),
    is_heard: false,
  )
  tab.reload()
  expect brush_names(tab) == ["My brush"] and tallies(tab) == [(old_meadow().size(), 5)]
  expect number_shown(tab) == "5" and tab.count(css(".toast")) == 0
  expect strokes_by_page(tab) == strokes_of(:toadstools)

  add_brush(tab, "Tulips")
  drag_through(tab, ".meadow", [(600, 400)])
  ask_for(tab, 2)
  expect saved_meadow(tab).plants().filter(plant => plant.owner == 0) == old_meadow().plants()
  (planted, counted) = (saved_meadow(tab), tallies(tab))
  is_shelf_lost = each(false, true)
  if is_shelf_lost { tab.store(:local, "shelf", "[7]", is_heard: false) }
  cut_short(tab, ["sketchbook", "sketchbook-1"])
  tab.reload()
  expect tab.is_visible(lost_examples) and tab.is_visible(lost_shelf) == is_shelf_lost
  expect brush_names(tab)
    == if is_shelf_lost { ["Stand-in", "Stand-in 2"] } else { ["My brush", "Tulips"] }
  expect tallies(tab) == counted and counted.map(it => it.1) == [5, 2]
  expect plant_count(tab) == planted.size() and tab.count(css(".brush .badge")) == 2

  // They stay on the shelf without their plants, and can be given them back.
  tab.click("Clear")
  expect tallies(tab) == [(0, 0), (0, 0)]
  tab.click("Undo in the meadow")
  tab.reload()
  expect saved_meadow(tab) == planted and tallies(tab) == counted
}

// Clovers and tulips have plants, and toadstools have none.
fn open_with_three() -> BrowserTab {
  tab = open_resting()
  add_brush(tab, "Tulips")
  ask_for(tab, 2)
  add_brush(tab, "Toadstools")
  tab
}

test "one brush's damaged examples are named, once, and the others open as usual" {
  set_time_limit(120s)
  tab = open_with_three()
  is_heard = each(false, true)
  cut_short(tab, ["sketchbook-1"], is_heard: is_heard)
  if not is_heard { tab.reload() }
  damaged = tab.stored(:local, "sketchbook-1")
  notice = "Your saved examples couldn't be read for “Tulips”, so the sample clovers stand in."
  expect tab.is_visible(notice) and strokes_by_page(tab) == strokes_of(:toadstools)
  expect tallies(tab) == [(227, 3), (2, 2), (0, 0)]

  choose_brush(tab, "Tulips")
  tab.click("Add one")
  expect tab.count(css(".toast")) == 1 and tab.count(css(".brush .badge")) == 0
  tab.reload()
  expect tab.count(css(".toast")) == 0 and tab.stored(:local, "sketchbook-1.unread") == damaged
}

test "a damaged shelf loses only the names, and doesn't bring back a removed brush" {
  set_time_limit(120s)
  tab = open_with_three()
  add_brush(tab, "Clovers")
  remove_brush(tab)
  cut_short(tab, ["shelf"])
  tab.reload()
  expect tab.is_visible(lost_shelf) and tab.count(css(".toast")) == 1
  expect tallies(tab) == [(227, 3), (2, 2), (0, 0)]
  choose_brush(tab, "Stand-in 3")
  tab.reload()
  expect strokes_by_page(tab) == strokes_of(:toadstools) and tab.count(css(".toast")) == 0
}

test "a shelf that's damaged while the page is open is saved again with her next change" {
  set_time_limit(120s)
  tab = open_with_three()
  cut_short(tab, ["shelf"], is_heard: true)
  expect tab.is_visible(lost_shelf)
  tab.click("Add one")
  tab.reload()
  expect brush_names(tab) == ["Clovers", "Tulips", "Toadstools"] and tab.count(css(".toast")) == 0
}

test "the first meadow, in place of a damaged one, isn't given to the tulips" {
  set_time_limit(120s)
  tab = open_with_three()
  choose_brush(tab, "Clovers")
  remove_brush(tab)
  add_brush(tab, "Tulips")
  cut_short(tab, ["meadow"])
  tab.reload()
  expect brush_names(tab) == ["Tulips", "Toadstools", "Tulips 2", "Stand-in"]
  expect tallies(tab) == [(0, 0), (0, 0), (0, 0), (227, 3)]
}
