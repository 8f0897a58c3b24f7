import json
import random
import test_tabs { BrowserTab, css }
import ./ground { Patch }
import ./helpers { seeds_of }
import ./meadow { Meadow }
import ./page_helpers {
  add_brush, ask_for, brush_names, choose_brush, cut_short, drag_through, in_hand, lost_examples,
  number_shown, open_resting, plant_count, remove_brush, saved_meadow, strokes_by_page, tallies,
}
import ./samples { Sample }

with test_tabs

const lost_shelf =
  "Your saved list of brushes couldn't be read. A stand-in takes the plants of any that's lost."

fn strokes_of(sample: Sample) -> List<Int> { sample.examples().map(example => example.size) }

// Clovers and toadstools from one brush, with five specimens.
fn old_meadow() -> Meadow {
  var meadow = Meadow(), rng = random.new(1)
  for (sample, x, wanted) in [(Sample.clovers, 200.0, 2), (Sample.toadstools, 1000.0, 5)] {
    seeds = seeds_of(sample.examples())
    meadow.sow(Patch { x, y: 400.0, radius: 90.0 }, 12, seeds, edit rng)
    _ = meadow.request_rare(wanted, seeds, edit rng)
  }

  meadow
}

test "a save from before the shelf is one brush, and stand-ins keep the plants of lost ones" {
  set_time_limit(120s)
  tab = open_resting()
  old_text = json.encode(old_meadow()).replace(`,"owner":0`, "")
  expect not old_text.contains("owner")
  tab.store(:local, "meadow", old_text, is_heard: false)
  tab.store(
    :local,
    "sketchbook",
    json.encode(Sketchbook { pages: Sample.toadstools.examples() }),
    is_heard: false,
  )
  tab.reload()
  expect brush_names(tab) == ["My brush"] and tallies(tab) == [(old_meadow().size(), 5)]
  expect number_shown(tab) == "5" and tab.count(css(".toast")) == 0
  expect strokes_by_page(tab) == strokes_of(:toadstools)

  add_brush(tab, "Tulips")
  drag_through(tab, ".meadow", [(600, 400)])
  ask_for(tab, 2)
  expect saved_meadow(tab).plants().filter(plant => plant.owner == 0) == old_meadow().plants()
  (planted, counted) = (saved_meadow(tab), tallies(tab))
  is_shelf_lost = each(false, true)
  if is_shelf_lost { tab.store(:local, "shelf", "[7]", is_heard: false) }
  cut_short(tab, ["sketchbook", "sketchbook-1"])
  tab.reload()
  expect tab.is_visible(lost_examples) and tab.is_visible(lost_shelf) == is_shelf_lost
  expect brush_names(tab)
    == if is_shelf_lost { ["Stand-in", "Stand-in 2"] } else { ["My brush", "Tulips"] }
  expect tallies(tab) == counted and counted.map(it => it.1) == [5, 2]
  expect plant_count(tab) == planted.size() and tab.count(css(".brush .badge")) == 2

  // They stay on the shelf without their plants, and can be given them back.
  tab.click("Clear")
  expect tallies(tab) == [(0, 0), (0, 0)]
  tab.click("Undo in the meadow")
  tab.reload()
  expect saved_meadow(tab) == planted and tallies(tab) == counted
}

test "a save of only the examples or only the meadow is hers too" {
  set_time_limit(120s)
  tab = open_resting()
  (key, text) = each(("meadow", json.encode(Meadow())), ("sketchbook", `{"pages":[[]]}`))
  tab.store(:local, key, text, is_heard: false)
  tab.reload()
  expect brush_names(tab) == ["My brush"]
}

// Clovers and tulips have plants, and toadstools have none.
fn open_with_three() -> BrowserTab {
  tab = open_resting()
  add_brush(tab, "Tulips")
  ask_for(tab, 2)
  add_brush(tab, "Toadstools")
  tab
}

test "one brush's damaged examples are named, once, and the others open as usual" {
  set_time_limit(120s)
  tab = open_with_three()
  is_heard = each(false, true)
  cut_short(tab, ["sketchbook-1"], is_heard: is_heard)
  if not is_heard { tab.reload() }
  damaged = tab.stored(:local, "sketchbook-1")
  notice = "Your saved examples couldn't be read for “Tulips”, so the sample clovers stand in."
  expect tab.is_visible(notice) and strokes_by_page(tab) == strokes_of(:toadstools)
  expect tallies(tab) == [(227, 3), (2, 2), (0, 0)]

  choose_brush(tab, "Tulips")
  tab.click("Add one")
  expect tab.count(css(".toast")) == 1 and tab.count(css(".brush .badge")) == 0
  tab.reload()
  expect tab.count(css(".toast")) == 0 and tab.stored(:local, "sketchbook-1.unread") == damaged
}

test "a damaged shelf loses only the names, and doesn't bring back a removed brush" {
  set_time_limit(120s)
  tab = open_with_three()
  add_brush(tab, "Clovers")
  remove_brush(tab)
  cut_short(tab, ["shelf"])
  tab.reload()
  expect tab.is_visible(lost_shelf) and tab.count(css(".toast")) == 1
  expect tallies(tab) == [(227, 3), (2, 2), (0, 0)]
  choose_brush(tab, "Stand-in 3")
  tab.reload()
  expect strokes_by_page(tab) == strokes_of(:toadstools) and tab.count(css(".toast")) == 0
}

test "a shelf that's damaged while the page is open is saved again with her next change" {
  set_time_limit(120s)
  tab = open_with_three()
  cut_short(tab, ["shelf"], is_heard: true)
  expect tab.is_visible(lost_shelf)
  tab.click("Add one")
  tab.reload()
  expect brush_names(tab) == ["Clovers", "Tulips", "Toadstools"] and tab.count(css(".toast")) == 0
}

test "the first meadow, in place of a damaged one, isn't given to the tulips" {
  set_time_limit(120s)
  tab = open_with_three()
  choose_brush(tab, "Clovers")
  remove_brush(tab)
  add_brush(tab, "Tulips")
  cut_short(tab, ["meadow"])
  tab.reload()
  expect brush_names(tab) == ["Tulips", "Toadstools", "Tulips 2", "Stand-in"]
  expect tallies(tab) == [(0, 0), (0, 0), (0, 0), (227, 3)]
}

test "a tab that hears of new plants before their brush makes no stand-in" {
  set_time_limit(120s)
  (awake, asleep) = (open_resting(browser: "other"), open_resting())
  add_brush(awake, "Tulips")
  ask_for(awake, 2)
  for key in ["sketchbook-1", "shelf", "meadow"] {
    asleep.store(:local, key, awake.stored(:local, key), is_heard: key == "meadow")
  }

  expect brush_names(asleep) == ["Clovers", "Tulips"] and asleep.count(css(".toast")) == 0
}

// A brush as a plain model has it.
data Shelved { name: Text, pages: Int, plants: Int = 0, specimens: Int = 0 }

table Step | button: Str {
  add      | "Add a brush"
  remove   | "Remove this brush"
  choose   | ""
  reload   | ""
  tear_out | "Remove this example"
  scatter  | "Scatter a patch"
  more     | "One more rare specimen"
  fewer    | "One fewer rare specimen"
  hide     | "Hide again"
}

test "random work with several brushes in two tabs agrees with a plain list" {
  set_time_limit(240s)
  var rng = random.new(each(0..3))
  var steps: List<Step> = Step.all.repeat(3) + [Step.add, :add, :choose, :more, :more]
  rng.shuffle(edit steps)
  tabs = [open_resting(), open_resting()]
  tabs[0].click("Clear")
  var model: List<Shelved> = [Shelved { name: "Clovers", pages: 5 }], at = 0
  for step in steps {
    tab = tabs[rng.below(2)]
    if step == :add and model.size == 6 { continue }
    if step.button != "" and tab.is_disabled(step.button) { continue }
    before = plant_count(tab)
    match step {
      :add => {
        add_brush(tab, "Tulips")
        model.push(Shelved { name: in_hand(tab), pages: 4 })
        at = model.size - 1
      }
      :remove => {
        remove_brush(tab)
        _ = model.remove(at)
        at = max(at - 1, 0)
      }
      :choose => {
        at = rng.below(model.size)
        tab.click(css(".brush:nth-child({at + 1})"))
      }
      :reload => tab.reload()
      else => tab.click(step.button)
    }

    edit chosen = model[at]
    if step is :scatter | :more | :fewer { chosen.plants += plant_count(tab) - before }
    if step == :more { chosen.specimens += 1 }
    if step == :fewer { chosen.specimens -= 1 }
    if step == :tear_out { chosen.pages = max(chosen.pages - 1, 1) }
    for either in tabs {
      expect brush_names(either) == model.map(it => it.name) and in_hand(either) == model[at].name
      expect tallies(either) == model.map(it => (it.plants, it.specimens))
      expect plant_count(either) == model.sum(it => it.plants)
      expect either.count(css(".page")) == model[at].pages and either.count(css(".toast")) == 0
    }
  }
}
