// Several brushes in several tabs.
import random
import test_tabs { css }
import ./page_helpers {
  add_brush, ask_for, brush_names, in_hand, open_resting, plant_count, remove_brush, tallies,
}

with test_tabs

test "a tab that hears of new plants before their brush makes no stand-in" {
  set_time_limit(120s)
  (awake, asleep) = (open_resting(browser: "other"), open_resting())
  add_brush(awake, "Tulips")
  ask_for(awake, 2)
  for key in ["sketchbook-1", "shelf", "meadow"] {
    asleep.store(:local, key, awake.stored(:local, key), is_heard: key == "meadow")
  }

  expect brush_names(asleep) == ["Clovers", "Tulips"] and asleep.count(css(".toast")) == 0
}

// A brush as a plain model has it.
data Shelved { name: Text, pages: Int, plants: Int = 0, specimens: Int = 0 }

table Step | button: Str {
  add      | "Add a brush"
  remove   | "Remove this brush"
  choose   | ""
  reload   | ""
  tear_out | "Remove this example"
  scatter  | "Scatter a patch"
  more     | "One more rare specimen"
  fewer    | "One fewer rare specimen"
  hide     | "Hide again"
}

test "random work with several brushes in two tabs agrees with a plain list" {
  set_time_limit(240s)
  var rng = random.new(each(0..3))
  var steps: List<Step> = Step.all.repeat(3) + [Step.add, :add, :choose, :more, :more]
  rng.shuffle(edit steps)
  tabs = [open_resting(), open_resting()]
  tabs[0].click("Clear")
  var model: List<Shelved> = [Shelved { name: "Clovers", pages: 5 }], at = 0
  for step in steps {
    tab = tabs[rng.below(2)]
    if step == :add and model.size == 6 { continue }
    if step.button != "" and tab.is_disabled(step.button) { continue }
    before = plant_count(tab)
    match step {
      :add => {
        add_brush(tab, "Tulips")
        model.push(Shelved { name: in_hand(tab), pages: 4 })
        at = model.size - 1
      }
      :remove => {
        remove_brush(tab)
        _ = model.remove(at)
        at = max(at - 1, 0)
      }
      :choose => {
        at = rng.below(model.size)
        tab.click(css(".brush:nth-child({at + 1})"))
      }
      :reload => tab.reload()
      else => tab.click(step.button)
    }

    edit chosen = model[at]
    if step is :scatter | :more | :fewer { chosen.plants += plant_count(tab) - before }
    if step == :more { chosen.specimens += 1 }
    if step == :fewer { chosen.specimens -= 1 }
    if step == :tear_out { chosen.pages = max(chosen.pages - 1, 1) }
    for either in tabs {
      expect brush_names(either) == model.map(it => it.name) and in_hand(either) == model[at].name
      expect tallies(either) == model.map(it => (it.plants, it.specimens))
      expect plant_count(either) == model.sum(it => it.plants)
      expect either.count(css(".page")) == model[at].pages and either.count(css(".toast")) == 0
    }
  }
}
