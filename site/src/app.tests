// The whole page at once.
import random
import test_tabs { BrowserTab, css }
import ./helpers { square, stroke_through }
import ./page_helpers { DrawnPlant, drawn_plants, open_with }
import ./timeline { Planting, Timeline }

with test_tabs

table Step | button: Str {
  brush    | ""
  lift     | ""
  reload   | ""
  plant    | "Plant"
  weed     | "Weed"
  scatter  | "Scatter a patch"
  more     | "One more rare specimen"
  fewer    | "One fewer rare specimen"
  hide     | "Hide again"
  regrow   | "Regrow"
  clear    | "Clear"
  undo     | "Undo in the meadow"
  redo     | "Redo in the meadow"
}

// The buttons are pressed by keyboard, so that they can come while the brush is down.
test "random steps in the meadow agree with a plain timeline" {
  set_time_limit(240s)
  var rng = random.new(each(0..3))
  var steps: List<Step> = Step.all[..] + Step.all
  for _ in 0..6 {
    steps.extend([Step.brush, :brush, :more, :regrow, :undo, :redo])
  }

  rng.shuffle(edit steps)

  // An ordinary plant is one stroke, and a rare one is two. Large ones are few, and quick to read.
  stalk = stroke_through([(200, 380), (200, 180)])
  tab = open_with([[stalk, square(180, 140, 40)], [stalk]])
  tab.click("Clear")
  reload_with_large_plants(tab)
  var model = Timeline(Planting(List<DrawnPlant>())), is_down = false, is_weeding = false
  for step in steps {
    before = copy model.now.plants
    if step.button != "" and tab.is_disabled(step.button) { continue }
    match step {
      :brush => {
        tab.point_at(css(".meadow"), 400.0 + 400.0 * rng.float(), 400.0)
        if not is_down { tab.pointer_down() }
        is_down = true
      }
      :lift | :reload => {
        if is_down { tab.pointer_up() }
        is_down = false
      }
      else => tab.press_in(step.button, "enter")
    }

    if step == :reload { reload_with_large_plants(tab) }
    after = drawn_plants(tab)
    is_mid_sweep = step is :brush | :plant | :weed
    if not is_mid_sweep { model.end_step() }
    model.now.plants = after
    match step {
      :brush if is_weeding => expect after.all(plant => before.has(plant))
      :brush | :scatter | :more => expect after.filter(plant => before.has(plant)) == before
      :lift | :reload | :plant | :weed => expect after == before
      :regrow =>
        expect after != before and after.map(it => it.transform) == before.map(it => it.transform)
      else => {}
    }

    match step {
      :plant | :weed => is_weeding = step == :weed
      :reload => {
        model = Timeline(model.now)
        is_weeding = false
      }
      :more => model.now.wanted[0] += 1
      :fewer => model.now.wanted[0] -= 1
      :clear => model.now.wanted[0] = 0
      :undo => model.travel(-1)
      :redo => model.travel(1)
      else => {}
    }

    if not is_mid_sweep { model.end_step() }
    expect after == model.now.plants
    expect after.count(plant => plant.strokes.size == 2) == model.now.wanted[0]
    expect tab.texts(css("output")) == ["{model.now.wanted[0]}"]
    expect tab.is_enabled(Step.undo.button) == (model.at > 0)
    expect tab.is_enabled(Step.redo.button) == (model.at < model.versions.size - 1)
  }
}

fn reload_with_large_plants(tab: BrowserTab) {
  tab.reload()
  tab.type("Plant size", "140")
}
