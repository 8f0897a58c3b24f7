// The whole page at once.
import random
import test_tabs { BrowserTab, becomes_true, css }
import vectors { vec2 }
import ./helpers { square, stroke_through }
import ./neat { petal }
import ./page_helpers {
  DrawnPlant, drag_through, draw, drawn_plants, open_blank_page, open_with, plant_count,
}
import ./timeline { Planting, Timeline }

with test_tabs

// A stem, and a ring on top of it.
fn draw_flower(tab: BrowserTab, height: Int) {
  drag_through(tab, ".pad", [(200, 380), (200, 380 - height)])
  draw(tab, petal(vec2(200.0, F64(380 - height)), 0.0, 0.0, 70.0, 70.0))
}

test "README.md's example works as it's shown" {
  set_time_limit(120s)
  tab = open_blank_page(:awake)
  tab.set_frame_rate(4)
  draw_flower(tab, 170)
  tab.click("Add one")
  draw_flower(tab, 250)
  expect tab.has_text(css(".difference h3"), "Height")
  tab.click("Add one")
  draw_flower(tab, 210)
  draw(tab, petal(vec2(200.0, 310.0), 60.0, 0.0, 70.0, 26.0))
  expect tab.count(css(".pad .halo")) == 1 and tab.count(css(".page .halo")) == 1

  drag_through(tab, ".meadow", [(300, 450), (900, 450)])
  flowers = plant_count(tab)
  expect flowers > 10 and tab.count(css(".meadow .plant path")) == 2 * flowers
  tab.click("One more rare specimen")
  expect becomes_true(30s, () => tab.is_visible("Found 1 of 1"))

  tab.click("Save SVG")
  file = tab.downloads()[0]
  groups = file.text().lines().filter(line => line.starts_with("<g "))
  strokes = groups.map(group => group.split_text("<path ").list().size - 1)
  expect file.name == "meadow.svg" and strokes.sorted() == List.filled(flowers, 2) + [3]
}

table Step | button: Str {
  brush    | ""
  lift     | ""
  reload   | ""
  plant    | "Plant"
  weed     | "Weed"
  scatter  | "Scatter a patch"
  more     | "One more rare specimen"
  fewer    | "One fewer rare specimen"
  hide     | "Hide again"
  regrow   | "Regrow"
  clear    | "Clear"
  undo     | "Undo in the meadow"
  redo     | "Redo in the meadow"
}

// The buttons are pressed by keyboard, so that they can come while the brush is down.
test "random steps in the meadow agree with a plain timeline" {
  set_time_limit(240s)
  var rng = random.new(each(0..3))
  var steps: List<Step> = Step.all[..] + Step.all
  for _ in 0..6 {
    steps.extend([Step.brush, :brush, :more, :regrow, :undo, :redo])
  }

  rng.shuffle(edit steps)

  // An ordinary plant is one stroke, and a rare one is two. Large ones are few, and quick to read.
  stalk = stroke_through([(200, 380), (200, 180)])
  tab = open_with([[stalk, square(180, 140, 40)], [stalk]])
  tab.click("Clear")
  reload_with_large_plants(tab)
  var model = Timeline(Planting(List<DrawnPlant>())), is_down = false, is_weeding = false
  for step in steps {
    before = copy model.now.plants
    if step.button != "" and tab.is_disabled(step.button) { continue }
    match step {
      :brush => {
        tab.point_at(css(".meadow"), 400.0 + 400.0 * rng.float(), 400.0)
        if not is_down { tab.pointer_down() }
        is_down = true
      }
      :lift | :reload => {
        if is_down { tab.pointer_up() }
        is_down = false
      }
      else => tab.press_in(step.button, "enter")
    }

    if step == :reload { reload_with_large_plants(tab) }
    after = drawn_plants(tab)
    is_mid_sweep = step is :brush | :plant | :weed
    if not is_mid_sweep { model.end_step() }
    model.now.plants = after
    match step {
      :brush if is_weeding => expect after.all(plant => before.has(plant))
      :brush | :scatter | :more => expect after.filter(plant => before.has(plant)) == before
      :lift | :reload | :plant | :weed => expect after == before
      :regrow =>
        expect after != before and after.map(it => it.transform) == before.map(it => it.transform)
      else => {}
    }

    match step {
      :plant | :weed => is_weeding = step == :weed
      :reload => {
        model = Timeline(model.now)
        is_weeding = false
      }
      :more => model.now.wanted[0] += 1
      :fewer => model.now.wanted[0] -= 1
      :clear => model.now.wanted[0] = 0
      :undo => model.travel(-1)
      :redo => model.travel(1)
      else => {}
    }

    if not is_mid_sweep { model.end_step() }
    expect after == model.now.plants
    expect after.count(plant => plant.strokes.size == 2) == model.now.wanted[0]
    expect tab.texts(css("output")) == ["{model.now.wanted[0]}"]
    expect tab.is_enabled(Step.undo.button) == (model.at > 0)
    expect tab.is_enabled(Step.redo.button) == (model.at < model.versions.size - 1)
  }
}

fn reload_with_large_plants(tab: BrowserTab) {
  tab.reload()
  tab.type("Plant size", "140")
}
