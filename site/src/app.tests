import json
import random
import test_tabs { BrowserTab, css, open_tab, wait }
import ./artwork { svg_of }
import ./helpers { scrawl, square, stroke_through }
import ./neat { neat_clover }
import ./page_helpers {
  DrawnPlant, attribute_of, cut_short, drag_through, drawn_plants, is_in_view, lost_examples,
  open_with, plant_count, saved_meadow,
}
import ./shelf { Shelf }
import ./sketch { Example, Point, Stroke, spot_of }
import ./timeline { Planting, Timeline }

with test_tabs

table Step | button: Str {
  brush    | ""
  lift     | ""
  reload   | ""
  plant    | "Plant"
  weed     | "Weed"
  scatter  | "Scatter a patch"
  more     | "One more rare specimen"
  fewer    | "One fewer rare specimen"
  hide     | "Hide again"
  regrow   | "Regrow"
  clear    | "Clear"
  undo     | "Undo in the meadow"
  redo     | "Redo in the meadow"
}

// The buttons are pressed by keyboard, so that they can come while the brush is down.
test "random steps in the meadow agree with a plain timeline" {
  set_time_limit(240s)
  var rng = random.new(each(0..3))
  var steps: List<Step> = Step.all[..] + Step.all
  for _ in 0..6 {
    steps.extend([Step.brush, :brush, :more, :regrow, :undo, :redo])
  }

  rng.shuffle(edit steps)

  // An ordinary plant is one stroke, and a rare one is two. Large ones are few, and quick to read.
  stalk = stroke_through([(200, 380), (200, 180)])
  tab = open_with([[stalk, square(180, 140, 40)], [stalk]])
  tab.click("Clear")
  reload_with_large_plants(tab)
  var model = Timeline(Planting(List<DrawnPlant>())), is_down = false, is_weeding = false
  for step in steps {
    before = copy model.now.plants
    if step.button != "" and tab.is_disabled(step.button) { continue }
    match step {
      :brush => {
        tab.point_at(css(".meadow"), 400.0 + 400.0 * rng.float(), 400.0)
        if not is_down { tab.pointer_down() }
        is_down = true
      }
      :lift | :reload => {
        if is_down { tab.pointer_up() }
        is_down = false
      }
      else => tab.press_in(step.button, "enter")
    }

    if step == :reload { reload_with_large_plants(tab) }
    after = drawn_plants(tab)
    is_mid_sweep = step is :brush | :plant | :weed
    if not is_mid_sweep { model.end_step() }
    model.now.plants = after
    match step {
      :brush if is_weeding => expect after.all(plant => before.has(plant))
      :brush | :scatter | :more => expect after.filter(plant => before.has(plant)) == before
      :lift | :reload | :plant | :weed => expect after == before
      :regrow =>
        expect after != before and after.map(it => it.transform) == before.map(it => it.transform)
      else => {}
    }

    match step {
      :plant | :weed => is_weeding = step == :weed
      :reload => {
        model = Timeline(model.now)
        is_weeding = false
      }
      :more => model.now.wanted[0] += 1
      :fewer => model.now.wanted[0] -= 1
      :clear => model.now.wanted[0] = 0
      :undo => model.travel(-1)
      :redo => model.travel(1)
      else => {}
    }

    if not is_mid_sweep { model.end_step() }
    expect after == model.now.plants
    expect after.count(plant => plant.strokes.size == 2) == model.now.wanted[0]
    expect tab.texts(css("output")) == ["{model.now.wanted[0]}"]
    expect tab.is_enabled(Step.undo.button) == (model.at > 0)
    expect tab.is_enabled(Step.redo.button) == (model.at < model.versions.size - 1)
  }
}

fn reload_with_large_plants(tab: BrowserTab) {
  tab.reload()
  tab.type("Plant size", "140")
}

// Fills the meadow, and expects to get all of it back from a reload.
fn fill_and_reload(tab: BrowserTab) {
  tab.click("Rest goat")
  tab.click("Clear")
  tab.type("Plant size", "30")
  for _ in 0..24 { tab.click("One more rare specimen") }
  while tab.is_enabled("Scatter a patch") { tab.click("Scatter a patch") }
  (plants, strokes) = (plant_count(tab), tab.count(css(".meadow .plant path")))
  tab.click("Save SVG")
  picture = tab.downloads()[0].text()
  expect svg_of(saved_meadow(tab), json.decode<Shelf>(tab.stored(:local, "shelf") else ""))
    == picture

  tab.reload()
  expect tab.is_visible("The meadow is full. Weed some to make room.")
  expect plant_count(tab) == plants and tab.count(css(".meadow .plant path")) == strokes
  expect tab.texts(css("output")) == ["24"]
  tab.click("Save SVG")
  expect tab.downloads().last()?.text() == picture
}

test "a meadow that's full of clovers is saved and comes back whole" {
  set_time_limit(240s)
  tab = open_tab("/")
  fill_and_reload(tab)
  expect plant_count(tab) == 1224 and tab.count(css(".meadow .plant path")) == 1200 * 7 + 24 * 9
}

// A zigzag across the pad, with a point every 5 units or so, as a slow hand would leave.
fn long_stroke(edit rng: random.Rng) -> Stroke {
  corners = scrawl(9, edit rng).points.map(spot_of)
  spots = List.filled_by(800, i => corners[i / 100].mix(corners[i / 100 + 1], F64(i % 100) / 100.0))
  Stroke { points: spots.map(spot => Point.near(spot.x, spot.y)), ink: :clover }.thinned()
}

// Together these take about 4.6 MB, of the 5 MB that a browser allows.
test "a full sketchbook of long strokes and a meadow that's full of them are both saved" {
  set_time_limit(240s)
  var rng = random.new(1)
  page = List.filled_by(30, _ => long_stroke(edit rng))
  var pages = List.filled(8, page)
  pages[0].truncate(29)
  tab = open_with(pages)
  drag_through(tab, ".pad", [(100, 50), (100, 90)])
  fill_and_reload(tab)
  expect tab.count(css(".page .line")) == 8 * 30 and tab.count(css(".page .halo")) == 1
}

test "a nearly upright four-leaf clover shows its matches, and only its bottom leaf glows" {
  leaning = neat_clover([-110.0, -10.0, 90.0])
  clovers = [leaning, leaning, neat_clover([-75.0, 15.0, 105.0, 195.0])]
  tab = open_with(clovers)
  tab.click("Show matches")

  // A leaf is known by its notch, which is halfway round its outline.
  selectors = clovers.map(clover => clover.map(stroke => {
    point = stroke.points[stroke.points.size / 2]
    "[points*=' {point.x},{point.y}']"
  }))

  colors = List.filled_by(3, i => List.filled_by(3, leaf => {
    attribute_of(tab, ".page:nth-child({i + 1}) .line{selectors[i][leaf + 1]}", "stroke")
  }))

  expect colors[0] == colors[2] and colors[1] == colors[2] and Set.of(colors[0]).size == 3
  expect tab.count(css(".page .halo")) == 1
  expect tab.count(css(".page:nth-child(3) .halo{selectors[2][4]}")) == 1
}

// Presses an arrow key a few times, and returns each point that it leads to.
fn walk_by_keys(
  tab: BrowserTab,
  from: (Int, Int),
  step: Int,
  edit rng: random.Rng,
) -> List<(Int, Int)> {
  (key, across, down) =
    [("left", -1, 0), ("right", 1, 0), ("up", 0, -1), ("down", 0, 1)][rng.below(4)]
  List.filled_by(rng.between(1, 3), i => {
    tab.press(key)
    (from.0 + (i + 1) * step * across, from.1 + (i + 1) * step * down)
  })
}

test "the keyboard draws, erases and weeds just as a pointer does at the same points" {
  set_time_limit(120s)
  var rng = random.new(each(0..3))
  (by_keys, by_hand) = (open_tab("/"), open_tab("/", browser: "other"))
  var nib = (200, 200)
  by_keys.focus(css(".pad"))
  for _ in 0..2 {
    var path: List<(Int, Int)> = [nib]
    by_keys.press("enter")
    for _ in 0..2 {
      path.append(walk_by_keys(by_keys, nib, 10, edit rng))
      nib = path[path.size - 1]
    }

    by_keys.press("space")
    drag_through(by_hand, ".pad", path)
  }

  for tab in [by_keys, by_hand] { tab.press_in("Eraser", "enter") }
  by_keys.press_in(css(".pad"), "enter")
  drag_through(by_hand, ".pad", [nib])
  expect by_keys.count(css(".pad .line")) == 10
  expect by_keys.stored(:local, "sketchbook") == by_hand.stored(:local, "sketchbook")

  for tab in [by_keys, by_hand] {
    tab.type("Brush width", "180")
    tab.press_in("Weed", "enter")
  }

  before = plant_count(by_keys)
  by_keys.focus(css(".meadow"))
  for _ in 0..6 { by_keys.press("down") }
  spot = walk_by_keys(by_keys, (600, 520), 20, edit rng).last() else panic("no key was pressed")
  by_keys.press("enter")
  drag_through(by_hand, ".meadow", [spot])
  expect plant_count(by_keys) < before
  expect by_keys.stored(:local, "meadow") == by_hand.stored(:local, "meadow")
}

const lost_meadow = "Your saved meadow couldn't be read, so this is the first meadow again."

fn losses_shown(tab: BrowserTab) -> (Bool, Bool) {
  (tab.is_visible(lost_meadow), tab.is_visible(lost_examples))
}

fn open_with_own_work() -> BrowserTab {
  tab = open_with([[stroke_through([(200, 380), (200, 180)])]])
  tab.click("Clear")
  tab.click("Scatter a patch")
  tab
}

test "a damaged meadow is announced, and the examples open as usual" {
  tab = open_with_own_work()
  cut_short(tab, ["meadow"])
  tab.reload()
  expect losses_shown(tab) == (true, false) and tab.count(css(".page .line")) == 1
}

test "damaged examples are announced, and the meadow opens as usual" {
  tab = open_with_own_work()
  planted = drawn_plants(tab)
  cut_short(tab, ["sketchbook"])
  tab.reload()
  expect losses_shown(tab) == (false, true) and drawn_plants(tab) == planted
}

type Damage = cut | emptied | wrong_shape | broken_rule

fn Damage.done_to(self, text: Str) -> Text {
  match self {
    :cut => text[..text.size / 2]
    :emptied => ""
    :wrong_shape => "[7]"
    :broken_rule => text.replace(`"x":`, `"x":9999`)
  }
}

test "whatever is lost, and whenever, the page names just that until it's dismissed" {
  set_time_limit(120s)
  (damage, is_heard) = (Damage.all[each(0..Damage.all.size)], each(false, true))
  lost = each((true, false), (false, true), (true, true))
  tab = open_with([[stroke_through([(200, 380), (200, 180)])]])
  for button in ["Rest goat", "Clear", "Scatter a patch"] { tab.click(button) }
  expect losses_shown(tab) == (false, false)
  for (key, is_lost) in [("meadow", lost.0), ("sketchbook", lost.1)] {
    text = tab.stored(:local, key) else panic("nothing is saved")
    if is_lost {
      tab.store(:local, key, damage.done_to(text), is_heard: is_heard)
    }
  }

  if not is_heard {
    tab.reload()
    tab.click("Rest goat")
  }

  expect losses_shown(tab) == lost
  for button in ["Clear", "Add one"] { tab.click(button) }
  wait(1m)
  expect losses_shown(tab) == lost
  while tab.count(css(".toast")) > 0 { tab.click(css(".toast:first-child button")) }
  expect losses_shown(tab) == (false, false)
}

test "a first visit and a sound save say nothing of a loss" {
  tab = open_tab("/")
  expect losses_shown(tab) == (false, false)
  for button in ["Clear", "Add one"] { tab.click(button) }
  tab.reload()
  expect losses_shown(tab) == (false, false)
}

test "the notice of a loss is in view without scrolling" {
  (width, height) = each((1280, 800), (390, 700))
  tab = open_with_own_work()
  tab.resize(width, height)
  cut_short(tab, ["meadow", "sketchbook"])
  tab.reload()
  notices = tab.bounding_boxes(css(".toast"))
  expect notices.size == 2 and notices.all(box => is_in_view(box, width, height))
}

test "clearing the meadow that stands in for a damaged one is saved" {
  tab = open_with_own_work()
  cut_short(tab, ["meadow"])
  damaged = tab.stored(:local, "meadow")
  tab.reload()
  tab.click("Clear")
  tab.reload()
  expect plant_count(tab) == 0 and losses_shown(tab) == (false, false)
  expect tab.stored(:local, "meadow.unread") == damaged
}
