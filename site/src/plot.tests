import vectors { vec2 }
import ./helpers { arrangement, seeds_of, stalks, stroke_through }
import ./timeline { Planting, Timeline }

test "a request that's made while the brush is down ends the sweep, and each is a step to undo" {
  seeds = stalks(true)
  var plot = Plot(Meadow(), random.new(1))
  plot.press(1, vec2(300.0, 400.0), 70, seeds)
  swept = copy plot.meadow
  expect plot.request_rare(2, seeds)
  plot.drag(1, vec2(900.0, 400.0), 70, seeds)
  expect not plot.release(1)
  expect swept.size() > 0 and plot.meadow.ordinary == swept.ordinary
  expect plot.step_back() and plot.meadow == swept
  expect plot.step_back() and plot.meadow == Meadow()
  expect not plot.step_back()
}

test "a regrowth that happens to repeat the same drawing is still a step to undo" {
  set_time_limit(120s)
  seeds = seeds_of([[stroke_through([(200, 380), (200, 180)])]])
  var meadow = Meadow(), rng = random.new(1)
  meadow.sow(Patch { x: 600.0, y: 400.0, radius: 9.0 }, 1, seeds, edit rng)
  var plot = Plot(meadow, rng), before = Meadow()
  while plot.meadow != before {
    before = plot.meadow
    expect plot.regrow(seeds) == (true, :regrown)
  }

  expect plot.step_back() and plot.meadow == before
}

test "the last 60 steps can be undone" {
  seeds = stalks(true)
  var plot = Plot(Meadow(), random.new(1))
  for i in 1..=65 { expect plot.request_rare(i % 10, seeds) }
  for _ in 0..60 { expect plot.step_back() }
  expect plot.meadow.rare.size == 5 and not plot.step_back()
}

// A meadow with plants all over it, and the weeding tool in hand.
fn overgrown() -> Plot {
  var meadow = Meadow(), rng = random.new(1)
  meadow.sow(Patch { x: 600.0, y: 400.0, radius: 700.0 }, 400, stalks(true), edit rng)
  var plot = Plot(meadow, rng)
  plot.choose_tool(:weed)
  plot
}

test "a short drag with a wide brush weeds all that the ring ends up over" {
  var plot = overgrown()
  plot.press(1, vec2(400.0, 400.0), 180, stalks(true))
  plot.drag(1, vec2(485.0, 400.0), 180, stalks(true))
  expect not plot.meadow.ordinary.any(plant => plant.place.distance_to(485.0, 400.0) <= 180.0)
}

// How far a place is from the line between two spots, as it's measured on the ground.
fn distance_from_line(place: Place, from: Spot, to: Spot) -> F64 {
  spots = List.filled_by(201, i => from.mix(to, F64(i) / 200.0))
  spots.map(spot => place.distance_to(spot.x, spot.y)).min() else panic("a line has no spots")
}

const overgrown_meadow = overgrown().meadow

type Radius = Int where 20 <= it <= 180

// The brush dabs along its way, so it may miss a plant that only the very edge of its ring crossed.
test "a weeding sweep takes what its ring passed over, and nothing else" (
  radius: Radius,
  seed: u32,
) {
  set_time_limit(120s)
  var rng = random.new(seed), plot = Plot(overgrown_meadow, random.new(1))
  var path: List<Spot> = [vec2(600.0, 400.0)]
  plot.choose_tool(:weed)
  plot.press(1, path[0], radius, with_bud)
  for i in 0..3 {
    path.push(path[i] + vec2(rng.float() - 0.5, rng.float() - 0.5) * 300.0)
    plot.drag(1, path[i + 1], radius, with_bud)
  }

  left = Set.of(plot.meadow.ordinary.map(plant => plant.id))
  for plant in overgrown_meadow.ordinary {
    gaps = List.filled_by(3, i => distance_from_line(plant.place, path[i], path[i + 1]))
    if gaps.any(gap => gap < 0.9 * F64(radius)) { expect not left.has(plant.id) }
    if gaps.all(gap => gap > F64(radius) + 1.0) { expect left.has(plant.id) }
  }
}

type Finger = Int where 1 <= it <= 2
type Column = Int where 0 <= it <= 4
type Wanted = Int where 0 <= it <= 4
type Owner = Int where 0 <= it <= 1
type Button = scatter | request(Wanted) | hide | regrow | clear | undo | redo | uproot

type Step =
  | press(Finger, Column)
  | drag(Finger, Column)
  | release(Finger)
  | choose(MeadowTool)
  | only_own(Bool)
  | redraw
  | take_up(Owner)
  | push(Button)

// These make fewer than 60 steps to undo, so none is forgotten.
type Steps = List<Step> where it.size < 60

test "any few steps agree with a plain timeline" (steps: Steps) {
  set_time_limit(120s)
  check_steps(steps)
}

// Generated lists are mostly too short to redo anything.
test "a long session agrees with a plain timeline" (seed: u32) {
  set_time_limit(120s)
  var rng = random.new(seed)
  check_steps(List.filled_by(59, _ => random_step(edit rng)))
}

fn random_step(edit rng: Rng) -> Step {
  (finger, column) = (rng.between(1, 2), rng.below(5))
  match rng.below(26) {
    0..=2 => :press(finger, column)
    3..=4 => :drag(finger, column)
    5 => :release(finger)
    6..=7 => :choose(MeadowTool.all[rng.below(2)])
    8 => :redraw
    9 => :push(:scatter)
    10..=11 => :push(:request(rng.below(5)))
    12 => :push(:hide)
    13 => :push(:clear)
    14..=16 => :push(:undo)
    17..=19 => :push(:redo)
    20 => :only_own(rng.chance(0.5))
    21 => :push(:uproot)
    22..=23 => :push(:regrow)
    else => :take_up(rng.below(2))
  }
}

const with_bud = Seeds { ..stalks(true), size: 140 }
const without_bud = Seeds { ..stalks(false), size: 140 }

fn check_steps(steps: [Step]) {
  var plot = Plot(Meadow(), random.new(1)), saved = Meadow()
  var model = Timeline(Planting(Meadow()))
  var held: Int? = none
  var tool = MeadowTool.plant
  var has_bud = true
  var owner: Owner = 0, only_own = false
  for step in steps {
    seeds = Seeds { ..if has_bud { with_bud } else { without_bud }, owner }
    (before, arranged) = (plot.meadow.plants(), arrangement(plot.meadow))
    if perform(edit plot, step, seeds) { saved = plot.meadow }
    after = plot.meadow.plants()
    has_kept_all = after.filter(plant => before.has(plant)) == before
    has_brushed = if tool == :plant { has_kept_all } else { after.all(plant => before.has(plant)) }
    if step is :push(_) | :take_up(_) or (step is :release(finger) and held == finger) {
      held = none
      model.end_step()
    }

    model.now.plants = plot.meadow
    match step {
      :press(finger, _) if held is none => {
        held = finger
        expect has_brushed
      }
      :drag(finger, _) if held == finger => expect has_brushed
      :press(_, _) | :drag(_, _) | :release(_) => expect after == before
      :choose(chosen) => tool = chosen
      :only_own(is_on) => only_own = is_on
      :redraw => has_bud = not has_bud
      :take_up(other) => owner = other
      :push(:scatter) => expect has_kept_all and not plot.meadow.ordinary.is_empty()
      :push(:request(count)) => if has_bud or count < model.now.wanted[owner] {
        model.now.wanted[owner] = count
      }
      :push(:hide) => expect after.size == before.size
      :push(:regrow) => {
        expect arrangement(plot.meadow) == arranged
        growing = before.filter(plant => plant.owner == owner and (has_bud or not plant.is_rare()))
        expect before.all(plant => growing.has(plant) or after.has(plant))
        expect (after == before) == growing.is_empty()
      }
      :push(:clear) => model.now.wanted.fill(0)
      :push(:uproot) => {
        expect after.all(plant => plant.owner != owner)
        model.now.wanted[owner] = 0
        model = Timeline(model.now)
      }
      :push(:undo) => model.travel(-1)
      :push(:redo) => model.travel(1)
    }

    if held is none { model.end_step() }
    for id, wanted in model.now.wanted {
      expect after.count(plant => plant.owner == id and plant.figure.strokes.size == 2) == wanted
    }

    is_for_all = step is :push(:hide | :clear | :undo | :redo)
      or (step is :press(_, _) | :drag(_, _) and tool == :weed and not only_own)
    if not is_for_all {
      expect after.filter(it => it.owner != owner) == before.filter(it => it.owner != owner)
    }

    expect plot.meadow == model.now.plants and saved == model.versions[model.at].plants
    expect plot.history.can_undo() == (model.at > 0)
    expect plot.history.can_redo() == (model.at < model.versions.size - 1)
  }
}

// Returns true if the meadow has to be saved.
fn perform(edit plot: Plot, step: Step, seeds: Seeds) -> Bool {
  match step {
    :press(finger, column) => plot.press(finger, spot_in(column), 70, seeds)
    :drag(finger, column) => plot.drag(finger, spot_in(column), 70, seeds)
    :choose(tool) => plot.choose_tool(tool)
    :only_own(is_on) => plot.set_weeds_only_own(is_on)
    :redraw => {}
    :take_up(_) => return plot.end_sweep()
    :release(finger) => return plot.release(finger)
    :push(:scatter) => return plot.scatter(seeds)
    :push(:request(count)) => return plot.request_rare(count, seeds)
    :push(:hide) => return plot.hide_again()
    :push(:regrow) => return plot.regrow(seeds).0
    :push(:clear) => return plot.clear()
    :push(:uproot) => return plot.uproot(seeds.owner)
    :push(:undo) => return plot.step_back()
    :push(:redo) => return plot.step_forward()
  }

  false
}

fn spot_in(column: Column) -> Spot { vec2(400.0 + 100.0 * F64(column), 400.0) }
