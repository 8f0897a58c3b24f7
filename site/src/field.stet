// The state of the meadow: what's planted, the brush that's in hand, and the steps to undo.
import random
import storage
import extra/undo
import ./curve { Spot }
import ./desk
import ./ground { Patch, Place }
import ./growth { Leeway }
import ./meadow { Meadow, Seeds }
import ./sliders
import ./welcome { first_meadow }

pub type Tool = plant | weed

// One press of the brush. It has the meadow as it was, so that it can be undone as one step.
data Sweep { pointer: Int, last_dab: Spot, before: Meadow }

live saved = storage.slot("meadow", Meadow(), on.outside_change: follow_other_tab())

pub var current: Meadow = @saved.found else first_meadow()
pub var history = undo.History<Meadow>.new(max_steps: 60)
pub var tool = Tool.plant
pub var patch_radius = 70
pub var plant_size = 56
var sweep: Sweep? = none
var rng = random.new(Random.below(1_000_000_000))

pub live seeds = Seeds { brush: desk.learned, leeways: sliders.leeways, size: @plant_size }

pub fn choose_tool(chosen: Tool) { @tool = chosen }
pub fn set_patch_radius(radius: Int) { @patch_radius = radius }
pub fn set_plant_size(size: Int) { @plant_size = size }

pub fn press(pointer: Int, at: Spot) {
  if @sweep is not none { return }
  @sweep = Sweep { pointer, last_dab: at, before: @current }
  dab(at, 14)
}

// A quick hand reports few moves, so this dabs all along the way.
pub fn drag(pointer: Int, to: Spot) {
  stride = F64(@patch_radius) / 2.0
  while @sweep is some(sweep)
      and sweep.pointer == pointer
      and (to - sweep.last_dab).length() >= stride {
    at = sweep.last_dab + (to - sweep.last_dab).normalize_or_zero() * stride
    if edit @sweep is some(held) { held.last_dab = at }
    dab(at, 7)
  }
}

pub fn release(pointer: Int) {
  if @sweep?.pointer == pointer { end_sweep() }
}

fn end_sweep() {
  if @sweep.take() is some(ended) { record(ended.before) }
}

// A brush that is wider than usual throws more seeds.
fn dab(at: Spot, usual_tries: Int) {
  patch = Patch { x: at.x, y: at.y, radius: F64(@patch_radius) }
  match @tool {
    :plant => @current.sow(patch, usual_tries * @patch_radius / 70, @seeds, edit @rng)
    :weed => @current.weed(patch)
  }
}

pub fn scatter() {
  before = begin_step()
  patch = Patch.around(Place.anywhere(edit @rng), 190.0)
  @current.sow(patch, 120, @seeds, edit @rng)
  record(before)
}

pub fn request_rare(wanted: Size) {
  before = begin_step()
  if @current.request_rare(wanted, @seeds, edit @rng) { record(before) }
}

pub fn hide_again() {
  before = begin_step()
  @current.hide_again(edit @rng)
  record(before)
}

pub fn clear() {
  before = begin_step()
  @current = Meadow()
  record(before)
}

pub fn step_back() {
  end_sweep()
  if @history.undo(edit @current) { @saved.set(@current) }
}

pub fn step_forward() {
  end_sweep()
  if @history.redo(edit @current) { @saved.set(@current) }
}

// A key or a second finger can act while the brush is still down.
fn begin_step() -> Meadow {
  end_sweep()
  @current
}

fn record(before: Meadow) {
  if before == @current { return }
  @history.record(before)
  @saved.set(@current)
}

fn follow_other_tab() {
  @current = @saved.found else first_meadow()
  @sweep = none
  @history.clear()
}
