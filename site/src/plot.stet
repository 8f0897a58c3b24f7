// The meadow as it's worked on: the tool in hand, a sweep that's under way, and the steps to undo.
// A method that can finish a step returns true if it did, and the meadow then has to be saved.
import random { Rng }
import extra/undo
import ./geometry { Spot }
import ./ground { Patch, Place }
import ./meadow {
  Meadow, Regrowth, Seeds, can_have, has_as_requested, spares_others, stand_as_before,
}
import ./plant { Plant }
import ./shelf { BrushId }

part undo_proofs

pub type MeadowTool = plant | weed

// One press of the brush. It has the meadow as it was, so that it can be undone as one step.
data Sweep { pointer: Int, last_dab: Spot, before: Meadow }

pub type Plot {
  pub readonly meadow: Meadow,
  pub readonly history: undo.History<Meadow>,
  pub readonly tool: MeadowTool = :plant,
  pub readonly weeds_only_own: Bool = false,
  sweep: Sweep? = none,
  rng: Rng,
}
  claim @history.max_steps > 0
  // Only the listed methods can change any brush's number of rare specimens.
  claim every pub method except [request_rare, clear, uproot, step_back, step_forward, start_from] {
    @meadow.rare.size == old @meadow.rare.size
      and every i, was in old @meadow.rare { @meadow.rare[i].owner == was.owner }
  }
  // Only they, hiding, regrowing and the weeding tool can change a plant that's already there.
  claim every pub method except [
    request_rare,
    clear,
    uproot,
    step_back,
    step_forward,
    start_from,
    hide_again,
    regrow,
  ] {
    if old @tool == :plant { only_gained(old @meadow, @meadow) }
  }

// Every plant is just as it was, and any new ones are ordinary.
spec fn only_gained(was: Meadow, now: Meadow) -> Bool {
  identical(now.rare, was.rare)
    and now.ordinary.size >= was.ordinary.size
    and every i, plant in was.ordinary { identical(now.ordinary[i], plant) }
}

// Every plant that's left is just as it was, and any that have gone were ordinary.
spec fn only_lost(was: Meadow, now: Meadow) -> Bool {
  identical(now.rare, was.rare) and every plant in now.ordinary { was.ordinary.has(plant) }
}

// It's under the brush, and is of a kind that's being weeded.
spec fn is_weed(plant: Plant, at: Spot, radius: Int, only_own: Bool, seeds: Seeds) -> Bool {
  plant.place.distance_to(at.x, at.y) <= F64(radius)
    and (not only_own or plant.owner == seeds.owner)
}

// The meadow as the last finished step left it, which is the one that's saved.
spec fn settled(plot: Plot) -> Meadow {
  if plot.sweep is some(sweep) { sweep.before } else { plot.meadow }
}

pub fn Plot.new(take meadow: Meadow, take rng: Rng) -> Plot {
  Plot { meadow, history: undo.History<Meadow>.new(max_steps: 60), rng }
}

pub fn Plot.choose_tool(edit self, tool: MeadowTool) { @tool = tool }
pub fn Plot.set_weeds_only_own(edit self, is_on: Bool) { @weeds_only_own = is_on }

pub fn Plot.press(edit self, pointer: Int, at: Spot, radius: Int, seeds: Seeds) {
  claim if old @tool == :weed { only_lost(old @meadow, @meadow) }
  claim if old @tool == :plant or old @weeds_only_own {
    spares_others(old @meadow, @meadow, seeds.owner)
  }

  claim if old @tool == :weed and old @sweep is none {
    identical(
      @meadow.ordinary,
      (old @meadow.ordinary).filter(
        plant => not is_weed(plant, at, radius, old @weeds_only_own, seeds)
      ),
    )
  }

  claim settled(self) == settled(old self)

  if @sweep is not none { return }
  @sweep = Sweep { pointer, last_dab: at, before: @meadow }
  @dab(at, 14, radius, seeds)
}

// A quick hand reports few moves, so this dabs all along the way.
pub fn Plot.drag(edit self, pointer: Int, to: Spot, radius: Int, seeds: Seeds) {
  claim if old @tool == :weed { only_lost(old @meadow, @meadow) }
  claim if old @tool == :plant or old @weeds_only_own {
    spares_others(old @meadow, @meadow, seeds.owner)
  }

  claim if old @tool == :weed and (old @sweep)?.pointer == pointer {
    every plant in @meadow.ordinary { not is_weed(plant, to, radius, old @weeds_only_own, seeds) }
  }

  claim settled(self) == settled(old self)

  stride = F64(radius) / 2.0
  while @sweep is some(sweep)
      and sweep.pointer == pointer
      and (to - sweep.last_dab).length() >= stride {
    @dab(sweep.last_dab + (to - sweep.last_dab).normalize_or_zero() * stride, 7, radius, seeds)
  }

  // Planting waits for a whole stride, or a slow hand would sow more thickly. Weeding needn't.
  if @tool == :weed and @sweep?.pointer == pointer { @dab(to, 7, radius, seeds) }
}

pub fn Plot.release(edit self, pointer: Int) -> Bool {
  claim @sweep?.pointer != pointer
  claim result or settled(self) == settled(old self)

  @sweep?.pointer == pointer and @end_sweep()
}

// A brush that is wider than usual throws more seeds.
fn Plot.dab(edit self, at: Spot, usual_tries: Int, radius: Int, seeds: Seeds) {
  if edit @sweep is some(held) { held.last_dab = at }
  patch = Patch { x: at.x, y: at.y, radius: F64(radius) }
  match @tool {
    :plant => @meadow.sow(patch, usual_tries * radius / 70, seeds, edit @rng)
    :weed => @meadow.weed(patch, only: if @weeds_only_own { seeds.owner } else { none })
  }
}

pub fn Plot.scatter(edit self, seeds: Seeds) -> Bool {
  claim only_gained(old @meadow, @meadow)
  claim spares_others(old @meadow, @meadow, seeds.owner)
  claim result or settled(self) == settled(old self)

  @take_step((edit meadow, edit rng) => {
    patch = Patch.around(Place.anywhere(edit rng), 190.0)
    meadow.sow(patch, 120, seeds, edit rng)
  })
}

pub fn Plot.request_rare(edit self, wanted: Size, seeds: Seeds) -> Bool {
  claim if can_have(old @meadow, wanted, seeds) {
    has_as_requested(old @meadow, @meadow, wanted, seeds.owner)
  } else {
    identical(@meadow, old @meadow)
  }

  claim spares_others(old @meadow, @meadow, seeds.owner)
  claim identical(@meadow.ordinary, old @meadow.ordinary)
  claim result or settled(self) == settled(old self)

  @take_step((edit meadow, edit rng) => { _ = meadow.request_rare(wanted, seeds, edit rng) })
}

pub fn Plot.hide_again(edit self) -> Bool {
  claim every i, was in old @meadow.rare { identical(@meadow.rare[i].figure, was.figure) }
  claim identical(@meadow.ordinary, old @meadow.ordinary)
  claim result or settled(self) == settled(old self)

  @take_step((edit meadow, edit rng) => meadow.hide_again(edit rng))
}

// Also returns how it went. It's a step even if every plant happens to come up just as it was, so
// that the Undo which follows never takes back an earlier one.
pub fn Plot.regrow(edit self, seeds: Seeds) -> (Bool, Regrowth) {
  claim stand_as_before(old @meadow.ordinary, @meadow.ordinary, seeds.owner)
  claim stand_as_before(old @meadow.rare, @meadow.rare, seeds.owner)
  claim @meadow.strokes() <= max(old @meadow.strokes(), 8400)
  claim result.1 == :regrown or identical(@meadow, old @meadow)
  claim result.1 == :regrown or old @sweep is not none or identical(@history, old @history)
  claim @sweep is none
  claim result.0 or settled(self) == settled(old self)

  has_swept = @end_sweep()
  before = copy @meadow
  outcome = @meadow.regrow(seeds, edit @rng)
  if outcome == :regrown { @history.record(before) }
  (outcome == :regrown or has_swept, outcome)
}

pub fn Plot.clear(edit self) -> Bool {
  claim @meadow.size() == 0
  claim result or settled(self) == settled(old self)

  @take_step((edit meadow, edit _rng) => meadow = Meadow())
}

// A brush's removal is final, so no step is kept that could bring its plants back.
pub fn Plot.uproot(edit self, owner: BrushId) -> Bool {
  claim @meadow.size_of(owner) == 0 and spares_others(old @meadow, @meadow, owner)
  claim @sweep is none and not @history.can_undo() and not @history.can_redo()
  claim result or settled(self) == settled(old self)

  has_changed = @take_step((edit meadow, edit _rng) => meadow.uproot(owner))
  @history.clear()
  has_changed
}

pub fn Plot.step_back(edit self) -> Bool {
  claim result or settled(self) == settled(old self)

  has_swept = @end_sweep()
  @history.undo(edit @meadow) or has_swept
}

pub fn Plot.step_forward(edit self) -> Bool {
  claim result or settled(self) == settled(old self)

  has_swept = @end_sweep()
  @history.redo(edit @meadow) or has_swept
}

// Takes up a meadow from elsewhere, which nothing that was done here may undo.
pub fn Plot.start_from(edit self, take meadow: Meadow) {
  @meadow = meadow
  @sweep = none
  @history.clear()
}

// A key or a second finger can act while the brush is still down, and that ends its sweep.
fn Plot.take_step(edit self, change: fn(edit Meadow, edit Rng)) -> Bool {
  has_swept = @end_sweep()
  before = copy @meadow
  change(edit @meadow, edit @rng)
  @record(before) or has_swept
}

pub fn Plot.end_sweep(edit self) -> Bool {
  claim @sweep is none and identical(@meadow, old @meadow)
  claim result or settled(self) == settled(old self)

  ended = @sweep.take() else return false
  @record(ended.before)
}

fn Plot.record(edit self, before: Meadow) -> Bool {
  if before == @meadow { return false }
  @history.record(before)
  true
}
