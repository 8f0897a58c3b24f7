// The state of the meadow and of its tools. The rules for changing it are in plot.
import random
import widgets/toasts
import ./desk
import ./geometry { Spot }
import ./meadow { Regrowth, Seeds }
import ./plot { Plot, MeadowTool }
import ./saves
import ./shelf { BrushId }

var worked = Plot(saves.meadow_as_saved, random.new(Random.below(1_000_000_000)))
pub var patch_radius = 70

pub live current = @worked.meadow
pub live tool = @worked.tool
pub live weeds_only_own = @worked.weeds_only_own
pub live can_undo = @worked.history.can_undo()
pub live can_redo = @worked.history.can_redo()
pub live can_regrow = @current.size_of(desk.in_hand.id) > 0 and desk.learned.value.can_plant()

live seeds = Seeds {
  owner: desk.in_hand.id,
  brush: desk.learned,
  leeways: desk.held.leeways(),
  size: desk.held.plant_size,
}

pub fn choose_tool(chosen: MeadowTool) { @worked.choose_tool(chosen) }
pub fn set_weeds_only_own(is_on: Bool) { @worked.set_weeds_only_own(is_on) }
pub fn set_patch_radius(radius: Int) { @patch_radius = radius }

pub fn press(pointer: Int, at: Spot) { @worked.press(pointer, at, @patch_radius, @seeds) }
pub fn drag(pointer: Int, to: Spot) { @worked.drag(pointer, to, @patch_radius, @seeds) }
pub fn release(pointer: Int) { save_if(@worked.release(pointer)) }
pub fn end_sweep() { save_if(@worked.end_sweep()) }

// Its button is among the meadow's tools, which the claims in app.stet let off.
pub fn scatter() {
  claim never uses Plot.choose_tool
  claim never uses Plot.set_weeds_only_own
  claim never uses Plot.regrow
  claim never uses Plot.clear
  claim never uses Plot.step_back
  claim never uses Plot.step_forward

  save_if(@worked.scatter(@seeds))
}

pub fn regrow() {
  (has_changed, outcome) = @worked.regrow(@seeds)
  save_if(has_changed)
  has_specimens = not @current.rare_of(desk.in_hand.id).is_empty()
  explain(notice_for(outcome, has_specimens and not desk.learned.value.has_rarity()))
}

table notice_for(outcome: Regrowth, has_kept_specimens: Bool) -> Literal? {
  :over_limit | _    => "Nothing was regrown: the new plants would have more strokes than the meadow can hold. Weed some, or use fewer strokes."
  _           | true => "This brush's rare specimens stay as they were, since its examples now have no rare part."
  _           | _    => none
}

// Each press takes away the notice of the one before, which may no longer be true.
action explain(notice: Literal?) {
  restart if running

  text = notice else return
  _ = await toasts.show_with_button(text, "OK", kind: :warning)
}

pub fn request_rare(wanted: Size) { save_if(@worked.request_rare(wanted, @seeds)) }
pub fn hide_again() { save_if(@worked.hide_again()) }
pub fn clear() { save_if(@worked.clear()) }
pub fn uproot(owner: BrushId) { save_if(@worked.uproot(owner)) }
pub fn step_back() { save_if(@worked.step_back()) }
pub fn step_forward() { save_if(@worked.step_forward()) }

fn save_if(has_changed: Bool) {
  if has_changed { saves.save_meadow(@worked.meadow) }
}

pub fn start_from_save() { @worked.start_from(saves.meadow_as_saved) }

pub fn follow_other_tab() {
  start_from_save()
  desk.follow_other_tab()
}
