import widgets/dialog
import widgets/toasts
import widgets/tooltips
import ./desk
import ./desk_view { Desk }
import ./field
import ./field_view { Field }
import ./plot { Plot }
import ./rack { Rack }
import ./rarities_view { Rarities }
import ./saves_view { UnsavedSign }
import ./shelf { Shelf }
import ./shelf_view { Brushes }
import ./sliders { Learned }

// Plot's claims let these methods off, so each is kept to the part of the page that has its button.
// The brush, the sketchbook, the sliders and the goat can't reach them.
claim never uses Plot.request_rare except [Rarities]
claim never uses Plot.hide_again except [Rarities]
claim never uses Plot.choose_tool except [field_view.Tools]
claim never uses Plot.set_weeds_only_own except [field_view.Tools]
claim never uses Plot.regrow except [field_view.Tools]
claim never uses Plot.clear except [field_view.Tools]
claim never uses Plot.step_back except [field_view.Tools]
claim never uses Plot.step_forward except [field_view.Tools]
claim never uses Plot.new except [field.worked]
claim never uses Plot.start_from except [field.follow_other_tab, desk.follow_other_tab]

// Rack's claim lets these off, so they're kept to opening the page and following another tab.
claim never uses Rack.new except [desk.brushes]
claim never uses Rack.follow except [desk.follow_other_tab]

// A brush and its plants are removed only once she has said yes.
claim never uses Plot.uproot except [desk.remove]
claim never uses Shelf.remove except [desk.remove]
claim never uses desk.remove except [Brushes]
claim before desk.remove(_) { dialog.confirm returned true }

// Apart from those, nothing but the brush on the grass can pull a plant up.
claim never uses Plot.press except [field_view.Picture]
claim never uses Plot.drag except [field_view.Picture]

view Page() {
  <main class="studio light">
    <header>
      <h1>"No Two Clovers Alike"</h1>
      <p class="muted">
        "Draw a few. The brush learns how they vary, and plants hundreds more in your hand."
      </p>
    </header>
    <div class="side-column">
      <Brushes/>
      <Desk/>
    </div>
    <div class="work-column">
      <Field/>
      <Rarities/>
      <Learned/>
    </div>
    <UnsavedSign/>
    <dialog.ConfirmDialog/>
    <tooltips.Tooltips/>
    <toasts.ToastList/>
  </main>
}
