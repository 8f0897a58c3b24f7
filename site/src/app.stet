import widgets/tooltips
import ./desk_view { Desk }
import ./field_view { Field }
import ./rarities_view { Rarities }
import ./sliders { Learned }

view Page() {
  <main class="studio light">
    <header>
      <h1>"No Two Clovers Alike"</h1>
      <p class="muted">
        "Draw a few. The brush learns how they vary, and plants hundreds more in your hand."
      </p>
    </header>
    <div class="side-column"><Desk/><Rarities/></div>
    <div class="work-column">
      <Field/>
      <Learned/>
    </div>
    <tooltips.Tooltips/>
  </main>
}
