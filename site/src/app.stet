import widgets/tooltips
import ./field_view { Field }

view Page() {
  <main class="studio light">
    <header>
      <h1>"No Two Clovers Alike"</h1>
      <p class="muted">
        "Draw a few. The brush learns how they vary, and plants hundreds more in your hand."
      </p>
    </header>
    <div class="work-column">
      <Field/>
    </div>
    <tooltips.Tooltips/>
  </main>
}
