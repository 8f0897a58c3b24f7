// The shelf of brushes, and what can be done with them.
import icons { Icon }
import widgets/menus
import ./brush { Brush, most_differences }
import ./desk
import ./field
import ./figure_view { Portrait }
import ./growth { portrait }
import ./samples { Sample }
import ./shelf { Label }
import ./sketch { Example }

pub view Brushes(...section) {
  live shelf = desk.brushes.shelf

  <section class="panel shelf" aria-label="Brushes" ...>
    <div class="toolbar">
      <h2>"Brushes"</h2>
      <menus.Menu class="small end" disabled={@shelf.is_full()}>
        view label() {
          if @shelf.is_full() { "Shelf is full" } else { "Add a brush" }
        }
        <menus.MenuItem on.click={add("New brush", [[]])}>"A blank brush"</menus.MenuItem>
        for sample in Sample.all {
          <menus.MenuItem on.click={add(sample.brush_name, sample.examples())}>
            {sample.brush_name}
          </menus.MenuItem>
        }
      </menus.Menu>
    </div>
    <div class="brushes">
      for label in @shelf.labels { <Tile label={label}/> }
    </div>
  </section>
}

// The button that was pressed may now be off, so the focus goes to the brush that's in hand.
fn focus_in_hand() { Window.focus("brush-{desk.in_hand.id}") }

fn add(stem: Str, examples: List<Example>) {
  desk.add(stem, examples)
  focus_in_hand()
}

view Tile(label: Label) {
  <button
    class="plain brush"
    id="brush-{label.id}"
    aria-pressed={label.id == desk.in_hand.id}
    on.click={desk.choose(label.id)}
  >
    <Likeness learned={desk.brushes.kits[label.id].learned}/>
    <span class="words">
      <strong class="name">{label.name}</strong>
      <small>{field.current.size_of(label.id).with_noun("plant", "plants")}</small>
      <small>{field.current.rare_of(label.id).size.with_noun("specimen", "specimens")}</small>
    </span>
  </button>
}

view Likeness(learned: Frozen<Brush>) {
  live average = portrait(learned.value, [0.0; most_differences])

  <span class="likeness" aria-hidden="true">
    if @average is some(average) {
      <Portrait shown={average} frame={0}/>
    } else {
      <Icon name={icons.paintbrush}/>
    }
  </span>
}
