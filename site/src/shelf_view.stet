// The shelf of brushes, and what can be done with them.
import icons { Icon }
import widgets/dialog
import widgets/menus
import ./brush { Brush, most_differences }
import ./desk
import ./field
import ./figure_view { Portrait }
import ./growth { portrait }
import ./samples { Sample }
import ./shelf { Label, NameProblem, longest_name }
import ./sketch { Example }

pub view Brushes(...section) {
  var renaming: Label? = none
  var leaving: Label? = none

  // Another tab can change what would be lost, and then she's asked afresh.
  task ask_to_remove {
    run while @leaving is some(label) and desk.shelf.still_has(label)
    restart on field.current

    title = "Remove “{label.name}”?"
    is_sure =
      await dialog.confirm(title, detail: loss_of(label), accept: "Remove", is_destructive: true)
    @leaving = none
    if is_sure {
      desk.remove(label.id)
      focus_in_hand()
    }
  }

  <section class="panel shelf" aria-label="Brushes" ...>
    <div class="toolbar">
      <h2>"Brushes"</h2>
      <menus.Menu class="small end" disabled={desk.shelf.is_full()}>
        view label() {
          if desk.shelf.is_full() { "Shelf is full" } else { "Add a brush" }
        }
        <menus.MenuItem on.click={add("New brush", [[]])}>"A blank brush"</menus.MenuItem>
        for sample in Sample.all {
          <menus.MenuItem on.click={add(sample.brush_name, sample.examples())}>
            {sample.brush_name}
          </menus.MenuItem>
        }
      </menus.Menu>
      <button
        class="ghost icon small"
        aria-label="Rename this brush"
        data-tip="Rename this brush"
        on.click={@renaming = desk.in_hand}
      >
        <Icon name={icons.pencil}/>
      </button>
      <button
        class="ghost icon small"
        aria-label="Remove this brush"
        data-tip="Remove this brush"
        disabled={desk.shelf.labels.size == 1}
        on.click={@leaving = desk.in_hand}
      >
        <Icon name={icons.trash}/>
      </button>
    </div>
    <div class="brushes">
      for label in desk.shelf.labels { <Tile label={label}/> }
    </div>
    if @renaming is some(label) and desk.shelf.still_has(label) {
      <Rename key={label.serial} label={label} on.close={@renaming = none}/>
    }
  </section>
}

// The button that was pressed may now be off, so the focus goes to the brush that's in hand.
fn focus_in_hand() { Window.focus("brush-{desk.in_hand.id}") }

fn add(stem: Str, examples: List<Example>) {
  desk.add(stem, examples)
  focus_in_hand()
}

fn loss_of(label: Label) -> Text {
  plants = field.current.size_of(label.id).with_noun("plant", "plants")
  specimens = field.current.rare_of(label.id).size.with_noun("rare specimen", "rare specimens")
  "Its examples go too, and its {plants}, including {specimens}. This can't be undone, and it empties the meadow's Undo and Redo."
}

view Tile(label: Label) {
  <button
    class="plain brush"
    id="brush-{label.id}"
    aria-pressed={label.id == desk.in_hand.id}
    on.click={desk.choose(label.id)}
  >
    <Likeness learned={desk.kits[label.id].learned}/>
    <span class="words">
      <strong class="name">{label.name}</strong>
      <small>{field.current.size_of(label.id).with_noun("plant", "plants")}</small>
      <small>{field.current.rare_of(label.id).size.with_noun("specimen", "specimens")}</small>
      if desk.lost.has(label) { <span class="badge warning">"stand-in"</span> }
    </span>
  </button>
}

view Likeness(learned: Frozen<Brush>) {
  live average = portrait(learned.value, [0.0; most_differences])

  <span class="likeness" aria-hidden="true">
    if @average is some(average) {
      <Portrait shown={average} frame={0}/>
    } else {
      <Icon name={icons.paintbrush}/>
    }
  </span>
}

table reason_for(problem: NameProblem) -> Text {
  :empty    => "A brush needs a name."
  :too_long => "A name can have up to {longest_name} characters."
  :taken    => "Another brush already has that name."
}

view Rename(label: Label, on.close) {
  var typed: Text = label.name
  var problem: NameProblem? = none

  fn submit() {
    @problem = desk.rename(label.id, @typed)
    if @problem is none { on.close() }
  }

  <dialog.Dialog aria-labelledby="rename-title" on.close={on.close()}>
    <form on.submit={submit()}>
      <h2 id="rename-title">"Rename “{label.name}”"</h2>
      <label>
        "Name"
        <input
          autofocus
          autocomplete="off"
          aria-invalid={@problem is not none}
          value={edit @typed}
          on.input={@problem = none}
        />
      </label>
      if @problem is some(problem) {
        <p class="field-error" role="alert">{reason_for(problem)}</p>
      }
      <footer>
        <button type="button" on.click={on.close()}>"Cancel"</button>
        <button class="primary">"Rename"</button>
      </footer>
    </form>
  </dialog.Dialog>
}
