// The sketchbook: the pad, the examples, and what can be done with them.
import icons { Icon }
import widgets/menus
import ./desk
import ./pad_view { Drawing, Pad }
import ./samples { Sample }
import ./sketch { pad_size }
import ./sketchbook { most_pages, most_example_strokes }

pub view Desk(...section) {
  var shows_matches = false

  <section class="panel desk" aria-label="Examples" ...>
    <div class="toolbar">
      <h2>"Your examples"</h2>
      <button
        class="ghost icon small end"
        aria-label="Undo in the examples"
        data-tip="Undo"
        disabled={not desk.held.history.can_undo()}
        on.click={desk.step_back()}
      >
        <Icon name={icons.undo_2}/>
      </button>
      <button
        class="ghost icon small"
        aria-label="Redo in the examples"
        data-tip="Redo"
        disabled={not desk.held.history.can_redo()}
        on.click={desk.step_forward()}
      >
        <Icon name={icons.redo_2}/>
      </button>
      <button
        class="ghost icon small"
        aria-label="Remove this example"
        data-tip="Remove this example"
        on.click={desk.tear_out()}
      >
        <Icon name={icons.trash}/>
      </button>
    </div>
    <Pad shows_matches={@shows_matches}/>
    <Pages shows_matches={@shows_matches}/>
    <p class="hint" role="status">
      {advice(
        desk.book.page().size >= most_example_strokes,
        desk.learned.parents.size,
        desk.learned.value.can_plant(),
        desk.has_marks,
      )}
    </p>
    <div class="toolbar">
      <label class="matches">
        <input type="checkbox" role="switch" checked={edit @shows_matches}/>"Show matches"
      </label>
      <menus.Menu class="small end">
        view label() { "Start over" }
        <menus.MenuItem on.click={desk.start_over([[]])}>"A blank page"</menus.MenuItem>
        for sample in Sample.all {
          <menus.MenuItem on.click={desk.start_over(sample.examples())}>
            {sample.label}
          </menus.MenuItem>
        }
      </menus.Menu>
    </div>
  </section>
}

table advice(is_page_full: Bool, examples: Int, can_plant: Bool, has_marks: Bool) -> Literal {
  true | _ | _     | _    => "This page is full. Erase a stroke to draw another."
  _    | 0 | _     | _    => "Draw one thing, with a stroke for each part. Closed shapes fill with color."
  _    | _ | false | true => "Every stroke is rare, so nothing ordinary is left to plant. Unmark one, or draw more."
  _    | _ | _     | true => "Rare parts glow gold, and those that you marked have a star."
  _    | 1 | _     | _    => "Now add another of the same thing, a little different."
  _    | _ | false | _    => "These examples have no part in common yet. Draw the same thing in each."
  _    | _ | _     | _    => "Draw strokes in any order or direction. A part that only one example has glows gold."
}

view Pages(shows_matches: Bool) {
  live drawings =
    List.filled_by(desk.book.pages.size, i => desk.learned.value.features_on(desk.book.pages, i))

  <div class="pages">
    for i, features in @drawings key i {
      <button
        class="plain page"
        aria-label="Example {i + 1}"
        aria-pressed={i == desk.book.open}
        on.click={desk.turn_to(i)}
      >
        <svg viewBox="0 0 {pad_size} {pad_size}" aria-hidden="true">
          <Drawing features={features} shows_matches={shows_matches}/>
        </svg>
      </button>
    }
    if desk.book.pages.size < most_pages {
      <button class="plain add" on.click={desk.turn_to_blank()}>
        <Icon name={icons.plus}/>"Add one"
      </button>
    }
  </div>
}
