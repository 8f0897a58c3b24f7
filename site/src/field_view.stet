// The meadow and its tools.
import browser
import icons { Icon }
import vectors { vec2 }
import ./artwork { svg_of }
import ./desk
import ./field
import ./figure { line_width }
import ./figure_view { Planted }
import ./geometry { Spot }
import ./goat_view { Cover, Finds, GoatFigure }
import ./ground { foreshortening, meadow_height, meadow_width }
import ./keys { gesture_of, keyboard }
import ./plot { MeadowTool }
import ./pointer { path_under, spot_under }
import ./scenery { Scenery }

pub view Field(...section) {
  <section class="panel field" aria-label="Meadow" ...>
    <Tools/>
    <Picture/>
    <div class="toolbar">
      <strong class="tally">{field.current.size().with_noun("plant", "plants")}</strong>
      <span class="hint" role="status">{@advice}</span>
      <div class="dials end">
        <label class="dial">
          "Brush width"
          <input
            type="range"
            min="20"
            max="180"
            value={field.patch_radius}
            on.input={field.set_patch_radius(value)}
          />
        </label>
        <label class="dial">
          "Plant size"
          <input
            type="range"
            min="30"
            max="140"
            value={desk.held.plant_size}
            on.input={desk.set_plant_size(value)}
          />
        </label>
      </div>
    </div>
  </section>
}

live is_full = field.current.is_full()
live advice = advice_for(field.tool, desk.learned.value.can_plant(), desk.has_marks, @is_full)

table advice_for(tool: MeadowTool, can_plant: Bool, has_marks: Bool, has_no_room: Bool) -> Literal {
  :weed | _     | _    | _    => "Drag to pull plants up. The rare ones are spared."
  _     | false | true | _    => "Nothing to plant: every stroke is rare. Unmark one."
  _     | false | _    | _    => "The brush has nothing to plant yet. See your examples."
  _     | _     | _    | true => "The meadow is full. Weed some to make room."
  _     | _     | _    | _    => "Drag across the grass to plant."
}

view Tools() {
  <div class="toolbar tools">
    <h2>"The meadow"</h2>
    <div class="segmented" role="group" aria-label="Tool">
      <button aria-pressed={field.tool == :plant} on.click={field.choose_tool(:plant)}>
        <Icon name={icons.sprout}/>"Plant"
      </button>
      <button aria-pressed={field.tool == :weed} on.click={field.choose_tool(:weed)}>
        <Icon name={icons.shovel}/>"Weed"
      </button>
    </div>
    <label class="only-own" data-tip="Weed only the plants of the brush in hand">
      <input
        type="checkbox"
        role="switch"
        checked={field.weeds_only_own}
        on.change={field.set_weeds_only_own(checked)}
      />
      "Only this brush"
    </label>
    <button
      class="primary"
      disabled={@is_full or not desk.learned.value.can_plant()}
      on.click={field.scatter()}
    >
      <Icon name={icons.wind}/>"Scatter a patch"
    </button>
    <button
      data-tip="Grow this brush's plants afresh, where they stand"
      disabled={not field.can_regrow}
      on.click={field.regrow()}
    >
      "Regrow"
    </button>
    <button
      class="ghost icon end"
      aria-label="Undo in the meadow"
      data-tip="Undo"
      disabled={not field.can_undo}
      on.click={field.step_back()}
    >
      <Icon name={icons.undo_2}/>
    </button>
    <button
      class="ghost icon"
      aria-label="Redo in the meadow"
      data-tip="Redo"
      disabled={not field.can_redo}
      on.click={field.step_forward()}
    >
      <Icon name={icons.redo_2}/>
    </button>
    <button class="ghost" disabled={field.current.size() == 0} on.click={field.clear()}>
      "Clear"
    </button>
    <button
      disabled={field.current.size() == 0}
      on.click={Files.download(File([svg_of(field.current, desk.shelf)], "meadow.svg"))}
    >
      <Icon name={icons.download}/>"Save SVG"
    </button>
  </div>
}

const key_help = "Arrows move the brush. Enter plants or weeds."
const corner: Spot = vec2(F64(meadow_width), F64(meadow_height))

// What moves is on a layer of its own, so that the browser needn't repaint every plant for it.
view Picture() {
  var cursor: Spot? = none
  var aim: Spot = vec2(600.0, 400.0)  // Where the keys last left the brush.
  live plants = field.current.plants()

  fn follow_key(event: KeyEvent) {
    gesture = gesture_of(event) else return
    event.prevent_default()
    @aim = @cursor else @aim
    match gesture {
      :move(way) => @aim = (@aim + way * 20.0).max(vec2(0.0, 0.0)).min(corner)
      :press if event.repeat => {}
      :press => {
        field.press(keyboard, @aim)
        field.release(keyboard)
      }
    }

    @cursor = @aim
  }

  <div class="picture">
    <svg
      class="meadow"
      viewBox="0 0 {meadow_width} {meadow_height}"
      role="application"
      aria-label="The planted meadow"
      aria-description={key_help}
      tabindex="0"
      on.pointerdown={
        if event.button == 0 { field.press(event.id, spot_under(event, meadow_width)) }
      }
      on.pointermove={
        @cursor = spot_under(event, meadow_width)
        for spot in path_under(event, meadow_width) { field.drag(event.id, spot) }
      }
      on.pointerup={field.release(event.id)}
      on.pointercancel={field.release(event.id)}
      on.pointerleave={@cursor = none}
      on.keydown={follow_key(event)}
      on.keyup.tab={@cursor = @aim}
      on.blur={@cursor = none}
    >
      <Scenery/>
      <g stroke-width={line_width}>
        for plant in @plants { <Planted plant={plant}/> }
      </g>
    </svg>
    <svg class="overlay" viewBox="0 0 {meadow_width} {meadow_height}" aria-hidden="true">
      <Cover/>
      <Finds/>
      <GoatFigure/>
      if @cursor is some(at) {
        <ellipse
          class="cursor"
          class.weeding={field.tool == :weed}
          cx={at.x}
          cy={at.y}
          rx={field.patch_radius}
          ry={F64(field.patch_radius) * foreshortening}
        />
      }
      <text class="for-keys" x="600" y="40">{key_help}</text>
    </svg>
  </div>
}
