// Shows what the brush has learned, with a slider for each difference.
import widgets/range_slider
import ./brush { Difference, most_differences }
import ./desk
import ./figure_view { Portrait }
import ./growth { portrait }
import ./kit { natural }

live leeways = desk.held.leeways()
live average = portrait(desk.learned.value, [0.0; most_differences])

// The pictures share a frame, so that their sizes compare. A plant that leans needs a wider one.
live frame = 140 + max(@average?.reach else 0, 500)

pub view Learned() {
  <section class="panel learned" aria-label="What the brush has learned">
    <div class="toolbar">
      <h2>"How yours differ"</h2>
      <span class="hint">"What you brush falls between each pair of handles."</span>
      <button
        class="ghost small end"
        disabled={desk.held.ranges == natural}
        on.click={desk.reset_ranges()}
      >
        "Reset"
      </button>
    </div>
    <div class="findings">
      if @average is some(average) {
        <figure>
          <Portrait class="average" shown={average} frame={0} aria-label="The average shape"/>
          <figcaption>"Average of {desk.learned.compared}"</figcaption>
        </figure>
      }
      <div class="differences">
        for which, difference in desk.learned.differences key which {
          <Slider which={which} difference={difference}/>
        }
        if desk.learned.differences.is_empty() {
          <p class="hint">
            "Once two examples differ, each kind of difference gets a slider here."
          </p>
        }
      </div>
    </div>
  </section>
}

fn percent(share: F64) -> Text {
  if share < 0.01 { "<1%" } else { "{(share * 100.0).to_fixed(0)}%" }
}

view Slider(which: Int, difference: Difference) {
  live kept = desk.held.ranges[which]
  var shown = @kept  // The widget needs a var of this file's to edit.

  task follow_brush {
    restart on @kept

    @shown = @kept
  }

  <div class="difference">
    <h3>
      {difference.kind.label} <small>" {percent(difference.share)} of the variety"</small>
    </h3>
    <div class="ends">
      <End
        which={which}
        amount={@leeways[which].low}
        label="{difference.kind.label} at the left handle"
      />
      <small>"← {difference.kind.less}"<br/>"{difference.kind.more} →"</small>
      <End
        which={which}
        amount={@leeways[which].high}
        label="{difference.kind.label} at the right handle"
      />
    </div>
    <range_slider.Slider
      aria-label={difference.kind.label}
      low_label="{difference.kind.label} from"
      high_label="{difference.kind.label} to"
      min={-35}
      max={35}
      value={edit @shown}
      on.input={desk.set_range(which, @shown)}
    />
  </div>
}

view End(which: Int, amount: F64, label: Str) {
  live shown = portrait(desk.learned.value, List.filled_by(most_differences, i => if i == which {
    amount
  } else {
    0.0
  }))

  if @shown is some(shown) {
    <Portrait class="extreme" shown={shown} frame={@frame} aria-label={label}/>
  }
}
