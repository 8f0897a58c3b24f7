// Shows what the brush has learned, with a slider for each difference.
import widgets/range_slider { Range }
import ./brush { Difference, most_differences }
import ./desk
import ./figure_view { Portrait }
import ./growth { Leeway, portrait }

// The sliders count in tenths of a standard deviation.
const natural: List<Range> = List.filled(most_differences, Range { low: -20, high: 20 })

var ranges: List<Range> = natural

pub live leeways =
  @ranges.map(range => Leeway { low: F64(range.low) / 10.0, high: F64(range.high) / 10.0 })

live kinds = desk.learned.differences.map(difference => difference.kind)

// A range that was chosen for height means nothing once its slider stands for something else.
task follow_examples {
  restart on @kinds

  @ranges = natural
}

live details = desk.learned.differences.filter(difference => difference.kind == :detail)

// A detail has no name to tell its ends apart, and the least change to it may swap them.
task follow_details {
  restart on @details

  for which, kind in @kinds {
    if kind == :detail { @ranges[which] = natural[which] }
  }
}

pub view Learned() {
  live average = portrait(desk.learned.value, [0.0; most_differences])

  <section class="panel learned" aria-label="What the brush has learned">
    <div class="toolbar">
      <h2>"How yours differ"</h2>
      <span class="hint">"What you brush falls between each pair of handles."</span>
      <button class="ghost small end" disabled={@ranges == natural} on.click={@ranges = natural}>
        "Reset"
      </button>
    </div>
    <div class="findings">
      if @average is some(average) {
        <figure>
          <Portrait class="average" shown={average} frame={0} aria-label="The average shape"/>
          <figcaption>"Average of {desk.learned.compared}"</figcaption>
        </figure>
      }
      <div class="differences">
        for which, difference in desk.learned.differences key which {
          <Slider which={which} difference={difference}/>
        }
        if @kinds.is_empty() {
          <p class="hint">
            "Once two examples differ, each kind of difference gets a slider here."
          </p>
        }
      </div>
    </div>
  </section>
}

fn percent(share: F64) -> Text {
  if share < 0.01 { "<1%" } else { "{(share * 100.0).to_fixed(0)}%" }
}

view Slider(which: Int, difference: Difference) {
  <div class="difference">
    <h3>
      {difference.kind.label} <small>" {percent(difference.share)} of the variety"</small>
    </h3>
    <div class="ends">
      <End
        which={which}
        amount={@leeways[which].low}
        label="{difference.kind.label} at the left handle"
      />
      <small>"← {difference.kind.less}"<br/>"{difference.kind.more} →"</small>
      <End
        which={which}
        amount={@leeways[which].high}
        label="{difference.kind.label} at the right handle"
      />
    </div>
    // allow(old-index): the ranges are never reordered.
    <range_slider.Slider
      aria-label={difference.kind.label}
      low_label="{difference.kind.label} from"
      high_label="{difference.kind.label} to"
      min={-35}
      max={35}
      value={edit @ranges[which]}
    />
  </div>
}

view End(which: Int, amount: F64, label: Str) {
  live shown = portrait(desk.learned.value, List.filled_by(most_differences, i => if i == which {
    amount
  } else {
    0.0
  }))

  if @shown is some(shown) {
    <Portrait class="extreme" shown={shown} frame={640} aria-label={label}/>
  }
}
