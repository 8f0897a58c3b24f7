// Asks for rare specimens, and shows those that the goat has found.
import icons { Icon }
import ./desk
import ./field
import ./figure_view { Portrait }
import ./hunt
import ./meadow { most_rarities }

pub view Rarities(...section) {
  live count = field.current.rare_of(desk.in_hand.id).size
  live total = field.current.rare.size
  live has_rarity = desk.learned.value.has_rarity()

  <section class="panel rarities" aria-label="Rare specimens" ...>
    <h2>"Rare specimens"</h2>
    <div class="toolbar count">
      <span class="whose">{desk.in_hand.name}</span>
      <button
        class="icon small end"
        aria-label="One fewer rare specimen"
        disabled={@count == 0}
        on.click={field.request_rare(@count - 1)}
      >
        <Icon name={icons.minus}/>
      </button>
      <output aria-label="Rare specimens of {desk.in_hand.name}">{@count}</output>
      <button
        class="icon small"
        aria-label="One more rare specimen"
        disabled={@total >= most_rarities or not @has_rarity}
        on.click={field.request_rare(@count + 1)}
      >
        <Icon name={icons.plus}/>
      </button>
    </div>
    if @total > 0 {
      <ul class="specimens">
        for plant in field.current.rare {
          if hunt.found.any(other => other.id == plant.id) {
            <li class="found">
              <Portrait shown={plant.figure.value} frame={0} aria-label="A rare specimen"/>
            </li>
          } else {
            <li aria-label="Not found yet">"?"</li>
          }
        }
      </ul>
    }
    if @total >= most_rarities {
      <p class="hint">
        "The meadow holds {most_rarities} rare specimens in all. Lift one to make room."
      </p>
    } else if not @has_rarity {
      <p class="hint">
        "To plant rare ones, give just one of your examples an extra part, or mark a stroke as rare."
      </p>
    }
    <div class="toolbar hunt">
      <span class="hint score" role="status">
        if @total > 0 { "Found {hunt.found.size} of {@total}" } else { "None to find" }
      </span>
      <button class="small end" disabled={@total == 0} on.click={field.hide_again()}>
        "Hide again"
      </button>
      <button class="small" on.click={hunt.set_awake(not hunt.is_awake)}>
        if hunt.is_awake { "Rest goat" } else { "Wake goat" }
      </button>
    </div>
  </section>
}
