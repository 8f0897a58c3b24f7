// The state of the goat, which moves once a frame while it's awake.
import random
import ./field
import ./goat { Goat }
import ./plant { Plant }
import ./plot { Plot }

pub var hunter = Goat {}
pub var is_awake = not Window.matches_media("(prefers-reduced-motion: reduce)")

live hiding_places = field.current.rare.map(plant => plant.place)
live found_places = @hunter.found
pub live found = field.current.rare.filter(plant => @found_places.has(plant.place))

// Glows wash out much of the picture, so there are none while the goat rests.
pub live glowing = if @is_awake { @found } else { List<Plant>() }

live plants = field.current.plants()
pub live in_front = @plants.filter(plant => @hunter.is_behind(plant))
pub live is_hidden = @in_front.any(plant => @hunter.is_dwarfed_by(plant))

// Its button is beside those for the rare specimens, which the claims in app.stet let off.
pub fn set_awake(awake: Bool) {
  claim never uses Plot.request_rare
  claim never uses Plot.hide_again

  @is_awake = awake
}

task roam {
  run while @is_awake

  var rng = random.new(Random.below(1_000_000_000))
  var last_frame = await Window.next_frame()
  loop {
    now = await Window.next_frame()

    // A hidden tab gets no frames, and the goat shouldn't leap when it's shown again.
    @hunter.advance(min(now - last_frame, 250.0) / 1000.0, @hiding_places, edit rng)
    last_frame = now
  }
}
