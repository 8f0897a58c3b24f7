// The goat strolls, grazes and seeks out rare specimens. It only reads the meadow, and eats none.
import random { Rng }
import vectors { vec2 }
import ./geometry { Spot }
import ./ground { Patch, Place, meadow_width, nearness }
import ./plant { Plant }

pub type Errand =
  | strolling(to: Spot)
  | grazing(seconds: F64)
  | seeking(Place)
  | cheering(seconds: F64)

// It remembers places, so a specimen that's moved has to be found again.
pub data Goat {
  at: Spot = vec2(660.0, 410.0),
  faces_left: Bool = true,
  errand: Errand = :grazing(2.0),
  found: List<Place> = [],
}

const strolling_speed = 50.0
const seeking_speed = 115.0
const nose_length = 72.0
const eye_height = 80.0
const shadow_depth = 8.0

// Whether the plant is rooted in front of it, and is near and tall enough to overlap it.
pub fn Goat.is_behind(self, plant: Plant) -> Bool {
  (x, y, scale) = (F64(plant.place.x), F64(plant.place.y), nearness(@at.y))
  y > @at.y
    and y - plant.extent() < @at.y + shadow_depth * scale
    and (x - @at.x).abs() < plant.extent() / 2.0 + nose_length * scale
}

// Whether the plant reaches above its eyes.
pub fn Goat.is_dwarfed_by(self, plant: Plant) -> Bool {
  F64(plant.place.y) - plant.extent() < @at.y - eye_height * nearness(@at.y)
}

pub fn Goat.advance(edit self, seconds: F64, rarities: [Place], edit rng: Rng) {
  @found.retain(place => rarities.has(place))
  unfound = rarities.filter(place => not @found.has(place))
  match copy @errand {
    :strolling(to) => if @walk(to, strolling_speed * seconds) {
      @errand = :grazing(1.5 + 2.0 * rng.float())
    }
    :grazing(left) if left > seconds => @errand = :grazing(left - seconds)
    :cheering(left) if left > seconds => @errand = :cheering(left - seconds)
    :grazing(_) => @choose_quarry(unfound, edit rng)
    :cheering(_) => @wander(edit rng)
    :seeking(place) => if unfound.has(place) { @seek(place, seconds) } else { @wander(edit rng) }
  }
}

// It keeps to its choice. Going for whichever is nearest at each step could leave it dithering.
fn Goat.choose_quarry(edit self, unfound: [Place], edit rng: Rng) {
  nearest = unfound.min_by(place => place.distance_to(@at.x, @at.y))
  if nearest is some(place) { @errand = :seeking(place) } else { @wander(edit rng) }
}

fn Goat.wander(edit self, edit rng: Rng) {
  to = Patch { x: @at.x, y: @at.y, radius: 220.0 }.pick(edit rng)
  @errand = :strolling(vec2(F64(to.x.clamp(90, meadow_width - 90)), F64(to.y)))
}

// It stops with its nose at the plant, on the near side unless that's out of the picture.
fn Goat.seek(edit self, place: Place, seconds: F64) {
  stands_right = place.x < 150 or (place.x < meadow_width - 150 and @at.x > F64(place.x))
  offset = nose_length * nearness(F64(place.y)) * (if stands_right { 1.0 } else { -1.0 })
  if @walk(vec2(F64(place.x) + offset, F64(place.y)), seeking_speed * seconds) {
    @faces_left = stands_right
    @found.push(place)
    @errand = :cheering(2.4)
  }
}

// Returns true on arriving.
fn Goat.walk(edit self, to: Spot, distance: F64) -> Bool {
  way = to - @at
  if way.length() <= distance {
    @at = to
    return true
  }

  @faces_left = way.x < 0.0
  @at += way.normalize_or_zero() * distance
  false
}
