// Where in the meadow a plant may stand, and how large it looks there.
import json { Json }
import math { pi }
import random { Rng }

pub const meadow_width = 1200
pub const meadow_height = 600
const horizon = 190

// The ground is seen from the side, so a circle on it looks this much as tall as it's wide.
pub const foreshortening = 0.6

pub data Place { x: Int, y: Int } where 0 <= x <= meadow_width and horizon <= y <= meadow_height
pub Place is Json

pub fn Place.near(x: F64, y: F64) -> Place {
  Place {
    x: x.round().to_int_clamped(24, meadow_width - 24),
    y: y.round().to_int_clamped(horizon, meadow_height - 4),
  }
}

pub fn Place.anywhere(edit rng: Rng) -> Place {
  Place.near(
    F64(rng.between(60, meadow_width - 60)),
    F64(rng.between(horizon + 20, meadow_height - 20)),
  )
}

// The nearest place that's this far from both sides, or else the middle.
pub fn Place.inset(self, margin: F64) -> Place {
  least = margin.ceil().to_int_clamped(0, meadow_width / 2)
  Place { x: @x.clamp(least, meadow_width - least), y: @y }
}

pub fn Place.distance_to(self, x: F64, y: F64) -> F64 {
  (across, back) = (F64(@x) - x, (F64(@y) - y) / foreshortening)
  (across * across + back * back).sqrt()
}

// Things at the horizon look half as large as those at the front.
pub fn nearness(y: F64) -> F64 {
  0.6 + 0.6 * (y - F64(horizon)) / F64(meadow_height - horizon)
}

// A round patch of ground, such as the one under the brush. It may reach into the sky.
pub data Patch { x: F64, y: F64, radius: F64 }

pub fn Patch.around(place: Place, radius: F64) -> Patch {
  Patch { x: F64(place.x), y: F64(place.y), radius }
}

pub fn Patch.covers(self, place: Place) -> Bool { place.distance_to(@x, @y) <= @radius }

// A random point of the patch, or the nearest ground to it.
pub fn Patch.pick(self, edit rng: Rng) -> Place {
  (angle, distance) = (rng.float() * 2.0 * pi, rng.float().sqrt() * @radius)
  Place.near(@x + angle.cos() * distance, @y + angle.sin() * distance * foreshortening)
}
