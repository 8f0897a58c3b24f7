// One plant: its figure, where it stands, and how large it looks there.
import json { Json }
import ./figure { Figure, figure_size }
import ./ground { Place, meadow_width, nearness }
import ./shelf { BrushId, first_brush }

// `size` is how long an average figure's longer side would look, halfway up the meadow. `owner` is
// the brush that grew it.
pub data Plant {
  key id: Int,
  place: Place,
  size: Int,
  figure: Frozen<Figure>,
  owner: BrushId = first_brush,
}

pub Plant is Json

pub fn Plant.is_rare(self) -> Bool { @figure.value.is_rare() }

// With no brush named, any plant counts.
pub fn Plant.is_of(self, only: BrushId?) -> Bool { only is none or only == @owner }

// About how long its longer side looks where it stands.
pub fn Plant.apparent_size(self) -> F64 { F64(@size) * nearness(F64(@place.y)) }

// The side of a square that stands on its place and holds it.
pub fn Plant.extent(self) -> F64 { extent_of(@figure.value, @size, @place) }

pub fn extent_of(figure: Figure, size: Int, place: Place) -> F64 {
  F64(size) * nearness(F64(place.y)) * F64(figure.reach) / figure_size
}

// How far its figure can reach to either side, in the figure's units, and still be in the picture.
pub fn Plant.room_in_view(self) -> F64 {
  F64(min(@place.x, meadow_width - @place.x) - 1) * figure_size / @apparent_size()
}

pub fn Plant.transform(self) -> Text {
  "translate({@place.x} {@place.y}) scale({(@apparent_size() / figure_size).to_fixed(4)})"
}
