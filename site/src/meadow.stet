// The meadow, and what can be asked of it. Each way to change it is in a part of this module.
import json { Json }
import random { Rng }
import ./brush { Brush }
import ./figure { Figure }
import ./ground { Patch, Place, nearness }
import ./growth { Leeway, Rareness, grow, grow_specimen_within, takes_after }
import ./plant { Plant, extent_of }
import ./shelf { BrushId, every_id }

part sowing, specimens, regrowing, weeding

// Sowing stops at about this many strokes, for all the brushes together, so that the page stays
// quick and can be saved.
pub const most_meadow_strokes = 8400

// Brushing adds only ordinary plants, and asking adds only rare specimens. That's how the number of
// specimens stays exact without any plant having to turn into one, or back.
pub type Meadow {
  pub readonly ordinary: List<Plant> = [],
  pub readonly rare: List<Plant> = [],
  next_id: Int = 0,
}
  claim every plant in @ordinary { not plant.is_rare() }
  claim every plant in @rare { plant.is_rare() }
  // The page keys on ids, so no two are equal. A saved meadow is tested against these claims as
  // it's read, which is why they compare neighbors and not every pair.
  claim have_rising_ids(@ordinary, @next_id) and have_rising_ids(@rare, @next_id)
  // allow(slow-guard): the page asks for at most 24 rare ones.
  claim every specimen in @rare {
    every plant in @ordinary { plant.id != specimen.id }
  }

pub Meadow is Json

spec fn have_rising_ids(plants: [Plant], limit: Int) -> Bool {
  (every i in 1..plants.size { plants[i - 1].id < plants[i].id })
    and (every plant in plants { plant.id < limit })
}

proof fn rising_ids_differ(plants: [Plant], limit: Int) {
  require have_rising_ids(plants, limit)
  claim every later in 0..plants.size {
    every earlier in 0..later { plants[earlier].id < plants[later].id }
  }

  if plants.size > 1 { rising_ids_differ(plants[..plants.size - 1], limit) }
}

pub fn Meadow.new() -> Meadow { Meadow {} }

// What new plants are to be like.
pub data Seeds { owner: BrushId, brush: Frozen<Brush>, leeways: List<Leeway>, size: Int }

// It's further back. Of two that are level, an ordinary one goes first, and then the older.
spec fn is_painted_before(a: Plant, b: Plant) -> Bool {
  if a.place.y != b.place.y {
    a.place.y < b.place.y
  } else if a.is_rare() != b.is_rare() {
    b.is_rare()
  } else {
    a.id < b.id
  }
}

// Every plant, in the order that they're painted, from the back to the front.
pub fn Meadow.plants(self) -> List<Plant> {
  claim is_permutation(result, @ordinary + @rare)
  claim result.count(plant => plant.is_rare()) == @rare.size
  claim result.all_distinct(plant => plant.id)
  claim every later in 0..result.size {
    every earlier in 0..later { is_painted_before(result[earlier], result[later]) }
  }

  spec all = @ordinary + @rare
  painted = (@ordinary + @rare).sorted_by(plant => plant.place.y)
  prove @ordinary.count(plant => plant.is_rare()) == 0
  proof rising_ids_differ(@ordinary, @next_id)
  proof rising_ids_differ(@rare, @next_id)

  // Sorting only reorders them, so their ids still differ.
  proof permutation_distinct(painted, all, plant => plant.id)
  painted
}

pub fn Meadow.size(self) -> Int { @ordinary.size + @rare.size }

// The brushes that have plants here.
pub fn Meadow.owners(self) -> List<BrushId> {
  claim every plant in @ordinary + @rare { result.has(plant.owner) }

  every_id.filter(
    id => @ordinary.any(plant => plant.owner == id) or @rare.any(plant => plant.owner == id)
  )
}

// How many plants a brush has, counting its rare specimens.
pub fn Meadow.size_of(self, owner: BrushId) -> Int {
  @ordinary.count(plant => plant.owner == owner) + @rare_of(owner).size
}

// A brush's rare specimens, from the oldest.
pub fn Meadow.rare_of(self, owner: BrushId) -> List<Plant> {
  @rare.filter(plant => plant.owner == owner)
}

// Rare specimens don't count toward the limit.
pub fn Meadow.strokes(self) -> Int { @ordinary.sum(plant => plant.figure.strokes.size) }

pub fn Meadow.is_full(self) -> Bool { @strokes() >= most_meadow_strokes }

// Every other brush has just the plants that it had.
pub spec fn spares_others(was: Meadow, now: Meadow, owner: BrushId) -> Bool {
  identical(apart_from(owner, now.ordinary), apart_from(owner, was.ordinary))
    and identical(apart_from(owner, now.rare), apart_from(owner, was.rare))
}

spec fn apart_from(owner: BrushId, plants: [Plant]) -> [Plant] {
  plants.filter(plant => plant.owner != owner)
}
