// Gives a brush's plants new figures.
part of meadow

pub type Regrowth = regrown | nothing_to_regrow | over_limit

// The same plants are in the same order, and only this brush's may have another drawing.
pub spec fn stand_as_before(was: [Plant], now: [Plant], owner: BrushId) -> Bool {
  now.size == was.size and every i, plant in was {
    identical(
      now[i],
      if plant.owner == owner { Plant { ..plant, figure: now[i].figure } } else { plant },
    )
  }
}

// Each of the brush's plants has the strokes that one of its examples gives.
spec fn take_after(plants: [Plant], seeds: Seeds, rareness: Rareness) -> Bool {
  every plant in plants {
    plant.owner != seeds.owner or any parent in seeds.brush.value.parents {
      takes_after(plant.figure.value, parent, rareness)
    }
  }
}

spec fn has_any_to_regrow(meadow: Meadow, seeds: Seeds) -> Bool {
  seeds.brush.value.can_plant()
    and (meadow.ordinary.any(plant => plant.owner == seeds.owner)
      or (seeds.brush.value.has_rarity() and meadow.rare.any(plant => plant.owner == seeds.owner)))
}

// The most strokes that an ordinary plant of this brush can have.
spec fn strokes_of_fullest(brush: Brush) -> Int {
  brush.parents.map(parent => parent.features.count(feature => not feature.is_rare)).max() else 0
}

// How many strokes there would be, if each of a brush's plants had `apiece` of them.
spec fn strokes_if(plants: [Plant], owner: BrushId, apiece: Int) -> Int {
  plants.sum(plant => if plant.owner == owner { apiece } else { plant.figure.strokes.size })
}

// Grows a brush's plants afresh where they stand. If it no longer knows of a rarity, its specimens
// stay as they are, since it has to have as many as were requested.
pub fn Meadow.regrow(edit self, seeds: Seeds, edit rng: Rng) -> Regrowth {
  claim stand_as_before(old @ordinary, @ordinary, seeds.owner)
  claim stand_as_before(old @rare, @rare, seeds.owner)
  claim result == :regrown or identical(self, old self)
  claim seeds.brush.value.has_rarity() or identical(@rare, old @rare)
  claim @strokes() <= max(old @strokes(), 8400)
  claim (result != :nothing_to_regrow) == has_any_to_regrow(old self, seeds)
  claim if result == :over_limit {
    strokes_if(@ordinary, seeds.owner, strokes_of_fullest(seeds.brush.value))
      > max(@strokes(), 8400)
  }

  claim if result == :regrown {
    take_after(@ordinary, seeds, :ordinary)
      and (not seeds.brush.value.has_rarity() or take_after(@rare, seeds, :rare))
  }

  (owner, brush) = (seeds.owner, seeds.brush.value)
  staying = if brush.has_rarity() { 0 } else { @rare_of(owner).size }
  if not brush.can_plant() or @size_of(owner) == staying { return :nothing_to_regrow }

  // A full meadow may be a little over the limit already.
  allowed = max(@strokes(), most_meadow_strokes)
  var strokes =
    @ordinary.sum(plant => if plant.owner == owner { 0 } else { plant.figure.strokes.size })
  var ordinary = copy @ordinary
  for i, plant in @ordinary {
    invariant strokes
      == ordinary[..i].sum(it => it.figure.strokes.size) + strokes_if(@ordinary[i..], owner, 0)
    invariant strokes <= allowed
    invariant strokes
      <= strokes_if(@ordinary[..i], owner, strokes_of_fullest(brush))
        + strokes_if(@ordinary[i..], owner, 0)

    if plant.owner != owner { continue }
    grown = grow(brush, seeds.leeways, :ordinary, edit rng) else panic("the brush can't plant")
    strokes += grown.strokes.size
    prove grown.strokes.size <= strokes_of_fullest(brush)
    proof the_rest_only_add_strokes(@ordinary, i + 1, owner, strokes_of_fullest(brush))
    if strokes > allowed { return :over_limit }
    ordinary[i].figure = Frozen.of(grown)
  }

  @ordinary = ordinary
  for edit plant in @rare {
    if plant.owner != owner { continue }
    grown = grow_specimen_within(plant.room_in_view(), brush, seeds.leeways, edit rng) else continue
    plant.figure = Frozen.of(grown)
  }

  :regrown
}

// This is why regrowing can give up as soon as it passes the limit.
proof fn the_rest_only_add_strokes(plants: [Plant], done: Int, owner: BrushId, apiece: Int) {
  require 0 <= done <= plants.size and apiece >= 0
  claim strokes_if(plants[..done], owner, apiece) + strokes_if(plants[done..], owner, 0)
    <= strokes_if(plants, owner, apiece)

  prove strokes_if(plants[done..], owner, 0) <= strokes_if(plants[done..], owner, apiece)
  prove identical(plants, plants[..done] + plants[done..])
}
