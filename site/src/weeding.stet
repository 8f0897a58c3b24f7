// Pulls plants up.
part of meadow

// Pulls up the ordinary plants in a patch, or `only` one brush's, and spares the rare ones.
pub fn Meadow.weed(edit self, patch: Patch, only: BrushId? = none) {
  claim identical(
    @ordinary,
    (old @ordinary).filter(plant => not (patch.covers(plant.place) and plant.is_of(only))),
  )
  claim identical(@rare, old @rare)
  claim if only is some(owner) { spares_others(old self, self, owner) }

  spec before = @ordinary
  @ordinary.retain(plant => not (patch.covers(plant.place) and plant.is_of(only)))
  if only is some(owner) {
    proof weeding_one_spares_others(before, patch, owner)
  }
}

proof fn weeding_one_spares_others(plants: [Plant], patch: Patch, owner: BrushId) {
  spec left = plants.filter(plant => not (patch.covers(plant.place) and plant.is_of(owner)))
  claim identical(apart_from(owner, left), apart_from(owner, plants))

  if plants.size > 0 {
    weeding_one_spares_others(plants[..plants.size - 1], patch, owner)
  }
}

// Pulls up all that a brush has grown.
pub fn Meadow.uproot(edit self, owner: BrushId) {
  claim @size_of(owner) == 0
  claim spares_others(old self, self, owner)

  @ordinary.retain(plant => plant.owner != owner)
  @rare.retain(plant => plant.owner != owner)
}
