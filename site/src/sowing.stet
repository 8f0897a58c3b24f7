// Plants ordinary plants, under the brush.
part of meadow

// Throws `tries` seeds at the patch. Those that land where their own kind leaves room come up.
pub fn Meadow.sow(edit self, patch: Patch, tries: Int, seeds: Seeds, edit rng: Rng) {
  claim @ordinary.size >= old @ordinary.size
  claim every i, plant in old @ordinary { identical(@ordinary[i], plant) }
  claim every i in old @ordinary.size..@ordinary.size { patch.covers(@ordinary[i].place) }
  claim identical(@rare, old @rare)
  claim spares_others(old self, self, seeds.owner)

  for _ in 0..tries {
    place = patch.pick(edit rng)
    spacing = 0.56 * F64(seeds.size) * nearness(F64(place.y))
    if not patch.covers(place) or @room_at(place, seeds.owner) < spacing { continue }
    if @is_full() { return }
    grown = grow(seeds.brush.value, seeds.leeways, :ordinary, edit rng) else return
    @ordinary.push(Plant {
      id: @next_id,
      place,
      size: seeds.size,
      figure: Frozen.of(grown),
      owner: seeds.owner,
    })

    @next_id += 1
  }
}

// How far it is to the nearest plant of the same brush.
fn Meadow.room_at(self, place: Place, owner: BrushId) -> F64 {
  min(distance_to_nearest(@ordinary, place, owner), distance_to_nearest(@rare, place, owner))
}

fn distance_to_nearest(plants: [Plant], place: Place, owner: BrushId) -> F64 {
  var least = F64.max_value()
  for plant in plants {
    if plant.owner != owner { continue }
    least = min(least, plant.place.distance_to(F64(place.x), F64(place.y)))
  }

  least
}
