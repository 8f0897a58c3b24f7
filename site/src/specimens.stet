// Plants, lifts and hides rare specimens.
part of meadow

// This is for all the brushes together.
pub const most_rarities = 24

// A brush can always have fewer. For more, it has to know of a rarity, and they have to fit.
pub spec fn can_have(meadow: Meadow, wanted: Int, seeds: Seeds) -> Bool {
  more = wanted - meadow.rare_of(seeds.owner).size
  more <= 0 or (seeds.brush.value.has_rarity() and meadow.rare.size + more <= 24)
}

// The brush has this many, and its oldest are just as they were.
pub spec fn has_as_requested(was: Meadow, now: Meadow, wanted: Int, owner: BrushId) -> Bool {
  (had, has) = (was.rare_of(owner), now.rare_of(owner))
  has.size == wanted and every i in 0..min(wanted, had.size) { identical(has[i], had[i]) }
}

// Plants a brush's rare specimens, or lifts its newest, until it has `wanted`.
pub fn Meadow.request_rare(edit self, wanted: Size, seeds: Seeds, edit rng: Rng) -> Bool {
  claim result == can_have(old self, wanted, seeds)
  claim if result {
    has_as_requested(old self, self, wanted, seeds.owner)
  } else {
    identical(self, old self)
  }

  claim identical(@ordinary, old @ordinary)
  claim spares_others(old self, self, seeds.owner)

  (owner, more) = (seeds.owner, wanted - @rare_of(seeds.owner).size)
  if more > 0 and (not seeds.brush.value.has_rarity() or @rare.size + more > most_rarities) {
    return false
  }

  for added in 0..more {
    invariant has_as_requested(old self, self, wanted - more + added, owner)

    grown = grow(seeds.brush.value, seeds.leeways, :rare, edit rng) else return false
    (place, size) = @hiding_place(grown, owner, seeds.size, edit rng)
    @rare.push(Plant { id: @next_id, place, size, figure: Frozen.of(grown), owner })
    @next_id += 1
  }

  for lifted in 0..-more {
    invariant has_as_requested(old self, self, wanted - min(more, 0) - lifted, owner)
    invariant spares_others(old self, self, owner)

    newest = @rare.find_last_where(plant => plant.owner == owner) else panic("none is left to lift")
    proof lifting_spares_the_rest(@rare, newest, owner)
    _ = @rare.remove(newest)
  }

  true
}

proof fn lifting_spares_the_rest(plants: [Plant], newest: Int, owner: BrushId) {
  require 0 <= newest < plants.size and plants[newest].owner == owner
  require every later in newest + 1..plants.size { plants[later].owner != owner }

  spec left = plants[..newest] + plants[newest + 1..]
  claim identical(apart_from(owner, left), apart_from(owner, plants))
  claim identical(
    left.filter(plant => plant.owner == owner) + [plants[newest]],
    plants.filter(plant => plant.owner == owner),
  )

  (earlier, later) = (plants[..newest], plants[newest + 1..])
  prove identical(plants, earlier + [plants[newest]] + later)
}

// Moves each rare specimen somewhere new among its own kind.
pub fn Meadow.hide_again(edit self, edit rng: Rng) {
  claim @rare.size == old @rare.size and identical(@ordinary, old @ordinary)
  claim every i, was in old @rare {
    identical(@rare[i], Plant { ..was, place: @rare[i].place, size: @rare[i].size })
  }

  for i in 0..@rare.size {
    (place, size) = @hiding_place(@rare[i].figure.value, @rare[i].owner, @rare[i].size, edit rng)
    @rare[i] = Plant { ..@rare[i], place, size }
  }
}

// A gap beside an ordinary plant of the same brush, and that plant's size. If there's none, any
// clear place will do. It's far enough from the sides for all of the figure to be in the picture.
fn Meadow.hiding_place(
  self,
  figure: Figure,
  owner: BrushId,
  size_alone: Int,
  edit rng: Rng,
) -> (Place, Int) {
  kin = @ordinary.filter(plant => plant.owner == owner)
  tries = List.filled_by(12, _ => match rng.choice(kin) {
    some(neighbor) =>
      (Patch.around(neighbor.place, 0.4 * F64(neighbor.size)).pick(edit rng), neighbor.size)
    none => (Place.anywhere(edit rng), size_alone)
  })

  in_view =
    tries.map(((place, size)) => (place.inset(extent_of(figure, size, place) / 2.0 + 1.0), size))
  in_view.max_by(((place, _)) => @room_at(place, owner)) else panic("no place was tried")
}
