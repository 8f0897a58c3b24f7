// The meadow, and everything that can be done to it.
import json { Json }
import random { Rng }
import ./brush { Brush }
import ./figure { Figure, figure_size }
import ./ground { Patch, Place, meadow_width, nearness }
import ./growth { Leeway, grow, takes_after }
import ./shelf { BrushId, every_id, first_brush }

// Both limits are for all the brushes together.
pub const most_rarities = 24

// Sowing stops at about this many strokes, so that the page stays quick and can be saved.
pub const most_meadow_strokes = 8400

// `size` is how tall an average figure would look, halfway up the meadow. `owner` is the brush that
// grew it.
pub data Plant {
  key id: Int,
  place: Place,
  size: Int,
  figure: Frozen<Figure>,
  owner: BrushId = first_brush,
}

pub Plant is Json

pub fn Plant.is_rare(self) -> Bool { @figure.value.is_rare() }

// About how tall it looks where it stands.
pub fn Plant.height(self) -> F64 { F64(@size) * nearness(F64(@place.y)) }

// The side of a square that stands on its place and holds it.
pub fn Plant.extent(self) -> F64 { extent_of(@figure.value, @size, @place) }

fn extent_of(figure: Figure, size: Int, place: Place) -> F64 {
  F64(size) * nearness(F64(place.y)) * F64(figure.reach) / figure_size
}

// How far its figure can reach to either side, in the figure's units, and still be in the picture.
fn Plant.room_in_view(self) -> F64 {
  F64(min(@place.x, meadow_width - @place.x) - 1) * figure_size / @height()
}

pub fn Plant.transform(self) -> Text {
  "translate({@place.x} {@place.y}) scale({(@height() / figure_size).to_fixed(4)})"
}

// Brushing plants only ordinary specimens, and asking plants only rare ones. That's how the number
// of rare ones stays exact without any plant having to turn into one, or back.
pub type Meadow {
  pub readonly ordinary: List<Plant> = [],
  pub readonly rare: List<Plant> = [],
  next_id: Int = 0,
}
  claim every plant in @ordinary { not plant.is_rare() }
  claim every plant in @rare { plant.is_rare() }
  // The page keys on ids, so no two are equal. A saved meadow is tested against these claims as
  // it's read, which is why they compare neighbors and not every pair.
  claim have_rising_ids(@ordinary, @next_id) and have_rising_ids(@rare, @next_id)
  // allow(slow-guard): the page asks for at most 24 rare ones.
  claim every specimen in @rare {
    every plant in @ordinary { plant.id != specimen.id }
  }

pub Meadow is Json

spec fn have_rising_ids(plants: [Plant], limit: Int) -> Bool {
  (every i in 1..plants.size { plants[i - 1].id < plants[i].id })
    and (every plant in plants { plant.id < limit })
}

proof fn rising_ids_differ(plants: [Plant], limit: Int) {
  require have_rising_ids(plants, limit)
  claim every later in 0..plants.size {
    every earlier in 0..later { plants[earlier].id < plants[later].id }
  }

  if plants.size > 1 { rising_ids_differ(plants[..plants.size - 1], limit) }
}

pub fn Meadow.new() -> Meadow { Meadow {} }

// What new plants are to be like.
pub data Seeds { owner: BrushId, brush: Frozen<Brush>, leeways: List<Leeway>, size: Int }

// It's further back. Of two that are level, an ordinary one goes first, and then the older.
spec fn is_painted_before(a: Plant, b: Plant) -> Bool {
  if a.place.y != b.place.y {
    a.place.y < b.place.y
  } else if a.is_rare() != b.is_rare() {
    b.is_rare()
  } else {
    a.id < b.id
  }
}

// Every plant, in the order that they're painted, from the back to the front.
pub fn Meadow.plants(self) -> List<Plant> {
  claim is_permutation(result, @ordinary + @rare)
  claim result.count(plant => plant.is_rare()) == @rare.size
  claim result.all_distinct(plant => plant.id)
  claim every later in 0..result.size {
    every earlier in 0..later { is_painted_before(result[earlier], result[later]) }
  }

  spec all = @ordinary + @rare
  painted = (@ordinary + @rare).sorted_by(plant => plant.place.y)
  prove @ordinary.count(plant => plant.is_rare()) == 0
  proof rising_ids_differ(@ordinary, @next_id)
  proof rising_ids_differ(@rare, @next_id)

  // Sorting only reorders them, so their ids still differ.
  proof permutation_distinct(painted, all, plant => plant.id)
  painted
}

pub fn Meadow.size(self) -> Int { @ordinary.size + @rare.size }

// The brushes that have plants here.
pub fn Meadow.owners(self) -> List<BrushId> {
  claim every plant in @ordinary + @rare { result.has(plant.owner) }

  every_id.filter(
    id => @ordinary.any(plant => plant.owner == id) or @rare.any(plant => plant.owner == id)
  )
}

// How many plants a brush has, counting its rare specimens.
pub fn Meadow.size_of(self, owner: BrushId) -> Int {
  @ordinary.count(plant => plant.owner == owner) + @rare_of(owner).size
}

// A brush's rare specimens, from the oldest.
pub fn Meadow.rare_of(self, owner: BrushId) -> List<Plant> {
  @rare.filter(plant => plant.owner == owner)
}

// Rare specimens don't count toward the limit.
pub fn Meadow.strokes(self) -> Int { @ordinary.sum(plant => plant.figure.strokes.size) }

pub fn Meadow.is_full(self) -> Bool { @strokes() >= most_meadow_strokes }

// Every other brush has just the plants that it had.
pub spec fn spares_others(was: Meadow, now: Meadow, owner: BrushId) -> Bool {
  identical(apart_from(owner, now.ordinary), apart_from(owner, was.ordinary))
    and identical(apart_from(owner, now.rare), apart_from(owner, was.rare))
}

spec fn apart_from(owner: BrushId, plants: [Plant]) -> [Plant] {
  plants.filter(plant => plant.owner != owner)
}

// Throws `tries` seeds at the patch. Those that land where their own kind leaves room come up.
pub fn Meadow.sow(edit self, patch: Patch, tries: Int, seeds: Seeds, edit rng: Rng) {
  claim @ordinary.size >= old @ordinary.size
  claim every i, plant in old @ordinary { identical(@ordinary[i], plant) }
  claim every i in old @ordinary.size..@ordinary.size { patch.covers(@ordinary[i].place) }
  claim identical(@rare, old @rare)
  claim spares_others(old self, self, seeds.owner)

  for _ in 0..tries {
    place = patch.pick(edit rng)
    spacing = 0.56 * F64(seeds.size) * nearness(F64(place.y))
    if not patch.covers(place) or @room_at(place, seeds.owner) < spacing { continue }
    if @is_full() { return }
    grown = grow(seeds.brush.value, seeds.leeways, false, edit rng) else return
    @ordinary.push(Plant {
      id: @next_id,
      place,
      size: seeds.size,
      figure: Frozen.of(grown),
      owner: seeds.owner,
    })

    @next_id += 1
  }
}

// A brush can always have fewer. For more, it has to know of a rarity, and they have to fit.
pub spec fn can_have(meadow: Meadow, wanted: Int, seeds: Seeds) -> Bool {
  more = wanted - meadow.rare_of(seeds.owner).size
  more <= 0 or (seeds.brush.value.has_rarity() and meadow.rare.size + more <= 24)
}

// The brush has this many, and its oldest are just as they were.
pub spec fn has_as_requested(was: Meadow, now: Meadow, wanted: Int, owner: BrushId) -> Bool {
  (had, has) = (was.rare_of(owner), now.rare_of(owner))
  has.size == wanted and every i in 0..min(wanted, had.size) { identical(has[i], had[i]) }
}

// Plants a brush's rare specimens, or lifts its newest, until it has `wanted`.
pub fn Meadow.request_rare(edit self, wanted: Size, seeds: Seeds, edit rng: Rng) -> Bool {
  claim result == can_have(old self, wanted, seeds)
  claim if result {
    has_as_requested(old self, self, wanted, seeds.owner)
  } else {
    identical(self, old self)
  }

  claim identical(@ordinary, old @ordinary)
  claim spares_others(old self, self, seeds.owner)

  (owner, more) = (seeds.owner, wanted - @rare_of(seeds.owner).size)
  if more > 0 and (not seeds.brush.value.has_rarity() or @rare.size + more > most_rarities) {
    return false
  }

  for added in 0..more {
    invariant has_as_requested(old self, self, wanted - more + added, owner)

    grown = grow(seeds.brush.value, seeds.leeways, true, edit rng) else return false
    (place, size) = @hiding_place(grown, owner, seeds.size, edit rng)
    @rare.push(Plant { id: @next_id, place, size, figure: Frozen.of(grown), owner })
    @next_id += 1
  }

  for lifted in 0..-more {
    invariant has_as_requested(old self, self, wanted - min(more, 0) - lifted, owner)
    invariant spares_others(old self, self, owner)

    newest = @rare.find_last_where(plant => plant.owner == owner) else panic("none is left to lift")
    proof lifting_spares_the_rest(@rare, newest, owner)
    _ = @rare.remove(newest)
  }

  true
}

proof fn lifting_spares_the_rest(plants: [Plant], newest: Int, owner: BrushId) {
  require 0 <= newest < plants.size and plants[newest].owner == owner
  require every later in newest + 1..plants.size { plants[later].owner != owner }

  spec left = plants[..newest] + plants[newest + 1..]
  claim identical(apart_from(owner, left), apart_from(owner, plants))
  claim identical(
    left.filter(plant => plant.owner == owner) + [plants[newest]],
    plants.filter(plant => plant.owner == owner),
  )

  (earlier, later) = (plants[..newest], plants[newest + 1..])
  prove identical(plants, earlier + [plants[newest]] + later)
}

// Moves each rare specimen somewhere new among its own kind.
pub fn Meadow.hide_again(edit self, edit rng: Rng) {
  claim @rare.size == old @rare.size and identical(@ordinary, old @ordinary)
  claim every i, was in old @rare {
    identical(@rare[i], Plant { ..was, place: @rare[i].place, size: @rare[i].size })
  }

  for i in 0..@rare.size {
    (place, size) = @hiding_place(@rare[i].figure.value, @rare[i].owner, @rare[i].size, edit rng)
    @rare[i] = Plant { ..@rare[i], place, size }
  }
}

pub type Regrowth = regrown | nothing_to_regrow | over_limit

// The same plants are in the same order, and only this brush's may have another drawing.
pub spec fn stand_as_before(was: [Plant], now: [Plant], owner: BrushId) -> Bool {
  now.size == was.size and every i, plant in was {
    identical(
      now[i],
      if plant.owner == owner { Plant { ..plant, figure: now[i].figure } } else { plant },
    )
  }
}

// Each of the brush's plants has the strokes that one of its examples gives.
spec fn take_after(plants: [Plant], seeds: Seeds, is_rare: Bool) -> Bool {
  every plant in plants {
    plant.owner != seeds.owner or any parent in seeds.brush.value.parents {
      takes_after(plant.figure.value, parent, is_rare)
    }
  }
}

spec fn has_any_to_regrow(meadow: Meadow, seeds: Seeds) -> Bool {
  seeds.brush.value.can_plant()
    and (meadow.ordinary.any(plant => plant.owner == seeds.owner)
      or (seeds.brush.value.has_rarity() and meadow.rare.any(plant => plant.owner == seeds.owner)))
}

// The most strokes that an ordinary plant of this brush can have.
spec fn strokes_of_fullest(brush: Brush) -> Int {
  brush.parents.map(parent => parent.features.count(feature => not feature.is_rare)).max() else 0
}

// How many strokes there would be, if each of a brush's plants had `apiece` of them.
spec fn strokes_if(plants: [Plant], owner: BrushId, apiece: Int) -> Int {
  plants.sum(plant => if plant.owner == owner { apiece } else { plant.figure.strokes.size })
}

// Grows a brush's plants afresh where they stand. If it no longer knows of a rarity, its specimens
// stay as they are, since it has to have as many as were requested.
pub fn Meadow.regrow(edit self, seeds: Seeds, edit rng: Rng) -> Regrowth {
  claim stand_as_before(old @ordinary, @ordinary, seeds.owner)
  claim stand_as_before(old @rare, @rare, seeds.owner)
  claim result == :regrown or identical(self, old self)
  claim seeds.brush.value.has_rarity() or identical(@rare, old @rare)
  claim @strokes() <= max(old @strokes(), 8400)
  claim (result != :nothing_to_regrow) == has_any_to_regrow(old self, seeds)
  claim if result == :over_limit {
    strokes_if(@ordinary, seeds.owner, strokes_of_fullest(seeds.brush.value))
      > max(@strokes(), 8400)
  }

  claim if result == :regrown {
    take_after(@ordinary, seeds, false)
      and (not seeds.brush.value.has_rarity() or take_after(@rare, seeds, true))
  }

  (owner, brush) = (seeds.owner, seeds.brush.value)
  staying = if brush.has_rarity() { 0 } else { @rare_of(owner).size }
  if not brush.can_plant() or @size_of(owner) == staying { return :nothing_to_regrow }

  // A full meadow may be a little over the limit already.
  allowed = max(@strokes(), most_meadow_strokes)
  var strokes =
    @ordinary.sum(plant => if plant.owner == owner { 0 } else { plant.figure.strokes.size })
  var ordinary = copy @ordinary
  for i, plant in @ordinary {
    invariant strokes
      == ordinary[..i].sum(it => it.figure.strokes.size) + strokes_if(@ordinary[i..], owner, 0)
    invariant strokes <= allowed
    invariant strokes
      <= strokes_if(@ordinary[..i], owner, strokes_of_fullest(brush))
        + strokes_if(@ordinary[i..], owner, 0)

    if plant.owner != owner { continue }
    grown = grow(brush, seeds.leeways, false, edit rng) else panic("the brush can't plant")
    strokes += grown.strokes.size
    prove grown.strokes.size <= strokes_of_fullest(brush)
    proof the_rest_only_add_strokes(@ordinary, i + 1, owner, strokes_of_fullest(brush))
    if strokes > allowed { return :over_limit }
    ordinary[i].figure = Frozen.of(grown)
  }

  @ordinary = ordinary
  for edit plant in @rare {
    if plant.owner != owner { continue }
    grown = grow(brush, seeds.leeways, true, edit rng, room: plant.room_in_view()) else continue
    plant.figure = Frozen.of(grown)
  }

  :regrown
}

// This is why regrowing can give up as soon as it passes the limit.
proof fn the_rest_only_add_strokes(plants: [Plant], done: Int, owner: BrushId, apiece: Int) {
  require 0 <= done <= plants.size and apiece >= 0
  claim strokes_if(plants[..done], owner, apiece) + strokes_if(plants[done..], owner, 0)
    <= strokes_if(plants, owner, apiece)

  prove strokes_if(plants[done..], owner, 0) <= strokes_if(plants[done..], owner, apiece)
  prove identical(plants, plants[..done] + plants[done..])
}

// Pulls up the ordinary plants in a patch, or `only` one brush's, and spares the rare ones.
pub fn Meadow.weed(edit self, patch: Patch, only: BrushId? = none) {
  claim identical(
    @ordinary,
    (old @ordinary).filter(plant => not (patch.covers(plant.place) and plant.is_of(only))),
  )
  claim identical(@rare, old @rare)
  claim if only is some(owner) { spares_others(old self, self, owner) }

  spec before = @ordinary
  @ordinary.retain(plant => not (patch.covers(plant.place) and plant.is_of(only)))
  if only is some(owner) {
    proof weeding_one_spares_others(before, patch, owner)
  }
}

proof fn weeding_one_spares_others(plants: [Plant], patch: Patch, owner: BrushId) {
  spec left = plants.filter(plant => not (patch.covers(plant.place) and plant.is_of(owner)))
  claim identical(apart_from(owner, left), apart_from(owner, plants))

  if plants.size > 0 {
    weeding_one_spares_others(plants[..plants.size - 1], patch, owner)
  }
}

// Pulls up all that a brush has grown.
pub fn Meadow.uproot(edit self, owner: BrushId) {
  claim @size_of(owner) == 0
  claim spares_others(old self, self, owner)

  @ordinary.retain(plant => plant.owner != owner)
  @rare.retain(plant => plant.owner != owner)
}

fn Plant.is_of(self, only: BrushId?) -> Bool { only is none or only == @owner }

// A gap beside an ordinary plant of the same brush, and that plant's size. If there's none, any
// clear place will do. It's far enough from the sides for all of the figure to be in the picture.
fn Meadow.hiding_place(
  self,
  figure: Figure,
  owner: BrushId,
  size_alone: Int,
  edit rng: Rng,
) -> (Place, Int) {
  kin = @ordinary.filter(plant => plant.owner == owner)
  tries = List.filled_by(12, _ => match rng.choice(kin) {
    some(neighbor) =>
      (Patch.around(neighbor.place, 0.4 * F64(neighbor.size)).pick(edit rng), neighbor.size)
    none => (Place.anywhere(edit rng), size_alone)
  })

  in_view =
    tries.map(((place, size)) => (place.inset(extent_of(figure, size, place) / 2.0 + 1.0), size))
  in_view.max_by(((place, _)) => @room_at(place, owner)) else panic("no place was tried")
}

fn Meadow.room_at(self, place: Place, owner: BrushId) -> F64 {
  min(distance_to_nearest(@ordinary, place, owner), distance_to_nearest(@rare, place, owner))
}

fn distance_to_nearest(plants: [Plant], place: Place, owner: BrushId) -> F64 {
  var least = F64.max_value()
  for plant in plants {
    if plant.owner != owner { continue }
    least = min(least, plant.place.distance_to(F64(place.x), F64(place.y)))
  }

  least
}
