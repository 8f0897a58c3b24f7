import json
import vectors { vec2 }
import ./figure { figure_size }
import ./helpers {
  arrangement, marked, points_on, seeds_of, sprig_and_extra, square, stalks, stroke_through,
}
import ./shelf { first_brush }
import ./sketch { Example }

const everywhere = Patch { x: 600.0, y: 400.0, radius: 700.0 }

type Wanted = Int where 0 <= it <= most_rarities
type Step = sow(u8) | weed(u8) | request(Wanted) | hide | change_brush

test "there are as many rare ones as were asked for, and sowing changes no plant" (
  steps: List<Step>,
) {
  set_time_limit(120s)
  var meadow = Meadow(), rng = random.new(1), wanted = 0, has_bud = true, seeds = stalks(true)
  for step in steps {
    before = meadow.plants()
    match step {
      :sow(x) => {
        meadow.sow(Patch { x: 4.0 * F64(x), y: 400.0, radius: 90.0 }, 4, seeds, edit rng)
        expect meadow.plants().filter(plant => before.any(other => other.id == plant.id)) == before
      }
      :weed(x) => meadow.weed(Patch { x: 4.0 * F64(x), y: 400.0, radius: 300.0 })
      :request(count) => {
        is_possible = has_bud or count <= wanted
        expect meadow.request_rare(count, seeds, edit rng) == is_possible
        if is_possible { wanted = count }
      }
      :hide => meadow.hide_again(edit rng)
      :change_brush => {
        has_bud = not has_bud
        seeds = stalks(has_bud)
      }
    }

    expect meadow.plants().count(plant => plant.figure.strokes.size == 2) == wanted
    expect Set.of(meadow.plants().map(plant => plant.id)).size == meadow.size()
  }
}

test "plants come up only under the brush, and weeding takes only those under it" {
  var meadow = Meadow(), rng = random.new(1)
  meadow.sow(Patch { x: 300.0, y: 40.0, radius: 100.0 }, 50, stalks(true), edit rng)
  expect meadow.size() == 0

  for x in [300.0, 900.0] {
    meadow.sow(Patch { x, y: 400.0, radius: 100.0 }, 50, stalks(true), edit rng)
  }

  left =
    meadow.plants().filter(plant => 200 <= plant.place.x <= 400 and 340 <= plant.place.y <= 460)
  meadow.weed(Patch { x: 900.0, y: 400.0, radius: 100.0 })
  expect left.size > 15 and meadow.plants() == left
}

test "a full meadow takes no more seeds, but still takes rare specimens" {
  set_time_limit(120s)
  grid = List.filled_by(20, i => square(i % 5 * 60, i / 5 * 60, 30))
  seeds = seeds_of([grid, grid + [stroke_through([(0, 300), (300, 300)])]], size: 5)
  var meadow = Meadow(), rng = random.new(1)
  meadow.sow(everywhere, 900, seeds, edit rng)
  expect meadow.is_full() and meadow.size() == 420
  expect meadow.request_rare(2, seeds, edit rng) and meadow.size() == 422
}

test "hiding again moves each rare specimen to beside an ordinary plant, and gives it that size" {
  var meadow = Meadow(), rng = random.new(1)
  expect meadow.request_rare(3, Seeds { ..stalks(true), size: 100 }, edit rng)
  meadow.sow(Patch { x: 300.0, y: 400.0, radius: 100.0 }, 20, stalks(true), edit rng)
  before = copy meadow.rare
  meadow.hide_again(edit rng)
  for i, specimen in meadow.rare {
    expect specimen.place != before[i].place and specimen.size == 40
    expect meadow.ordinary.any(plant => Patch.around(plant.place, 17.0).covers(specimen.place))
  }
}

fn is_in_the_picture(plant: Plant) -> Bool {
  plant.figure.strokes.flat_map(stroke => points_on(stroke.path)).all(point => {
    at = vec2(F64(plant.place.x), F64(plant.place.y))
      + point * (plant.apparent_size() / figure_size)
    0.0 <= at.x <= 1200.0 and 0.0 <= at.y <= 600.0
  })
}

test "a rare bulb or snail isn't hidden outside the picture, even beside plants at its edge" {
  (extra, x, y) = each((square(170, 260, 60), 600.0, 600.0), (square(60, 220, 40), 0.0, 400.0))
  sprig: Example = [stroke_through([(200, 260), (200, 100)]), square(170, 40, 60)]
  seeds = seeds_of([sprig, sprig + [extra]], size: 100)
  var meadow = Meadow(), rng = random.new(1)
  meadow.sow(Patch { x, y, radius: 30.0 }, 20, seeds, edit rng)
  expect meadow.size() > 0 and meadow.request_rare(3, seeds, edit rng)
  expect meadow.rare.all(is_in_the_picture)
}

test "every rare specimen is wholly in the picture, wherever it's hidden or regrown" (seed: u32) {
  set_time_limit(120s)
  var meadow = Meadow(), rng = random.new(seed)
  (sprig, extra) = sprig_and_extra(edit rng)
  seeds = seeds_of([sprig, sprig + [extra]], size: rng.between(30, 140))
  for _ in 0..3 {
    expect meadow.request_rare(meadow.rare.size + 2, seeds, edit rng)
    expect meadow.rare.all(is_in_the_picture)
    edge = Patch {
      x: 600.0 * F64(rng.below(3)),
      y: 190.0 + 410.0 * F64(rng.below(2)),
      radius: 60.0,
    }

    meadow.sow(edge, 8, Seeds { ..seeds, size: rng.between(30, 140) }, edit rng)
    meadow.hide_again(edit rng)
    expect meadow.rare.all(is_in_the_picture)

    (other, other_extra) = sprig_and_extra(edit rng)
    expect meadow.regrow(seeds_of([other, other + [other_extra]]), edit rng) == :regrown
    expect meadow.rare.all(is_in_the_picture)
  }
}

fn saved_plants(ids: [Int], is_rare: Bool) -> Text {
  stroke = `{"path":"M0 0","ink":"clover","is_filled":false,"is_rare":` + "{is_rare}}"
  rest = `"place":{"x":9,"y":300},"size":56,"figure":{"reach":9,"marks":[` + stroke + "]}}"
  ids.map(id => "\{\"id\":{id},{rest}").join(",")
}

fn can_be_read(ordinary: [Int], rare: [Int], next_id: Int) -> Bool {
  lists = "\"ordinary\":[{saved_plants(ordinary, false)}],\"rare\":[{saved_plants(rare, true)}]"
  json.try_decode<Meadow>("\{{lists},\"next_id\":{next_id}}") is not none
}

// A saved meadow is refused if it repeats an id, or if its next plant would.
test can_be_read {
  [0, 3], [1], 5 => true
  [3, 3], [1], 5 => false
  [0, 3], [3], 5 => false
  [0, 3], [1], 3 => false
}

fn stalks_of(owner: BrushId, size: Int = 40) -> Seeds { Seeds { ..stalks(true), owner, size } }

test "a plant saved when there was only one brush belongs to the first" {
  text = `{"ordinary":[` + saved_plants([0], false) + `],"next_id":1}`
  expect json.decode<Meadow>(text).ordinary[0].owner == first_brush
}

test "a kind comes up among another just as it would on bare grass, but not among its own" {
  patch = Patch { x: 300.0, y: 400.0, radius: 100.0 }
  var bare = Meadow(), mixed = Meadow(), rng = random.new(1)
  mixed.sow(patch, 2000, stalks_of(0), edit rng)
  expect mixed.request_rare(5, stalks_of(0), edit rng)
  var same_rng = copy rng
  bare.sow(patch, 50, stalks_of(1), edit same_rng)
  mixed.sow(patch, 50, stalks_of(1), edit rng)
  among = mixed.ordinary.filter(plant => plant.owner == 1)
  expect among.size > 15 and among.map(it => it.place) == bare.ordinary.map(it => it.place)

  before = mixed.size()
  mixed.sow(patch, 50, stalks_of(0), edit rng)
  expect mixed.size() - before < 3
}

test "the limit on strokes is shared" {
  set_time_limit(120s)
  seeds = seeds_of([List.filled_by(20, i => square(i % 5 * 60, i / 5 * 60, 30))], size: 5)
  var meadow = Meadow(), rng = random.new(1)
  for owner in 0..3 {
    meadow.sow(everywhere, 350, Seeds { ..seeds, owner }, edit rng)
  }

  expect meadow.size() == 420 and Set.of(meadow.ordinary.map(plant => plant.owner)).size == 2
}

test "a brush loses its own newest specimen, and all of them together stop at 24" {
  var meadow = Meadow(), rng = random.new(1)
  for (owner, wanted) in [(0, 19), (1, 2), (0, 20), (1, 4)] {
    expect meadow.request_rare(wanted, stalks_of(owner), edit rng)
  }

  full = copy meadow
  expect not meadow.request_rare(5, stalks_of(1), edit rng) and meadow == full
  expect meadow.request_rare(19, stalks_of(0), edit rng)
  expect meadow.rare == full.rare[..21] + full.rare[22..]
  expect meadow.request_rare(5, stalks_of(1), edit rng) and meadow.rare.size == 24
}

test "a specimen hides among its own kind, or anywhere at its own size if there's none" (
  seed: u32,
) {
  set_time_limit(120s)
  var meadow = Meadow(), rng = random.new(seed)
  meadow.sow(Patch { x: 200.0, y: 400.0, radius: 90.0 }, 9, stalks_of(0, size: 40), edit rng)
  meadow.sow(Patch { x: 900.0, y: 400.0, radius: 90.0 }, 9, stalks_of(1, size: 100), edit rng)
  for owner in 0..3 {
    expect meadow.request_rare(2, stalks_of(owner, size: 77), edit rng)
  }

  for _ in 0..3 {
    expect meadow.rare_of(0).all(plant => plant.place.x < 310 and plant.size == 40)
    expect meadow.rare_of(1).all(plant => plant.place.x > 760 and plant.size == 100)
    expect meadow.rare_of(2).map(plant => plant.size) == [77, 77]
    meadow.hide_again(edit rng)
  }
}

// Its ordinary plants have this many strokes, and its rare ones have one more.
fn squares(strokes: Size, owner: BrushId = 0) -> Seeds {
  grid = List.filled_by(strokes + 1, i => square(i % 5 * 60, i / 5 * 60, 30))
  Seeds { ..seeds_of([grid[..strokes].list(), marked(grid, strokes)], size: 5), owner }
}

// Each of two brushes has a patch of stalks and two specimens.
fn two_kinds() -> Meadow {
  var meadow = Meadow(), rng = random.new(1)
  for owner in 0..2 {
    meadow.sow(Patch { x: 600.0, y: 400.0, radius: 90.0 }, 30, stalks_of(owner), edit rng)
    _ = meadow.request_rare(2, stalks_of(owner), edit rng)
  }

  meadow
}

test "regrowing redraws one brush's plants and specimens where they stand, whatever its size" {
  var meadow = two_kinds(), twin = two_kinds(), rng = random.new(2), same_rng = random.new(2)
  expect meadow.regrow(squares(3), edit rng) == :regrown
  expect arrangement(meadow) == arrangement(two_kinds())
  expect meadow.plants().filter(it => it.owner == 1) == twin.plants().filter(it => it.owner == 1)
  for plant in meadow.plants().filter(it => it.owner == 0) {
    expect plant.figure.strokes.size == if plant.is_rare() { 4 } else { 3 }
  }

  expect twin.regrow(Seeds { ..squares(3), size: 140 }, edit same_rng) == :regrown
    and twin == meadow
}

test "a brush that has lost its rarity regrows its ordinary plants, and keeps its specimens" {
  var meadow = two_kinds(), rng = random.new(2)
  plain = seeds_of([[square(0, 0, 30), square(0, 60, 30), square(0, 120, 30)]])
  expect meadow.regrow(plain, edit rng) == :regrown and meadow.rare == two_kinds().rare
  expect meadow.ordinary.all(
    plant => plant.figure.strokes.size == if plant.owner == 0 { 3 } else { 1 }
  )

  meadow.weed(everywhere, only: 0)
  weeded = copy meadow
  expect meadow.regrow(plain, edit rng) == :nothing_to_regrow and meadow == weeded
  expect meadow.regrow(squares(3), edit rng) == :regrown and meadow.rare != weeded.rare
}

test "a brush with no plants, no examples or only rare strokes regrows nothing" {
  var meadow = two_kinds(), rng = random.new(2)
  for seeds in [stalks_of(2), seeds_of([[]]), seeds_of([marked([square(0, 0, 30)], 0)])] {
    expect meadow.regrow(seeds, edit rng) == :nothing_to_regrow and meadow == two_kinds()
  }
}

// The brush has 10 plants of 20 strokes and a specimen, among another brush's plants of 20 strokes.
fn regrowth_among(others: Int, strokes: Size) -> Regrowth {
  var meadow = Meadow(), rng = random.new(1)
  for (seeds, total) in [(squares(20), 10), (squares(20, owner: 1), 10 + others)] {
    while meadow.size() < total { meadow.sow(everywhere, 1, seeds, edit rng) }
  }

  _ = meadow.request_rare(1, squares(20), edit rng)
  meadow.regrow(squares(strokes), edit rng)
}

test "regrowing may reach the limit of 8,400 strokes, but not pass it" {
  set_time_limit(120s)
  expect regrowth_among(409, 22) == :regrown and regrowth_among(409, 23) == :over_limit
  expect regrowth_among(410, 20) == :regrown and regrowth_among(410, 21) == :over_limit
}

test "a meadow that's over the limit already regrows, so long as that adds no strokes" {
  set_time_limit(120s)
  var meadow = Meadow(), rng = random.new(1)
  meadow.sow(everywhere, 1, squares(2, owner: 1), edit rng)
  meadow.sow(everywhere, 900, squares(29), edit rng)
  full = copy meadow
  expect full.strokes() == 2 + 290 * 29
  expect meadow.regrow(squares(3, owner: 1), edit rng) == :over_limit and meadow == full
  expect meadow.regrow(squares(29), edit rng) == :regrown and meadow != full
  expect meadow.regrow(squares(1, owner: 1), edit rng) == :regrown and meadow.strokes() == 8411
}

test "a specimen at the side shrinks to fit a wider drawing, and one in the middle doesn't" {
  x = each(0.0, 600.0, 1200.0)
  stem = stroke_through([(200, 380), (200, 180)])
  var meadow = Meadow(), rng = random.new(1)
  slim = Seeds { ..stalks(true), size: 100 }
  meadow.sow(Patch { x, y: 400.0, radius: 40.0 }, 20, slim, edit rng)
  expect meadow.request_rare(1, slim, edit rng)
  before = arrangement(meadow)
  banner = stroke_through([(40, 180), (360, 180)])
  expect meadow.regrow(seeds_of([marked([stem, banner], 1)]), edit rng) == :regrown
  expect arrangement(meadow) == before and is_in_the_picture(meadow.rare[0])
  expect (meadow.rare[0].figure.reach > 760) == (x == 600.0) and meadow.rare[0].figure.reach > 450
}
