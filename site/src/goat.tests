import ./ground { meadow_height }

test "the goat finds every rarity by walking up to it, and stays in the meadow" (seed: u32) {
  check_hunt(seed)
}

test "it doesn't dither between two rarities" { check_hunt(3015523400) }

fn check_hunt(seed: u32) {
  var rng = random.new(seed), goat = Goat {}
  corners: List<Place> = [Place.near(0.0, 0.0), Place.near(9999.0, 9999.0)]
  rarities = corners + List.filled_by(3, _ => Place.anywhere(edit rng))
  for _ in 0..500 {
    before = copy goat
    goat.advance(0.25, rarities, edit rng)
    expect (goat.at - before.at).length() < 30.0
    expect 0.0 <= goat.at.x <= F64(meadow_width) and 190.0 <= goat.at.y <= F64(meadow_height)
    for place in goat.found[before.found.size..] {
      expect place.distance_to(goat.at.x, goat.at.y) < 90.0
    }
  }

  expect goat.found.size == 5 and rarities.all(place => goat.found.has(place))
}

test "it forgets a rarity that has gone, and gives up the search for one" {
  var rng = random.new(1)
  var goat = Goat { errand: :seeking(Place.near(90.0, 300.0)), found: [Place.near(300.0, 300.0)] }
  goat.advance(0.1, [], edit rng)
  expect goat.found == [] and goat.errand is :strolling(_)
}
