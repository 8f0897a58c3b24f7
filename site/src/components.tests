import vectors { vec2 }

expect main_components([], 4) == []
expect main_components([[vec2(0.0, 0.0)], [vec2(0.0, 0.0)]], 4) == []

test "two separate differences are found, with the larger first" {
  // The variation is 2 × 10² across and 2 × 30² down, so the shares are a tenth and nine tenths.
  offsets: List<List<Spot>> = [
    [vec2(10.0, 0.0)],
    [vec2(-10.0, 0.0)],
    [vec2(0.0, 30.0)],
    [vec2(0.0, -30.0)],
  ]
  found = main_components(offsets, 4)
  expect found.map(component => component.share.round_to(3)) == [0.9, 0.1]
  expect found[0].scores.map(score => score.abs().round_to(3)) == [0.0, 0.0, 1.414, 1.414]
  expect found[1].scores.map(score => score.abs().round_to(3)) == [1.414, 1.414, 0.0, 0.0]
  expect main_components(offsets, 1).size == 1
}
