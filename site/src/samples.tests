import ./curve { Curve }

test "each clover has a stem and marked leaves, and only the last has four" {
  clovers = Sample.clovers.examples()
  expect clovers.map(example => example.size) == [7, 7, 7, 7, 9]
  leaves = clovers.map(example => example.count(stroke => Curve.through(stroke.points).is_loop))
  expect leaves == [3, 3, 3, 3, 4]
}
