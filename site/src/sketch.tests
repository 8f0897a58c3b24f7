import random
import ./helpers { stroke_through }

expect Point.near(-3.0, 1000.0) == Point { x: 0, y: 400 }
expect Point.near(7.6, 7.4) == Point { x: 8, y: 7 }

expect stroke_through([(12, 0), (9, 1), (5, 0), (4, 0), (2, 2), (0, 0)]).thinned()
  == stroke_through([(0, 0), (5, 0), (9, 1)])

test "tidying forgets order and direction, and nothing else" (example: Example, seed: u32) {
  var rng = random.new(seed)
  var redrawn = example.map(stroke => if rng.chance(0.5) { stroke.backward() } else { stroke })
  rng.shuffle(edit redrawn)

  tidied = tidy(redrawn)
  expect tidied == tidy(example) and tidied.size == example.size
  expect example.all(stroke => tidied.has(stroke) or tidied.has(stroke.backward()))
}

test "thinning keeps a notch that's too small to have a point of its own" {
  notched = stroke_through([(0, 0), (0, 10), (0, 13), (1, 11), (2, 7)])
  expect notched.thinned() == stroke_through([(0, 0), (0, 10), (0, 13), (2, 7)])
}
