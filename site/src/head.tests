import vectors { vec2 }
import ./helpers { stroke_through }
import ./neat { petal, three_leaves, zigzag }
import ./sketch { Example }

fn head_in(example: Example) -> List<Int> {
  head_of(example.map(stroke => Curve.through(stroke.points))).strokes
}

expect head_in([]) == []
expect head_in(three_leaves(0.0)[..1]) == []

test "the head has its leaves, and not the ground, a leaf on the stem or something flying by" {
  other = each(
    stroke_through([(140, 376), (260, 376)]),
    petal(vec2(200.0, 300.0), 60.0, 12.0, 48.0, 20.0),
    zigzag(vec2(340.0, 50.0)),
  )
  expect head_in(three_leaves(each(-40.0, 0.0, 40.0)) + [other]) == [1, 2, 3]
}

test "a head that's large for its stem is still all one head" {
  short_stem: Example = [stroke_through([(200, 230), (200, 150)])]
  expect head_in(short_stem + three_leaves(0.0)[1..]) == [1, 2, 3]
}
