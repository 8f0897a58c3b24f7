import random
import ./brush { Brush, learn }
import ./figure { Figure }
import ./growth { Rareness, grow, portrait }
import ./helpers { grown, marked, rare_strokes, scrawl, square, stroke_through, usual_leeways }
import ./neat { four_leaves, three_leaves }
import ./shaky { shaky_clovers }
import ./sketch { tidy }

fn leaf_counts(brush: Brush, rareness: Rareness) -> List<Int> {
  grown(brush, rareness, 50).map(plant => plant.strokes.count(stroke => stroke.is_filled))
}

test "marking one of two strokes that were taken for one part makes both rare" {
  zigzag = stroke_through([(215, 300), (230, 280), (245, 300), (260, 280), (275, 300)])
  (line, plain) = (stroke_through([(215, 290), (275, 290)]), three_leaves(0.0))
  expect rare_strokes(learn([plain + [zigzag], plain + [line], plain])) == []
  brush = learn([marked(plain + [zigzag], 4), plain + [line], plain])
  expect rare_strokes(brush) == [Stroke { ..zigzag, is_marked: true }, line]
}

test "a marked leaf is rare even in the only example" {
  brush = learn([marked(four_leaves(), 4)])
  expect leaf_counts(brush, :ordinary) == List.filled(50, 3)
  expect leaf_counts(brush, :rare) == List.filled(50, 4)
}

test "two marked leaves aren't matched with each other, in whatever order they were drawn" {
  (lucky, plain) = (marked(four_leaves(), 4), three_leaves(0.0))
  expect rare_strokes(learn([four_leaves(), four_leaves(), plain, plain])) == []
  examples = [lucky, lucky, plain, plain]
  brush = learn(examples)
  expect rare_strokes(brush) == tidy([lucky[4], lucky[4]])
  expect leaf_counts(brush, :ordinary) == List.filled(50, 3)
  expect learn(examples.map(it => it.reversed().map(stroke => stroke.backward()))) == brush
}

test "a stroke that's drawn twice and marked once is learned alike in either order" {
  twice = [square(100, 100, 80), square(100, 100, 80)]
  expect learn([marked(twice, 0)]) == learn([marked(twice, 1)])
}

test "with every stroke marked, only rare plants grow" {
  brush = learn([three_leaves(0.0).map(stroke => Stroke { ..stroke, is_marked: true })])
  expect not brush.can_plant() and portrait(brush, [0.0; 4]) is none
  var rng = random.new(1)
  expect grow(brush, usual_leeways, :ordinary, edit rng) is none
  expect leaf_counts(brush, :rare) == List.filled(50, 3)
}

// The order of painting may depend on a rare stroke, since that can hide another.
fn paths_of(figure: Figure) -> List<Text> { figure.strokes.map(stroke => stroke.path).sorted() }

fn ordinary_figures(brush: Brush) -> List<List<Text>> {
  pictures = [0.0, 2.0].filter_map(amount => portrait(brush, [amount; 4]))
  (pictures + grown(brush, :ordinary, if brush.can_plant() { 5 } else { 0 })).map(paths_of)
}

type Pages = Int where 1 <= it <= 4

test "the unmarked strokes teach just what they would if the marked ones hadn't been drawn" (
  count: Pages,
  seed: u32,
) {
  set_time_limit(120s)
  var rng = random.new(seed)
  var examples = shaky_clovers(List.filled_by(count, _ => rng.between(3, 4)), 35.0, edit rng)
  for edit example in examples {
    example.push(scrawl(4, edit rng))
    share = [0.0, 0.2, 0.6, 1.0][rng.below(4)]
    for edit stroke in example { stroke.is_marked = rng.chance(share) }
  }

  with_marks = learn(examples)
  without = learn(examples.map(example => example.filter(stroke => not stroke.is_marked)))
  expect ordinary_figures(with_marks) == ordinary_figures(without)
  expect with_marks.compared == without.parents.size
  marks = examples.flat_map(example => example).filter(stroke => stroke.is_marked)
  expect tidy(rare_strokes(with_marks)) == tidy(rare_strokes(without) + marks)
}
