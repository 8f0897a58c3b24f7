// Keeps the strokes that she has marked as rare out of the matching.
import ./curve { Curve }
import ./matching { Part, find_parts }
import ./sketch { Example, Stroke }

// An example that has only marked strokes is as good as blank to the others.
pub fn has_unmarked(example: [Stroke]) -> Bool { example.any(stroke => not stroke.is_marked) }

// The unmarked strokes are matched by themselves, and then each marked one is a part of its own.
pub fn parts_among(examples: [Example], curves: [List<Curve>]) -> List<Part> {
  claim every part in result { is_marked_truly(part, examples) }

  all = List.filled_by(examples.size, i => i)
  drawn = all.filter(i => has_unmarked(examples[i]))
  unmarked = examples.map(example => {
    List.filled_by(example.size, i => i).filter(i => not example[i].is_marked)
  })

  found = find_parts(drawn.map(i => unmarked[i].map(stroke => curves[i][stroke])))
  var parts = found.map(part => Part {
    strokes: all.map(i => unmarked[i][try part.strokes[try drawn.find(i)]]),
  })

  for owner, example in examples {
    for index, stroke in example {
      if not stroke.is_marked { continue }
      strokes: List<Int?> = all.map(i => if i == owner { index } else { none })
      parts.push(Part { strokes, is_marked: true })
    }
  }

  parts
}

// A marked part is one marked stroke, and any other part has none.
pub spec fn is_marked_truly(part: Part, examples: [Example]) -> Bool {
  part.strokes.size == examples.size and every i, found in part.strokes {
    if found is some(stroke) {
      examples[i].get(stroke)?.is_marked == part.is_marked
        and (not part.is_marked or every j in 0..examples.size { i == j or not part.is_in(j) })
    }
  }
}
