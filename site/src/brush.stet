// What the brush learns from the examples: their average, their differences and their rarities.
import ./anatomy { Body, bodies_of, part_of, root_of, rooted }
import ./components { main_components }
import ./curve { Curve }
import ./geometry { Spot, average_of }
import ./joints { Joint, joints_among, lined_up }
import ./marking { has_unmarked, is_marked_truly, parts_among }
import ./matching { Part }
import ./naming { Kind, kind_of }
import ./painting { back_to_front }
import ./sketch { Example, Stroke, is_same_drawing, tidy }

// One stroke of an example, and which part of a body it was found to be.
pub data Feature { part: Int, stroke: Stroke, is_loop: Bool, is_rare: Bool }

// An example as the brush knows it. Each new plant takes its parts and inks from one parent.
pub data Parent { features: List<Feature>, body: Body }

// `step` is how a body moves for one standard deviation of this difference.
pub data Difference { kind: Kind, step: Body, share: F64 }

// `shared` has the parts that aren't rare. `compared` counts the examples with an unmarked stroke.
// `root` has the points that a body stands between.
pub data Brush {
  parents: List<Parent> = [],
  compared: Int = 0,
  shared: List<Int> = [],
  average: Body = [],
  differences: List<Difference> = [],
  joints: List<Joint> = [],
  root: List<Int> = [],
}

pub const most_differences = 4

pub fn learn(examples: [Example]) -> Brush {
  claim knows_just_the_rare(result.parents, result.compared)
  claim result.compared == examples.count(has_unmarked)

  learn_tidied(examples.map(example => tidy(example)))
}

// A marked stroke is rare, and is matched with none in another example. Any other is rare exactly
// when there are other examples to compare it with, and none of them has it.
spec fn knows_just_the_rare(parents: [Parent], compared: Int) -> Bool {
  every i, parent in parents {
    every feature in parent.features {
      is_alone = every j, other in parents {
        i == j or every theirs in other.features { theirs.part != feature.part }
      }

      if feature.stroke.is_marked {
        feature.is_rare and is_alone
      } else {
        feature.is_rare == (compared > 1 and is_alone)
      }
    }
  }
}

// The order and the direction of the strokes make no difference at all to what's learned.
pub proof fn same_drawings_teach_alike(a: [Example], b: [Example]) {
  require a.size == b.size and every i in 0..a.size { is_same_drawing(a[i], b[i]) }
  claim if learn(a) returns first {
    if learn(b) returns second { identical(first, second) }
  }

  prove every i in 0..a.size { identical(tidy(a[i]), tidy(b[i])) } by {
    sketch.same_drawings_tidy_alike(a[i], b[i])
  }
}

fn learn_tidied(pages: [Example]) -> Brush {
  claim knows_just_the_rare(result.parents, result.compared)
  claim result.compared == pages.count(has_unmarked)

  examples = pages.filter(page => not page.is_empty())
  if examples.is_empty() { return Brush {} }

  compared = pages.count(has_unmarked)
  curves = examples.map(example => example.map(stroke => Curve.through(stroke.points)))
  parts = parts_among(examples, curves)
  shared =
    List.filled_by(parts.size, i => i).filter(i => not is_rare(parts[i], examples.size, compared))
  lined = lined_up(parts.map(part => part.curves(curves)))
  as_drawn = bodies_of(lined, examples.size)

  // An example that's all marked has no say in the average, unless they all are.
  averaged =
    List.filled_by(examples.size, i => i).filter(i => compared == 0 or has_unmarked(examples[i]))
  root = root_of(average_of(averaged.map(i => as_drawn[i])), shared)
  parents = List.filled_by(examples.size, i => Parent {
    features: features_of(i, examples, curves, parts, compared),
    body: rooted(as_drawn[i], root),
  })

  proof no_other_parent_has_a_rarity(parents, parts, compared)
  bodies = averaged.map(i => parents[i].body)
  average = average_of(bodies)
  Brush {
    parents,
    compared,
    differences: differences_among(bodies, average, shared),
    joints: joints_among(lined, shared),
    shared,
    average,
    root,
  }
}

// With a single example, there's nothing for an unmarked part to be rare among.
fn is_rare(part: Part, examples: Int, compared: Int) -> Bool {
  part.is_marked
    or (compared > 1 and every later in 0..examples {
      every earlier in 0..later { not (part.is_in(earlier) and part.is_in(later)) }
    })
}

// They're just the parts that this example has, and are rare or marked as those parts are.
spec fn are_features_of(
  example: Int,
  parts: [Part],
  examples: Int,
  compared: Int,
  features: [Feature],
) -> Bool {
  are_its_own = every feature in features {
    parts.get(feature.part) is some(part)
      and part.is_in(example)
      and feature.is_rare == is_rare(part, examples, compared)
      and feature.stroke.is_marked == part.is_marked
      and (not part.is_marked
        or every other in 0..examples { other == example or not part.is_in(other) })
  }

  are_its_own and every index, part in parts {
    if part.is_in(example) {
      any feature in features { feature.part == index }
    }
  }
}

proof fn no_other_parent_has_a_rarity(parents: [Parent], parts: [Part], compared: Int) {
  require every i, parent in parents {
    are_features_of(i, parts, parents.size, compared, parent.features)
  }

  claim knows_just_the_rare(parents, compared)
}

fn features_of(
  example: Int,
  examples: [Example],
  curves: [List<Curve>],
  parts: [Part],
  compared: Int,
) -> List<Feature> {
  proved require every part in parts { is_marked_truly(part, examples) }
  claim are_features_of(example, parts, examples.size, compared, result)

  var features = List<Feature>()
  for index, part in parts {
    stroke = part.strokes[example] else continue
    features.push(Feature {
      part: index,
      stroke: examples[example][stroke],
      is_loop: curves[example][stroke].is_loop,
      is_rare: is_rare(part, examples.size, compared),
    })
  }

  painted = back_to_front(examples[example])
  features.sort_by(feature => painted.find(feature.stroke) else panic("a stroke isn't painted"))
  features
}

// Only the shared parts decide what the differences are, but a rare part moves along with them.
fn differences_among(bodies: [Body], average: Body, shared: [Int]) -> List<Difference> {
  offsets = bodies.map(body => List.filled_by(body.size, i => body[i] - average[i]))
  shared_offsets = offsets.map(offset => shared.flat_map(part => part_of(offset, part)))
  shared_average = shared.flat_map(part => part_of(average, part))
  var differences = List<Difference>()
  for component in main_components(shared_offsets, most_differences) {
    step = average_of(
      List.filled_by(offsets.size, i => offsets[i].map(point => point * component.scores[i]))
    )
    shared_step = shared.flat_map(part => part_of(step, part))
    kind = kind_of(shared_average, shared_step, differences.map(earlier => earlier.kind))
    sign = if kind.effect(shared_average, shared_step) < 0.0 { -1.0 } else { 1.0 }
    differences.push(Difference {
      kind,
      step: step.map(point => point * sign),
      share: component.share,
    })
  }

  differences
}

pub fn Parent.has_rarity(self) -> Bool { @features.any(feature => feature.is_rare) }
pub fn Parent.has_shared_part(self) -> Bool { @features.any(feature => not feature.is_rare) }

pub fn Brush.has_rarity(self) -> Bool { @parents.any(parent => parent.has_rarity()) }
pub fn Brush.can_plant(self) -> Bool { @parents.any(parent => parent.has_shared_part()) }

// A body without its rare parts, unless those are all that it has.
pub fn Brush.usual_parts(self, body: [Spot]) -> List<Spot> {
  if @shared.is_empty() { body.list() } else { @shared.flat_map(part => part_of(body, part)) }
}

// What the brush made of a page's strokes. Blank pages aren't among its parents.
pub fn Brush.features_on(self, pages: [Example], page: Int) -> List<Feature> {
  if pages[page].is_empty() { return [] }
  @parents[pages[..page].count(earlier => not earlier.is_empty())].features
}
