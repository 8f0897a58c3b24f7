// Grows new figures from a brush. The steps that decide their size are in sizing.stet.
import math { pi }
import random { Rng }
import vectors { vec2 }
import ./anatomy { Body, part_of, rooted }
import ./brush { Brush, Feature, Parent }
import ./figure { Figure, GrownStroke, path_through, reach_of }
import ./geometry { Spot }
import ./sizing { in_figure_units, short_of_vanishing, within_room, within_specimen_size }

// How far new plants may go along one difference, in standard deviations from the average.
pub data Leeway { low: F64, high: F64 }

pub type Rareness = ordinary | rare

// Grows an ordinary plant or a specimen, as asked. `leeways` has one for each difference.
pub fn grow(brush: Brush, leeways: [Leeway], rareness: Rareness, edit rng: Rng) -> Figure? {
  claim is_grown_as_asked(result, brush, rareness)

  sprout = try random_sprout(brush, leeways, rareness, edit rng)
  sprout.finished()
}

// Grows a specimen that reaches no further than `room` to either side of its root.
pub fn grow_specimen_within(room: F64, brush: Brush, leeways: [Leeway], edit rng: Rng) -> Figure? {
  claim is_grown_as_asked(result, brush, :rare)

  var sprout = try random_sprout(brush, leeways, :rare, edit rng)
  sprout.body = within_room(sprout.body, sprout.visible(), room)
  sprout.finished()
}

// Something grows just when the brush knows of that kind. It's then of that kind, and takes after
// one of the examples.
spec fn is_grown_as_asked(grown: Figure?, brush: Brush, rareness: Rareness) -> Bool {
  can_grow = if rareness == :rare { brush.has_rarity() } else { brush.can_plant() }
  (grown is not none) == can_grow
    and if grown is some(figure) {
      figure.is_rare() == (rareness == :rare)
        and any parent in brush.parents { takes_after(figure, parent, rareness) }
    }
}

// It has a stroke for each of the parent's shared parts. A rare one has a stroke for each of its
// rare parts too, and an ordinary one has no others.
pub spec fn takes_after(figure: Figure, parent: Parent, rareness: Rareness) -> Bool {
  shared = parent.features.count(feature => not feature.is_rare)
  figure.strokes.size == if rareness == :rare { parent.features.size } else { shared }
}

// An ordinary plant that's exactly these amounts from the average.
pub fn portrait(brush: Brush, amounts: [F64]) -> Figure? {
  fullest =
    try brush.parents.max_by(parent => parent.features.count(feature => not feature.is_rare))
  if not fullest.has_shared_part() { return none }
  sprout_of(brush, in_figure_units(brush, body_at(brush, amounts)), fullest, :ordinary).finished()
}

// A figure that's still points. Its body has every part, but only some are shown.
data Sprout { body: Body, shown: List<Feature> }

fn Sprout.visible(self) -> List<Spot> { @shown.flat_map(feature => part_of(@body, feature.part)) }

fn Sprout.finished(self) -> Figure {
  claim result.strokes.size == @shown.size
  claim result.is_rare() == @shown.any(feature => feature.is_rare)

  Figure {
    strokes: @shown.map(feature => GrownStroke {
      path: path_through(part_of(@body, feature.part), feature.is_loop),
      ink: feature.stroke.ink,
      is_filled: feature.is_loop,
      is_rare: feature.is_rare,
    }),
    reach: reach_of(@visible()),
  }
}

fn random_sprout(brush: Brush, leeways: [Leeway], rareness: Rareness, edit rng: Rng) -> Sprout? {
  parents = brush.parents.filter(parent => match rareness {
    :ordinary => parent.has_shared_part()
    :rare => parent.has_rarity()
  })

  if parents.is_empty() { return none }
  parent = parents[rng.below(parents.size)]
  sprout_of(brush, random_body(brush, parent, leeways, rareness, edit rng), parent, rareness)
}

fn sprout_of(brush: Brush, take body: Body, parent: Parent, rareness: Rareness) -> Sprout {
  claim result.shown.any(feature => feature.is_rare) == (rareness == :rare and parent.has_rarity())
  claim result.shown.size == match rareness {
    :ordinary => parent.features.count(feature => not feature.is_rare)
    :rare => parent.features.size
  }

  shown = parent.features.filter(feature => rareness == :rare or not feature.is_rare)
  var sprout = Sprout { body: joined(brush, body, shown), shown }
  sprout.body = lifted(sprout.body, sprout.visible())
  if rareness == :rare {
    sprout.body = within_specimen_size(sprout.body, sprout.visible())
  }

  sprout
}

fn joined(brush: Brush, take body: Body, shown: [Feature]) -> Body {
  for joint in brush.joints {
    own = shown.first_where(feature => feature.part == joint.part) else continue
    host = shown.first_where(feature => feature.part == joint.host) else panic("a host is missing")
    joint.close(edit body, own.is_loop, host.is_loop)
  }

  // A stem that hangs from a taller leaf may have had its foot pulled off the root.
  rooted(body, brush.root)
}

// Lifts a body until nothing that's visible is below its root.
fn lifted(body: Body, visible: [Spot]) -> Body {
  depth = visible.map(point => point.y).max() else 0.0
  body.map(point => point - vec2(0.0, max(depth, 0.0)))
}

fn body_at(brush: Brush, amounts: [F64]) -> Body {
  var body = copy brush.average
  for which, difference in brush.differences {
    for i, step in difference.step { body[i] += step * amounts[which] }
  }

  short_of_vanishing(brush, body)
}

// A specimen is mostly like its parent, whose other parts made room for the rare one.
const specimens_likeness_to_parent = 0.65

fn random_body(
  brush: Brush,
  parent: Parent,
  leeways: [Leeway],
  rareness: Rareness,
  edit rng: Rng,
) -> Body {
  // The mean of two draws favors the middle of a range, and never leaves it.
  amounts = leeways.map(
    leeway => leeway.low + (leeway.high - leeway.low) * (rng.float() + rng.float()) / 2.0
  )
  var body = body_at(brush, amounts)
  if rareness == :rare {
    for i, point in parent.body { body[i] = body[i].mix(point, specimens_likeness_to_parent) }
  }

  wobbled(in_figure_units(brush, body), edit rng)
}

// The wobble is a sine wave each way, in a figure's units. Its height is about a fiftieth of an
// average figure, and a little over half of one wave fits along that.
const wobble_height = 11.0
const wobble_units_per_radian = 130.0

// A slight wobble keeps plants apart, even those from a single example. It bends the whole plant as
// one sheet, so parts that touch go on touching, and it leaves the root where it is.
fn wobbled(body: Body, edit rng: Rng) -> Body {
  (across, down) = (rng.float() * 2.0 * pi, rng.float() * 2.0 * pi)
  body.map(point => point + vec2(wave_at(point.y, across), wave_at(point.x, down)) * wobble_height)
}

fn wave_at(distance: F64, phase: F64) -> F64 {
  (distance / wobble_units_per_radian + phase).sin() - phase.sin()
}
