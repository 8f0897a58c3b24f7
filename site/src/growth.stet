// Grows new figures from a brush.
import math { pi }
import random { Rng }
import vectors { vec2 }
import ./anatomy { Body, part_of, rooted }
import ./brush { Brush, Feature, Parent }
import ./components { product }
import ./figure { Figure, GrownStroke, figure_size, path_through, reach_of }
import ./geometry { Spot, longer_side_of }

// How far new plants may go along one difference, in standard deviations from the average.
pub data Leeway { low: F64, high: F64 }

// Grows an ordinary plant or a rare one, as asked. `leeways` has one for each difference. If it's
// given `room`, it reaches no further than that to either side of its root.
pub fn grow(
  brush: Brush,
  leeways: [Leeway],
  is_rare: Bool,
  edit rng: Rng,
  room: F64? = none,
) -> Figure? {
  claim if result is some(grown) { grown.is_rare() == is_rare }
  claim if result is some(grown) {
    any parent in brush.parents { takes_after(grown, parent, is_rare) }
  }

  claim (result is not none) == (if is_rare { brush.has_rarity() } else { brush.can_plant() })

  parents = brush.parents.filter(parent => if is_rare {
    parent.has_rarity()
  } else {
    parent.has_shared_part()
  })

  if parents.is_empty() { return none }
  parent = parents[rng.below(parents.size)]
  figure_of(brush, random_body(brush, parent, leeways, is_rare, edit rng), parent, is_rare, room)
}

// It has a stroke for each of the parent's shared parts. A rare one has a stroke for each of its
// rare parts too, and an ordinary one has no others.
pub spec fn takes_after(figure: Figure, parent: Parent, is_rare: Bool) -> Bool {
  shared = parent.features.count(feature => not feature.is_rare)
  figure.strokes.size == if is_rare { parent.features.size } else { shared }
}

// An ordinary plant that's exactly these amounts from the average.
pub fn portrait(brush: Brush, amounts: [F64]) -> Figure? {
  fullest =
    try brush.parents.max_by(parent => parent.features.count(feature => not feature.is_rare))
  if not fullest.has_shared_part() { return none }
  scale = scale_of(brush)
  figure_of(brush, body_at(brush, amounts).map(point => point * scale), fullest, false, none)
}

fn figure_of(brush: Brush, body: Body, parent: Parent, shows_rarity: Bool, room: F64?) -> Figure {
  claim result.is_rare() == (shows_rarity and parent.has_rarity())
  claim takes_after(result, parent, shows_rarity)

  shown = parent.features.filter(feature => shows_rarity or not feature.is_rare)
  prove shown.size
    == if shows_rarity {
      parent.features.size
    } else {
      parent.features.count(feature => not feature.is_rare)
    }

  framed = fitted(stood_up(joined(brush, body, shown), shown, shows_rarity), shown, room)
  Figure {
    strokes: shown.map(feature => GrownStroke {
      path: path_through(part_of(framed, feature.part), feature.is_loop),
      ink: feature.stroke.ink,
      is_filled: feature.is_loop,
      is_rare: feature.is_rare,
    }),
    reach: reach_of(points_shown(framed, shown)),
  }
}

fn joined(brush: Brush, take body: Body, shown: [Feature]) -> Body {
  for joint in brush.joints {
    own = shown.first_where(feature => feature.part == joint.part) else continue
    host = shown.first_where(feature => feature.part == joint.host) else panic("a host is missing")
    joint.close(edit body, own.is_loop, host.is_loop)
  }

  // A stem that hangs from a taller leaf may have had its foot pulled off the root.
  rooted(body, brush.root)
}

fn points_shown(body: Body, shown: [Feature]) -> List<Spot> {
  shown.flat_map(feature => part_of(body, feature.part))
}

// A rare specimen that's no larger than this has room anywhere in the meadow.
const most_rare_size = 2.0 * figure_size

// Lifts a body until nothing that shows is below its root, and shrinks a rare one that's too large.
fn stood_up(body: Body, shown: [Feature], is_rare: Bool) -> Body {
  depth = points_shown(body, shown).map(point => point.y).max() else 0.0
  lifted = body.map(point => point - vec2(0.0, max(depth, 0.0)))
  size = longer_side_of(points_shown(lifted, shown) + [vec2(0.0, 0.0)])
  if not is_rare or size <= most_rare_size { return lifted }
  lifted.map(point => point * (most_rare_size / size))
}

fn fitted(take body: Body, shown: [Feature], room: F64?) -> Body {
  most = room else return body
  widest = points_shown(body, shown).map(point => point.x.abs()).max() else 0.0
  if widest <= most { body } else { body.map(point => point * (most / widest)) }
}

pub fn body_at(brush: Brush, amounts: [F64]) -> Body {
  var body = copy brush.average
  for which, difference in brush.differences {
    for i, step in difference.step { body[i] += step * amounts[which] }
  }

  short_of_vanishing(brush, body)
}

const least_size = 0.2

// Going far enough toward a small example would shrink a body to nothing, and then turn it upside
// down. So it goes only until it's `least_size` of the average.
fn short_of_vanishing(brush: Brush, body: Body) -> Body {
  usual = brush.usual_parts(brush.average)
  (whole, left) = (product(usual, usual), product(usual, brush.usual_parts(body)))
  if left >= least_size * whole { return body }
  share = (1.0 - least_size) * whole / (whole - left)
  List.filled_by(body.size, i => brush.average[i].mix(body[i], share))
}

fn random_body(
  brush: Brush,
  parent: Parent,
  leeways: [Leeway],
  is_rare: Bool,
  edit rng: Rng,
) -> Body {
  // The mean of two draws favors the middle of a range, and never leaves it.
  amounts = leeways.map(
    leeway => leeway.low + (leeway.high - leeway.low) * (rng.float() + rng.float()) / 2.0
  )
  var body = body_at(brush, amounts)

  // A rare plant takes after its parent, whose other parts made room for the rare one.
  if is_rare {
    for i, point in parent.body { body[i] = body[i].mix(point, 0.65) }
  }

  // A slight wobble keeps plants apart, even those from a single example. It bends the whole plant
  // as one sheet, so parts that touch go on touching.
  (across, down, scale) = (rng.float() * 2.0 * pi, rng.float() * 2.0 * pi, scale_of(brush))
  body.map(point => {
    at = point * scale
    at
      + vec2((at.y / 130.0 + across).sin() - across.sin(), (at.x / 130.0 + down).sin() - down.sin())
        * 11.0
  })
}

// Ordinary figures come out the same size, however large the examples were drawn.
fn scale_of(brush: Brush) -> F64 {
  figure_size / F64(max(longer_side_of(brush.usual_parts(brush.average)).to_int_clamped(), 30))
}
