// Works out which strokes of different examples are the same part of the thing that's drawn.
import graph
import vectors { vec2 }
import ./curve { Curve }
import ./geometry { Disc, Spot, average_of, span_of, turn_of }
import ./head { Head, fit_of, head_of, least_turn }
import ./silhouette { Silhouette, following, silhouette_of, unlikeness }

// For each example, this says which of its strokes is the part, if it has one.
pub data Part { strokes: List<Int?>, is_marked: Bool = false }

pub fn Part.is_in(self, example: Int) -> Bool { @strokes.get(example) is some(some(_)) }

fn Part.sightings(self) -> Int { @strokes.count(stroke => stroke is not none) }

// A stroke that would cost this much to match is a part of its own.
const match_limit = 1.3

// The degrees by which a head is tilted, to find the ways that it fits. The first leaves it alone.
const tilts: List<F64> = [0.0, -15.0, 15.0, -30.0, 30.0, -45.0, 45.0, -60.0, 60.0]

// Moves and scales an example, to lay it over the others.
data Overlay { scale: F64 = 1.0, shift: Spot = vec2(0.0, 0.0) }

fn Overlay.apply(self, point: Spot) -> Spot { point * @scale + @shift }

fn Overlay.between(from: [Disc], to: [Disc]) -> Overlay {
  (own, other) = (span_of(from), span_of(to))
  scale = (other.radius + 1.0) / (own.radius + 1.0)
  Overlay { scale, shift: other.center - own.center * scale }
}

fn lay_over(curves: [Curve], overlay: Overlay) -> List<Curve> {
  curves.map(curve => Curve { ..curve, points: curve.points.map(point => overlay.apply(point)) })
}

// Each of `pairs` is a stroke and the guide that it's matched with.
data Pairing { overlay: Overlay, pairs: List<(Int, Int)>, score: F64 }

pub fn find_parts(examples: [List<Curve>]) -> List<Part> {
  heads = examples.map(curves => head_of(curves))
  var parts = List<Part>(), laid: List<List<Curve>> = examples, turns = Map<Int, F64>()

  // An odd example makes a poor start, so those with the usual number of strokes go first. Each
  // is then matched again, against all of the others.
  order = List
    .filled_by(examples.size, i => i)
    .sorted_by(i => examples.sum(other => (other.size - examples[i].size).abs()))
  for example in order + order {
    for edit part in parts { part.strokes[example] = none }
    parts.retain(part => part.sightings() > 0)

    // A turn is measured from the others' average tilt, and not from whichever of them came first.
    _ = turns.swap_remove(example)
    drift = turns.values().sum() / F64(max(turns.size, 1))
    for other, edit turn in turns {
      turn -= drift
      laid[other] = heads[other].turned(laid[other], -drift)
    }

    guides = parts.map(part => guide_for(part, laid))
    (turn, pairing) = turn_and_pair(examples[example], heads[example], guides)
    turns[example] = turn
    laid[example] = lay_over(heads[example].turned(examples[example], turn), pairing.overlay)
    for (stroke, guide) in pairing.pairs { parts[guide].strokes[example] = stroke }
    for stroke in 0..examples[example].size {
      if pairing.pairs.any(pair => pair.0 == stroke) { continue }
      var strokes: List<Int?> = List.filled(examples.size, none)
      strokes[example] = stroke
      parts.push(Part { strokes })
    }
  }

  parts
}

// The part's curve in each example that has it, all starting at the same place and going one way.
pub fn Part.curves(self, examples: [List<Curve>]) -> List<Curve?> {
  found = List.filled_by(examples.size, i => @strokes[i].map(stroke => examples[i][stroke]))
  present = found.filter_map(curve => curve)

  // A loop can start anywhere, but an open curve can't, so an open one leads.
  leader = present.first_where(curve => not curve.is_loop) else present[0]
  found.map(entry => entry.map(curve => following(curve, leader)))
}

// What a stroke is compared with: a part's average curve, and the share of examples that have it.
data Guide { shape: Silhouette, disc: Disc, share: F64 }

fn guide_for(part: Part, laid: [List<Curve>]) -> Guide {
  curves = part.curves(laid).filter_map(curve => curve)
  average = Curve {
    points: average_of(curves.map(curve => curve.points)),
    is_loop: 2 * curves.count(curve => curve.is_loop) >= curves.size,
  }

  Guide {
    shape: silhouette_of(average),
    disc: average.disc(),
    share: F64(curves.size) / F64(laid.size),
  }
}

// Tries each tilt, or a tilted clover's third leaf could be taken for another's fourth. The head
// alone then decides the turn, so that it isn't turned just to make two other strokes meet.
fn turn_and_pair(curves: [Curve], head: Head, guides: [Guide]) -> (F64, Pairing) {
  if curves.is_empty() or guides.is_empty() {
    return (0.0, Pairing { overlay: Overlay {}, pairs: [], score: 0.0 })
  }

  (discs, shapes) = (curves.map(curve => curve.disc()), curves.map(curve => silhouette_of(curve)))
  tilt_turns = tilts.map(turn_of)
  by_tilt = shapes.map(shape => guides.map(guide => unlikeness(shape, guide.shape, tilt_turns)))
  stretched = Overlay.between(discs, guides.map(guide => guide.disc))
  fits = tilts.map(tilt => {
    (tilted, costs) = (head.turned_discs(discs, tilt), shape_costs_at(by_tilt, head, tilt))
    pairing = if tilt == 0.0 {
      best_pairing(tilted, guides, costs, stretched)
    } else {
      pair_up(tilted, guides, costs, stretched)
    }

    pairs = pairing.pairs.filter(pair => head.strokes.has(pair.0))
    (own, theirs) = (pairs.map(pair => tilted[pair.0]), pairs.map(pair => guides[pair.1].disc))

    // A part that few examples have gets little say.
    weights = pairs.map(pair => guides[pair.1].share.powi(2))
    fit_of(own, theirs, weights, tilt, (i, turn) => {
      unlikeness(shapes[pairs[i].0], guides[pairs[i].1].shape, [turn])[0]
    })
  })

  turn = least_turn(fits)
  costs = shape_costs_at(by_tilt, head, turn)
  (turn, best_pairing(head.turned_discs(discs, turn), guides, costs, stretched))
}

// `by_tilt` says how unlike each stroke is to each guide, at each of `tilts`. This picks the costs
// for when the head is at the tilt nearest to `turn`.
fn shape_costs_at(by_tilt: [List<List<F64>>], head: Head, turn: F64) -> List<F64> {
  nearest = List.filled_by(tilts.size, i => i).min_by(i => (tilts[i] - turn).abs()) else 0
  var costs = List<F64>()
  for stroke, row in by_tilt {
    tilt = if head.strokes.has(stroke) { nearest } else { 0 }
    for choices in row { costs.push(choices[tilt]) }
  }

  costs
}

// An example may have been drawn anywhere on the pad, at any size, or be half finished. So this
// tries it where it is and stretched over the guides, and refines each by what it matched.
fn best_pairing(discs: [Disc], guides: [Guide], shape_costs: [F64], stretched: Overlay) -> Pairing {
  var tries = List<Pairing>()
  for overlay in [Overlay {}, stretched] {
    rough = pair_up(discs, guides, shape_costs, overlay)
    from = rough.pairs.map(pair => discs[pair.0])
    to = rough.pairs.map(pair => guides[pair.1].disc)
    tries.push(rough)
    if not from.is_empty() {
      tries.push(pair_up(discs, guides, shape_costs, Overlay.between(from, to)))
    }
  }

  tries.max_by(pairing => pairing.score) else panic("no overlay was tried")
}

// Gives strokes a guide each, so that their scores add up to as much as they can.
fn pair_up(discs: [Disc], guides: [Guide], shape_costs: [F64], overlay: Overlay) -> Pairing {
  scores = score_all(discs, guides, shape_costs, overlay)
  costs = scores.map(score => u32(((match_limit - score) * 1e6).to_int_clamped(0, 10_000_000)))
  var pairing = Pairing { overlay, pairs: [], score: 0.0 }
  for stroke, column in graph.min_cost_assignment(discs.size, guides.size, costs) {
    guide = Int(column else continue)
    score = scores[stroke * guides.size + guide]
    if score > 0.0 { pairing.pairs.push((stroke, guide)) }
    pairing.score += score
  }

  pairing
}

// Scores each stroke against each guide by shape, position and size. Zero means no match.
fn score_all(discs: [Disc], guides: [Guide], shape_costs: [F64], overlay: Overlay) -> List<F64> {
  extent = span_of(guides.map(guide => guide.disc)).radius + 10.0
  var scores = List<F64>()
  for disc in discs {
    center = overlay.apply(disc.center)
    radius = disc.radius * overlay.scale
    for guide in guides {
      apart = (center - guide.disc.center).length() / extent
      resized = ((radius + 6.0) / (guide.disc.radius + 6.0)).ln()
      cost = shape_costs[scores.size] + apart * apart + 1.5 * resized * resized

      // A common part is the likelier match. Otherwise an ordinary leaf that happened to lean
      // toward a fourth one would be taken for it, and the fourth would no longer be rare.
      scores.push(max(match_limit - cost, 0.0) * guide.share.sqrt())
    }
  }

  scores
}
