// Where parts meet. A body is a blend of the examples, point by point, so parts only go on meeting
// if the points that touch have the same numbers in each. Even then a slider can widen the small
// gaps that a hand leaves, so those are closed again as each figure is finished.
import ./anatomy { Body, part_of }
import ./curve { Curve, curve_size }
import ./figure { rounding_error, traced_through }
import ./geometry { Spot, center_of, farthest_from, nearest_on, radius_of }
import ./routes { Route, turnings_of }
import ./silhouette { best_route, turnings_in_step }

// A part meets another if its gap is up to a tenth of its length. This has a little to spare, since
// a curve's points may fall to either side of the corner that touches.
const widest_gap = 0.13

const all_points: List<Int> = List.filled_by(curve_size, i => i)
const ends: List<Int> = [0, curve_size - 1]

// A part's curve in one example.
data Limb { example: Int, curve: Curve, length: F64, tips: List<Int> }

// An open curve's tips are its ends, and a loop's are the points that stand out from its middle.
fn limbs_of(part: [Curve?]) -> List<Limb> {
  var limbs = List<Limb>()
  for example, found in part {
    curve = found else continue
    (center, radius) = (center_of(curve.points), radius_of(curve.points))
    end = farthest_from(center, curve.points)
    limbs.push(Limb {
      example,
      curve,
      length: (farthest_from(end, curve.points) - end).length(),
      tips: if curve.is_loop {
        all_points.filter(i => (curve.points[i] - center).length() >= 0.95 * radius)
      } else {
        ends
      },
    })
  }

  limbs
}

// What a part may meet: all of another part, or just one end of it.
data Target { end: Int?, lines: List<List<Spot>> }

// There are none unless `other` is in every example that has the part. Its ends come first.
fn targets_on(other: [Curve?], limbs: [Limb]) -> List<Target> {
  curves = limbs.filter_map(limb => other[limb.example])
  if curves.size < limbs.size { return [] }
  whole = Target { end: none, lines: curves.map(curve => curve.line()) }
  if curves.any(curve => curve.is_loop) { return [whole] }
  ends.map(end => Target { end, lines: curves.map(curve => [curve.points[end]]) }) + [whole]
}

fn Limb.gap(self, point: Int, line: [Spot]) -> F64 {
  from = @curve.points[point]
  (nearest_on(line, from) - from).length() / max(@length, 1.0)
}

// Renumbers each part's curves, where that's needed for it to meet the others by the same end.
pub fn lined_up(parts: [List<Curve?>]) -> List<List<Curve?>> {
  limbs = parts.map(part => limbs_of(part))
  List.filled_by(parts.size, part => {
    var targets = List<Target>()
    for other in 0..parts.size {
      if other != part and may_hold(limbs[other][0], limbs[part][0]) {
        targets.append(targets_on(parts[other], limbs[part]))
      }
    }

    var curves = copy parts[part]
    for i, route in routes_for(limbs[part], targets) {
      curves[limbs[part][i].example] = route.renumbered(limbs[part][i].curve)
    }

    curves
  })
}

// A stem isn't turned over to suit a small leaf that's higher up it in another example.
fn may_hold(holder: Limb, held: Limb) -> Bool {
  holder.length >= 0.7 * held.length or holder.curve.bottom().y > held.curve.bottom().y
}

// In each example, the points that touch the target. It's none unless each example has some.
fn touching(limbs: [Limb], target: Target) -> List<List<Int>>? {
  var lists = List<List<Int>>()
  for i, limb in limbs {
    tried = if limb.curve.is_loop and target.end is not none { all_points } else { limb.tips }
    points = tried.filter(point => limb.gap(point, target.lines[i]) <= widest_gap)
    if points.is_empty() { return none }
    lists.push(points)
  }

  lists
}

// Each curve takes a route that keeps the most meetings, and shape decides among those. One with
// lobes stays in step with the others, unless nothing would then hold it.
fn routes_for(limbs: [Limb], targets: [Target]) -> List<Route> {
  meetings = targets.filter_map(target => touching(limbs, target))
  leader = limbs.find_where(limb => not limb.curve.is_loop) else 0

  // For each meeting, the points that have touched in every example so far.
  var common = meetings.map(lists => lists[leader]), routes = List<Route>()
  for i, limb in limbs {
    own = meetings.map(lists => all_points.map(point => lists[i].has(point)))
    in_step = turnings_in_step(limb.curve, limbs[leader].curve)
    is_held = in_step.any(route => meetings_kept(common, own, route) > 0)
    turnings = if is_held { in_step } else { turnings_of(limb.curve) }
    choices = turnings.map(route => (route, meetings_kept(common, own, route)))
    most = choices.map(((_, kept)) => kept).max()
    best = choices.filter(((_, kept)) => kept == most).map(((route, _)) => route)
    route = best_route(limb.curve, limbs[leader].curve, best)
    for j, edit points in common { points.retain(point => own[j][route.index(point)]) }
    routes.push(route)
  }

  routes
}

// `own` says, for each meeting, whether each of a curve's points touches.
fn meetings_kept(common: [List<Int>], own: [List<Bool>], route: Route) -> Int {
  var kept = 0
  for i, points in common {
    if points.any(point => own[i][route.index(point)]) { kept += 1 }
  }

  kept
}

// One point of a part, which meets `host` at that end of it, or else anywhere along it.
pub data Joint { part: Int, point: Int, host: Int, host_end: Int? }

// Works outward from the stem, so a host's own joints come before those that it holds. `shared`
// goes first, since an ordinary plant has no other parts to hang from.
pub fn joints_among(parts: [List<Curve?>], shared: [Int]) -> List<Joint> {
  limbs = parts.map(part => limbs_of(part))
  by_rank = List.filled_by(parts.size, i => i).sorted_by(part => {
    (-limbs[part].size, -limbs[part].sum(limb => limb.curve.likeness_to_stem()).to_int_clamped())
  })

  var joints = List<Joint>(), placed = List<Int>()
  for is_shared in [true, false] {
    var waiting = by_rank.filter(part => shared.has(part) == is_shared), next = 0
    while not waiting.is_empty() {
      if next == placed.size { placed.push(waiting.remove(0)) }
      host = placed[next]
      for part in copy waiting {
        joint = joint_with(host, parts[host], part, limbs[part], all_points) else continue
        joints.push(joint)
        if far_joint(joint, placed, parts, limbs[part]) is some(second) { joints.push(second) }
        waiting.retain(other => other != part)
        placed.push(part)
      }

      next += 1
    }
  }

  joints
}

// A line can be held by its other end too, as a cup's handle is.
fn far_joint(first: Joint, hosts: [Int], parts: [List<Curve?>], limbs: [Limb]) -> Joint? {
  if limbs.any(limb => limb.curve.is_loop) { return none }
  far = ends.filter(end => (end - first.point).abs() > curve_size / 3)
  hosts.filter_map(host => joint_with(host, parts[host], first.part, limbs, far)).first()
}

// Of the points that meet the host in every example, this takes a tip if it can, then one at an end
// of the host, and then the closest.
fn joint_with(host: Int, host_curves: [Curve?], part: Int, limbs: [Limb], points: [Int]) -> Joint? {
  var found = List<((Bool, Bool, F64), Joint)>()
  for target in targets_on(host_curves, limbs) {
    for point in points {
      // A line that only crosses another doesn't hang from it.
      if target.end is none and not (limbs[0].curve.is_loop or ends.has(point)) { continue }
      var widest = 0.0
      for i, limb in limbs {
        widest = max(widest, limb.gap(point, target.lines[i]))
        if widest > widest_gap { break }
      }

      if widest > widest_gap { continue }
      is_tip = limbs.all(limb => limb.tips.has(point))
      rank = (not is_tip, target.end is none, widest)
      found.push((rank, Joint { part, point, host, host_end: target.end }))
    }
  }

  found.min_by(entry => entry.0)?.1
}

// What's left of a gap once it's closed, as a share of the part's length.
const closed_gap = 0.08

// Closes a joint's gap as it will be drawn, with its corners smoothed. The part is stretched and
// not moved, so that its markings stay on it and its far end stays where it was.
pub fn Joint.close(self, edit body: Body, is_loop: Bool, is_host_loop: Bool) {
  // Stretching changes its length, and how it's smoothed, so it's measured again.
  for _ in 0..3 {
    pull = @pull_needed(body, is_loop, is_host_loop) else return
    for i in 0..curve_size {
      steps = (i - @point).abs()
      away = if is_loop { 2 * min(steps, curve_size - steps) } else { steps }
      body[@part * curve_size + i] += pull * (1.0 - (F64(away) / F64(curve_size)).powi(2))
    }
  }
}

fn Joint.pull_needed(self, body: Body, is_loop: Bool, is_host_loop: Bool) -> Spot? {
  (own, theirs) = (part_of(body, @part), part_of(body, @host))
  from = nearest_on(traced_through(own, is_loop), own[@point])
  to = if @host_end is some(end) {
    theirs[end]
  } else {
    nearest_on(traced_through(theirs, is_host_loop), from)
  }

  length = (farthest_from(from, own) - from).length()
  excess = (to - from).length() - max(closed_gap * length - rounding_error, 0.0)
  if excess <= 0.0 { return none }
  (to - from).normalize_or_zero() * excess
}
