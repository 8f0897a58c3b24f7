// Shares a curve's points among its lobes. A hand makes each petal a little different, so evenly
// spaced points would fall on one example's tips and another's notches, and blend to a plain ring.
import ./geometry { Spot, center_of, length_of, walk }

// How far a line turns in all, to either side. That's about 360 degrees for a ring, 480 for a
// heart, and 250 for each petal of a flower.
pub data Winding { degrees: F64 }

pub fn winding_of(line: [Spot]) -> Winding {
  var total = 0.0
  for i in 2..line.size {
    (before, after) = (line[i - 1] - line[i - 2], line[i] - line[i - 1])
    total += before.cross(after).atan2(before.dot(after)).abs()
  }

  Winding { degrees: total.to_degrees() }
}

// A line that turns no more than this is plain, however it bulges.
const most_plain_degrees = 950.0

pub fn Winding.has_lobes(self) -> Bool { @degrees > most_plain_degrees }

const least_lobes = 4

// `count` points of a line, with as many on each side of each lobe. They part it into `gaps`
// pieces. It's none unless the lobes are alike, since an irregular outline, such as a rabbit's, may
// have a bump more in one example than another.
pub fn spaced_by_lobes(line: [Spot], count: Size, gaps: Int) -> List<Spot>? {
  (length, fine_size) = (length_of(line), 4 * count)
  fine = walk(line, length / F64(fine_size), fine_size + 1)
  turns = turning_points(bulges_of(fine), max(length / 100.0, 3.0))
  sides = List.filled_by(turns.size - 1, i => F64(turns[i + 1] - turns[i]))
  usual = sides.sum() / F64(sides.size)
  unevenness = sides.sum(side => (side - usual).abs()) / sides.sum()
  if sides.size < 2 * least_lobes or unevenness > 0.15 { return none }

  List.filled_by(count, i => {
    side = min(i * sides.size / gaps, sides.size - 1)
    at = F64(turns[side]) + sides[side] * (F64(i * sides.size) / F64(gaps) - F64(side))
    before = at.to_int_clamped(0, fine_size - 1)
    fine[before].mix(fine[before + 1], at - F64(before))
  })
}

// How far each point is to one side of the line's general course.
fn bulges_of(line: [Spot]) -> List<F64> {
  reach = line.size / 6
  List.filled_by(line.size, i => {
    (behind, ahead) =
      (center_of(line[max(i - reach, 0)..=i]), center_of(line[i..min(i + reach + 1, line.size)]))
    (ahead - behind).normalize_or_zero().cross(line[i] - behind)
  })
}

// Both ends, and each place between them where the numbers turn back by at least `depth`.
fn turning_points(numbers: [F64], depth: F64) -> List<Int> {
  var turns: List<Int> = [0], farthest = 0, way = 0.0
  for i, number in numbers {
    change = number - numbers[farthest]
    if change * way > 0.0 {
      farthest = i
    } else if change.abs() >= depth {
      if farthest > 0 { turns.push(farthest) }
      farthest = i
      way = change
    }
  }

  turns + [numbers.size - 1]
}
