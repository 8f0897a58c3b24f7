import ./geometry { turn_of }
import ./helpers { curve_through, square }

test "a loop follows its guide, whichever corner it began at and whichever way it went" {
  guide = Curve.through(square(0, 0, 60).points)
  followed = following(curve_through([(60, 60), (60, 0), (0, 0), (0, 60), (60, 60)]), guide)
  for i, point in followed.points { expect (point - guide.points[i]).length() < 0.001 }
}

fn compared(a: Curve, b: Curve, turns: [Spot]) -> List<F64> {
  unlikeness(silhouette_of(a), silhouette_of(b), turns)
}

fn unturned(a: Curve, b: Curve) -> F64 { compared(a, b, [turn_of(0.0)])[0] }

test "unlikeness sees shape, and not place, size or direction" {
  upright = curve_through([(0, 0), (0, 100)])
  expect unturned(upright, curve_through([(50, 300), (50, 20)])) < 0.01
  expect unturned(upright, curve_through([(0, 0), (100, 0)])).is_near(2.0, 0.01)
  expect unturned(upright, Curve.through(square(0, 0, 60).points)) > 1.0
}

test "a shape is most like a turned copy when it's given that turn, even if only one is closed" {
  flag = curve_through([(100, 100), (200, 100), (200, 130), (130, 130), (100, 100)])
  turned: List<(Int, Int)> = [(100, 100), (100, 200), (70, 200), (70, 130)]
  turns = [-90.0, 0.0, 90.0].map(turn_of)
  closed = compared(flag, curve_through(turned + turned[..1]), turns)
  expect closed[2] < 0.001 and closed[0] > 0.01 and closed[1] > 0.01

  (there, back) =
    (compared(flag, curve_through(turned), turns), compared(curve_through(turned), flag, turns))
  expect there[2] < there[0] and back == there.reversed()
}
