import ./curve { Curve }
import ./sketch { Stroke }

test "the span of two curves' discs is the disc of all their points" (a: Stroke, b: Stroke) {
  curves = [Curve.through(a.points), Curve.through(b.points)]
  (span, points) = (span_of(curves.map(it => it.disc())), curves.flat_map(it => it.points))
  expect (span.center - center_of(points)).length() < 0.001
  expect span.radius.is_near(radius_of(points), 0.001)
}
