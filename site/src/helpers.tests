// Simple strokes for tests to draw with.
import ./ink { Ink }
import ./sketch { Point, Stroke }

pub fn stroke_through(corners: [(Int, Int)], ink: Ink = :clover) -> Stroke {
  Stroke { points: corners.map(((x, y)) => Point { x, y }), ink }
}

pub fn square(x: Int, y: Int, side: Int, ink: Ink = :clover) -> Stroke {
  stroke_through([(x, y), (x + side, y), (x + side, y + side), (x, y + side), (x, y)], ink: ink)
}
