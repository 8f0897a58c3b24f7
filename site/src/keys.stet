// The keys that stand in for a pointer, on the pad and in the meadow.
import vectors { vec2 }
import ./geometry { Spot }

// No real pointer has this id.
pub const keyboard = -2

pub type Gesture = move(Spot) | press

// A move is one unit long. A key that's held with a modifier is left to the browser.
pub fn gesture_of(event: KeyEvent) -> Gesture? {
  if event.ctrl or event.alt or event.meta { return none }
  match event.key {
    "ArrowLeft" => :move(vec2(-1.0, 0.0))
    "ArrowRight" => :move(vec2(1.0, 0.0))
    "ArrowUp" => :move(vec2(0.0, -1.0))
    "ArrowDown" => :move(vec2(0.0, 1.0))
    "Enter" | " " => :press
    else => none
  }
}
