// Which pointer the pad obeys, and the stroke that it's drawing.
import ./sketch { Point }

pub type Device = pen | touch | mouse_or_keys

// A stroke that's still being drawn, with every point that the hand has passed.
pub data Wet { pointer: Int, device: Device, points: List<Point> }

// `pen` is the pointer of a pen that's down, whether or not it's drawing.
pub type Hand { pub readonly wet: Wet? = none, pub readonly pen: Int? = none }
  // A resting hand never draws while the pen is down.
  claim @pen is none or @wet?.device != :touch

pub fn Hand.new() -> Hand { Hand {} }

// Returns whether the press is obeyed. If it is, and `draws` is true, it begins a stroke.
pub fn Hand.press(edit self, pointer: Int, device: Device, at: Point, draws: Bool) -> Bool {
  claim result == match device {
    :pen => old @wet is none or (old @wet)?.device == :touch
    :touch => old @wet is none and old @pen is none
    :mouse_or_keys => old @wet is none
  }

  claim result or @wet == old @wet
  claim if result and draws { @wet == Wet { pointer, device, points: [at] } }
  claim if result and not draws { @wet is none }
  claim @pen == if device == :pen { some(pointer) } else { old @pen }

  if device == :pen {
    if @wet?.device == :touch { @wet = none }
    @pen = pointer
  }

  if @wet is not none or (device == :touch and @pen is not none) { return false }
  if draws { @wet = Wet { pointer, device, points: [at] } }
  true
}

pub fn Hand.drag(edit self, pointer: Int, to: Point) {
  claim @pen == old @pen
  claim if old @wet is some(was) and was.pointer == pointer and was.points.last() != to {
    @wet == Wet { ..was, points: was.points + [to] }
  } else {
    @wet == old @wet
  }

  if edit @wet is some(line) and line.pointer == pointer and line.points.last() != to {
    line.points.push(to)
  }
}

// Returns the stroke that this pointer was drawing, if any.
pub fn Hand.lift(edit self, pointer: Int) -> Wet? {
  claim @pen == if old @pen == pointer { none } else { old @pen }
  claim if (old @wet)?.pointer == pointer {
    result == old @wet and @wet is none
  } else {
    result is none and @wet == old @wet
  }

  if @pen == pointer { @pen = none }
  if @wet?.pointer == pointer { @wet.take() } else { none }
}

pub fn Hand.drop_stroke(edit self) {
  claim @wet is none and @pen == old @pen

  @wet = none
}
