// A plain model of undo, for the tests that take random steps.

// `now` is ahead of the version at `at` only while a step is under way.
pub data Timeline<T> { versions: List<T>, at: Int, now: T }

pub fn Timeline.new<T: Copy>(first: T) -> Timeline<T> {
  Timeline { versions: [first], at: 0, now: first }
}

pub fn Timeline.end_step<T: Copy + Equal>(edit self) {
  if @now == @versions[@at] { return }
  @at += 1
  @versions.truncate(@at)
  @versions.push(@now)
}

// Goes back or forward by this many steps, if there are that many.
pub fn Timeline.travel<T: Copy>(edit self, steps: Int) {
  if 0 <= @at + steps < @versions.size { @at += steps }
  @now = @versions[@at]
}

// A version of the meadow: what was planted, and how many specimens had been asked of each brush.
pub data Planting<T> { plants: T, wanted: List<Int> }

pub fn Planting.new<T: Copy>(bare: T) -> Planting<T> {
  Planting { plants: bare, wanted: List.filled(6, 0) }
}
