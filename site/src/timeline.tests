// A plain model of undo, for the tests that take random steps.

// What was planted, and how many rare specimens had been asked of each brush.
pub data Version<T> { plants: T, wanted: List<Int> }

// `now` is ahead of the version at `at` only while the brush is down.
pub data Timeline<T> { versions: List<Version<T>>, at: Int, now: Version<T> }

pub fn Timeline.new<T: Copy>(bare: T) -> Timeline<T> {
  first = Version { plants: bare, wanted: List.filled(6, 0) }
  Timeline { versions: [first], at: 0, now: first }
}

pub fn Timeline.end_step<T: Copy + Equal>(edit self) {
  if @now == @versions[@at] { return }
  @at += 1
  @versions.truncate(@at)
  @versions.push(@now)
}

// Goes back or forward by this many steps, if there are that many.
pub fn Timeline.travel<T: Copy>(edit self, steps: Int) {
  if 0 <= @at + steps < @versions.size { @at += steps }
  @now = @versions[@at]
}
