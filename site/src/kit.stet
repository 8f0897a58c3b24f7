// All that one brush keeps while it's on the shelf: its examples, their undo, and its settings.
import extra/undo
import widgets/range_slider { Range }
import ./brush { Brush, Difference, learn, most_differences }
import ./growth { Leeway }
import ./sketchbook { Sketchbook }

// The sliders count in tenths of a standard deviation.
pub const natural: List<Range> = List.filled(most_differences, Range { low: -20, high: 20 })

// What's learned is kept here, so that a stroke in one brush makes no work for the others.
pub type Kit {
  pub readonly book: Sketchbook,
  pub readonly history: undo.History<Sketchbook>,
  pub readonly learned: Frozen<Brush>,
  pub ranges: List<Range> = natural,
  pub plant_size: Int = 56,
}

pub fn Kit.new(take book: Sketchbook) -> Kit {
  learned = Frozen.of(learn(book.pages))
  Kit { book, history: undo.History<Sketchbook>.new(max_steps: 200), learned }
}

pub fn Kit.leeways(self) -> List<Leeway> {
  @ranges.map(range => Leeway { low: F64(range.low) / 10.0, high: F64(range.high) / 10.0 })
}

// Turning to another page isn't a step to undo.
pub fn Kit.change(edit self, make_change: pure fn(edit Sketchbook)) {
  before = copy @book
  make_change(edit @book)
  if @book.pages == before.pages { return }
  @history.record(before)
  @relearn()
}

pub fn Kit.step_back(edit self) {
  if @history.undo(edit @book) { @relearn() }
}

pub fn Kit.step_forward(edit self) {
  if @history.redo(edit @book) { @relearn() }
}

// Takes up examples that were changed elsewhere, which nothing that was done here may undo.
pub fn Kit.follow(edit self, book: Sketchbook) {
  if book.pages == @book.pages { return }
  @book = book
  @history.clear()
  @relearn()
}

fn Kit.relearn(edit self) {
  before = copy @learned
  @learned = Frozen.of(learn(@book.pages))
  (was, now) = (before.value.differences, @learned.value.differences)

  // A range that was chosen for height means nothing once its slider stands for something else.
  if was.map(it => it.kind) != now.map(it => it.kind) { @ranges = natural }

  // A detail has no name to tell its ends apart, and the least change to it may swap them.
  if details_among(was) == details_among(now) { return }
  for which, difference in now {
    if difference.kind == :detail { @ranges[which] = natural[which] }
  }
}

fn details_among(differences: [Difference]) -> List<Difference> {
  differences.filter(difference => difference.kind == :detail)
}
