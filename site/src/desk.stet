// The state of the sketchbook, and the brush that's learned from it.
import storage
import extra/undo
import widgets/toasts
import ./brush { learn }
import ./samples { Sample }
import ./sketch { Example, Point, Stroke }
import ./sketchbook { Sketchbook }

live saved = storage.slot(
  "sketchbook",
  Sketchbook { pages: Sample.clovers.examples(), open: 4 },
  on.outside_change: follow_other_tab(),
)

pub var book: Sketchbook = @saved.value
pub var history = undo.History<Sketchbook>.new(max_steps: 200)

live pages = @book.pages
pub live learned = Frozen.of(learn(@pages))
pub live has_marks = @pages.any(page => page.any(stroke => stroke.is_marked))

task report_loss {
  run while @saved.is_unreadable

  toasts.show(
    "Your saved examples couldn't be read, so these are the sample clovers.",
    kind: :error,
    duration: 0s,
  )
}

pub fn turn_to(page: Int) {
  @book.open = page
  @saved.set(@book)
}

pub fn draw(stroke: Stroke) { change(it => it.draw(stroke)) }
pub fn erase_at(point: Point) { change(it => it.erase_at(point)) }
pub fn toggle_mark_at(point: Point) { change(it => it.toggle_mark_at(point)) }
pub fn turn_to_blank() { change(it => it.turn_to_blank()) }
pub fn tear_out() { change(it => it.tear_out()) }
pub fn start_over(examples: List<Example>) { change(it => it = Sketchbook { pages: examples }) }

pub fn step_back() {
  if @history.undo(edit @book) { @saved.set(@book) }
}

pub fn step_forward() {
  if @history.redo(edit @book) { @saved.set(@book) }
}

// Turning to another page isn't a step to undo, here or in another tab.
fn change(make_change: pure fn(edit Sketchbook)) {
  before = copy @book
  make_change(edit @book)
  if @book.pages != before.pages { @history.record(before) }
  @saved.set(@book)
}

fn follow_other_tab() {
  if @saved.value.pages == @book.pages { return }
  @book = @saved.value
  @history.clear()
}
