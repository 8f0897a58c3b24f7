// The state of the sketchbook and the sliders, and the brush that's learned from them.
import storage
import widgets/range_slider { Range }
import widgets/toasts
import ./kit { Kit, natural }
import ./samples { Sample }
import ./sketch { Example, Point, Stroke }
import ./sketchbook { Sketchbook }

live saved = storage.slot(
  "sketchbook",
  Sketchbook { pages: Sample.clovers.examples(), open: 4 },
  on.outside_change: follow_other_tab(),
)

pub var held = Kit(@saved.value)

pub live book = @held.book
pub live learned = @held.learned
pub live has_marks = @book.pages.any(page => page.any(stroke => stroke.is_marked))

task report_loss {
  run while @saved.is_unreadable

  toasts.show(
    "Your saved examples couldn't be read, so these are the sample clovers.",
    kind: :error,
    duration: 0s,
  )
}

pub fn turn_to(page: Int) { change(it => it.open = page) }
pub fn draw(stroke: Stroke) { change(it => it.draw(stroke)) }
pub fn erase_at(point: Point) { change(it => it.erase_at(point)) }
pub fn toggle_mark_at(point: Point) { change(it => it.toggle_mark_at(point)) }
pub fn turn_to_blank() { change(it => it.turn_to_blank()) }
pub fn tear_out() { change(it => it.tear_out()) }
pub fn start_over(examples: List<Example>) { change(it => it = Sketchbook { pages: examples }) }

pub fn step_back() { work_on_examples(it => it.step_back()) }
pub fn step_forward() { work_on_examples(it => it.step_forward()) }

pub fn set_range(which: Int, range: Range) { @held.ranges[which] = range }
pub fn reset_ranges() { @held.ranges = natural }
pub fn set_plant_size(size: Int) { @held.plant_size = size }

fn change(make_change: pure fn(edit Sketchbook)) { work_on_examples(it => it.change(make_change)) }

fn work_on_examples(work: pure fn(edit Kit)) {
  work(edit @held)
  @saved.set(@book)
}

fn follow_other_tab() { @held.follow(@saved.value) }
