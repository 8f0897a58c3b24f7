// The state of the shelf, and of each brush's examples and settings. The rules are in rack and kit.
import storage
import widgets/range_slider { Range }
import widgets/toasts
import ./books
import ./field
import ./kit { Kit, natural }
import ./rack { Rack }
import ./shelf { BrushId, NameProblem, Shelf, every_id, first_brush, restored, stand_in_name }
import ./sketch { Example, Point, Stroke }
import ./sketchbook { Sketchbook }
import ./unsaved { is_unsaved, save_the_rest }

live saved = storage.slot<Shelf?>("shelf", none, on.outside_change: follow_other_tab())

var brushes = Rack(shelf_as_saved(), books.all.map(it => it.book))

pub live shelf = @brushes.shelf
pub live kits = @brushes.kits
pub live in_hand = @shelf.label_of(@shelf.in_hand)
pub live held = @kits[@in_hand.id]
pub live book = @held.book
pub live learned = @held.learned
pub live has_marks = @book.pages.any(page => page.any(stroke => stroke.is_marked))

pub live is_shelf_unsaved = is_unsaved(@saved)
pub live lost = @shelf.labels.filter(label => books.is_lost(label.id))

tested claim every id in field.current.owners() { @shelf.has(id) }

// If the shelf itself is lost, each brush that has left plants or examples is put back on it.
fn shelf_as_saved() -> Shelf {
  owners = field.as_saved.owners()
  needed = every_id.filter(id => owners.has(id) or (@saved.value is none and books.has_strokes(id)))
  first = books.all[first_brush]
  has_old_work = field.is_saved or first.is_found or first.is_unreadable
  name = if @saved.is_unreadable {
    stand_in_name
  } else if has_old_work {
    "My brush"
  } else {
    "Clovers"
  }

  restored(@saved.value, needed, name)
}

task report_lost_shelf {
  run while @saved.is_unreadable

  report(
    "Your saved list of brushes couldn't be read. A stand-in takes the plants of any that's lost."
  )
}

var reported: List<BrushId> = []

task report_lost_examples {
  restart on @lost

  names = @lost.filter(label => not @reported.has(label.id)).map(label => "“{label.name}”")
  @reported = @lost.map(label => label.id)
  if names.size == @shelf.labels.size {
    report("Your saved examples couldn't be read, so these are the sample clovers.")
  } else if not names.is_empty() {
    report(
      "Your saved examples couldn't be read for {names.join(", ")}, so the sample clovers stand in."
    )
  }
}

fn report(loss: Str) { toasts.show(loss, kind: :error, duration: 0s) }

pub fn choose(id: BrushId) {
  if id == @in_hand.id { return }
  field.end_sweep()
  @brushes.choose(id)
  save_the_rest()
}

pub fn add(stem: Str, examples: List<Example>) {
  field.end_sweep()
  save_shelf()
  if not @brushes.add(stem, Sketchbook { pages: examples }) { return }

  // The examples go first, so that no other tab hears of a brush that has none.
  books.save(@in_hand.id, @book)
  save_the_rest()
}

// Returns why the name is refused, if it is.
pub fn rename(id: BrushId, typed: Str) -> NameProblem? {
  problem = @brushes.rename(id, typed)
  if problem is none { save_the_rest() }
  problem
}

// The plants go first and the examples last, so that whatever is saved meanwhile is whole.
pub fn remove(id: BrushId) {
  if @shelf.labels.size == 1 { return }
  field.uproot(id)
  if not @brushes.remove(id) { return }
  save_shelf()
  books.save(id, Sketchbook { pages: [[]] })
  save_the_rest()
}

pub fn turn_to(page: Int) { change(it => it.open = page) }
pub fn draw(stroke: Stroke) { change(it => it.draw(stroke)) }
pub fn erase_at(point: Point) { change(it => it.erase_at(point)) }
pub fn toggle_mark_at(point: Point) { change(it => it.toggle_mark_at(point)) }
pub fn turn_to_blank() { change(it => it.turn_to_blank()) }
pub fn tear_out() { change(it => it.tear_out()) }
pub fn start_over(examples: List<Example>) { change(it => it = Sketchbook { pages: examples }) }

pub fn step_back() { work_on_examples(it => it.step_back()) }
pub fn step_forward() { work_on_examples(it => it.step_forward()) }

pub fn set_range(which: Int, range: Range) { @brushes.work(it => it.ranges[which] = range) }
pub fn reset_ranges() { @brushes.work(it => it.ranges = natural) }
pub fn set_plant_size(size: Int) { @brushes.work(it => it.plant_size = size) }

fn change(make_change: pure fn(edit Sketchbook)) { work_on_examples(it => it.change(make_change)) }

fn work_on_examples(work: pure fn(edit Kit)) {
  @brushes.work(work)
  save_shelf()
  books.save(@in_hand.id, @book)
  save_the_rest()
}

// This comes before every other save, since work with no shelf is taken to be from before there was
// one.
pub fn save_shelf() {
  // After another tab's damaged save, the slot still holds this shelf, and would skip saving it.
  if @saved.is_unreadable { @saved.set(none) }
  if @saved.value == @shelf and not @saved.has_failed { return }
  books.save_unsaved()
  @saved.set(@shelf)
}

// A tab that has been asleep hears of several saves late, so any one has it read them all.
pub fn follow_other_tab() {
  @saved.read_again()
  books.read_again()
  field.read_again()

  before = copy @shelf
  @brushes.follow(shelf_as_saved(), books.all.map(it => it.book))

  // This tab's sweep or its Undo may hold plants of a brush that has gone.
  if before.labels.any(label => not @shelf.still_has(label)) { field.start_from_save() }
  if @shelf.in_hand != before.in_hand { field.end_sweep() }
}
