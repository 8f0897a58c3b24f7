// The state of the shelf, and of each brush's examples and settings. The rules are in rack and kit.
import widgets/range_slider { Range }
import ./field
import ./kit { Kit, natural }
import ./rack { Rack }
import ./saves
import ./shelf { BrushId, NameProblem }
import ./sketch { Example, Point, Stroke }
import ./sketchbook { Sketchbook }

var brushes = Rack(saves.shelf_as_saved(), saves.books_as_saved())

pub live shelf = @brushes.shelf
pub live kits = @brushes.kits
pub live in_hand = @shelf.label_of(@shelf.in_hand)
pub live held = @kits[@in_hand.id]
pub live book = @held.book
pub live learned = @held.learned
pub live has_marks = @book.pages.any(page => page.any(stroke => stroke.is_marked))
pub live lost = @shelf.labels.filter(label => saves.is_book_lost(label.id))

tested claim every id in field.current.owners() { @shelf.has(id) }

pub fn choose(id: BrushId) {
  if id == @in_hand.id { return }
  field.end_sweep()
  @brushes.choose(id)
  saves.save_shelf()
}

pub fn add(stem: Str, examples: List<Example>) {
  field.end_sweep()
  saves.add_and_save(() => @brushes.add(stem, Sketchbook { pages: examples }))
}

// Returns why the name is refused, if it is.
pub fn rename(id: BrushId, typed: Str) -> NameProblem? {
  problem = @brushes.rename(id, typed)
  if problem is none { saves.save_shelf() }
  problem
}

pub fn remove(id: BrushId) {
  if @shelf.labels.size == 1 { return }
  field.uproot(id)
  if @brushes.remove(id) { saves.save_book(id, Sketchbook { pages: [[]] }) }
}

pub fn turn_to(page: Int) { change(it => it.open = page) }
pub fn draw(stroke: Stroke) { change(it => it.draw(stroke)) }
pub fn erase_at(point: Point) { change(it => it.erase_at(point)) }
pub fn toggle_mark_at(point: Point) { change(it => it.toggle_mark_at(point)) }
pub fn turn_to_blank() { change(it => it.turn_to_blank()) }
pub fn tear_out() { change(it => it.tear_out()) }
pub fn start_over(examples: List<Example>) { change(it => it = Sketchbook { pages: examples }) }

pub fn step_back() { work_on_examples(it => it.step_back()) }
pub fn step_forward() { work_on_examples(it => it.step_forward()) }

pub fn set_range(which: Int, range: Range) { @brushes.work(it => it.ranges[which] = range) }
pub fn reset_ranges() { @brushes.work(it => it.ranges = natural) }
pub fn set_plant_size(size: Int) { @brushes.work(it => it.plant_size = size) }

fn change(make_change: pure fn(edit Sketchbook)) { work_on_examples(it => it.change(make_change)) }

fn work_on_examples(work: pure fn(edit Kit)) {
  @brushes.work(work)
  saves.save_book(@in_hand.id, @book)
}

// A tab that has been asleep hears of several saves late, so any one has it read them all.
pub fn follow_other_tab() {
  saves.read_again()
  before = copy @shelf
  @brushes.follow(saves.shelf_as_saved(), saves.books_as_saved())

  // This tab's sweep or its Undo may hold plants of a brush that has gone.
  if before.labels.any(label => not @shelf.still_has(label)) { field.start_from_save() }
  if @shelf.in_hand != before.in_hand { field.end_sweep() }
}
