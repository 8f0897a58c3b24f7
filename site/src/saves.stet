// All that's kept in the browser: the shelf, the meadow and each brush's examples. Each has a slot
// of its own, so that a stroke saves nothing else, and damage to one spares the others.
import json { Json }
import storage
import ./desk
import ./field
import ./meadow { Meadow }
import ./samples { Sample }
import ./shelf { BrushId, Shelf, every_id, first_brush, restored, stand_in_name }
import ./sketchbook { Sketchbook }
import ./welcome { first_meadow }

// These stand in for what's missing or can't be read.
const clovers = Sketchbook { pages: Sample.clovers.examples(), open: 4 }
live welcome_meadow = first_meadow()

live shelf_slot = storage.slot<Shelf?>("shelf", none, on.outside_change: desk.follow_other_tab())
live meadow_slot = storage.slot("meadow", Meadow(), on.outside_change: field.follow_other_tab())

// The first has the key that it had when there was only one brush. Slots can't be kept in a list,
// so whatever uses these names all six.
live book_0 = storage.slot("sketchbook", clovers, on.outside_change: desk.follow_other_tab())
live book_1 = storage.slot("sketchbook-1", clovers, on.outside_change: desk.follow_other_tab())
live book_2 = storage.slot("sketchbook-2", clovers, on.outside_change: desk.follow_other_tab())
live book_3 = storage.slot("sketchbook-3", clovers, on.outside_change: desk.follow_other_tab())
live book_4 = storage.slot("sketchbook-4", clovers, on.outside_change: desk.follow_other_tab())
live book_5 = storage.slot("sketchbook-5", clovers, on.outside_change: desk.follow_other_tab())

// Reading

data SavedBook { book: Sketchbook, is_found: Bool, is_unreadable: Bool, is_unsaved: Bool }

live books: List<SavedBook> = [
  book_in(@book_0),
  book_in(@book_1),
  book_in(@book_2),
  book_in(@book_3),
  book_in(@book_4),
  book_in(@book_5),
]

fn book_in(slot: storage.slot<Sketchbook>) -> SavedBook {
  SavedBook {
    book: slot.value,
    is_found: slot.found is not none,
    is_unreadable: slot.is_unreadable,
    is_unsaved: is_unsaved(slot),
  }
}

pub live meadow_as_saved = @meadow_slot.found else @welcome_meadow

// There's one for each id.
pub fn books_as_saved() -> List<Sketchbook> { @books.map(saved => saved.book) }

// If the shelf itself is lost, each brush that has left plants or examples is put back on it.
pub fn shelf_as_saved() -> Shelf {
  owners = @meadow_as_saved.owners()
  needed = every_id.filter(id => owners.has(id) or (@shelf_slot.value is none and has_strokes(id)))
  name = if @is_shelf_lost {
    stand_in_name
  } else if has_old_work() {
    "My brush"
  } else {
    "Clovers"
  }

  restored(@shelf_slot.value, needed, name)
}

fn has_strokes(id: BrushId) -> Bool {
  @books[id].is_found and @books[id].book.pages.any(page => not page.is_empty())
}

// Whether there's anything under the two keys that were used before there was a shelf.
fn has_old_work() -> Bool {
  first = @books[first_brush]
  @meadow_slot.found is not none or @is_meadow_lost or first.is_found or first.is_unreadable
}

pub fn read_again() {
  @shelf_slot.read_again()
  @book_0.read_again()
  @book_1.read_again()
  @book_2.read_again()
  @book_3.read_again()
  @book_4.read_again()
  @book_5.read_again()
  @meadow_slot.read_again()
}

// What's lost or unsaved

pub live is_shelf_lost = @shelf_slot.is_unreadable
pub live is_meadow_lost = @meadow_slot.is_unreadable

// Only the first brush can be on the shelf before its examples have been saved.
pub fn is_book_lost(id: BrushId) -> Bool {
  @books[id].is_unreadable or not (@books[id].is_found or id == first_brush)
}

// Whether any of her work is only on the page, and would be gone after a reload.
pub live has_unsaved_work =
  @books.any(saved => saved.is_unsaved) or is_unsaved(@shelf_slot) or is_unsaved(@meadow_slot)

// Its last save failed, or another tab has since damaged what it saved.
fn is_unsaved<T: Json + Copy + Owned>(slot: storage.slot<T>) -> Bool {
  slot.has_failed or (slot.is_unreadable and slot.found is not none)
}

// Saving

// Any write may fail, and another tab hears of each, so this order keeps storage whole:
// 1. The shelf goes first, since work with no shelf is taken to be from before there was one.
// 2. The work that has changed goes next.
// 3. Whatever is still unsaved goes last, since this change or an earlier one may have made room.
// A saved shelf mustn't name a brush whose examples aren't saved. So unsaved books go ahead of any
// new shelf, a brush is added between steps 1 and 2, and a removed one's book is blanked in step 2.
// Its plants have gone by then, in a save of their own.
fn save_in_order(write_work: fn()) {
  write_shelf()
  write_work()
  write_all_unsaved()
}

pub fn save_meadow(changed: Meadow) { save_in_order(() => write_meadow(changed)) }
pub fn save_book(id: BrushId, book: Sketchbook) { save_in_order(() => write_book(id, book)) }

// A choice of brush or a new name changes only the shelf, which step 3 then finds unsaved.
pub fn save_shelf() { write_all_unsaved() }

// `add` puts a new brush in her hand, or returns false if the shelf is full.
pub fn add_and_save(add: fn() -> Bool) {
  write_shelf()
  if not add() { return }
  write_book(desk.in_hand.id, desk.book)
  write_all_unsaved()
}

fn write_all_unsaved() {
  write_unsaved_books()
  write_shelf()
  if is_unsaved(@meadow_slot) { write_meadow(copy @meadow_slot.value) }
}

fn write_shelf() {
  dislodge_damage(@shelf_slot, () => none)
  if @shelf_slot.value == desk.shelf and not @shelf_slot.has_failed { return }
  write_unsaved_books()
  @shelf_slot.set(desk.shelf)
}

fn write_meadow(planted: Meadow) {
  dislodge_damage(@meadow_slot, () => @welcome_meadow)
  @meadow_slot.set(planted)
}

fn write_book(id: BrushId, book: Sketchbook) {
  match id {
    0 => @book_0.set(book)
    1 => @book_1.set(book)
    2 => @book_2.set(book)
    3 => @book_3.set(book)
    4 => @book_4.set(book)
    5 => @book_5.set(book)
  }
}

fn write_unsaved_books() {
  write_book_if_unsaved(@book_0)
  write_book_if_unsaved(@book_1)
  write_book_if_unsaved(@book_2)
  write_book_if_unsaved(@book_3)
  write_book_if_unsaved(@book_4)
  write_book_if_unsaved(@book_5)
}

fn write_book_if_unsaved(slot: storage.slot<Sketchbook>) {
  if not is_unsaved(slot) { return }
  book = copy slot.value
  dislodge_damage(slot, () => Sketchbook { pages: book.pages + [[]] })
  slot.set(book)
}

// A slot skips saving a value that it already holds, even if the text behind it is damaged. What it
// holds then is its default, or its own good copy if another tab did the damage. So this saves a
// decoy, which makes the real save that follows count as a change. The decoy stays in storage if
// that save fails, so each slot's is harmless to open: no shelf, the first meadow, or the same book
// with a blank page added.
fn dislodge_damage<T: Json + Copy + Owned>(slot: storage.slot<T>, decoy: fn() -> T) {
  if slot.is_unreadable { slot.set(decoy()) }
}
