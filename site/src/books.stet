// The saved examples. Each brush has a slot of its own, so that a stroke saves no other's.
import storage
import ./desk
import ./samples { Sample }
import ./shelf { BrushId, first_brush }
import ./sketchbook { Sketchbook }
import ./unsaved { is_unsaved }

const clovers = Sketchbook { pages: Sample.clovers.examples(), open: 4 }

// The first has the key that it had when there was only one brush.
live slot_0 = storage.slot("sketchbook", clovers, on.outside_change: desk.follow_other_tab())
live slot_1 = storage.slot("sketchbook-1", clovers, on.outside_change: desk.follow_other_tab())
live slot_2 = storage.slot("sketchbook-2", clovers, on.outside_change: desk.follow_other_tab())
live slot_3 = storage.slot("sketchbook-3", clovers, on.outside_change: desk.follow_other_tab())
live slot_4 = storage.slot("sketchbook-4", clovers, on.outside_change: desk.follow_other_tab())
live slot_5 = storage.slot("sketchbook-5", clovers, on.outside_change: desk.follow_other_tab())

// The sample clovers stand in for a book that's missing or can't be read.
pub data Saved { book: Sketchbook, is_found: Bool, is_unreadable: Bool, is_unsaved: Bool }

fn saved_in(slot: storage.slot<Sketchbook>) -> Saved {
  Saved {
    book: slot.value,
    is_found: slot.found is not none,
    is_unreadable: slot.is_unreadable,
    is_unsaved: is_unsaved(slot),
  }
}

// What's saved for each id. Slots can't be kept in a list, so each of these names all six.
pub live all: List<Saved> = [
  saved_in(@slot_0),
  saved_in(@slot_1),
  saved_in(@slot_2),
  saved_in(@slot_3),
  saved_in(@slot_4),
  saved_in(@slot_5),
]

// Only the first brush can be on the shelf before its examples have been saved.
pub fn is_lost(id: BrushId) -> Bool {
  @all[id].is_unreadable or not (@all[id].is_found or id == first_brush)
}

pub fn has_strokes(id: BrushId) -> Bool {
  @all[id].is_found and @all[id].book.pages.any(page => not page.is_empty())
}

pub fn save(id: BrushId, book: Sketchbook) {
  match id {
    0 => @slot_0.set(book)
    1 => @slot_1.set(book)
    2 => @slot_2.set(book)
    3 => @slot_3.set(book)
    4 => @slot_4.set(book)
    5 => @slot_5.set(book)
  }
}

pub fn save_unsaved() {
  for id, saved in @all {
    if not saved.is_unsaved { continue }

    // After another tab's damaged save, the slot still holds this book, and would skip saving it.
    if saved.is_unreadable { save(id, Sketchbook { pages: saved.book.pages + [[]] }) }
    save(id, saved.book)
  }
}

pub fn read_again() {
  @slot_0.read_again()
  @slot_1.read_again()
  @slot_2.read_again()
  @slot_3.read_again()
  @slot_4.read_again()
  @slot_5.read_again()
}
