// The shelf, with each brush's kit. All work goes through here, so it reaches only the one in hand.
import ./kit { Kit }
import ./shelf { BrushId, NameProblem, Shelf, most_brushes }
import ./sketchbook { Sketchbook }

// A kit's position is its brush's id. Those of ids that aren't on the shelf are never read.
pub type Rack { pub readonly shelf: Shelf, pub readonly kits: List<Kit> }
  claim @kits.size == most_brushes
  // Nothing but another tab's work changes the kit of a brush that isn't in hand.
  claim every pub method except [follow] {
    every label in old @shelf.labels {
      label.id == old @shelf.in_hand or identical(@kits[label.id], (old @kits)[label.id])
    }
  }

// `books` has the saved examples for each id.
pub fn Rack.new(take shelf: Shelf, books: [Sketchbook]) -> Rack {
  var kits = List.filled(most_brushes, Kit(Sketchbook { pages: [[]] }))
  for label in shelf.labels { kits[label.id] = Kit(books[label.id]) }
  Rack { shelf, kits }
}

pub fn Rack.work(edit self, make_change: pure fn(edit Kit)) {
  claim identical(@shelf, old @shelf)

  make_change(edit @kits[@shelf.in_hand])
}

pub fn Rack.choose(edit self, id: BrushId) {
  claim identical(@kits, old @kits)

  @shelf.choose(id)
}

// This returns false if there's no room for another brush.
pub fn Rack.add(edit self, stem: Str, take book: Sketchbook) -> Bool {
  claim every label in old @shelf.labels { identical(@kits[label.id], (old @kits)[label.id]) }

  if not @shelf.add(stem) { return false }
  @kits[@shelf.in_hand] = Kit(book)
  true
}

pub fn Rack.rename(edit self, id: BrushId, typed: Str) -> NameProblem? {
  claim identical(@kits, old @kits)

  @shelf.rename(id, typed)
}

pub fn Rack.remove(edit self, id: BrushId) -> Bool {
  claim identical(@kits, old @kits)

  @shelf.remove(id)
}

// Takes up what another tab has saved. A brush that was here already keeps its settings.
pub fn Rack.follow(edit self, take shelf: Shelf, books: [Sketchbook]) {
  for label in shelf.labels {
    if @shelf.still_has(label) {
      @kits[label.id].follow(books[label.id])
    } else {
      @kits[label.id] = Kit(books[label.id])
    }
  }

  @shelf = shelf
}
