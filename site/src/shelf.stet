// Which brushes there are, what they're called, and which one is in hand.
import json { Json }
import unicode

pub const most_brushes = 6
pub const longest_name = 20

// A plant names its brush by this, so it's the same however that's renamed or redrawn.
pub type BrushId = Int where 0 <= it < most_brushes

// It owns the plants of a first visit, and those that were saved when there was only one brush.
pub const first_brush: BrushId = 0

pub const every_id: List<BrushId> = [0, 1, 2, 3, 4, 5]

// The first brush's id is reused last, since the first meadow's clovers go to whichever has it.
const ids_to_give: List<BrushId> = [1, 2, 3, 4, 5, first_brush]

pub type Name = Text where 1 <= unicode.grapheme_count(it) <= longest_name
pub type NameProblem = empty | too_long | taken

// A removed brush's id is given out again, but not its serial, so another tab can tell them apart.
pub data Label { key serial: Int, id: BrushId, name: Name }
pub Label is Json

pub type Shelf { pub readonly labels: List<Label>, pub readonly in_hand: BrushId, next_serial: Int }
  claim 1 <= @labels.size <= 6
  claim any label in @labels { label.id == @in_hand }
  claim every label in @labels { label.serial < @next_serial }
  claim every later in 0..@labels.size {
    every earlier in 0..later { are_told_apart(@labels[earlier], @labels[later]) }
  }

// A shelf as it's saved. The library's reader can't compare names, so `from_stand_in` does that.
pub data Listing { labels: List<Label>, in_hand: BrushId, next_serial: Int }
pub Listing is Json

pub Shelf is StandIn {
  fn stand_in(self) -> Listing {
    Listing { labels: @labels, in_hand: @in_hand, next_serial: @next_serial }
  }

  fn from_stand_in(take listing: Listing) -> Shelf? {
    Listing { labels, in_hand, next_serial } = take listing
    is_sound = labels.size <= most_brushes
      and labels.any(label => label.id == in_hand)
      and labels.all(label => label.serial < next_serial)
      and every later in 0..labels.size {
        every earlier in 0..later { not do_clash(labels[earlier], labels[later]) }
      }

    if is_sound { Shelf { labels, in_hand, next_serial } } else { none }
  }
}

fn do_clash(a: Label, b: Label) -> Bool {
  a.id == b.id or a.serial == b.serial or is_same_name(a.name, b.name)
}

spec fn are_told_apart(a: Label, b: Label) -> Bool {
  a.id != b.id and a.serial != b.serial and unicode.name_key(a.name) != unicode.name_key(b.name)
}

pub fn Shelf.new(id: BrushId, name: Name) -> Shelf {
  Shelf { labels: [Label { serial: 0, id, name }], in_hand: id, next_serial: 1 }
}

pub const stand_in_name = "Stand-in"

// The shelf as it was saved, with a stand-in for each of `needed` that it lacks. If none was read,
// its first brush is called `first_name`.
pub fn restored(saved: Shelf?, needed: [BrushId], first_name: Name) -> Shelf {
  claim every id in needed { result.has(id) }
  claim if saved is some(was) {
    result.in_hand == was.in_hand
      and every i, label in was.labels { identical(result.labels[i], label) }
  }

  var shelf = saved else Shelf(needed.first() else first_brush, first_name)
  for id in needed {
    if not shelf.has(id) { shelf.put(id, stand_in_name) }
  }

  shelf
}

pub fn Shelf.has(self, id: BrushId) -> Bool { @labels.any(label => label.id == id) }

// Whether that very brush is still here, by any name.
pub fn Shelf.still_has(self, known: Label) -> Bool {
  @labels.any(label => label.id == known.id and label.serial == known.serial)
}

pub fn Shelf.label_of(self, id: BrushId) -> Label {
  @labels.first_where(label => label.id == id) else panic("the brush isn't on the shelf")
}

pub fn Shelf.is_full(self) -> Bool { @labels.size == most_brushes }

pub fn Shelf.choose(edit self, id: BrushId) {
  claim identical(@labels, old @labels)
  claim @in_hand == if @has(id) { id } else { old @in_hand }

  if @has(id) { @in_hand = id }
}

// The new brush goes into her hand. This returns false if there's no room for it.
pub fn Shelf.add(edit self, stem: Str) -> Bool {
  claim result == (old @labels.size < 6)
  claim if result {
    @labels.size == old @labels.size + 1 and every label in old @labels { label.id != @in_hand }
  } else {
    identical(self, old self)
  }

  claim every i, label in old @labels { identical(@labels[i], label) }

  if @is_full() { return false }
  id = ids_to_give.first_where(id => not @has(id)) else panic("no id is free")
  @put(id, stem)
  @in_hand = id
  true
}

// It's named by the stem, with a number after that if it has to be.
fn Shelf.put(edit self, id: BrushId, stem: Str) {
  require not @has(id) and @labels.size < most_brushes

  var name: Name = stem, number = 1
  while @labels.any(label => is_same_name(label.name, name)) {
    number += 1
    name = "{stem} {number}"
  }

  @labels.push(Label { serial: @next_serial, id, name })
  @next_serial += 1
}

fn is_same_name(a: Str, b: Str) -> Bool { unicode.name_key(a) == unicode.name_key(b) }

// Returns why the name is refused, if it is.
pub fn Shelf.rename(edit self, id: BrushId, typed: Str) -> NameProblem? {
  spec trimmed = unicode.trim(typed)
  claim (result is none)
    == (1 <= unicode.grapheme_count(trimmed) <= 20 and every label in old @labels {
      label.id == id or unicode.name_key(label.name) != unicode.name_key(trimmed)
    })

  claim @in_hand == old @in_hand and @labels.size == old @labels.size
  claim every i, was in old @labels {
    if result is none and was.id == id {
      @labels[i].id == id and @labels[i].serial == was.serial and @labels[i].name == trimmed
    } else {
      identical(@labels[i], was)
    }
  }

  name = unicode.trim(typed)
  length = unicode.grapheme_count(name)
  if length < 1 { return :empty }
  if length > longest_name { return :too_long }
  if @labels.any(label => label.id != id and is_same_name(label.name, name)) { return :taken }
  if @labels.find_where(label => label.id == id) is some(at) { @labels[at].name = name }
  none
}

// The last brush stays. If it's the one in hand that goes, she takes up its neighbor.
pub fn Shelf.remove(edit self, id: BrushId) -> Bool {
  claim result == (old @labels.size > 1 and (old self).has(id))
  claim if result { not @has(id) } else { identical(self, old self) }
  claim every label in old @labels { label.id == id or @labels.has(label) }

  if @labels.size == 1 { return false }
  at = @labels.find_where(label => label.id == id) else return false
  _ = @labels.remove(at)
  if @in_hand == id { @in_hand = @labels[max(at - 1, 0)].id }
  true
}
