fn names_on(shelf: Shelf) -> List<Text> { shelf.labels.map(label => label.name) }

fn clovers_and_tulips() -> Shelf {
  var shelf = Shelf(first_brush, "Clovers")
  _ = shelf.add("Tulips")
  shelf
}

// What the tulips are called afterward, and why if that's not what was typed.
fn renamed(typed: Str) -> (Text, NameProblem?) {
  var shelf = clovers_and_tulips()
  problem = shelf.rename(shelf.in_hand, typed)
  (shelf.labels[1].name, problem)
}

test renamed {
  " clovers "              => ("Tulips", some(:taken))
  ""                       => ("Tulips", some(:empty))
  " \u{a0}\t"              => ("Tulips", some(:empty))
  "abcdefghijklmnopqrstu"  => ("Tulips", some(:too_long))
  " abcdefghijklmnopqrst " => ("abcdefghijklmnopqrst", none)
  "TULIPS"                 => ("TULIPS", none)
  "x"                      => ("x", none)
}

test "a name's length and case are what a reader would take them for" {
  for letter in ["é", "e\u{301}", "🌷", "🧑‍🌾"] {
    expect renamed(letter.repeat(20)).1 is none and renamed(letter.repeat(21)).1 == :too_long
  }

  var shelf = clovers_and_tulips()
  expect shelf.rename(0, "Œillets d'été") is none and shelf.rename(1, "ŒILLETS D'ÉTÉ") == :taken
}

test "a new brush gets an unused name and goes into her hand, until there are six" {
  var shelf = clovers_and_tulips()
  expect shelf.rename(0, "TULIPS 2") is none
  for stem in ["Tulips", "Clovers", "Tulips", "New brush"] { expect shelf.add(stem) }
  expect names_on(shelf) == ["TULIPS 2", "Tulips", "Tulips 3", "Clovers", "Tulips 4", "New brush"]
  expect not shelf.add("Tulips") and shelf.label_of(shelf.in_hand).name == "New brush"
}

test "a brush that takes a removed one's id isn't taken for it, and the last can't be removed" {
  var shelf = clovers_and_tulips()
  tulips = shelf.label_of(shelf.in_hand)
  expect shelf.remove(tulips.id) and shelf.in_hand == first_brush and not shelf.remove(first_brush)
  expect shelf.add("Tulips") and shelf.in_hand == tulips.id and not shelf.still_has(tulips)
}

type Step = add | choose(BrushId) | rename(BrushId, Text) | remove(BrushId)

test "any shelf that she can make reads back from its save" (steps: List<Step>) {
  var shelf = clovers_and_tulips()
  for step in steps {
    match step {
      :add => _ = shelf.add("Toadstools")
      :choose(id) => shelf.choose(id)
      :rename(id, typed) => _ = shelf.rename(id, typed)
      :remove(id) => _ = shelf.remove(id)
    }

    expect json.try_decode<Shelf>(json.encode(shelf)) == shelf
  }
}

fn can_be_read_with(sound: Str, damaged: Str) -> Bool {
  json.try_decode<Shelf>(json.encode(clovers_and_tulips()).replace(sound, damaged)) is not none
}

test can_be_read_with {
  "Tulips", "Roses"            => true
  "Tulips", "CLOVERS"          => false
  "Tulips", ""                 => false
  `"id":0`, `"id":1`           => false
  `"in_hand":1`, `"in_hand":2` => false
}

test "a stand-in takes an unused name, and only brushes that are needed get one" {
  var saved = clovers_and_tulips()
  expect saved.rename(1, "stand-in") is none and restored(saved, [1], "Unused") == saved
  expect names_on(restored(saved, [0, 4], "Unused")) == ["Clovers", "stand-in", "Stand-in 2"]
  expect restored(none, [2, 5], stand_in_name).labels.map(label => label.id) == [2, 5]
  expect names_on(restored(none, [], "Clovers")) == ["Clovers"]
}
