import ./shelf { first_brush }
import ./welcome { first_meadow }

test "a pasted character that XML can't hold doesn't spoil the file" {
  expect svg_of(first_meadow(), Shelf(first_brush, "a\u{1}🌷"))
    .contains("data-name=\"a\u{fffd}🌷\"")
}
