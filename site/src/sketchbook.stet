// The pages that the examples are drawn on.
import json { Json }
import ./geometry { nearest_on }
import ./sketch { Example, Point, Stroke, spot_of }

// Learning happens after every stroke, and these limits keep it quick.
pub const most_pages = 8
pub const most_example_strokes = 30

pub data Sketchbook { pages: List<Example>, open: Int = 0 } where 0 <= open < pages.size
pub Sketchbook is Json

pub fn Sketchbook.page(self) -> [Stroke] { @pages[@open] }

pub fn Sketchbook.draw(edit self, stroke: Stroke) {
  spec was = (old @pages)[old @open]
  claim @pages
    == (old @pages).with_item_at(old @open, if was.size < 30 { was + [stroke] } else { was })

  if @page().size < most_example_strokes { @pages[@open].push(stroke) }
}

// The stroke that passes nearest, if any is close.
fn Sketchbook.stroke_at(self, point: Point) -> Int? {
  at = spot_of(point)
  gaps = @page().map(stroke => (nearest_on(stroke.points.map(spot_of), at) - at).length())
  nearest = try List.filled_by(gaps.size, i => i).min_by(i => gaps[i])
  if gaps[nearest] <= 18.0 { nearest } else { none }
}

pub fn Sketchbook.erase_at(edit self, point: Point) {
  if @stroke_at(point) is some(stroke) { _ = @pages[@open].remove(stroke) }
}

pub fn Sketchbook.toggle_mark_at(edit self, point: Point) {
  index = @stroke_at(point) else return
  edit stroke = @pages[@open][index]
  stroke.is_marked = not stroke.is_marked
}

// Opens a blank page, and adds one only if there's none already.
pub fn Sketchbook.turn_to_blank(edit self) {
  claim @pages.size <= max(old @pages.size, 8)
  claim every i, page in old @pages { @pages.get(i) == page }

  if @pages.find_where(page => page.is_empty()) is some(blank) {
    @open = blank
  } else if @pages.size < most_pages {
    @pages.push([])
    @open = @pages.size - 1
  }
}

pub fn Sketchbook.tear_out(edit self) {
  var pages = @pages[..@open] + @pages[@open + 1..]
  if pages.is_empty() { pages.push([]) }
  self = Sketchbook { open: min(@open, pages.size - 1), pages }
}
