// Where a pointer has been, on the pad or in the meadow. `width` is that of the picture's viewBox.
import browser
import vectors { vec2 }
import ./geometry { Spot }

pub fn spot_under(event: PointerEvent, width: Int) -> Spot {
  vec2(event.x, event.y) * scale_of(event, width)
}

// Each place that a move passed through. While the page is busy, the browser merges moves into one
// event, which may then be most of a stroke.
pub fn path_under(event: PointerEvent, width: Int) -> List<Spot> {
  corner = vec2(event.client_x - event.x, event.client_y - event.y)
  moves = merged_into(event)
  if moves.size <= 1 { return [spot_under(event, width)] }
  moves.map(move => (vec2(move.client_x, move.client_y) - corner) * scale_of(event, width))
}

// An older browser can't say, and nor can any on a page that isn't served securely.
fn merged_into(event: PointerEvent) -> List<browser.PointerEvent> {
  own = browser.event_of(event.handle)?.as<browser.PointerEvent>() else return []
  own.get_coalesced_events() catch _ { [] }
}

fn scale_of(event: PointerEvent, width: Int) -> F64 { F64(width) / max(event.width, 1.0) }
