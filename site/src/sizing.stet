// All that decides how large a figure is. growth.stet takes these steps in this order, and "Plant
// size" then scales the finished figure, in plant.stet.
import vectors { vec2 }
import ./anatomy { Body }
import ./brush { Brush }
import ./components { product }
import ./figure { figure_size }
import ./geometry { Spot, longer_side_of }

const least_share_of_average = 0.2

// 1. Going far enough toward a small example would shrink a body to nothing, and then turn it
//    upside
// down. So the sliders take it only until it's that share of the average.
pub fn short_of_vanishing(brush: Brush, body: Body) -> Body {
  usual = brush.usual_parts(brush.average)
  (whole, left) = (product(usual, usual), product(usual, brush.usual_parts(body)))
  if left >= least_share_of_average * whole { return body }
  share = (1.0 - least_share_of_average) * whole / (whole - left)
  List.filled_by(body.size, i => brush.average[i].mix(body[i], share))
}

// An average that's smaller than this on the pad, such as a dot, is scaled as if it were this
// large.
const least_drawn_size = 30

// 2. Every body is scaled by as much as makes the average's longer side `figure_size`, without its
// rare parts. So it doesn't matter how large the examples were drawn.
pub fn in_figure_units(brush: Brush, body: Body) -> Body {
  drawn_size = longer_side_of(brush.usual_parts(brush.average)).to_int_clamped()
  scaled(body, figure_size / F64(max(drawn_size, least_drawn_size)))
}

// A specimen that's no larger than this has room anywhere in the meadow.
const most_specimen_size = 2.0 * figure_size

// 3. A specimen is shrunk if its rare part makes it too large. It's measured by the points that are
// `visible`, and its root.
pub fn within_specimen_size(take body: Body, visible: [Spot]) -> Body {
  size = longer_side_of(visible + [vec2(0.0, 0.0)])
  if size <= most_specimen_size { body } else { scaled(body, most_specimen_size / size) }
}

// 4. A specimen that's regrown can't move away from the picture's side. So it's shrunk until it
// reaches no further than `room` to either side of its root.
pub fn within_room(take body: Body, visible: [Spot], room: F64) -> Body {
  widest = visible.map(point => point.x.abs()).max() else 0.0
  if widest <= room { body } else { scaled(body, room / widest) }
}

fn scaled(body: Body, scale: F64) -> Body { body.map(point => point * scale) }
