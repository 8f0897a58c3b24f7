import ./figure { Figure, line_width }
import ./plant { Plant }

pub view Strokes(shown: Figure) {
  for i, stroke in shown.strokes key i {
    <path d={stroke.path} fill={stroke.fill()} stroke={stroke.ink.line}/>
  }
}

pub view Planted(plant: Plant) {
  <g class="plant" transform={plant.transform()}><Strokes shown={plant.figure.value}/></g>
}

// One figure by itself, in a square that's at least `frame` units wide.
pub view Portrait(shown: Figure, frame: Int, ...svg) {
  live side = max(frame, shown.reach) + 50

  <svg viewBox="{-@side / 2} {25 - @side} {@side} {@side}" stroke-width={line_width} role="img" ...>
    <Strokes shown={shown}/>
  </svg>
}
