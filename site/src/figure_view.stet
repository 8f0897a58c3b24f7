import ./figure { Figure, line_width }
import ./meadow { Plant }

pub view Marks(shown: Figure) {
  for i, mark in shown.marks key i {
    <path d={mark.path} fill={mark.fill()} stroke={mark.ink.line}/>
  }
}

pub view Planted(plant: Plant) {
  <g class="plant" transform={plant.transform()}><Marks shown={plant.figure.value}/></g>
}

// One figure by itself, in a square that's at least `frame` units wide.
pub view Portrait(shown: Figure, frame: Int, ...svg) {
  live side = max(frame, shown.reach) + 50

  <svg viewBox="{-@side / 2} {25 - @side} {@side} {@side}" stroke-width={line_width} role="img" ...>
    <Marks shown={shown}/>
  </svg>
}
