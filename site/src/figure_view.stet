import ./figure { Figure }
import ./meadow { Plant }

pub view Marks(shown: Figure) {
  for i, mark in shown.marks key i {
    <path d={mark.path} fill={mark.fill()} stroke={mark.ink.line}/>
  }
}

pub view Planted(plant: Plant) {
  <g class="plant" transform={plant.transform()}><Marks shown={plant.figure.value}/></g>
}
