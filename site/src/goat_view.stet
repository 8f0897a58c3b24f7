import ./figure { line_width }
import ./figure_view { Planted }
import ./goat { Errand }
import ./ground { nearness }
import ./hunt
import ./plant { Plant }

// While the goat is awake, each find is drawn again, in a glow, over whatever was hiding it.
// The glows go first, so that none covers another specimen.
pub view Finds() {
  for plant in hunt.glowing { <Glow plant={plant} class="glow"/> }
  for plant in hunt.glowing {
    <g class="find" stroke-width={line_width}><Planted plant={plant}/></g>
  }
}

view Glow(plant: Plant, ...circle) {
  <circle
    cx={plant.place.x}
    cy={F64(plant.place.y) - 0.6 * plant.extent()}
    r={0.68 * plant.extent()}
    ...
  />
}

// The goat is on a layer above the plants, so those in front of it are cut out of it. A glow has
// washed out the plants under it, so there only the specimens count.
pub view Cover() {
  <mask id="before-goat" x="-25%" y="-25%" width="150%" height="150%">
    <rect width="100%" height="100%" fill="white"/>
    <g class="cover" stroke-width={line_width}>
      for plant in hunt.in_front { <Planted plant={plant}/> }
    </g>
    for plant in hunt.glowing { <Glow plant={plant} fill="white"/> }
    <g class="cover" stroke-width={line_width}>
      for plant in hunt.in_front {
        if hunt.glowing.any(other => other.id == plant.id) { <Planted plant={plant}/> }
      }
    </g>
  </mask>
}

table pose(is_awake: Bool, errand: Errand) -> Literal {
  false | _             => "asleep"
  _     | :strolling(_) => "strolling"
  _     | :grazing(_)   => "grazing"
  _     | :seeking(_)   => "seeking"
  _     | :cheering(_)  => "cheering"
}

pub view GoatFigure() {
  live at = hunt.hunter.at
  live placing =
    "translate({@at.x.to_fixed(1)} {@at.y.to_fixed(1)}) scale({nearness(@at.y).to_fixed(3)})"

  <g mask="url(#before-goat)">
    <g class="goat {pose(hunt.is_awake, hunt.hunter.errand)}" transform={@placing}><Animal/></g>
  </g>
  <g transform={@placing}>
    <Pin/>
    if not hunt.is_awake {
      <text y="-84">"z z z"</text>
    } else if hunt.hunter.errand is :cheering(_) {
      <text y="-122">"Meh-eh-eh!"</text>
    }
  </g>
}

// Its face on a pin, which shows where it is among tall plants. A find's glow does that too.
view Pin() {
  live is_in_glow = hunt.is_awake and hunt.hunter.errand is :cheering(_)

  <g class="pin" class.shown={hunt.is_hidden and not @is_in_glow} transform="translate(0 -148)">
    <path class="plate" d="M-12 27a30 30 0 1 1 24 0l-12 17z"/>
    <g
      class="face"
      transform="scale({if hunt.hunter.faces_left { -0.8 } else { 0.8 }} 0.8) translate(-37 82)"
    >
      <Head/>
    </g>
  </g>
}

// It's drawn facing right, with its hooves at zero.
view Animal() {
  <ellipse rx="44" ry="6" fill="#27553a" opacity="0.18"/>
  <g transform="scale({if hunt.hunter.faces_left { -1 } else { 1 }} 1)">
    <g class="animal">
      for (x, is_far) in [(-17, true), (25, true), (-27, false), (15, false)] key x {
        <g class="leg" class.far={is_far} class.offbeat={x == -17 or x == 15}>
          <path d="M{x - 6} -38l2 20l1 17h7l0-17l3-20z"/>
          <path class="dark" d="M{x - 3} -4h7l1 4h-8z"/>
        </g>
      }
      <path class="tail" d="M-32 -56q-12-4-13-18q12 3 19 13z"/>
      <path d="M-36 -48q0-17 20-16q18 3 32-2l12-16l17 10q-6 14-10 28q-4 17-22 16q-16 3-32 0q-17-2-17-20z"/>
      <path class="spot" d="M-22 -63q12 0 24 1q2 16-11 17q-14 0-13-18z"/>
      <Head/>
    </g>
  </g>
}

view Head() {
  <g class="head">
    <path class="horn" d="M40 -90q-1-17-15-21q7 9 8 21z"/>
    <path class="horn" d="M35 -89q-5-16-21-16q11 6 14 19z"/>
    <path d="M48 -67q-1 11 3 16q6-7 6-17z"/>
    <path d="M26 -82q4-12 17-9q8 3 18 15q4 9-7 10q-12 1-20-3q-9-4-8-13z"/>
    <path class="ear" d="M31 -84q-12-4-21 6q13 6 22-1z"/>
    <ellipse class="dark eye" cx="44" cy="-81" rx="1.4" ry="1.6"/>
    <path d="M58 -76l1 1M57 -70q-4 1-7-2" fill="none"/>
  </g>
}
