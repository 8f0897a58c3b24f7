// The sky, the hills and the bare grass behind the plants.
pub view Scenery() {
  <defs>
    <linearGradient id="sky" x2="0" y2="1">
      <stop stop-color="#b9dde3"/>
      <stop offset="1" stop-color="#fbf3d5"/>
    </linearGradient>
    <linearGradient id="grass" x2="0" y2="1">
      <stop stop-color="#e9edb9"/>
      <stop offset="1" stop-color="#cbdf9c"/>
    </linearGradient>
  </defs>
  <rect width="1200" height="190" fill="url(#sky)"/>
  <circle cx="930" cy="66" r="50" fill="#fff6cf" opacity="0.5"/>
  <circle cx="930" cy="66" r="31" fill="#fde79a"/>
  for (x, y) in [(130, 56), (520, 42), (1050, 60)] key x {
    <path
      d="M{x} {y}a14 14 0 0 1 16-16a22 22 0 0 1 40-6a17 17 0 0 1 27 9a12 12 0 0 1 15 13z"
      fill="#fffdf6"
      opacity="0.85"
    />
  }
  <path d="M0 120Q150 60 330 106T680 104T1000 118T1200 96V200H0z" fill="#b3d0b8"/>
  <path d="M0 134Q200 156 420 128T820 138T1200 126V200H0z" fill="#a6c795"/>
  for (x, y, size) in [
    (96, 142, 15), (124, 144, 11), (612, 118, 13), (640, 118, 17), (668, 121, 11), (1104, 144, 14),
  ]
      key x {
    <path d="M{x} {y}v-14" stroke="#6d6a4a" stroke-width="3"/>
    <ellipse cx={x} cy={y - size - 8} rx={size} ry={size + 2} fill="#7fae80"/>
  }
  <path d="M0 166Q300 146 600 160T1200 156V600H0z" fill="url(#grass)"/>
  <g fill="none" stroke="#a9c47c" stroke-width="1.4">
    for i in 0..70 {
      <path d="M{(i * i * 37 + i * 311) % 1200} {190 + i * 6}l-3-6m5 6v-9m2 9l4-6"/>
    }
  </g>
}
