import json { Json }

// Each ink has a color for its line, and a paler wash that fills a closed shape.
pub table Ink | label: Str     | line: Literal | wash: Literal {
  clover      | "Clover green" | "#27553a"     | "#6fb06a"
  lime        | "Spring green" | "#4a6b27"     | "#a9cc66"
  poppy       | "Poppy red"    | "#8a2b22"     | "#e4604a"
  butter      | "Buttercup"    | "#8f6412"     | "#f7cf52"
  violet      | "Violet"       | "#55408a"     | "#b39ddf"
  bark        | "Bark brown"   | "#43301f"     | "#a87c55"
  cream       | "Cream"        | "#7d6a4c"     | "#fbf1d8"
}

pub Ink is Json
