import markup
import ./figure { line_width }
import ./ground { meadow_height, meadow_width }
import ./meadow { Meadow, Plant }

// An SVG file of the plants alone, each in a group of its own, to go on with in a drawing program.
pub fn svg_of(planted: Meadow) -> Text {
  groups = planted.plants().map(group_for)
  file: Html = """
    <svg xmlns="http://www.w3.org/2000/svg" viewBox="0 0 {meadow_width} {meadow_height}" stroke-width="{line_width}" stroke-linecap="round" stroke-linejoin="round">
    {groups}</svg>
    """
  file.text()
}

fn group_for(plant: Plant) -> Html {
  var paths = List<Html>()
  for mark in plant.figure.marks {
    paths.push("<path d=\"{mark.path}\" fill=\"{mark.fill()}\" stroke=\"{mark.ink.line}\"/>")
  }

  "<g transform=\"{plant.transform()}\">{paths}</g>\n"
}
