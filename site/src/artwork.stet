import markup
import ./figure { line_width }
import ./ground { meadow_height, meadow_width }
import ./meadow { Meadow }
import ./plant { Plant }
import ./shelf { Shelf }

// An SVG file of the plants alone, each in a group of its own, to go on with in a drawing program.
pub fn svg_of(planted: Meadow, shelf: Shelf) -> Text {
  groups = planted.plants().map(plant => group_for(plant, shelf.label_of(plant.owner).name))
  file: Html = """
    <svg xmlns="http://www.w3.org/2000/svg" xmlns:inkscape="http://www.inkscape.org/namespaces/inkscape" viewBox="0 0 {meadow_width} {meadow_height}" stroke-width="{line_width}" stroke-linecap="round" stroke-linejoin="round">
    {groups}</svg>
    """
  file.xml()
}

// Drawing programs differ in where they look for a group's name.
fn group_for(plant: Plant, name: Str) -> Html {
  var paths = List<Html>()
  for stroke in plant.figure.strokes {
    paths.push("<path d=\"{stroke.path}\" fill=\"{stroke.fill()}\" stroke=\"{stroke.ink.line}\"/>")
  }

  label = markup.attribute_text(name)
  "<g data-name=\"{label}\" inkscape:label=\"{label}\" transform=\"{plant.transform()}\">{paths}</g>\n"
}
