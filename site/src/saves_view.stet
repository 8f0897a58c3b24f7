// Tells her of saves that couldn't be read, and of work that couldn't be saved.
import icons { Icon }
import widgets/toasts
import ./desk
import ./saves
import ./shelf { BrushId }

task report_lost_meadow {
  run while saves.is_meadow_lost

  report("Your saved meadow couldn't be read, so this is the first meadow again.")
}

task report_lost_shelf {
  run while saves.is_shelf_lost

  report(
    "Your saved list of brushes couldn't be read. A stand-in takes the plants of any that's lost."
  )
}

var reported: List<BrushId> = []

task report_lost_examples {
  restart on desk.lost

  names = desk.lost.filter(label => not @reported.has(label.id)).map(label => "“{label.name}”")
  @reported = desk.lost.map(label => label.id)
  if names.size == desk.shelf.labels.size {
    report("Your saved examples couldn't be read, so these are the sample clovers.")
  } else if not names.is_empty() {
    report(
      "Your saved examples couldn't be read for {names.join(", ")}, so the sample clovers stand in."
    )
  }
}

fn report(loss: Str) { toasts.show(loss, kind: :error, duration: 0s) }

// The notice of a failed save can be dismissed, but this can't.
pub view UnsavedSign() {
  <div role="status">
    if saves.has_unsaved_work {
      <span class="badge danger unsaved"><Icon name={icons.triangle_alert}/>"Unsaved work"</span>
    }
  </div>
}
