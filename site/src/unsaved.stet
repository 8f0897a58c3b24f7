// Whether any of her work is only on the page, and would be gone after a reload.
import icons { Icon }
import json { Json }
import storage
import ./books
import ./desk
import ./field

// Its last save failed, or another tab has since damaged what it saved.
pub fn is_unsaved<T: Json + Copy + Owned>(slot: storage.slot<T>) -> Bool {
  slot.has_failed or (slot.is_unreadable and slot.found is not none)
}

// Every change ends with this, since room may have been made since the last, or by this one.
pub fn save_the_rest() {
  books.save_unsaved()
  desk.save_shelf()
  field.save_unsaved()
}

// The notice of a failed save can be dismissed, but this can't.
pub view UnsavedSign() {
  <div role="status">
    if books.all.any(saved => saved.is_unsaved)
        or desk.is_shelf_unsaved
        or field.is_meadow_unsaved {
      <span class="badge danger unsaved"><Icon name={icons.triangle_alert}/>"Unsaved work"</span>
    }
  </div>
}
