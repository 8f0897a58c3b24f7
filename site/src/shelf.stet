// Which brushes there are.

pub const most_brushes = 6

// A plant names its brush by this, so it's the same however that's renamed or redrawn.
pub type BrushId = Int where 0 <= it < most_brushes

// It owns the plants of a first visit, and those that were saved when there was only one brush.
pub const first_brush: BrushId = 0
