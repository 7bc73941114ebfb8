// Counting columns along a row of the screen, for both the typed line and a job's text.

pub const tab_width = 8

// Returns the column that's `width` to the right of `column`.
pub inline fn advance(column: Size, width: Size) -> Size {
  Size.of(column + width) else row_is_too_long()
}

// The one panic that isn't ruled out. It takes petabytes of output with no new row.
pub fn row_is_too_long() -> never { panic("a row has more than 2^56 columns") }
