// Some notes in a row, out of a tune's `note_count`. `first` and `last` are counted from 0.
pub data Passage { first: Size, last: Size, note_count: Size } where first <= last < note_count

pub fn Passage.size(self) -> Size { @last + 1 - @first }
