// Some notes in a row, out of a tune's `note_count`. `first` and `last` are counted from 0.
pub data Passage { first: Size, last: Size, note_count: Size } where first <= last < note_count

pub fn Passage.whole(note_count: Size) -> Passage {
  Passage { first: 0, last: note_count - 1, note_count }
}

// From two notes before this one to two after, within the tune.
pub fn Passage.around(note: Size, note_count: Size) -> Passage {
  Passage { first: max(note - 2, 0), last: min(note + 2, note_count - 1), note_count }
}

pub fn Passage.with_first(self, note: Size) -> Passage {
  Passage { ..self, first: note, last: if note <= @last { @last } else { note } }
}

pub fn Passage.with_last(self, note: Size) -> Passage {
  Passage { ..self, first: if @first <= note { @first } else { note }, last: note }
}

pub fn Passage.has(self, note: Size) -> Bool { @first <= note <= @last }

// The player counts notes from 1.
pub fn Passage.name(self) -> Text {
  if @first == @last {
    "Note {@first + 1} of {@note_count}"
  } else {
    "Notes {@first + 1} to {@last + 1} of {@note_count}"
  }
}
