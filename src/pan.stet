// The drum: where each note lies, and which notes are next to each other.
//
// As on a tenor pan, the low octave goes around the rim in fifths and the high notes are inside it,
// so the neighbors in a scale are usually far apart.
//
//          C#4  F#4  B4
//     G#4  C#5  F#5  E5   E4
//     D#4  D#5  G#5  D5   A4
//     A#4  F5   C5   G5   D4
//          F4   C4   G4

// The cases rise by semitones.
pub table Spot | label: Str | column: Int | row: Int {
  c4           | "C4"       | 2           | 4
  c_sharp4     | "C#4"      | 1           | 0
  d4           | "D4"       | 4           | 3
  d_sharp4     | "D#4"      | 0           | 2
  e4           | "E4"       | 4           | 1
  f4           | "F4"       | 1           | 4
  f_sharp4     | "F#4"      | 2           | 0
  g4           | "G4"       | 3           | 4
  g_sharp4     | "G#4"      | 0           | 1
  a4           | "A4"       | 4           | 2
  a_sharp4     | "A#4"      | 0           | 3
  b4           | "B4"       | 3           | 0
  c5           | "C5"       | 2           | 3
  c_sharp5     | "C#5"      | 1           | 1
  d5           | "D5"       | 3           | 2
  d_sharp5     | "D#5"      | 1           | 2
  e5           | "E5"       | 3           | 1
  f5           | "F5"       | 1           | 3
  f_sharp5     | "F#5"      | 2           | 1
  g5           | "G5"       | 3           | 3
  g_sharp5     | "G#5"      | 2           | 2
}

pub table Direction | columns: Int | rows: Int {
  up                | 0            | -1
  down              | 0            | 1
  left              | -1           | 0
  right             | 1            | 0
}

// Whether `to` is the next spot in that direction, as the player sees the pan. This doesn't read
// Direction's columns, so that a slip in them can't be on both sides of a claim.
pub spec fn lies_toward(from: Spot, direction: Direction, to: Spot) -> Bool {
  match direction {
    :up => to.column == from.column and to.row == from.row - 1
    :down => to.column == from.column and to.row == from.row + 1
    :left => to.row == from.row and to.column == from.column - 1
    :right => to.row == from.row and to.column == from.column + 1
  }
}

// Returns the spot that's one step away, or none at the rim.
pub fn Spot.neighbor(self, direction: Direction) -> Spot? {
  claim if result is some(next) { @distance(next) == 1 }
  claim every spot: Spot {
    (result == spot)
      == (spot.column - @column == direction.columns and spot.row - @row == direction.rows)
  }

  claim every spot: Spot { (result == spot) == lies_toward(self, direction, spot) }

  column = @column + direction.columns
  row = @row + direction.rows
  for spot in Spot.all {
    if spot.column == column and spot.row == row { return spot }
  }

  none
}

// The number of steps between two spots when nothing is in the way.
pub fn Spot.distance(self, other: Spot) -> Int {
  (@column - other.column).abs() + (@row - other.row).abs()
}

// Each note has a place to itself, so sticks on different notes are in different places.
claim every a: Spot, b: Spot { (a.distance(b) == 0) == (a == b) }
