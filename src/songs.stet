// The tunes that come with the game. They're all traditional or out of copyright.

pub table Song  | title: Str          | notes: Str {
  buns          | "Hot Cross Buns"    | "E D C:2 | E D C:2 | C:1/2 C:1/2 C:1/2 C:1/2 D:1/2 D:1/2 D:1/2 D:1/2 | E D C:2"
  twinkle       | "Twinkle, Twinkle"  | twinkle_notes
  ode           | "Ode to Joy"        | ode_notes
  jacques       | "Frère Jacques"     | jacques_notes
  saints        | "When the Saints"   | saints_notes
  greensleeves  | "Greensleeves"      | greensleeves_notes
  elise         | "Für Elise"         | elise_notes
  mountain_king | "The Mountain King" | mountain_king_notes
}

const twinkle_notes = """
  F F C5 C5 | D5 D5 C5:2 | Bb Bb A A | G G F:2
  C5 C5 Bb Bb | A A G:2 | C5 C5 Bb Bb | A A G:2
  F F C5 C5 | D5 D5 C5:2 | Bb Bb A A | G G F:2
  """

const ode_notes = """
  A A Bb C5 | C5 Bb A G | F F G A | A:1.5 G:1/2 G:2
  A A Bb C5 | C5 Bb A G | F F G A | G:1.5 F:1/2 F:2
  """

const jacques_notes = """
  F G A F | F G A F | A Bb C5:2 | A Bb C5:2
  C5:1/2 D5:1/2 C5:1/2 Bb:1/2 A F | C5:1/2 D5:1/2 C5:1/2 Bb:1/2 A F | F C F:2 | F C F:2
  """

const saints_notes = """
  Eb G Ab | Bb:5 Eb G Ab | Bb:5 Eb G Ab | Bb:2 G:2 | Eb:2 G:2 | F:5 G G F
  Eb:3 Eb | G:2 Bb:2 | Bb Ab:5 G Ab | Bb:2 G:2 | Eb:2 F:2 | Eb:4
  """

const greensleeves_notes = """
  A | C5:2 D5 | E5:1.5 F5:1/2 E5 | D5:2 B | G:1.5 A:1/2 B | C5:2 A | A:1.5 G#:1/2 A | B:2 G# | E:2
  A | C5:2 D5 | E5:1.5 F5:1/2 E5 | D5:2 B | G:1.5 A:1/2 B | C5:1.5 B:1/2 A | G#:1.5 F#:1/2 G# | A:3
  """

const elise_notes = """
  E5 D#5 | E5 D#5 E5 B D5 C5 | A:3 C E A | B:3 E G# B | C5:3 E
  E5 D#5 | E5 D#5 E5 B D5 C5 | A:3 C E A | B:3 E C5 B | A:4
  """

const mountain_king_notes = """
  D E F G A F A:2 | G# E G#:2 G Eb G:2 | D E F G A F A D5 | C5 A F A C5:4
  D E F G A F A:2 | G# E G#:2 G Eb G:2 | D E F G A F A D5 | A F A D5 D:4
  """
