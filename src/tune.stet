// Tunes, and the note lists that they're written in, such as "C D E:2 - F#5:1/2".
import big { Nat }
import unicode
import ./pan { Spot }

// Twelfths can hold both quarter beats and triplets.
pub const ticks_per_beat = 12

const max_beats = 64

// A longer word is cut short in a message, or it could push the reason off the screen. One
// character can be any width if it has enough marks, so the word is also kept to a line of the
// screen.
const max_shown_characters = 20
const max_shown_columns = 74

// `tick` is when the note is struck, counted from the start of the tune.
pub data Note { spot: Spot, tick: Int }

// It has at least one note, and each note is later than the one before it.
pub type Tune { pub readonly notes: List<Note> } where notes.size > 0

pub table Problem | message: Str {
  not_a_note      | "isn't a note such as C, F#4 or Eb5"
  off_the_pan     | "isn't on this pan, which goes from C4 to G#5"
  bad_length      | "needs a length such as :2, :1/2 or :1.5, in twelfths of a beat and up to {max_beats}"
}

pub type ParseError = no_notes | bad_word(Text, Problem)

pub fn ParseError.message(self) -> Text {
  match self {
    :no_notes => "There are no notes."
    :bad_word(word, problem) => "\"{shortened(word)}\" {problem.message}."
  }
}

fn shortened(word: Str) -> Text {
  start = unicode.first_graphemes(word, max_shown_characters)
  unicode.truncate(if start == word { word } else { "{start}…" }, max_shown_columns)
}

// Commas and bar lines separate notes, as spaces do.
pub fn parse(text: Str) -> Tune {
  spaced = text.replace(",", " ").replace("|", " ")
  var notes = List<Note>(), tick = 0
  for word in spaced.words() {
    (name, length) = word.cut(':')
    if name != "-" {
      spot = parse_spot(name) catch problem { fail ParseError.bad_word(word, problem) }
      notes.push(Note { spot, tick })
    }

    tick += (parse_ticks(length else "1") else fail ParseError.bad_word(word, :bad_length))
  }

  if notes.is_empty() { fail ParseError.no_notes }
  Tune { notes }
}

table semitones_above_c(letter: u8) -> Int? {
  'c'  => 0
  'd'  => 2
  'e'  => 4
  'f'  => 5
  'g'  => 7
  'a'  => 9
  'b'  => 11
  else => none
}

fn parse_spot(name: [u8]) -> Spot {
  letter = name.first() else fail Problem.not_a_note
  natural = semitones_above_c(letter.lower_ascii()) else fail Problem.not_a_note
  (shift, digits) = match name.get(1) {
    some('#') => (1, name[2..])
    some('b') => (-1, name[2..])
    else => (0, name[1..])
  }

  octave = match digits {
    [] => 4
    [digit] if digit.is_digit() => Int(digit - '0')
    else => fail Problem.not_a_note
  }

  Spot.all.get((octave - 4) * 12 + natural + shift) else fail Problem.off_the_pan
}

// Reads a number of beats, such as 2, 1/2 or 1.5. It's exact, however many digits there are.
fn parse_ticks(length: Str) -> Int? {
  (above, below) = length.cut('/')
  (beats, beats_scale) = try parse_number(above)
  (divisor, divisor_scale) = try parse_number(below else "1")
  scaled_ticks = beats.mul(divisor_scale).mul(Nat.from_u64(ticks_per_beat))
  division = try scaled_ticks.div_rem(divisor.mul(beats_scale))
  ticks = try division.quotient.to_u64()
  if division.remainder.is_zero() and 1 <= ticks <= max_beats * ticks_per_beat {
    Int(ticks)
  } else {
    none
  }
}

// Returns the number's digits, and the power of ten to divide them by. So 1.25 is (125, 100).
fn parse_number(number: Str) -> (Nat, Nat)? {
  (whole, after_point) = number.cut('.')
  fraction = after_point else ""
  digits = try Nat.parse_decimal(whole + fraction, max_digits: number.size)
  (digits, Nat.from_u64(10).pow(fraction.size))
}
