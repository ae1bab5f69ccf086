fn notes_of(text: Str) -> List<(Spot, Int)> {
  parse(text).notes.map(note => (note.spot, note.tick))
}

expect notes_of("C4 d F#5") == [(:c4, 0), (:d4, 12), (:f_sharp5, 24)]
expect notes_of("bb Eb5 Cb5 E#") == [(:a_sharp4, 0), (:d_sharp5, 12), (:b4, 24), (:f4, 36)]
expect notes_of("C:2 D:1/3 E:1.5 F") == [(:c4, 0), (:d4, 24), (:e4, 28), (:f4, 46)]
expect notes_of("- C, -:1/2 |\r\n\tD") == [(:c4, 12), (:d4, 30)]
expect notes_of("C:64 D") == [(:c4, 0), (:d4, 768)]

test "a list needs a note" { expect parse(each("", " | ", "- -:2")) fails :no_notes }

test "a word that isn't a note is named" {
  word = each("H", "C44", "C##", ":2", "é", "Cé", "4")
  expect parse("C {word} D") fails :bad_word(named, :not_a_note) and named == word
}

test "a message shows the first 20 characters of its word, and says if there were more" {
  character = each("x", "é", "e\u{301}", "音", "🇹🇹")
  (count, problem) = (each(1..=45), each(Problem.all))
  shown = if count > 20 { character.repeat(20) + "…" } else { character.repeat(count) }
  expect ParseError.bad_word(character.repeat(count), problem).message()
    == "\"{shown}\" {problem.message}."
}

test "a note has to be on the pan" {
  expect parse(each("B3", "Cb4", "A5", "C9")) fails :bad_word(_, :off_the_pan)
}

test "a length has to be a whole number of ticks, in range" {
  length = each("", "0", "-1", "1/0", "0/0", "1/5", "0.1", "65", "x", "1/2/3", "nan", "1e400")
  expect parse("C:{length}") fails :bad_word(_, :bad_length)
}

test "a length is read exactly" {
  (length, tick) = each(("0.1/1.2", 1), ("1.5/2", 9), (".5", 6), ("2.", 24))
  expect notes_of("C:{length} D") == [(:c4, 0), (:d4, tick)]
}

test "a length has only plain numbers, and isn't rounded" {
  length = each("-1/-2", "+2", "1e1", "0.33", "1/0", ".", "1.00000000000000000001")
  expect parse("C:{length}") fails :bad_word(_, :bad_length)
}

// Returns none if the length is refused.
fn ticks_of(length: Str) -> Int? {
  notes = parse("C:{length} D").notes catch :bad_word(_, :bad_length) { return none }
  notes[1].tick
}

// The value of a short number, in millionths.
fn millionths(number: Str) -> Int? {
  digits = number.bytes.filter(byte => byte.is_digit())
  points = number.count(".")
  if digits.is_empty() or points > 1 or digits.size + points != number.size { return none }
  places = if number.find('.') is some(point) { number.size - point - 1 } else { 0 }
  (try digits.to_int()) * 10.pow(6 - places)
}

// Tries each count of twelfths, to see if the length is exactly that.
fn expected_ticks(length: Str) -> Int? {
  parts = length.split('/').list()
  if parts.size > 2 { return none }
  above = try millionths(parts[0])
  below = try millionths(parts.get(1) else "1")
  if below == 0 { return none }
  for ticks in 1..=768 {
    if ticks * below == 12 * above { return ticks }
  }

  none
}

test "every short length is accepted just if it's a whole number of twelfths, up to 64 beats" {
  var lengths: List<Text> = [""]
  for _ in 0..5 {
    lengths = lengths.flat_map(start => "012456./+-e".char_list().map(next => "{start}{next}"))
    misread = lengths.filter(length => ticks_of(length) != expected_ticks(length))
    expect misread == []
  }
}

// Writes number / 10^places, with a digit or more before the point and `places` digits after it.
fn with_point(number: Text, places: Int) -> Text {
  digits = number.pad_start(places + 1, '0')
  "{digits[..digits.size - places]}.{digits[digits.size - places..]}"
}

type Twelfths = Int where 0 <= it <= 800

test "a length is exact, however many digits it has" (
  ticks: Twelfths,
  factor: u32,
  zeros: u8,
  places: u8,
) {
  scale = Int(factor) + 1
  above = with_point("{ticks * scale}{"0".repeat(zeros)}", places)
  below = with_point("{12 * scale}{"0".repeat(zeros)}", places)
  expect ticks_of("{above}/{below}") == if 1 <= ticks <= 768 { ticks } else { none }

  tiny = "{"0".repeat(20)}1"
  expect ticks_of("{above}{tiny}/{below}") is none and ticks_of("{above}/{below}{tiny}") is none
}

test "a list reads back as it was written" (first: Spot, rest: List<(u8, Spot)>) {
  var text = "{first.label}", tick = 0
  var expected: List<Note> = [Note { spot: first, tick }]
  for (extra, spot) in rest {
    ticks = Int(extra) + 1
    tick += ticks
    text.add(":{ticks}/12 {spot.label}")
    expected.push(Note { spot, tick })
  }

  expect parse(text).notes == expected
}

test "any text is read or refused, and its notes are in order" (text: Text) {
  notes = parse(text).notes catch _ { return }
  for i in 1..notes.size { expect notes[i - 1].tick < notes[i].tick }
}
