fn notes_of(text: Str) -> List<(Spot, Int)> {
  parse(text).notes.map(note => (note.spot, note.tick))
}

expect notes_of("C4 d F#5") == [(:c4, 0), (:d4, 12), (:f_sharp5, 24)]
expect notes_of("bb Eb5 Cb5 E#") == [(:a_sharp4, 0), (:d_sharp5, 12), (:b4, 24), (:f4, 36)]
expect notes_of("C:2 D:1/3 E:1.5 F") == [(:c4, 0), (:d4, 24), (:e4, 28), (:f4, 46)]
expect notes_of("- C, -:1/2 |\r\n\tD") == [(:c4, 12), (:d4, 30)]
expect notes_of("C:64 D") == [(:c4, 0), (:d4, 768)]

test "a list needs a note" { expect parse(each("", " | ", "- -:2")) fails :no_notes }

test "a word that isn't a note is named" {
  word = each("H", "C44", "C##", ":2", "é", "Cé", "4")
  expect parse("C {word} D") fails :bad_word(named, :not_a_note) and named == word
}

test "a message shows the first 20 characters of its word, and says if there were more" {
  character = each("x", "é", "e\u{301}", "音", "🇹🇹")
  (count, problem) = (each(1..=45), each(Problem.all))
  shown = if count > 20 { character.repeat(20) + "…" } else { character.repeat(count) }
  expect ParseError.bad_word(character.repeat(count), problem).message()
    == "\"{shown}\" {problem.message}."
}

test "a note has to be on the pan" {
  expect parse(each("B3", "Cb4", "A5", "C9")) fails :bad_word(_, :off_the_pan)
}

test "a length has to be a whole number of ticks, in range" {
  length = each("", "0", "-1", "1/0", "0/0", "1/5", "0.1", "65", "x", "1/2/3", "nan", "1e400")
  expect parse("C:{length}") fails :bad_word(_, :bad_length)
}

test "a length is read exactly" {
  (length, tick) = each(("0.1/1.2", 1), ("1.5/2", 9), (".5", 6), ("2.", 24))
  expect notes_of("C:{length} D") == [(:c4, 0), (:d4, tick)]
}

test "a length has only plain numbers, and isn't rounded" {
  length = each("-1/-2", "+2", "1e1", "0.33", "1/0", ".", "1.00000000000000000001")
  expect parse("C:{length}") fails :bad_word(_, :bad_length)
}

test "a list reads back as it was written" (first: Spot, rest: List<(u8, Spot)>) {
  var text = "{first.label}", tick = 0
  var expected: List<Note> = [Note { spot: first, tick }]
  for (extra, spot) in rest {
    ticks = Int(extra) + 1
    tick += ticks
    text.add(":{ticks}/12 {spot.label}")
    expected.push(Note { spot, tick })
  }

  expect parse(text).notes == expected
}

test "any text is read or refused, and its notes are in order" (text: Text) {
  notes = parse(text).notes catch _ { return }
  for i in 1..notes.size { expect notes[i - 1].tick < notes[i].tick }
}
