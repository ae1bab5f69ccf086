import sim
import /src/offer { Offer, offers_for }
import /src/pan { Spot }
import /src/tune

test "a note scrolls in, and starts on the line when it's due" {
  var run = Run.new([Cue { spot: :e4, at: 4000 }])
  expect draw(run, 60, 80).text().lines()[1].char_list().find('E') == line_column + 50
  run.advance_to(4000)
  expect draw(run, 60, 80).text().lines()[1].char_list().find('E') == line_column
}

test "quick notes don't run together" {
  run = Run.new([Cue { spot: :c_sharp4, at: 500 }, Cue { spot: :f_sharp4, at: 660 }])
  expect draw(run, 60, 80).text().contains("C#4 F#4")
}

test "a note's style says whether it's coming, due, missed or hit, and by which hand" {
  (now, strikes, style) = each(
    (779, false, palette.bright),
    (780, false, Style { ..palette.bright, reverse: true }),
    (1220, false, Style { ..palette.bright, reverse: true }),
    (1221, false, Style { ..palette.bad, strike: true }),
    (1000, true, Style { ..palette.of_hand(:right), reverse: true }),
  )
  var run = Run.new([Cue { spot: :g5, at: 1000 }])
  run.advance_to(now)
  if strikes { run.press(:right, :strike) }
  expect draw(run, 60, 80).runs()[3].first_where(piece => piece.text == "G5")?.style == style
}

test "a note that's on the beat is on a beat's mark" {
  run = Run.new([Cue { spot: :e4, at: 4000 }])
  expect draw(run, 60, 80).text().lines()[0].char_list()[line_column + 50] == '·'
}

test "a grace note isn't hidden by the note after it" {
  tempo = each(120, 240)
  offered = Offer.at_tempo(tune.parse("C#:1/12 F#"), tempo) else panic("each note has a hand")
  var run = Run.new(offered.cues)
  run.advance_to(3000)
  expect ["C#4", "F#4"].all(name => draw(run, tempo, 80).text().contains(name))
}

// Short notes on two spots, often in one row, so that the hands can play them at any speed.
fn any_trill(size: Int) -> tune.Tune {
  first = sim.one_of(Spot.all)
  second = sim.one_of(Spot.all.filter(spot => spot != first and (spot.row - first.row).abs() <= 1))
  spots = [first, second]
  tune.parse(
    List.filled_by(size, i => "{spots[i % 2].label}:{sim.one_of([1, 1, 2, 3, 4, 6])}/12").join(" ")
  )
}

// The row in which a note's whole name starts, at the column for its time.
fn row_of_name(run: Run, tempo: Tempo, cue: Cue) -> Size? {
  column = column_of(cue.at - run.now(), ms_per_column(run.card.cues))
  draw(run, tempo, 80)
    .text()
    .lines()
    .find_where(
      line => line.char_list().size > column
        and line.char_list()[column..].map(c => "{c}").join("").starts_with(cue.spot.label)
    )
}

test "at every offered tempo, each note can be read, and keeps its row" (size: u8) {
  for offered in offers_for(any_trill(2 + size % 8)) {
    for cue in offered.cues {
      var run = Run.new(offered.cues)
      run.advance_to(cue.at - 1500)
      row = row_of_name(run, offered.tempo, cue)
      run.advance_to(cue.at + 250)
      expect row is not none and row_of_name(run, offered.tempo, cue) == row
    }
  }
}

test "a note leaves its row on the pan only while another name is in the way" {
  cues = [1000, 1119, 1120].map(at => Cue { spot: :c_sharp4, at })
  expect rows_for(cues, 30) == [0, 1, 0]
}
