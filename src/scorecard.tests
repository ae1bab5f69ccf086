pub fn cues_at(notes: [(Spot, Int)]) -> List<Cue> { notes.map(((spot, at)) => Cue { spot, at }) }

fn strike_at(spot: Spot, at: Int) -> Strike { Strike { hand: :left, spot, at, steps: 0 } }

fn repeated_c() -> Scorecard {
  Scorecard.new([Cue { spot: :c4, at: 1000 }, Cue { spot: :c4, at: 1200 }])
}

test "a strike that's close to two notes claims just the earlier, unless it's perfect for the later" {
  (at, note) = each((1050, 0), (1100, 0), (1101, 0), (1109, 0), (1110, 1))
  var card = repeated_c()
  expect card.record(strike_at(:c4, at)) == note and card.hit_count() == 1
}

type Offset = Int where -220 <= it <= 220

test "a player who's steadily early or late hits every note of a row" (
  off: Offset,
  gaps: List<u8>,
) {
  // No strike is within 90 ms of the next note, where it would be taken for a perfect one.
  var cues: List<Cue> = [Cue { spot: :c4, at: 1000 }]
  for i, gap in gaps {
    cues.push(Cue { spot: :c4, at: cues[i].at + max(off, 0) + 91 + gap })
  }

  var card = Scorecard.new(cues)
  for i, cue in cues { expect card.record(strike_at(:c4, cue.at + off)) == i }
}

test "where notes are under 180 ms apart, a strike that's late by over half the gap takes the next" {
  for gap in 100..180 {
    for late in 0..=gap {
      var card = Scorecard.new([Cue { spot: :c4, at: 1000 }, Cue { spot: :c4, at: 1000 + gap }])
      expect card.record(strike_at(:c4, 1000 + late)) == if late * 2 > gap { 1 } else { 0 }
    }
  }
}

test "a note can't be claimed twice" {
  var card = repeated_c()
  expect card.record(strike_at(:c4, 1000)) == 0
  expect card.record(strike_at(:c4, 1000)) == 1
  expect card.record(strike_at(:c4, 1000)) is none and card.strays == 1
}

test "the window is 220 ms either way" {
  var card = repeated_c()
  expect card.record(strike_at(:c4, 779)) is none and card.record(strike_at(:c4, 1421)) is none
  expect card.record(strike_at(:c4, 780)) == 0 and card.record(strike_at(:c4, 1420)) == 1
}

test "the wrong note is a stray" {
  var card = repeated_c()
  expect card.record(strike_at(:c5, 1000)) is none and card.hit_count() == 0 and card.strays == 1
}

test "a hit is perfect within 90 ms" {
  cue = Cue { spot: :c4, at: 1000 }
  expect [909, 910, 1090, 1091].map(at => cue.timing(strike_at(:c4, at)))
    == [:early, :perfect, :perfect, :late]
}

test "the open notes leave out those that are hit, and those that it's too late for" {
  cues: List<Cue> = [1000, 1200, 1400, 1600].map(at => Cue { spot: :c4, at })
  var card = Scorecard.new(cues)
  expect card.open_notes(1220, 3) == [0, 1, 2] and card.open_notes(1221, 3) == [1, 2, 3]
  _ = card.record(strike_at(:c4, 1200))
  expect card.open_notes(1200, 3) == [0, 2, 3]
  expect card.open_notes(1820, 3) == [3] and card.open_notes(1821, 3).is_empty()
}

test "the open notes are the first that a strike could still claim" (
  notes: List<(u8, Bool)>,
  hundredths: u8,
  limit: u8,
) {
  var cues = List<Cue>(), at = 0
  for (gap, _) in notes {
    at += Int(gap) + 1
    cues.push(Cue { spot: :c4, at })
  }

  now = Int(hundredths) * 10
  var card = Scorecard.new(cues), open = List<Size>()
  for i, cue in cues {
    (_, is_hit) = notes[i]
    if is_hit { _ = card.record(strike_at(:c4, cue.at)) }
    if not is_hit and now <= cue.at + 220 { open.push(i) }
  }

  expect card.open_notes(now, limit) == open.first_items(limit)
}
