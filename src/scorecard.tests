fn strike_at(spot: Spot, at: Int) -> Strike { Strike { hand: :left, spot, at, steps: 0 } }

fn repeated_c() -> Scorecard {
  Scorecard.new([Cue { spot: :c4, at: 1000 }, Cue { spot: :c4, at: 1200 }])
}

test "a strike that's close to two notes claims just the nearer, or the earlier in a tie" {
  (at, nearer) = each((1050, 0), (1100, 0), (1101, 1))
  var card = repeated_c()
  expect card.record(strike_at(:c4, at)) == nearer and card.hit_count() == 1
}

test "a note can't be claimed twice" {
  var card = repeated_c()
  expect card.record(strike_at(:c4, 1000)) == 0
  expect card.record(strike_at(:c4, 1000)) == 1
  expect card.record(strike_at(:c4, 1000)) is none and card.strays == 1
}

test "the window is 220 ms either way" {
  var card = repeated_c()
  expect card.record(strike_at(:c4, 779)) is none and card.record(strike_at(:c4, 1421)) is none
  expect card.record(strike_at(:c4, 780)) == 0 and card.record(strike_at(:c4, 1420)) == 1
}

test "the wrong note is a stray" {
  var card = repeated_c()
  expect card.record(strike_at(:c5, 1000)) is none and card.hit_count() == 0 and card.strays == 1
}

test "a hit is perfect within 90 ms" {
  cue = Cue { spot: :c4, at: 1000 }
  expect [909, 910, 1090, 1091].map(at => cue.timing(strike_at(:c4, at)))
    == [:early, :perfect, :perfect, :late]
}
