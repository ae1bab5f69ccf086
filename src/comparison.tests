import sim
import ./pan { Direction, Spot }
import ./run { Run }
import ./scorecard { Strike }
import ./sticks { usual_start }

// Plays notes that are a second apart. Each is hit by a hand that took some steps, or is missed.
fn way_of(notes: [(Spot, (Hand, Int)?)]) -> Way {
  var card =
    Scorecard.new(List.filled_by(notes.size, i => Cue { spot: notes[i].0, at: 4000 + i * 1000 }))
  for i, (spot, trip) in notes {
    (hand, steps) = trip else continue
    _ = card.record(Strike { hand, spot, at: card.cues[i].at, steps })
  }

  Way.of(card, usual_start)
}

// For tests in which only the numbers of steps matter. Every note is on one spot.
fn way_with_steps(trips: [(Hand, Int)?]) -> Way { way_of(trips.map(trip => (Spot.c4, trip))) }

// Each hand takes the steps that it needs to reach its note, and then this many more.
fn way_with_detours(notes: [(Spot, Hand, Int)]) -> Way {
  var places = [Spot.f5, Spot.g5], played = List<(Spot, (Hand, Int)?)>()
  for (spot, hand, wasted) in notes {
    from = replace(edit places[Int(hand)], spot)
    played.push((spot, (hand, from.distance(spot) + wasted)))
  }

  way_of(played)
}

fn against_easy(trips: [(Hand, Int)?]) -> Comparison {
  Comparison {
    played: way_with_steps(trips),
    easy: way_with_steps([(:left, 2), (:right, 2), (:left, 2)]),
  }
}

test "a trip is rushed if it takes over half the time since that hand's own last note" {
  expect way_with_steps([(:left, 1), (:left, 4)]).effort == Effort { steps: 5, rushes: 1 }
  expect way_with_steps([(:left, 1), (:left, 3)]).effort == Effort { steps: 4, rushes: 0 }
  expect way_with_steps([(:left, 1), (:right, 1), (:left, 4)]).effort
    == Effort { steps: 6, rushes: 0 }
}

test "a miss neither agrees nor differs" {
  comparison = against_easy([(:left, 2), none, (:right, 2)])
  expect [0, 1, 2].map(note => comparison.differs_at(note)) == [false, false, true]
  expect comparison.agreements() == 1 and comparison.verdict() == :missed
}

expect against_easy([(:left, 2), (:right, 1), (:right, 2)]).verdict() == :easier
expect against_easy([(:right, 2), (:left, 2), (:left, 2)]).verdict() == :as_easy
expect against_easy([(:left, 4), (:right, 2), (:left, 2)]).verdict() == :wandering

test "the far hand is a harder choice than the near one" {
  easy = way_with_detours([(:d4, :right, 0)])
  expect Comparison { played: way_with_detours([(:d4, :left, each(0, 2))]), easy }.verdict()
    == :harder
}

test "only a hit within 90 ms counts as perfect" {
  (off, perfects) = each((-91, 0), (-90, 1), (90, 1), (91, 0))
  var card = Scorecard.new([Cue { spot: :c4, at: 4000 }])
  _ = card.record(Strike { hand: :left, spot: :c4, at: 4000 + off, steps: 0 })
  expect Way.of(card, usual_start).hit_count() == 1
    and Way.of(card, usual_start).perfects == perfects
}

test "each trip is marked as rushed or not, and a miss doesn't use a hand's time" {
  trips = way_with_steps([(:left, 1), (:left, 4), none, (:left, 6), (:right, 4)]).trips
  expect trips.map(trip => trip?.is_rushed else false) == [false, true, false, false, false]
}

test "a rushed trip costs as much as two steps" {
  rushed = way_with_steps([(:left, 0), (:left, 4)])
  expect Comparison { played: rushed, easy: way_with_steps([(:left, 3), (:left, 3)]) }.verdict()
    == :as_easy
}

test "a hand's first trip is measured from where that stick started" {
  var card = Scorecard.new([Cue { spot: :e4, at: 4000 }])
  _ = card.record(Strike { hand: :left, spot: :e4, at: 4000, steps: 5 })
  expect Way.of(card, usual_start).direct_effort.steps == 5
  expect Way.of(card, Start { left: :a4, right: :c5 }).direct_effort.steps == 1
}

type Choice { spot: Spot, easy_hand: Hand, played_hand: Hand, detours: u8 }

test "the hands are blamed just if they'd be harder even without detours" (notes: List<Choice>) {
  easy = way_with_detours(notes.map(note => (note.spot, note.easy_hand, 0)))
  straight = way_with_detours(notes.map(note => (note.spot, note.played_hand, 0)))
  played =
    way_with_detours(notes.map(note => (note.spot, note.played_hand, Int(note.detours % 3) * 2)))
  expect (Comparison { played, easy }.verdict() is :harder)
    == (straight.effort.total() > easy.effort.total())
}

// A time that a stick spent on one spot, the steps that it had taken by then, and what it hit
// there.
data Stay { steps_so_far: Int, notes: List<Size> = [] }

// The notes are quick, often repeated and near the sticks, so that many are claimed out of order.
test "whatever is pressed, the steps to a spot go to the earliest note that's hit there" (
  length: u8,
) {
  spots: List<Spot> = [:f5, :f5, :f5, :c5, :g5, :g5, :g5]
  var run = Run.new(List.filled_by(200, i => Cue { spot: sim.one_of(spots), at: i * 60 }))
  var stays = Hand.all.map(_ => List.filled(1, Stay { steps_so_far: 0 }))
  for _ in 0..60 + length % 60 {
    hand = sim.one_of(Hand.all)
    run.advance_to(max(run.now(), run.sticks.of(hand).free_at) + sim.one_of([0, 0, 30, 80]))
    was = copy run
    run.press(hand, if Sim.below(2) == 0 { :strike } else { :step(sim.one_of(Direction.all)) })

    edit own = stays[Int(hand)]
    if run.sticks.of(hand).spot != was.sticks.of(hand).spot {
      own.push(Stay { steps_so_far: own.size })
    }

    for note, hit in run.card.hits {
      if hit != was.card.hits[note] { own[own.size - 1].notes.push(note) }
    }
  }

  var expected = List.filled(run.card.cues.size, 0)
  for own in stays {
    var counted = 0
    for stay in own {
      earliest = stay.notes.min() else continue
      expected[earliest] = stay.steps_so_far - replace(edit counted, stay.steps_so_far)
    }
  }

  expect Way.of(run.card, usual_start).trips.map(trip => trip?.steps else 0) == expected
}
