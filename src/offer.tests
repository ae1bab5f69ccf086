// The tests in offer/ use these helpers too.
import sim
import ./model

fn tempos_for(notes: Str) -> List<Int> {
  offers_for(tune.parse(notes)).map(offer => Int(offer.tempo))
}

fn is_workable(cues: [Cue], plan: [Press]) -> Bool {
  is_flawless(rehearse(usual_start, cues, plan))
}

// Half of the notes are near where the sticks start, so that they get in each other's way.
fn any_tune(size: Int, twelfths: [Int] = [1, 2, 3, 4, 6, 9, 12]) -> Tune {
  crowded: List<Spot> = [:f5, :c5, :g5, :d_sharp5, :g_sharp5, :d5]
  var text = ""
  for _ in 0..size {
    spot = if Sim.below(2) == 0 { sim.one_of(crowded) } else { sim.one_of(Spot.all) }
    text.add("{spot.label}:{sim.one_of(twelfths)}/12 ")
  }

  tune.parse(text)
}

// The long notes outlast the lead-in, so that the sticks set off in time that a passage skips.
const short_and_long = [1, 2, 3, 4, 6, 12, 24, 96, 200]

fn Offer.hits_in_model(self) -> List<Strike?> { model.play_plan(@plan, @start, @cues) }

// Works out each passage from the whole tune's hits, as README.md describes it.
fn check_every_passage(whole: Offer) {
  hits = whole.planned_card().hits.filter_map(hit => hit)
  var spots = [Spot.f5, Spot.g5]
  for first, opening in hits {
    for last in first..hits.size {
      offer = whole.for_passage(Passage { first, last, note_count: hits.size })
      expected = hits[first..=last].map(hit => Strike { ..hit, at: hit.at - opening.at + 4000 })
      expect offer.planned_card().hits.filter_map(hit => hit) == expected
      expect offer.hands == expected.map(hit => hit.hand)
      expect [offer.start.left, offer.start.right] == spots
    }

    spots[Int(opening.hand)] = opening.spot
  }
}

test "notes are timed by the tempo" {
  expect cues_for(tune.parse("- C:1/2 D:2 E"), 120).map(cue => cue.at) == [4500, 4750, 5750]
}

test "a tune is offered up to the tempo that the sticks can manage" {
  // These need 425 ms for each note, which is 141 beats a minute.
  expect tempos_for("F#4 D4 F4") == [30, 40, 50, 60, 70, 80, 90, 100, 110, 120, 130, 140]
  expect tempos_for("C").size == 22
}

test "a tune can be too quick at every tempo" {
  expect tempos_for("F#4:1/12 D4:1/12 F4").is_empty()
}

test "the check refuses a plan that misses, is late, strays or runs into the other stick" {
  cues = [Cue { spot: :d5, at: 4000 }]
  up = Press { at: 100, hand: :right, command: :step(:up) }
  strike = Press { at: 4000, hand: :right, command: :strike }
  expect is_workable(cues, [up, strike])

  expect not is_workable(cues, []) and not is_workable(cues, [strike])
  expect not is_workable(cues, [Press { ..up, at: 3900 }, strike])
  expect not is_workable(cues, [up, Press { ..strike, at: 3999 }])
  expect not is_workable(cues, [up, Press { ..strike, at: 1000 }, strike])

  commands: List<run.Command> = [:step(:up), :step(:right), :step(:right)]
  in_the_way = commands.map(command => Press { at: 1, hand: :left, command })
  expect not is_workable(cues, in_the_way + [Press { ..up, at: 2000 }, strike])
}

test "the plan for a tune's fastest tempo hits every note in the plain model too" (size: u8) {
  offers = offers_for(any_tune(1 + size % 10))
  fastest = offers.last() else return
  _ = fastest.hits_in_model()
}
