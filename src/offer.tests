import sim
import ./model { Model }
import ./pan { Spot }

fn tempos_for(notes: Str) -> List<Int> {
  offers_for(tune.parse(notes)).map(offer => Int(offer.tempo))
}

test "notes are timed by the tempo" {
  expect cues_for(tune.parse("- C:1/2 D:2 E"), 120).map(cue => cue.at) == [4500, 4750, 5750]
}

test "a tune is offered up to the tempo that the sticks can manage" {
  // These need 425 ms for each note, which is 141 beats a minute.
  expect tempos_for("F#4 D4 F4") == [30, 40, 50, 60, 70, 80, 90, 100, 110, 120, 130, 140]
  expect tempos_for("C").size == 22
}

test "a tune can be too quick at every tempo" {
  expect tempos_for("F#4:1/12 D4:1/12 F4").is_empty()
}

test "the check refuses a plan that misses, is late, strays or runs into the other stick" {
  cues = [Cue { spot: :d5, at: 4000 }]
  up = Press { at: 100, hand: :right, command: :step(:up) }
  strike = Press { at: 4000, hand: :right, command: :strike }
  expect is_workable(usual_start, cues, [up, strike])

  expect not is_workable(usual_start, cues, []) and not is_workable(usual_start, cues, [strike])
  expect not is_workable(usual_start, cues, [Press { ..up, at: 3900 }, strike])
  expect not is_workable(usual_start, cues, [up, Press { ..strike, at: 3999 }])
  expect not is_workable(usual_start, cues, [up, Press { ..strike, at: 1000 }, strike])

  commands: List<run.Command> = [:step(:up), :step(:right), :step(:right)]
  in_the_way = commands.map(command => Press { at: 1, hand: :left, command })
  expect not is_workable(usual_start, cues, in_the_way + [Press { ..up, at: 2000 }, strike])
}

// Half of the notes are near where the sticks start, so that they get in each other's way.
fn any_tune(size: Int) -> Tune {
  crowded: List<Spot> = [:f5, :c5, :g5, :d_sharp5, :g_sharp5, :d5]
  var text = ""
  for _ in 0..size {
    spot = if Sim.below(2) == 0 { sim.one_of(crowded) } else { sim.one_of(Spot.all) }
    text.add("{spot.label}:{sim.one_of([1, 2, 3, 4, 6, 9, 12])}/12 ")
  }

  tune.parse(text)
}

test "the plan for a tune's fastest tempo hits every note in the plain model too" (size: u8) {
  offers = offers_for(any_tune(1 + size % 10))
  fastest = offers.last() else return
  var model = Model.new(fastest.cues)
  for press in fastest.plan {
    model.wait(press.at - model.now)
    expect model.now == press.at
    model.press(press.hand, press.command)
  }

  expect model.hits.map(hit => hit?.at else -1) == fastest.cues.map(cue => cue.at)
  expect model.strays == 0
}
