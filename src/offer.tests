import sim
import ./model
import ./songs { Song }

fn tempos_for(notes: Str) -> List<Int> {
  offers_for(tune.parse(notes)).map(offer => Int(offer.tempo))
}

test "notes are timed by the tempo" {
  expect cues_for(tune.parse("- C:1/2 D:2 E"), 120).map(cue => cue.at) == [4500, 4750, 5750]
}

test "a tune is offered up to the tempo that the sticks can manage" {
  // These need 425 ms for each note, which is 141 beats a minute.
  expect tempos_for("F#4 D4 F4") == [30, 40, 50, 60, 70, 80, 90, 100, 110, 120, 130, 140]
  expect tempos_for("C").size == 22
}

test "a tune can be too quick at every tempo" {
  expect tempos_for("F#4:1/12 D4:1/12 F4").is_empty()
}

fn is_workable(cues: [Cue], plan: [Press]) -> Bool {
  is_flawless(rehearse(usual_start, cues, plan))
}

test "the check refuses a plan that misses, is late, strays or runs into the other stick" {
  cues = [Cue { spot: :d5, at: 4000 }]
  up = Press { at: 100, hand: :right, command: :step(:up) }
  strike = Press { at: 4000, hand: :right, command: :strike }
  expect is_workable(cues, [up, strike])

  expect not is_workable(cues, []) and not is_workable(cues, [strike])
  expect not is_workable(cues, [Press { ..up, at: 3900 }, strike])
  expect not is_workable(cues, [up, Press { ..strike, at: 3999 }])
  expect not is_workable(cues, [up, Press { ..strike, at: 1000 }, strike])

  commands: List<run.Command> = [:step(:up), :step(:right), :step(:right)]
  in_the_way = commands.map(command => Press { at: 1, hand: :left, command })
  expect not is_workable(cues, in_the_way + [Press { ..up, at: 2000 }, strike])
}

// Half of the notes are near where the sticks start, so that they get in each other's way.
fn any_tune(size: Int, twelfths: [Int] = [1, 2, 3, 4, 6, 9, 12]) -> Tune {
  crowded: List<Spot> = [:f5, :c5, :g5, :d_sharp5, :g_sharp5, :d5]
  var text = ""
  for _ in 0..size {
    spot = if Sim.below(2) == 0 { sim.one_of(crowded) } else { sim.one_of(Spot.all) }
    text.add("{spot.label}:{sim.one_of(twelfths)}/12 ")
  }

  tune.parse(text)
}

fn Offer.hits_in_model(self) -> List<Strike?> { model.play_plan(@plan, @start, @cues) }

test "the plan for a tune's fastest tempo hits every note in the plain model too" (size: u8) {
  offers = offers_for(any_tune(1 + size % 10))
  fastest = offers.last() else return
  _ = fastest.hits_in_model()
}

// The notes are counted from 1.
fn passage_of(notes: Str, tempo: Tempo, first: Size, last: Size) -> Offer {
  whole = Offer.at_tempo(tune.parse(notes), tempo) else panic("that tempo isn't offered")
  whole.for_passage(Passage { first: first - 1, last: last - 1, note_count: whole.cues.size })
}

test "a passage's times and starting spots are those of its tempo" {
  (tempo, start, times) = each(
    (50, Start { left: :a4, right: :c5 }, [4000, 5200, 7000, 7600, 8800, 11_200]),
    (60, Start { left: :c5, right: :b4 }, [4000, 5000, 6500, 7000, 8000, 10_000]),
  )
  offer = passage_of(Song.greensleeves.notes, tempo, 13, 18)
  expect offer.cues.map(cue => cue.spot.label).join(" ") == "A4 A4 G#4 A4 B4 G#4"
  expect offer.cues.map(cue => cue.at) == times and offer.start == start
}

test "a passage's first note is due at 4000, even after a rest" {
  expect passage_of("-:3 C - E", 60, 1, 2).cues.map(cue => cue.at) == [4000, 6000]
}

test "steps that the whole tune takes long before a passage are taken in its lead-in" {
  offer = passage_of("C:64 E", 60, 2, 2)
  expect offer.start == Start { left: :c4, right: :g5 }
  expect offer.hits_in_model() == [Strike { hand: :right, spot: :e4, at: 4000, steps: 3 }]
}

test "the check refuses a passage that has another hand, or other steps" {
  hit = Strike { hand: :left, spot: :c4, at: 4000, steps: 2 }
  in_tune: List<Strike?> = [Strike { ..hit, steps: 0 }, Strike { ..hit, at: 9000 }]
  expect has_same_trips([hit], in_tune, 1) and not has_same_trips([hit], in_tune, 0)
  expect not has_same_trips([Strike { ..hit, hand: :right }], in_tune, 1)
}

// Works out each passage from the whole tune's hits, as NOTES.md describes it.
fn check_every_passage(whole: Offer) {
  hits = whole.planned_card().hits.filter_map(hit => hit)
  var spots = [Spot.f5, Spot.g5]
  for first, opening in hits {
    for last in first..hits.size {
      offer = whole.for_passage(Passage { first, last, note_count: hits.size })
      expected = hits[first..=last].map(hit => Strike { ..hit, at: hit.at - opening.at + 4000 })
      expect offer.planned_card().hits.filter_map(hit => hit) == expected
      expect offer.hands == expected.map(hit => hit.hand)
      expect [offer.start.left, offer.start.right] == spots
    }

    spots[Int(opening.hand)] = opening.spot
  }
}

test "every passage of every song, at every tempo, has the whole tune's hands and steps" {
  set_time_limit(120s)
  for whole in offers_for(tune.parse(each(Song.all).notes)) { check_every_passage(whole) }
}

// The long notes outlast the lead-in, so that the sticks set off in time that a passage skips.
const short_and_long = [1, 2, 3, 4, 6, 12, 24, 96, 200]

test "every passage of any tune, at every tempo, has the whole tune's hands and steps" (size: u8) {
  set_time_limit(120s)
  for whole in offers_for(any_tune(2 + size % 7, short_and_long)) { check_every_passage(whole) }
}

test "a passage's plan hits every note in the plain model too" (size: u8) {
  set_time_limit(120s)
  whole = offers_for(any_tune(2 + size % 7, short_and_long)).last() else return
  first = Sim.below(whole.cues.size)
  last = first + Sim.below(whole.cues.size - first)
  offer = whole.for_passage(Passage { first, last, note_count: whole.cues.size })
  expect offer.hits_in_model() == offer.planned_card().hits
}

// Whether each hand has time to rebound and go straight to its next note, with nothing in its way.
fn could_be_in_time(cues: [Cue], hands: [Hand]) -> Bool {
  var last = [Cue { spot: :f5, at: 0 }, Cue { spot: :g5, at: 0 }]
  for note, cue in cues {
    was = replace(edit last[Int(hands[note])], cue)
    if was.at + 100 + 150 * was.spot.distance(cue.spot) > cue.at { return false }
  }

  true
}

test "a song's locked hands have a plan at each tempo that they could be in time for" {
  offers = offers_for(tune.parse(each(Song.all).notes))
  for learned in offers {
    for usual in offers {
      found = usual.locked_to(learned)
      expect (found is not none) == could_be_in_time(usual.cues, learned.hands)
      locked = found else continue
      expect locked.hands == learned.hands
        and locked.tempo == usual.tempo
        and locked.cues == usual.cues
      expect locked.step_count() == learned.step_count()
    }
  }
}

test "locked hands have a plan at each slower tempo, with no more steps" (size: u8) {
  offers = offers_for(any_tune(2 + size % 7, short_and_long))
  learned = offers.last() else return
  for usual in offers {
    expect usual.locked_to(learned) is some(locked) and locked.step_count() <= learned.step_count()
  }
}

// Returns the tune at `tempo`, as it is when it's locked at `locked_at`.
fn locked_offer(notes: Str, locked_at: Tempo, tempo: Tempo) -> Offer? {
  learned = Offer.at_tempo(tune.parse(notes), locked_at) else panic("that tempo isn't offered")
  usual = Offer.at_tempo(tune.parse(notes), tempo) else panic("that tempo isn't offered")
  usual.locked_to(learned)
}

test "locked hands have a plan at a tempo where the planner finds none" {
  offers = offers_for(tune.parse("C5 D#5:2 D5:1/2 E4:1/4 E5:2 F5"))
  learned = offers.first_where(usual => usual.tempo == 160) else panic("160 is offered")
  expect offers.all(usual => usual.tempo > 160 or usual.locked_to(learned) is not none)
}

test "a passage keeps its steps where a stick starts on a spot that the other crossed early" {
  cases: List<(Str, Tempo, Tempo, Int)> = [
    ("G C5 C5:1/2 G5:1/2 E", 60, 80, 9),
    ("F:1/3 G:2 C:1/2 C5 G5:1/3 B", 70, 120, 11),
  ]
  (notes, locked_at, tempo, steps) = each(cases)
  whole = locked_offer(notes, locked_at, tempo) else panic("the routes can be played")
  expect whole.step_count() == steps and whole.hits_in_model() == whole.planned_card().hits
  check_every_passage(whole)
}

// A passage always has the whole tune's steps, even where that costs a lock a shorter way or a
// tempo. In the first tune, the right stick could cross D#5 before the left gets there. But from
// the third note, the left starts on D#5, and the right has to go around.
test "routes aren't kept at a faster tempo where a passage couldn't have their steps" {
  notes = "D5:2 D#5 D#5 C#:1/4 D#:2 G#5"
  expect locked_offer(notes, 30, 130)?.step_count() == 9
    and locked_offer(notes, 30, 140)?.step_count() == 11
  expect locked_offer("A#:1/2 G#:2 F5:1/2 F5 C5:1/4 C:1/2 F5", 80, 160) is none
}

test "locked hands hit every note in the plain model too, and every passage has them" (size: u8) {
  set_time_limit(120s)
  offers = offers_for(any_tune(2 + size % 7, short_and_long))
  if offers.is_empty() { return }
  learned = offers[Sim.below(offers.size)]
  locked = offers.filter_map(usual => usual.locked_to(learned))
  for whole in locked { check_every_passage(whole) }
  expect locked[locked.size - 1].hits_in_model().filter_map(hit => hit?.hand) == learned.hands
}

test "every passage of a song has the hands that are locked at its slowest or fastest tempo" {
  set_time_limit(120s)
  offers = offers_for(tune.parse(each(Song.all).notes))
  learned = offers[each(0, offers.size - 1)]
  for whole in offers.filter_map(usual => usual.locked_to(learned)) { check_every_passage(whole) }
}
