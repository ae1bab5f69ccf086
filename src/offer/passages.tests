import sim
import /src/songs { Song }

// The notes are counted from 1.
fn passage_of(notes: Str, tempo: Tempo, first: Size, last: Size) -> Offer {
  whole = Offer.at_tempo(tune.parse(notes), tempo) else panic("that tempo isn't offered")
  whole.for_passage(Passage { first: first - 1, last: last - 1, note_count: whole.cues.size })
}

test "a passage's times and starting spots are those of its tempo" {
  (tempo, start, times) = each(
    (50, Start { left: :a4, right: :c5 }, [4000, 5200, 7000, 7600, 8800, 11_200]),
    (60, Start { left: :c5, right: :b4 }, [4000, 5000, 6500, 7000, 8000, 10_000]),
  )
  offer = passage_of(Song.greensleeves.notes, tempo, 13, 18)
  expect offer.cues.map(cue => cue.spot.label).join(" ") == "A4 A4 G#4 A4 B4 G#4"
  expect offer.cues.map(cue => cue.at) == times and offer.start == start
}

test "a passage's first note is due at 4000, even after a rest" {
  expect passage_of("-:3 C - E", 60, 1, 2).cues.map(cue => cue.at) == [4000, 6000]
}

test "steps that the whole tune takes long before a passage are taken in its lead-in" {
  offer = passage_of("C:64 E", 60, 2, 2)
  expect offer.start == Start { left: :c4, right: :g5 }
  expect offer.hits_in_model() == [Strike { hand: :right, spot: :e4, at: 4000, steps: 3 }]
}

test "the check refuses a passage that has another hand, or other steps" {
  hit = Strike { hand: :left, spot: :c4, at: 4000, steps: 2 }
  in_tune: List<Strike?> = [Strike { ..hit, steps: 0 }, Strike { ..hit, at: 9000 }]
  expect has_same_trips([hit], in_tune, 1) and not has_same_trips([hit], in_tune, 0)
  expect not has_same_trips([Strike { ..hit, hand: :right }], in_tune, 1)
}

test "every passage of every song, at every tempo, has the whole tune's hands and steps" {
  set_time_limit(120s)
  for whole in offers_for(tune.parse(each(Song.all).notes)) { check_every_passage(whole) }
}

test "every passage of any tune, at every tempo, has the whole tune's hands and steps" (size: u8) {
  set_time_limit(120s)
  for whole in offers_for(any_tune(2 + size % 7, short_and_long)) { check_every_passage(whole) }
}

test "a passage's plan hits every note in the plain model too" (size: u8) {
  set_time_limit(120s)
  whole = offers_for(any_tune(2 + size % 7, short_and_long)).last() else return
  first = Sim.below(whole.cues.size)
  last = first + Sim.below(whole.cues.size - first)
  offer = whole.for_passage(Passage { first, last, note_count: whole.cues.size })
  expect offer.hits_in_model() == offer.planned_card().hits
}
