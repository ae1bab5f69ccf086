import sim
import /src/songs { Song }

// Returns the tune at `tempo`, as it is when it's locked at `locked_at`.
fn locked_offer(notes: Str, locked_at: Tempo, tempo: Tempo) -> Offer? {
  learned = Offer.at_tempo(tune.parse(notes), locked_at) else panic("that tempo isn't offered")
  usual = Offer.at_tempo(tune.parse(notes), tempo) else panic("that tempo isn't offered")
  usual.locked_to(learned)
}

// Whether each hand has time to rebound and go straight to its next note, with nothing in its way.
fn could_be_in_time(cues: [Cue], hands: [Hand]) -> Bool {
  var last = [Cue { spot: :f5, at: 0 }, Cue { spot: :g5, at: 0 }]
  for note, cue in cues {
    was = replace(edit last[Int(hands[note])], cue)
    if was.at + 100 + 150 * was.spot.distance(cue.spot) > cue.at { return false }
  }

  true
}

test "a song's locked hands have a plan at each tempo that they could be in time for" {
  offers = offers_for(tune.parse(each(Song.all).notes))
  for learned in offers {
    for usual in offers {
      found = usual.locked_to(learned)
      expect (found is not none) == could_be_in_time(usual.cues, learned.hands)
      locked = found else continue
      expect locked.hands == learned.hands
        and locked.tempo == usual.tempo
        and locked.cues == usual.cues
      expect locked.step_count() == learned.step_count()
    }
  }
}

test "locked hands have a plan at each slower tempo, with no more steps" (size: u8) {
  offers = offers_for(any_tune(2 + size % 7, short_and_long))
  learned = offers.last() else return
  for usual in offers {
    expect usual.locked_to(learned) is some(locked) and locked.step_count() <= learned.step_count()
  }
}

test "locked hands have a plan at a tempo where the planner finds none" {
  offers = offers_for(tune.parse("C5 D#5:2 D5:1/2 E4:1/4 E5:2 F5"))
  learned = offers.first_where(usual => usual.tempo == 160) else panic("160 is offered")
  expect offers.all(usual => usual.tempo > 160 or usual.locked_to(learned) is not none)
}

test "a passage keeps its steps where a stick starts on a spot that the other crossed early" {
  cases: List<(Str, Tempo, Tempo, Int)> = [
    ("G C5 C5:1/2 G5:1/2 E", 60, 80, 9),
    ("F:1/3 G:2 C:1/2 C5 G5:1/3 B", 70, 120, 11),
  ]
  (notes, locked_at, tempo, steps) = each(cases)
  whole = locked_offer(notes, locked_at, tempo) else panic("the routes can be played")
  expect whole.step_count() == steps and whole.hits_in_model() == whole.planned_card().hits
  check_every_passage(whole)
}

// A passage always has the whole tune's steps, even where that costs a lock a shorter way or a
// tempo. In the first tune, the right stick could cross D#5 before the left gets there. But from
// the third note, the left starts on D#5, and the right has to go around.
test "routes aren't kept at a faster tempo where a passage couldn't have their steps" {
  notes = "D5:2 D#5 D#5 C#:1/4 D#:2 G#5"
  expect locked_offer(notes, 30, 130)?.step_count() == 9
    and locked_offer(notes, 30, 140)?.step_count() == 11
  expect locked_offer("A#:1/2 G#:2 F5:1/2 F5 C5:1/4 C:1/2 F5", 80, 160) is none
}

test "locked hands hit every note in the plain model too, and every passage has them" (size: u8) {
  set_time_limit(120s)
  offers = offers_for(any_tune(2 + size % 7, short_and_long))
  if offers.is_empty() { return }
  learned = offers[Sim.below(offers.size)]
  locked = offers.filter_map(usual => usual.locked_to(learned))
  for whole in locked { check_every_passage(whole) }
  expect locked[locked.size - 1].hits_in_model().filter_map(hit => hit?.hand) == learned.hands
}

test "every passage of a song has the hands that are locked at its slowest or fastest tempo" {
  set_time_limit(120s)
  offers = offers_for(tune.parse(each(Song.all).notes))
  learned = offers[each(0, offers.size - 1)]
  for whole in offers.filter_map(usual => usual.locked_to(learned)) { check_every_passage(whole) }
}
