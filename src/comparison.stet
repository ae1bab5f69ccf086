// Sets the player's choice of hands beside the easy one that the game worked out.
import ./effort { Effort }
import ./repeated_notes { is_in_order, stays_put, steps_by_note }
import ./scorecard { Cue, Scorecard }
import ./sticks { Hand, Start }

// The hand that played a note, and how it got there from its last note. If repeated notes were
// claimed out of order, `steps` isn't that of the note's own `Strike` (see repeated_notes.stet).
pub data Trip { hand: Hand, steps: Int, is_rushed: Bool }

// One way through a tune. `trips` has a place for each note, which is none for a miss.
pub data Way {
  trips: List<Trip?> = [],
  effort: Effort = Effort {},
  // What the same hands would take if each stick went straight from note to note.
  direct_effort: Effort = Effort {},
  perfects: Int = 0,
}

pub fn Way.of(card: Scorecard, start: Start) -> Way {
  // Each note is shown with the hand that claimed it, and a miss as a miss.
  claim result.trips.size == card.hits.size
  claim every i in 0..card.hits.size { result.trips[i]?.hand == card.hits[i]?.hand }

  // Steps only go to another note if notes were claimed out of order.
  claim if is_in_order(card.hits) {
    every i in 0..card.hits.size { result.trips[i]?.steps == card.hits[i]?.steps }
  }

  // If a hand hits two notes without moving between them, the later note has no steps.
  claim every a in 0..card.hits.size {
    every b in 0..card.hits.size {
      if stays_put(card.hits, a, b) { result.trips[max(a, b)]?.steps == 0 }
    }
  }

  // The totals are those of the hits on the card.
  claim result.effort.steps == card.hits.sum(hit => hit?.steps else 0)
  claim result.perfects == range_list(0, card.hits.size).count(i => is_perfect(card, i))

  steps = steps_by_note(card.hits)
  var way = Way {}, last_notes = Hand.all.map(hand => Cue { spot: start.of(hand), at: 0 })
  for i, cue in card.cues {
    // The proof goes through without this, but only after a long search.
    invariant way.effort.steps == steps[..i].sum()

    hit = card.hits[i] else {
      way.trips.push(none)
      continue
    }

    last_note = replace(edit last_notes[Int(hit.hand)], cue)
    gap = cue.at - last_note.at
    way.trips.push(Trip {
      hand: hit.hand,
      steps: steps[i],
      is_rushed: effort.is_rushed(steps[i], gap),
    })

    way.effort = way.effort.with_trip(steps[i], gap)
    way.direct_effort = way.direct_effort.with_trip(last_note.spot.distance(cue.spot), gap)
    if cue.timing(hit) is :perfect { way.perfects += 1 }
  }

  way
}

spec fn is_perfect(card: Scorecard, note: Int) -> Bool {
  card.hits.get(note) is some(some(hit)) and -90 <= hit.at - card.cues[note].at <= 90
}

pub fn Way.hit_count(self) -> Int { @trips.count(trip => trip is not none) }

pub table Verdict | message: Str {
  missed          | "Some notes got away. See which hand the easy way keeps free for them."
  easier          | "Every note, and more easily than the game's own way!"
  as_easy         | "Every note, and as easily as the game's own way."
  wandering       | "Every note, but the sticks went a long way around."
  harder          | "Every note, but there's an easier choice of hands."
}

pub data Comparison { played: Way, easy: Way } where played.trips.size == easy.trips.size

// Whether the note was hit, but not by the hand that the easy way uses.
pub fn Comparison.differs_at(self, note: Size) -> Bool {
  @played.trips[note] is some(trip) and trip.hand != @easy.trips[note]?.hand
}

// The number of notes that were hit with the easy way's hand.
pub fn Comparison.agreements(self) -> Int {
  var count = 0
  for note, trip in @played.trips {
    if trip is not none and not @differs_at(note) { count += 1 }
  }

  count
}

// Skipping notes saves steps, so only a complete run can count as easy.
pub fn Comparison.verdict(self) -> Verdict {
  claim (result is :missed) == @played.trips.any(trip => trip is none)

  if @played.trips.any(trip => trip is none) { return :missed }
  extra = @played.effort.total() - @easy.effort.total()
  if extra < 0 { return :easier }
  if extra == 0 { return :as_easy }
  if @played.direct_effort.total() > @easy.effort.total() { :harder } else { :wandering }
}
