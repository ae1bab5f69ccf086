// Sets the player's choice of hands beside the easy one that the game worked out.
import ./effort { Effort }
import ./scorecard { Cue, Scorecard, Strike }
import ./sticks { Hand, Start }

// The hand that played a note, and how it got there from its last note.
pub data Trip { hand: Hand, steps: Int, is_rushed: Bool }

// One way through a tune. `trips` has a place for each note, which is none for a miss.
pub data Way {
  trips: List<Trip?> = [],
  effort: Effort = Effort {},
  // What the same hands would take if each stick went straight from note to note.
  direct_effort: Effort = Effort {},
  perfects: Int = 0,
}

spec fn is_perfect(card: Scorecard, note: Int) -> Bool {
  card.hits.get(note) is some(some(hit)) and -90 <= hit.at - card.cues[note].at <= 90
}

// One hand hit the note `first`, and then the note `second`, with no step between the two strikes.
spec fn stays_put(hits: [Strike?], first: Int, second: Int) -> Bool {
  hits[first] is some(a)
    and hits[second] is some(b)
    and a.hand == b.hand
    and a.at < b.at
    and every i in 0..hits.size {
      if i != first and hits[i] is some(hit) and hit.hand == a.hand and a.at <= hit.at <= b.at {
        hit.steps == 0
      }
    }
}

// Each hand hit its notes in the order that they're due.
spec fn is_in_order(hits: [Strike?]) -> Bool {
  every j in 0..hits.size {
    every i in 0..j {
      if hits[i] is some(a) and hits[j] is some(b) and a.hand == b.hand { a.at < b.at }
    }
  }
}

// A late strike can claim the second of two repeated notes, and leave the first to the next strike.
// So the steps that brought a stick to a spot are moved to the earliest note that it hit there.
fn steps_by_note(hits: [Strike?]) -> List<Int> {
  claim result.size == hits.size and result.sum() == hits.sum(hit => hit?.steps else 0)
  claim every i in 0..hits.size {
    if hits[i] is none { result[i] == 0 }
  }

  claim if is_in_order(hits) {
    every i in 0..hits.size { result[i] == (hits[i]?.steps else 0) }
  }

  claim every a in 0..hits.size {
    every b in 0..hits.size {
      if stays_put(hits, a, b) { result[max(a, b)] == 0 }
    }
  }

  var steps = hits.map(hit => hit?.steps else 0), earliest: [Size?; 2] = [none, none]
  order = notes_as_struck(hits)
  for done, note in order {
    invariant steps.size == hits.size and steps.sum() == hits.sum(hit => hit?.steps else 0)
    invariant every p in done..order.size { steps[order[p]] == (hits[order[p]]?.steps else 0) }
    invariant if is_in_order(hits) {
      every i in 0..hits.size { steps[i] == (hits[i]?.steps else 0) }
    }

    // Of the notes that a hand has hit since it last moved, only `earliest` can have steps.
    invariant every hand: Hand {
      if earliest[Int(hand)] is some(holder) {
        any p in 0..done { order[p] == holder and hits[holder]?.hand == hand }
      }
    }

    invariant every p in 0..done {
      if hits[order[p]] is some(hit) and is_still(hits, order, hit.hand, p + 1, done) {
        earliest[Int(hit.hand)] is some(holder)
          and (holder == order[p] or (holder < order[p] and steps[order[p]] == 0))
      }
    }

    // The rule holds for the strikes so far.
    invariant every q in 0..done {
      every p in 0..q {
        if hits[order[q]] is some(hit) and hits[order[p]]?.hand == hit.hand {
          if is_still(hits, order, hit.hand, p + 1, q + 1) { steps[max(order[p], order[q])] == 0 }
        }
      }
    }

    hit = hits[note] else continue
    if hit.steps == 0 and earliest[Int(hit.hand)] is some(holder) {
      if holder < note { continue }
      steps.swap(holder, note)
    }

    earliest[Int(hit.hand)] = note
  }

  steps
}

// The hand took no step on its way to any of the notes in `order[from..until]`.
spec fn is_still(hits: [Strike?], order: [Size], hand: Hand, from: Int, until: Int) -> Bool {
  every p in from..until {
    if hits[order[p]] is some(hit) and hit.hand == hand { hit.steps == 0 }
  }
}

// Where a missed note comes in this order doesn't matter.
fn notes_as_struck(hits: [Strike?]) -> List<Size> {
  claim every note in result { note < hits.size }
  claim every i in 0..hits.size { result.has(i) }
  claim every j in 0..result.size {
    every i in 0..j {
      result[i] != result[j] and (hits[result[i]]?.at else 0) <= (hits[result[j]]?.at else 0)
    }
  }

  List<Size>.filled_by(hits.size, note => note).sorted_by(note => hits[note]?.at else 0)
}

pub fn Way.of(card: Scorecard, start: Start) -> Way {
  // Each note is shown with the hand that claimed it, and a miss as a miss.
  claim result.trips.size == card.hits.size
  claim every i in 0..card.hits.size { result.trips[i]?.hand == card.hits[i]?.hand }

  // Steps only go to another note if notes were claimed out of order.
  claim if is_in_order(card.hits) {
    every i in 0..card.hits.size { result.trips[i]?.steps == card.hits[i]?.steps }
  }

  // If a hand hits two notes without moving between them, the later note has no steps.
  claim every a in 0..card.hits.size {
    every b in 0..card.hits.size {
      if stays_put(card.hits, a, b) { result.trips[max(a, b)]?.steps == 0 }
    }
  }

  // The totals are those of the hits on the card.
  claim result.effort.steps == card.hits.sum(hit => hit?.steps else 0)
  claim result.perfects == range_list(0, card.hits.size).count(i => is_perfect(card, i))

  steps = steps_by_note(card.hits)
  var way = Way {}, last_notes = Hand.all.map(hand => Cue { spot: start.of(hand), at: 0 })
  for i, cue in card.cues {
    hit = card.hits[i] else {
      way.trips.push(none)
      continue
    }

    last_note = replace(edit last_notes[Int(hit.hand)], cue)
    gap = cue.at - last_note.at
    way.trips.push(Trip {
      hand: hit.hand,
      steps: steps[i],
      is_rushed: effort.is_rushed(steps[i], gap),
    })

    way.effort = way.effort.with_trip(steps[i], gap)
    way.direct_effort = way.direct_effort.with_trip(last_note.spot.distance(cue.spot), gap)
    if cue.timing(hit) is :perfect { way.perfects += 1 }
  }

  way
}

pub fn Way.hit_count(self) -> Int { @trips.count(trip => trip is not none) }

pub table Verdict | message: Str {
  missed          | "Some notes got away. See which hand the easy way keeps free for them."
  easier          | "Every note, and more easily than the game's own way!"
  as_easy         | "Every note, and as easily as the game's own way."
  wandering       | "Every note, but the sticks went a long way around."
  harder          | "Every note, but there's an easier choice of hands."
}

pub data Comparison { played: Way, easy: Way } where played.trips.size == easy.trips.size

// Whether the note was hit, but not by the hand that the easy way uses.
pub fn Comparison.differs_at(self, note: Size) -> Bool {
  @played.trips[note] is some(trip) and trip.hand != @easy.trips[note]?.hand
}

// The number of notes that were hit with the easy way's hand.
pub fn Comparison.agreements(self) -> Int {
  var count = 0
  for note, trip in @played.trips {
    if trip is not none and not @differs_at(note) { count += 1 }
  }

  count
}

// Skipping notes saves steps, so only a complete run can count as easy.
pub fn Comparison.verdict(self) -> Verdict {
  claim (result is :missed) == @played.trips.any(trip => trip is none)

  if @played.trips.any(trip => trip is none) { return :missed }
  extra = @played.effort.total() - @easy.effort.total()
  if extra < 0 { return :easier }
  if extra == 0 { return :as_easy }
  if @played.direct_effort.total() > @easy.effort.total() { :harder } else { :wandering }
}
