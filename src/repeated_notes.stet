// Decides whose steps are whose, in the rare case that repeated notes are claimed out of order.
//
// A late strike can claim the second of two repeated notes, and leave the first to the next strike.
// The scorecard then has the trip's steps on the second note. Shown as they are, they'd look like a
// rushed trip from a spot to itself.
import ./scorecard { Strike }
import ./sticks { Hand }

// Returns the steps that the review gives each note. Those that brought a stick to a spot go to the
// earliest note that it hit while it stayed there.
pub fn steps_by_note(hits: [Strike?]) -> List<Int> {
  claim result.size == hits.size and result.sum() == hits.sum(hit => hit?.steps else 0)
  claim every i in 0..hits.size {
    if hits[i] is none { result[i] == 0 }
  }

  claim if is_in_order(hits) {
    every i in 0..hits.size { result[i] == (hits[i]?.steps else 0) }
  }

  claim every a in 0..hits.size {
    every b in 0..hits.size {
      if stays_put(hits, a, b) { result[max(a, b)] == 0 }
    }
  }

  var steps = hits.map(hit => hit?.steps else 0)

  // For each hand, the earliest note that it has hit since it last moved.
  var earliest: [Size?; 2] = [none, none]
  order = notes_as_struck(hits)
  for done, note in order {
    invariant has_only_moved_steps(hits, order, done, steps)
    invariant is_held_by_earliest(hits, order, done, steps, earliest)
    invariant holds_so_far(hits, order, done, steps)

    hit = hits[note] else continue
    if hit.steps == 0 and earliest[Int(hit.hand)] is some(holder) {
      if holder < note { continue }

      // This note is earlier than the holder, and has no steps. So a swap hands it the holder's,
      // and leaves the holder with none.
      steps.swap(holder, note)
    }

    earliest[Int(hit.hand)] = note
  }

  steps
}

// Where a missed note comes in this order doesn't matter.
fn notes_as_struck(hits: [Strike?]) -> List<Size> {
  claim every note in result { note < hits.size }
  claim every i in 0..hits.size { result.has(i) }
  claim every j in 0..result.size {
    every i in 0..j {
      result[i] != result[j] and (hits[result[i]]?.at else 0) <= (hits[result[j]]?.at else 0)
    }
  }

  List<Size>.filled_by(hits.size, note => note).sorted_by(note => hits[note]?.at else 0)
}

// ## Terms for the claims

// One hand hit the note `first`, and then the note `second`, with no step between the two strikes.
pub spec fn stays_put(hits: [Strike?], first: Int, second: Int) -> Bool {
  hits[first] is some(a)
    and hits[second] is some(b)
    and a.hand == b.hand
    and a.at < b.at
    and every i in 0..hits.size {
      if i != first and hits[i] is some(hit) and hit.hand == a.hand and a.at <= hit.at <= b.at {
        hit.steps == 0
      }
    }
}

// Each hand hit its notes in the order that they're due.
pub spec fn is_in_order(hits: [Strike?]) -> Bool {
  every j in 0..hits.size {
    every i in 0..j {
      if hits[i] is some(a) and hits[j] is some(b) and a.hand == b.hand { a.at < b.at }
    }
  }
}

// ## The loop's invariants
// Each is about `steps` once the strikes in `order[..done]` have been gone through.

// No step is made or lost. The notes to come still have their own steps, and if the notes were hit
// in order then all of them do.
spec fn has_only_moved_steps(hits: [Strike?], order: [Size], done: Int, steps: [Int]) -> Bool {
  steps.size == hits.size
    and steps.sum() == hits.sum(hit => hit?.steps else 0)
    and (every p in done..order.size { steps[order[p]] == (hits[order[p]]?.steps else 0) })
    and (not is_in_order(hits) or every i in 0..hits.size { steps[i] == (hits[i]?.steps else 0) })
}

// Of the notes that a hand has hit since it last moved, only `earliest` can have steps.
spec fn is_held_by_earliest(
  hits: [Strike?],
  order: [Size],
  done: Int,
  steps: [Int],
  earliest: [Size?; 2],
) -> Bool {
  are_own_hits = every hand: Hand {
    if earliest[Int(hand)] is some(holder) {
      any p in 0..done { order[p] == holder and hits[holder]?.hand == hand }
    }
  }

  are_own_hits and every p in 0..done {
    if hits[order[p]] is some(hit) and is_still(hits, order, hit.hand, p + 1, done) {
      earliest[Int(hit.hand)] is some(holder)
        and (holder == order[p] or (holder < order[p] and steps[order[p]] == 0))
    }
  }
}

// Of two notes that a hand has hit without moving between them, the later has no steps.
spec fn holds_so_far(hits: [Strike?], order: [Size], done: Int, steps: [Int]) -> Bool {
  every q in 0..done {
    every p in 0..q {
      if hits[order[q]] is some(hit) and hits[order[p]]?.hand == hit.hand {
        if is_still(hits, order, hit.hand, p + 1, q + 1) { steps[max(order[p], order[q])] == 0 }
      }
    }
  }
}

// The hand took no step on its way to any of the notes in `order[from..until]`.
spec fn is_still(hits: [Strike?], order: [Size], hand: Hand, from: Int, until: Int) -> Bool {
  every p in from..until {
    if hits[order[p]] is some(hit) and hit.hand == hand { hit.steps == 0 }
  }
}
