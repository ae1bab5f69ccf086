// The notes of one run, and the strike that claimed each. Times are in milliseconds.
import ./pan { Spot }
import ./sticks { Hand }

// How far a strike may be from its note's time, either way.
pub const window_ms = 220
const perfect_ms = 90

// A note, and the time at which it's due.
pub data Cue { spot: Spot, at: Int }

// `steps` is how far the hand has traveled since it last claimed a note. The review's `Trip.steps`
// for the same note can differ, if repeated notes were claimed out of order.
pub data Strike { hand: Hand, spot: Spot, at: Int, steps: Int }

pub table Timing | label: Str {
  perfect        | "Perfect"
  early          | "Early"
  late           | "Late"
}

pub fn Cue.timing(self, strike: Strike) -> Timing {
  claim (result is :early) == (@at - strike.at > 90)
  claim (result is :late) == (strike.at - @at > 90)

  if strike.at < @at - perfect_ms {
    :early
  } else if strike.at > @at + perfect_ms {
    :late
  } else {
    :perfect
  }
}

pub spec fn in_order(cues: [Cue]) -> Bool {
  every j in 0..cues.size {
    every i in 0..j { cues[i].at <= cues[j].at }
  }
}

// The window is written out, so that the claims don't take their limit from the code.
pub spec fn fits(strike: Strike, cue: Cue) -> Bool {
  strike.spot == cue.spot and ms_off(strike, cue) <= 220
}

spec fn ms_off(strike: Strike, cue: Cue) -> Int { max(strike.at - cue.at, cue.at - strike.at) }

// `hits` has a place for each cue. A stray is a strike that claimed nothing.
pub type Scorecard {
  pub readonly cues: List<Cue>,
  pub readonly hits: List<Strike?>,
  pub readonly strays: Int = 0,
}
  claim @hits.size == @cues.size
  claim in_order(@cues)
  // A note is only ever claimed by a strike on its own spot, at about its own time.
  claim every i in 0..@cues.size {
    if @hits[i] is some(hit) { fits(hit, @cues[i]) }
  }
  // No method, even one that's added later, can take a hit back or give its note to another strike.
  claim every method {
    @cues == old @cues and every i in 0..@cues.size {
      if (old @hits)[i] is not none { @hits[i] == (old @hits)[i] }
    }
  }

// Every strike that has landed is either one hit or one stray.
pub spec fn Scorecard.strikes(self) -> Int { @hits.count(hit => hit is not none) + @strays }

pub fn Scorecard.new(take cues: List<Cue>) -> Scorecard {
  require every i in 1..cues.size { cues[i - 1].at <= cues[i].at }
  claim result.cues == cues and result.hits.all(hit => hit is none) and result.strays == 0

  Scorecard { hits: List<Strike?>.filled(cues.size, none), cues }
}

// Returns the position of the note that the strike claims.
pub fn Scorecard.record(edit self, strike: Strike) -> Size? {
  claim @cues == old @cues

  // One note at most is claimed, and it wasn't claimed before.
  claim every i in 0..@cues.size {
    if result == i {
      (old @hits)[i] is none and @hits[i] == strike
    } else {
      @hits[i] == (old @hits)[i]
    }
  }

  claim if result is some(claimed) { claimed < @cues.size }

  // A strike is a stray only if there's no note that it could have claimed.
  claim if result is none {
    every i in 0..@cues.size { @hits[i] is not none or not fits(strike, @cues[i]) }
  }

  // If any of those notes is within 90 ms, it claims the nearest, or the earlier in a tie.
  // Otherwise it claims the earliest.
  claim if result is some(claimed) {
    has_close_note = any i in 0..@cues.size { (old self).is_open_within(90, strike, i) }
    every i in 0..@cues.size {
      if (old self).is_open_within(220, strike, i) {
        if has_close_note { is_nearer(strike, @cues, claimed, i) } else { claimed <= i }
      }
    }
  }

  // A strike that's in time for an open note is always perfect, whatever was skipped before it.
  claim every i in 0..@cues.size {
    if (old self).is_open_within(90, strike, i) {
      result is some(claimed) and @cues[claimed].timing(strike) is :perfect
    }
  }

  // Nobody is told that they're early while they're late for a note that they could still hit.
  claim if result is some(claimed) and @cues[claimed].timing(strike) is :early {
    every i in 0..@cues.size {
      if (old self).is_open_within(220, strike, i) { strike.at < @cues[i].at }
    }
  }

  claim @strays == old @strays + if result is none { 1 } else { 0 }
  claim @strikes() == (old self).strikes() + 1

  claimed = @note_for(strike)
  if claimed is some(i) { @hits[i] = strike } else { @strays += 1 }
  claimed
}

// The note is unclaimed, on the strike's spot, and due within `ms` of it.
spec fn Scorecard.is_open_within(self, ms: Int, strike: Strike, note: Int) -> Bool {
  @hits[note] is none and @cues[note].spot == strike.spot and ms_off(strike, @cues[note]) <= ms
}

spec fn is_nearer(strike: Strike, cues: [Cue], chosen: Int, rival: Int) -> Bool {
  (off, rival_off) = (ms_off(strike, cues[chosen]), ms_off(strike, cues[rival]))
  off < rival_off or (off == rival_off and chosen <= rival)
}

// Choosing the earliest keeps a late player from being early for the next of some repeated notes.
// A perfect hit comes first, though, or one miss would make all the rest of them late.
fn Scorecard.note_for(self, strike: Strike) -> Size? {
  var chosen: Size? = none
  for i in @cues.partition_point(cue => cue.at < strike.at - window_ms)..@cues.size {
    invariant if chosen is some(best) { best < i }

    // No note that would make a perfect hit has been passed over for a farther one.
    invariant every passed in 0..i {
      if chosen is some(best) and @is_open_within(90, strike, passed) {
        is_nearer(strike, @cues, best, passed)
      }
    }

    cue = @cues[i]
    if cue.at > strike.at + window_ms { break }
    if cue.spot != strike.spot or @hits[i] is not none { continue }
    off = (cue.at - strike.at).abs()
    if chosen is some(best) and (off > perfect_ms or (@cues[best].at - strike.at).abs() <= off) {
      continue
    }

    chosen = i
  }

  chosen
}

pub fn Scorecard.hit_count(self) -> Int { @hits.count(hit => hit is not none) }

// Returns the positions of the first few notes that can still be claimed.
pub fn Scorecard.open_notes(self, now: Int, limit: Size) -> List<Size> {
  var open = List<Size>()
  for i in @cues.partition_point(cue => cue.at < now - window_ms)..@cues.size {
    if open.size == limit { break }
    if @hits[i] is none { open.push(i) }
  }

  open
}
