// How a passage gets its notes, its starting spots and its easy way from the whole tune's.
part of offer

// The passage as it lies in this whole tune.
pub fn Offer.for_passage(self, passage: Passage) -> Offer {
  require @excerpt is none and passage.note_count == @cues.size

  // It has just the passage's notes. The first is due at 4000 ms, and they're spaced as they were.
  claim result.tempo == @tempo and result.excerpt?.passage == passage
  claim result.cues.size == passage.last - passage.first + 1
  claim every i in 0..result.cues.size {
    cue = @cues[passage.first + i]
    result.cues[i].spot == cue.spot and result.cues[i].at - 4000 == cue.at - @cues[passage.first].at
  }

  claim @leaves_on(:left, passage.first, result.start.left)
  claim @leaves_on(:right, passage.first, result.start.right)

  // Practice never teaches other hands or steps than the whole tune's.
  claim every i in 0..result.cues.size { result.hands[i] == @hands[passage.first + i] }
  claim every i in 0..result.cues.size {
    result.planned_card().hits[i] is some(hit)
      and @planned_card().hits[passage.first + i] is some(in_tune)
      and hit.hand == in_tune.hand
      and hit.steps == in_tune.steps
  }

  skipped_ms = @cues[passage.first].at - lead_in_ms
  excerpt = Excerpt { passage, skipped_ms }
  cues = @cues[passage.first..=passage.last].map(cue => Cue { ..cue, at: cue.at - skipped_ms })
  start = Start {
    left: @spot_before(passage.first, :left),
    right: @spot_before(passage.first, :right),
  }

  offer = Offer.checked(@tempo, start, cues, @plan_for(excerpt, start, cues), @timed_by, excerpt)
  if not has_same_trips(offer.planned_card().hits, @planned_card().hits, passage.first) {
    panic("the passage's plan has other hands or steps than the whole tune's")
  }

  prove has_same_trips(offer.planned_card().hits, @planned_card().hits, passage.first)
  prove offer.planned_card().hits.size == offer.cues.size
  prove every i in 0..offer.cues.size {
    offer.planned_card().hits[i]?.steps == @planned_card().hits[passage.first + i]?.steps
  }

  offer
}

// The last spot that a hand plays before this note, or where it started if there's none.
fn Offer.spot_before(self, note: Size, hand: Hand) -> Spot {
  played = @hands[..note].find_last_where(used => used == hand) else return @start.of(hand)
  @cues[played].spot
}

// A passage takes its keys from the whole tune's plan, since planning again with more time to spare
// could change a hand or its steps. What's left to do depends on how that plan was timed.
fn Offer.plan_for(self, excerpt: Excerpt, start: Start, cues: [Cue]) -> List<Press> {
  presses = @presses_in(excerpt)
  match @timed_by {
    // The planner never relies on a later note to move a stick out of the way. So its routes and
    // times still work from where the earlier notes left the sticks.
    :planner => fit_into_lead_in(presses)
    // The retimer may have a stick cross a spot early, which the other now starts on. So it has to
    // search again. It only timed the whole tune once it knew that this would succeed.
    :retimer =>
      retimer.retime_passage(presses, start, cues) else panic("each passage was found a plan")
  }
}

// The plan's keys for the passage's notes, made earlier by the time that it skips.
fn Offer.presses_in(self, excerpt: Excerpt) -> List<Press> {
  (first_at, last_at) = (@cues[excerpt.passage.first].at, @cues[excerpt.passage.last].at)

  // A step belongs to the next note that its hand strikes.
  var presses = List<Press>(), is_kept = [false; 2]
  for press in reverse @plan {
    if press.command is :strike { is_kept[Int(press.hand)] = first_at <= press.at <= last_at }
    if is_kept[Int(press.hand)] {
      presses.push(Press { ..press, at: press.at - excerpt.skipped_ms })
    }
  }

  presses.reverse()
  presses
}

// A stick sets off as soon as it can, which may be in the time that's skipped. Such steps are put
// off, and taken one at a time in the same order, so that a stick still waits for the other. Only
// each hand's first trip can start before the first note, and the lead-in has room for both.
fn fit_into_lead_in(take presses: List<Press>) -> List<Press> {
  for i, edit press in presses {
    if press.at >= lead_in_ms { break }
    press.at = max(press.at, (i + 1) * step_ms)
  }

  presses
}

// Whether each hit has the hand and steps of its note in the tune, where they begin at `first`.
fn has_same_trips(hits: [Strike?], in_tune: [Strike?], first: Size) -> Bool {
  every i in 0..hits.size {
    hits[i]?.hand == in_tune[first + i]?.hand and hits[i]?.steps == in_tune[first + i]?.steps
  }
}

// Whether the notes before `note` leave a hand on `spot`: that of its last one, or its start.
spec fn Offer.leaves_on(self, hand: Hand, note: Int, spot: Spot) -> Bool {
  if @is_idle(hand, 0, note) { return spot == @start.of(hand) }
  every last in 0..note {
    if @hands[last] == hand and @is_idle(hand, last + 1, note) { spot == @cues[last].spot }
  }
}

spec fn Offer.is_idle(self, hand: Hand, from: Int, until: Int) -> Bool {
  every i in from..until { @hands[i] != hand }
}
