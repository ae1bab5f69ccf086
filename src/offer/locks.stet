// How a locked tune gets its easy way at each tempo.
part of offer

// This whole tune at the same tempo, with the hands that `learned` has at its own. It takes no more
// steps either, if `learned`'s routes can be retimed. Returns none if no workable plan was found.
pub fn Offer.locked_to(self, learned: Offer) -> Offer? {
  require @excerpt is none and learned.cues.size == @cues.size

  // Only the easy way changes.
  claim if result is some(offer) { offer.hands == learned.hands and offer.has_notes_of(self) }

  // A way that has those hands already is kept, unless the locked routes are shorter.
  claim if @hands == learned.hands {
    result is some(offer) and (offer == self or offer.step_count() < @step_count())
  }

  claim if @hands == learned.hands and @step_count() <= learned.step_count() { result == self }

  // Retiming never loses the planner's tempo, or adds to its steps.
  claim if @planned_for(learned.hands) is some(found) {
    result is some(offer) and offer.step_count() <= found.step_count()
  }

  planned = @planned_for(learned.hands)
  if planned is some(offer) and offer.step_count() <= learned.step_count() { return planned }
  @retimed_from(learned) else planned
}

// The planner's way for these hands.
fn Offer.planned_for(self, hands: [Hand]) -> Offer? {
  if @hands == hands { return self }
  @with_plan(try planner.find_plan(@cues, hands), :planner, hands)
}

// `learned`'s own routes, timed for this tempo.
fn Offer.retimed_from(self, learned: Offer) -> Offer? {
  offer = @with_plan(try retimer.retime_tune(learned.plan, @cues), :retimer, learned.hands)
  if offer.step_count() != learned.step_count() {
    panic("the retimed plan has other steps than it was given")
  }

  offer
}

// Swaps in another plan for the whole tune, which has to play each note with its hand in `hands`.
fn Offer.with_plan(self, take plan: List<Press>, timed_by: Search, hands: [Hand]) -> Offer {
  offer = Offer.checked(@tempo, @start, @cues, plan, timed_by)
  if offer.hands != hands {
    panic("a proposed plan has other hands than the locked ones")
  }

  offer
}
