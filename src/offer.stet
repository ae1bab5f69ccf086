// A tune at one tempo, with the easy way to play it. Its plan comes from the planner, from the
// retimer, or out of a whole tune's plan. Those only propose: nothing is offered until its plan has
// been played through under the game's own rules, and has hit every note.
part offer/locks, offer/passages

import ./pan { Spot }
import ./passage { Passage }
import ./planner
import ./retimer
import ./run { Press, Run, lead_in_ms }
import ./scorecard { Cue, Scorecard, Strike }
import ./sticks { Hand, Start, step_ms, usual_start }
import ./tune { Tune, ticks_per_beat }

// In beats per minute.
pub type Tempo = Int where slowest_tempo <= it <= fastest_tempo

pub const slowest_tempo = 30
const fastest_tempo = 240
const tempo_step = 10

// Where a passage lies in its tune. Each note is due `skipped_ms` sooner than in the whole tune.
pub data Excerpt { passage: Passage, skipped_ms: Int }

// The search that a plan's times come from. Only a lock ever needs the retimer.
type Search = planner | retimer

// A whole tune or a passage of one, with the easy way to play it.
pub type Offer {
  pub readonly tempo: Tempo,
  pub readonly start: Start,
  pub readonly cues: List<Cue>,
  pub readonly plan: List<Press>,
  // The hand that the plan uses for each note.
  pub readonly hands: List<Hand>,
  // This is none for a whole tune, as it's played from the menu.
  pub readonly excerpt: Excerpt?,
  timed_by: Search,
}
  claim is_flawless(rehearse(@start, @cues, @plan))
  claim @hands.size == @cues.size
  claim every i in 0..@cues.size { rehearse(@start, @cues, @plan).hits[i]?.hand == @hands[i] }

// The offer has every note of the tune, in order.
pub spec fn Offer.is_for(self, tune: Tune) -> Bool {
  @cues.size == tune.notes.size and every i in 0..@cues.size { @cues[i].spot == tune.notes[i].spot }
}

// Both are the same run at the same tempo, though their easy ways may differ.
pub spec fn Offer.has_notes_of(self, other: Offer) -> Bool {
  @tempo == other.tempo
    and @cues == other.cues
    and @start == other.start
    and @excerpt == other.excerpt
}

// Returns none if no workable plan was found.
pub fn Offer.at_tempo(tune: Tune, tempo: Tempo) -> Offer? {
  claim if result is some(offer) { offer.tempo == tempo and offer.cues == cues_for(tune, tempo) }
  claim if result is some(offer) { offer.start.left == :f5 and offer.start.right == :g5 }

  cues = cues_for(tune, tempo)
  plan = try planner.find_plan(cues)
  Offer.checked(tempo, usual_start, cues, plan, :planner)
}

fn Offer.checked(
  tempo: Tempo,
  start: Start,
  take cues: List<Cue>,
  take plan: List<Press>,
  timed_by: Search,
  excerpt: Excerpt? = none,
) -> Offer {
  card = rehearse(start, cues, plan)
  if not is_flawless(card) { panic("a proposed plan misses a note") }
  hands = card.hits.map(hit => hit?.hand else panic("every note was hit"))
  Offer { tempo, start, cues, plan, hands, excerpt, timed_by }
}

pub fn Offer.step_count(self) -> Int { @plan.count(press => press.command is :step(_)) }

// How the run goes for someone who follows the plan.
pub fn Offer.planned_card(self) -> Scorecard {
  // This says in its own words what `is_flawless` has to check, so that the check can't be
  // loosened.
  claim result.cues == @cues and result.strays == 0
  claim every i in 0..@cues.size {
    result.hits[i] is some(hit) and hit.spot == @cues[i].spot and hit.at == @cues[i].at
  }

  // The hands that are hinted at are the ones that the plan really uses.
  claim every i in 0..@cues.size { result.hits[i]?.hand == @hands[i] }

  rehearse(@start, @cues, @plan)
}

// Returns the offers from slowest to fastest.
pub fn offers_for(tune: Tune) -> List<Offer> {
  claim every offer in result { offer.is_for(tune) }
  claim every offer in result { offer.excerpt is none }

  var offers = List<Offer>()
  for tempo in slowest_tempo..=fastest_tempo by tempo_step {
    if Offer.at_tempo(tune, tempo) is some(offer) { offers.push(offer) }
  }

  offers
}

fn cues_for(tune: Tune, tempo: Tempo) -> List<Cue> {
  // The plan is for the whole tune, with no note dropped or changed.
  claim result.size == tune.notes.size
  claim every i in 0..result.size { result[i].spot == tune.notes[i].spot }

  tune.notes.map(note => Cue {
    spot: note.spot,
    at: lead_in_ms + note.tick * 60_000 / (tempo * ticks_per_beat),
  })
}

fn rehearse(start: Start, cues: [Cue], plan: [Press]) -> Scorecard {
  var rehearsal = Run.new(copy cues, start)
  rehearsal.follow(plan, cues.last()?.at else 0)
  rehearsal.card
}

// Every note is struck at exactly its time, and nothing else is struck.
fn is_flawless(card: Scorecard) -> Bool {
  card.strays == 0
    and every i in 0..card.cues.size { card.hits[i] is some(hit) and hit.at == card.cues[i].at }
}
