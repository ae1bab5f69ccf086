// The tempos at which a tune is offered. The planner only proposes: a tempo is offered once its
// plan has been played through under the game's own rules, and has hit every note.
import ./planner
import ./run { Press, Run }
import ./scorecard { Cue, Scorecard }
import ./sticks { Start, usual_start }
import ./tune { Tune, ticks_per_beat }

// In beats per minute.
pub type Tempo = Int where slowest_tempo <= it <= fastest_tempo

pub const slowest_tempo = 30
const fastest_tempo = 240
const tempo_step = 10

// The time before the tune starts, to read its first notes and get the sticks there.
pub const lead_in_ms = 4000

pub type Offer {
  pub readonly tempo: Tempo,
  pub readonly start: Start,
  pub readonly cues: List<Cue>,
  pub readonly plan: List<Press>,
}
  claim is_workable(@start, @cues, @plan)

// The offer has every note of the tune, in order.
pub spec fn Offer.is_for(self, tune: Tune) -> Bool {
  @cues.size == tune.notes.size and every i in 0..@cues.size { @cues[i].spot == tune.notes[i].spot }
}

// Returns none if no workable plan was found.
pub fn Offer.at_tempo(tune: Tune, tempo: Tempo) -> Offer? {
  claim if result is some(offer) { offer.tempo == tempo and offer.cues == cues_for(tune, tempo) }

  cues = cues_for(tune, tempo)
  plan = try planner.find_plan(cues)
  if not is_workable(usual_start, cues, plan) { panic("the planner's plan misses a note") }
  Offer { tempo, start: usual_start, cues, plan }
}

// How the run goes for someone who follows the plan.
pub fn Offer.planned_card(self) -> Scorecard {
  // This says in its own words what `is_workable` has to check, so that the check can't be
  // loosened.
  claim result.cues == @cues and result.strays == 0
  claim every i in 0..@cues.size {
    result.hits[i] is some(hit) and hit.spot == @cues[i].spot and hit.at == @cues[i].at
  }

  rehearse(@start, @cues, @plan)
}

// Returns the offers from slowest to fastest.
pub fn offers_for(tune: Tune) -> List<Offer> {
  claim every offer in result { offer.is_for(tune) }

  var offers = List<Offer>()
  for tempo in slowest_tempo..=fastest_tempo by tempo_step {
    if Offer.at_tempo(tune, tempo) is some(offer) { offers.push(offer) }
  }

  offers
}

fn cues_for(tune: Tune, tempo: Tempo) -> List<Cue> {
  // The plan is for the whole tune, with no note dropped or changed.
  claim result.size == tune.notes.size
  claim every i in 0..result.size { result[i].spot == tune.notes[i].spot }

  tune.notes.map(note => Cue {
    spot: note.spot,
    at: lead_in_ms + note.tick * 60_000 / (tempo * ticks_per_beat),
  })
}

fn rehearse(start: Start, cues: [Cue], plan: [Press]) -> Scorecard {
  var rehearsal = Run.new(copy cues, start)
  rehearsal.follow(plan, cues.last()?.at else 0)
  rehearsal.card
}

// Every note is struck at exactly its time, and nothing else is struck.
fn is_workable(start: Start, cues: [Cue], plan: [Press]) -> Bool {
  card = rehearse(start, cues, plan)
  card.strays == 0
    and every i in 0..cues.size { card.hits[i] is some(hit) and hit.at == cues[i].at }
}
