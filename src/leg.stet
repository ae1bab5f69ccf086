// How the planner and the retimer remember their way. Each goes note by note and keeps several legs
// for every note, and only learns at the end which of them make up its plan.
import ./run { Press }

// The keys for one note. `previous` is the position of the leg before it, among that note's legs.
pub data Leg { previous: Size, presses: List<Press> }

pub fn Leg.with_press(self, press: Press) -> Leg { Leg { ..self, presses: @presses + [press] } }

// Returns the presses, in order of time, of the legs that lead to the last note's leg at `last`.
pub fn presses_of(legs_by_note: [List<Leg>], last: Size) -> List<Press> {
  var presses = List<Press>(), chosen = last
  for legs in reverse legs_by_note {
    presses.extend(legs[chosen].presses)
    chosen = legs[chosen].previous
  }

  presses.sorted_by(press => press.at)
}
