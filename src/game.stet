// A run of an offered tune, against a real clock that can be paused. Times are in milliseconds.
import ./offer { Offer }
import ./run { Command, Run }
import ./sticks { Hand }

// After a longer gap between frames, as when the program was suspended, the game pauses itself.
const longest_frame_ms = 1000

// In a demonstration, the game plays its own plan and the sticks' keys do nothing.
pub type Performer = player | demonstration

pub type Game {
  pub readonly performer: Performer,
  pub readonly offer: Offer,
  pub readonly run: Run,
  pub readonly is_paused: Bool = false,
  last_clock: Int,
}
  // The notes being played are the very ones that a workable plan was found for.
  claim @run.card.cues == @offer.cues

pub fn Game.new(take chosen: Offer, performer: Performer, clock: Int) -> Game {
  Game { performer, run: Run.new(chosen.cues), offer: chosen, last_clock: clock }
}

pub fn Game.tick(edit self, clock: Int) {
  elapsed = clock - replace(edit @last_clock, clock)
  if elapsed > longest_frame_ms { @is_paused = true }
  if @is_paused { return }

  match @performer {
    :player => @run.advance_to(@run.now() + elapsed)
    :demonstration => @run.follow(@offer.plan, @run.now() + elapsed)
  }
}

pub fn Game.press(edit self, hand: Hand, command: Command, clock: Int) {
  @tick(clock)
  if @performer is :player and not @is_paused { @run.press(hand, command) }
}

pub fn Game.set_paused(edit self, is_paused: Bool, clock: Int) {
  @tick(clock)
  @is_paused = is_paused
}
