// A run of an offered tune, against a real clock that can be paused. Times are in milliseconds.
import ./offer { Offer }
import ./run { Command, Run }
import ./sticks { Hand }

// After a longer gap between frames, as when a signal stopped the program, the game pauses itself.
const longest_frame_ms = 1000

// In a demonstration, the game plays its own plan and the sticks' keys do nothing.
pub type Performer = player | demonstration

pub type Game {
  pub readonly performer: Performer,
  pub readonly offer: Offer,
  pub readonly run: Run,
  pub readonly is_paused: Bool = false,
  last_clock: Int,
}
  // The notes being played are the very ones that a workable plan was found for.
  claim @run.card.cues == @offer.cues
  // A game never swaps its run for another, in which the sticks have jumped or a hit is gone.
  claim every method { @run.follows_from(old @run) }

pub fn Game.new(take chosen: Offer, performer: Performer, clock: Int) -> Game {
  // The sticks are where the workable plan has them start.
  claim result.offer == chosen
  claim result.run.sticks.left.spot == chosen.start.left
  claim result.run.sticks.right.spot == chosen.start.right

  Game { performer, run: Run.new(chosen.cues, chosen.start), offer: chosen, last_clock: clock }
}

// What the run's time will be at this reading of the clock, if it isn't paused.
spec fn Game.time_at(self, clock: Int) -> Int { @run.now() + clock - @last_clock }

pub fn Game.tick(edit self, clock: Int) {
  // The run keeps the clock's time, except that it stands still in a pause or after a long gap.
  claim @is_paused == (old @is_paused or clock - old @last_clock > 1000)
  claim if @is_paused { @run == old @run } else { @run.now() == (old self).time_at(clock) }
  claim @last_clock == clock and @performer == old @performer

  // Time alone never makes a strike for the player.
  claim if @performer is :player { @run.strikes() <= (old @run).strikes() }

  elapsed = clock - replace(edit @last_clock, clock)
  if elapsed > longest_frame_ms { @is_paused = true }
  if @is_paused { return }

  match @performer {
    :player => @run.advance_to(@run.now() + elapsed)
    :demonstration => @run.follow(@offer.plan, @run.now() + elapsed)
  }
}

pub fn Game.press(edit self, hand: Hand, command: Command, clock: Int) {
  // The player's key reaches its stick once, at the time that it was pressed and not the last
  // frame's.
  claim if old @performer is :player {
    Run.press.calls.size == if @is_paused { 0 } else { 1 }
  }

  claim before Run.press(pressed, to_hand, given) {
    if old @performer is :player {
      to_hand == hand and given == command and pressed.now() == (old self).time_at(clock)
    }
  }

  claim @is_paused == (old @is_paused or clock - old @last_clock > 1000)
  claim if @is_paused { @run == old @run }
  claim if old @performer is :player {
    @run.strikes() <= (old @run).strikes() + if command is :strike { 1 } else { 0 }
  }

  @tick(clock)
  if @performer is :player and not @is_paused { @run.press(hand, command) }
}

pub fn Game.set_paused(edit self, is_paused: Bool, clock: Int) {
  // The run takes up from where it stopped, so none of a pause's time is played.
  claim @is_paused == is_paused and @last_clock == clock
  claim if old @is_paused { @run == old @run }

  @tick(clock)
  @is_paused = is_paused
}
