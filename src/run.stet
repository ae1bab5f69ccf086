// One run through a tune: key presses go in, and move the sticks and mark the scorecard. The
// player's keys and the game's own plans are both played here. Times are in milliseconds.
import ./pan { Direction, Spot, lies_toward }
import ./scorecard { Cue, Scorecard, Strike, Timing, fits }
import ./sticks { Hand, Start, Stick, Sticks, usual_start }

// A busy stick remembers enough keys to cross the pan and strike. Any more are dropped, or a key
// that was held down would keep the stick busy long after it was let go.
const max_waiting = 7

// The time before the tune starts, to read its first notes and get the sticks there.
pub const lead_in_ms = 4000

// The run goes on for this long after its last note.
const ending_ms = 1500

pub type Command = step(Direction) | strike

pub data Press { at: Int, hand: Hand, command: Command }

pub type Outcome = hit(Timing) | stray | blocked

pub data Feedback { outcome: Outcome, at: Int }

type HandState {
  waiting: Deque<Command> = Deque.of([]),
  steps_since_hit: Int = 0,
  feedback: Feedback? = none,
}

pub type Run { pub readonly sticks: Sticks, pub readonly card: Scorecard, hands: [HandState; 2] }
  // No hit is credited before its time has come, or to a stick that couldn't have got from there to
  // where it is now.
  claim every i in 0..@card.hits.size {
    if @card.hits[i] is some(hit) {
      stick = @sticks.of(hit.hand)
      hit.at <= @sticks.now and can_reach(hit, stick.spot, stick.free_at)
    }
  }
  // A hand never has two hits that one stick couldn't have played. So two notes can't share a
  // strike.
  claim every j in 0..@card.hits.size {
    every i in 0..j {
      if @card.hits[i] is some(a) and @card.hits[j] is some(b) and a.hand == b.hand {
        can_reach(a, b.spot, b.at) or can_reach(b, a.spot, a.at)
      }
    }
  }
  claim every method { @follows_from(old self) }

// However a run is played, time goes forward, each stick pays for all the ground it covers, and no
// hit is taken back.
pub spec fn Run.follows_from(self, was: Run) -> Bool {
  @sticks.now >= was.sticks.now
    and had_time(was.sticks.left, @sticks.left)
    and had_time(was.sticks.right, @sticks.right)
    and @card.cues == was.card.cues
    and every i in 0..was.card.hits.size {
      if was.card.hits[i] is not none { @card.hits[i] == was.card.hits[i] }
    }
}

spec fn had_time(was: Stick, stick: Stick) -> Bool {
  was.free_at + 150 * was.spot.distance(stick.spot) <= stick.free_at
}

// Whether the stick that made a strike has time to rebound, and then travel to `spot`.
spec fn can_reach(strike: Strike, spot: Spot, by_time: Int) -> Bool {
  strike.at + 100 + 150 * strike.spot.distance(spot) <= by_time
}

// What's scored is the latest strike of a real stick, with that stick's hand, spot and time.
spec fn was_just_made(stroke: Strike) -> Bool {
  last Sticks.strike(pair, hand) returned spot
    and stroke.hand == hand
    and stroke.spot == spot
    and stroke.at == pair.now
}

// The strikes that have landed, and those that are still waiting to. Only a strike key adds one.
pub spec fn Run.strikes(self) -> Int {
  @card.strikes() + @hands[0].waiting_strikes() + @hands[1].waiting_strikes()
}

spec fn HandState.waiting_strikes(self) -> Int { @waiting.count(command => command is :strike) }

// A key only waits while its stick is busy.
pub spec fn Run.is_caught_up(self) -> Bool {
  every hand: Hand {
    @hands[Int(hand)].waiting.is_empty() or not @sticks.is_free(hand)
  }
}

pub fn Run.new(take cues: List<Cue>, start: Start = usual_start) -> Run {
  claim result.card.cues == cues and result.card.hits.all(hit => hit is none)
  claim result.strikes() == 0 and result.now() == 0
  claim result.sticks.left.spot == start.left and result.sticks.right.spot == start.right

  Run { sticks: Sticks.new(start), card: Scorecard.new(cues), hands: [HandState {}, HandState {}] }
}

pub fn Run.now(self) -> Int { @sticks.now }

pub fn Run.is_over(self) -> Bool {
  @card.cues.last() is not some(last) or @now() >= last.at + ending_ms
}

// What happened when this hand last struck or was blocked.
pub fn Run.feedback(self, hand: Hand) -> Feedback? { @hands[Int(hand)].feedback }

// The command is carried out now if the stick is free, and otherwise as soon as it is.
pub fn Run.press(edit self, hand: Hand, command: Command) {
  proved require @is_caught_up()  // Otherwise this key could pass one that's waiting.
  claim @card.cues == old @card.cues
  claim before Scorecard.record(_, stroke) { was_just_made(stroke) }
  claim @now() == (old self).now() and @is_caught_up()

  // One key makes one strike at most, now or later, and a step's key makes none.
  claim @strikes() <= (old self).strikes() + if command is :strike { 1 } else { 0 }

  // A free stick obeys at once, and no key moves the other stick.
  claim if (old @sticks).is_free(hand) {
    match command {
      :step(direction) => has_stepped(old @sticks, @sticks, hand, direction)
      :strike => has_struck(old self, self, hand)
    }
  }

  claim @sticks.of(hand.other()) == (old @sticks).of(hand.other())

  if @sticks.is_free(hand) { return @carry_out(hand, command) }
  edit waiting = @hands[Int(hand)].waiting
  if waiting.size < max_waiting { waiting.push_back(command) }
}

// The stick has set off for the next spot that way, if there's one that the other stick isn't on.
spec fn has_stepped(was: Sticks, sticks: Sticks, hand: Hand, direction: Direction) -> Bool {
  every spot: Spot {
    is_next = lies_toward(was.of(hand).spot, direction, spot)
    if is_next and not was.of(hand.other()).occupies(spot, was.now) { sticks.of(hand).spot == spot }
  }
}

// One strike has landed where the stick was. It's a stray just if no open note was due there.
spec fn has_struck(was: Run, run: Run, hand: Hand) -> Bool {
  stroke = Strike {
    hand,
    spot: was.sticks.of(hand).spot,
    at: was.sticks.now,
    steps: was.hands[Int(hand)].steps_since_hit,
  }

  has_note = any i in 0..was.card.cues.size {
    was.card.hits[i] is none and fits(stroke, was.card.cues[i])
  }

  run.card.strikes() == was.card.strikes() + 1
    and run.card.strays == was.card.strays + (if has_note { 0 } else { 1 })
    and every i in 0..was.card.hits.size {
      run.card.hits[i] == was.card.hits[i] or run.card.hits[i] == stroke
    }
}

// Each waiting command is carried out at its own time, so the frame rate makes no difference.
pub fn Run.advance_to(edit self, time: Int) {
  require time >= @now()
  claim @card.cues == old @card.cues
  claim before Scorecard.record(_, stroke) { was_just_made(stroke) }
  claim @now() == time and @is_caught_up() and @strikes() <= (old self).strikes()

  while @next_to_act() is some((hand, at)) and at <= time {
    // The proof goes through without this, but only after a long search.
    invariant @strikes() <= (old self).strikes()

    @sticks.wait_until(at)
    command = @hands[Int(hand)].waiting.pop_front() else panic("the hand has a command waiting")
    @carry_out(hand, command)
  }

  @sticks.wait_until(time)
}

// Returns the hand whose waiting command comes first, and its time. The left hand wins a tie.
fn Run.next_to_act(self) -> (Hand, Int)? {
  var next: (Hand, Int)? = none
  for hand in Hand.all {
    if @hands[Int(hand)].waiting.is_empty() { continue }
    at = max(@sticks.of(hand).free_at, @now())
    if next is not some((_, earlier)) or at < earlier { next = (hand, at) }
  }

  next
}

fn Run.carry_out(edit self, hand: Hand, command: Command) {
  claim @strikes() <= (old self).strikes() + if command is :strike { 1 } else { 0 }

  match command {
    :step(direction) => @step(hand, direction)
    :strike => @strike(hand)
  }
}

fn Run.step(edit self, hand: Hand, direction: Direction) {
  edit state = @hands[Int(hand)]
  match @sticks.step(hand, direction) {
    :moved => state.steps_since_hit += 1
    :at_the_rim => {}
    :blocked => {
      // The keys behind this one were meant for a spot that the stick hasn't reached.
      state.waiting.clear()
      state.feedback = Feedback { outcome: :blocked, at: @sticks.now }
    }
  }
}

fn Run.strike(edit self, hand: Hand) {
  edit state = @hands[Int(hand)]
  at = @sticks.now
  stroke = Strike { hand, spot: @sticks.strike(hand), at, steps: state.steps_since_hit }
  if @card.record(stroke) is some(claimed) {
    state.steps_since_hit = 0
    state.feedback = Feedback { outcome: :hit(@card.cues[claimed].timing(stroke)), at }
  } else {
    state.feedback = Feedback { outcome: :stray, at }
  }
}

// Plays the presses that are due after now and by `time`. They have to be in order.
pub fn Run.follow(edit self, presses: [Press], time: Int) {
  claim @card.cues == old @card.cues

  first = presses.partition_point(press => press.at <= @now())
  for press in presses[first..] {
    if press.at > time { break }
    @advance_to(press.at)
    @press(press.hand, press.command)
  }

  @advance_to(time)
}
