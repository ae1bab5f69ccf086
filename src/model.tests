// The rules of play, written again from README.md and NOTES.md in the plainest way, a millisecond
// at a time. It shares no logic or constant with the game, so that one slip can't change both.
import ./pan { Direction, Spot }
import ./run { Command, Feedback, Outcome, Press }
import ./scorecard { Cue, Strike }
import ./sticks { Hand, Start }

pub data ModelHand {
  spot: Spot,
  leaving: Spot? = none,
  busy_ms: Int = 0,
  keys: List<Command> = [],
  steps: Int = 0,
  feedback: Feedback? = none,
}

pub data Model {
  cues: List<Cue>,
  hits: List<Strike?>,
  strays: Int = 0,
  now: Int = 0,
  hands: [ModelHand; 2],
}

pub fn Model.new(cues: [Cue], left: Spot = :f5, right: Spot = :g5) -> Model {
  hands = [ModelHand { spot: left }, ModelHand { spot: right }]
  Model { cues: copy cues, hits: List<Strike?>.filled(cues.size, none), hands }
}

// Plays a plan, which has to hit each note on the dot and strike nothing else. Returns the hits.
pub fn play_plan(plan: [Press], start: Start, cues: [Cue]) -> List<Strike?> {
  var model = Model.new(cues, start.left, start.right)
  for press in plan {
    model.wait(press.at - model.now)
    expect model.now == press.at
    model.press(press.hand, press.command)
  }

  expect model.hits.map(hit => hit?.at else -1) == cues.map(cue => cue.at) and model.strays == 0
  model.hits
}

pub fn Model.press(edit self, hand: Hand, command: Command) {
  if @hands[Int(hand)].keys.size < 7 { @hands[Int(hand)].keys.push(command) }
  @obey(hand)
}

pub fn Model.wait(edit self, ms: Int) {
  for _ in 0..ms {
    @now += 1
    for edit hand in @hands {
      if hand.busy_ms > 0 { hand.busy_ms -= 1 }
      if hand.busy_ms == 0 { hand.leaving = none }
    }

    @obey(:left)
    @obey(:right)
  }
}

fn Model.obey(edit self, hand: Hand) {
  while @hands[Int(hand)].busy_ms == 0 and not @hands[Int(hand)].keys.is_empty() {
    match @hands[Int(hand)].keys.remove(0) {
      :step(direction) => @step(hand, direction)
      :strike => @strike(hand)
    }
  }
}

table offset(direction: Direction) -> (Int, Int) {
  :up    => (0, -1)
  :down  => (0, 1)
  :left  => (-1, 0)
  :right => (1, 0)
}

fn Model.step(edit self, hand: Hand, direction: Direction) {
  other = copy @hands[1 - Int(hand)]
  edit mine = @hands[Int(hand)]
  (x, y) = offset(direction)
  place = (mine.spot.column + x, mine.spot.row + y)
  next = Spot.all.first_where(spot => (spot.column, spot.row) == place) else return
  if next == other.spot or next == other.leaving {
    mine.keys.clear()
    mine.feedback = Feedback { outcome: :blocked, at: @now }
    return
  }

  mine.leaving = mine.spot
  mine.spot = next
  mine.busy_ms = 150
  mine.steps += 1
}

fn Model.strike(edit self, hand: Hand) {
  edit mine = @hands[Int(hand)]
  mine.busy_ms = 100
  var candidates = List<(Int, Int)>()
  for i, cue in @cues {
    off = (cue.at - @now).abs()
    if cue.spot == mine.spot and off <= 220 and @hits[i] is none { candidates.push((off, i)) }
  }

  close = candidates.filter(((off, _)) => off <= 90)
  (off, note) = (if close.is_empty() { candidates.first() } else { close.min() }) else {
    @strays += 1
    mine.feedback = Feedback { outcome: :stray, at: @now }
    return
  }

  @hits[note] = Strike { hand, spot: mine.spot, at: @now, steps: mine.steps }
  mine.steps = 0
  outcome: Outcome =
    :hit(if off <= 90 { :perfect } else if @now < @cues[note].at { :early } else { :late })
  mine.feedback = Feedback { outcome, at: @now }
}
