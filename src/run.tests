import sim
import ./model { Model }
import ./pan { Spot }
import ./scorecard { cues_at }

pub fn run_of(notes: [(Spot, Int)]) -> Run { Run.new(cues_at(notes)) }

fn Run.press_all(edit self, hand: Hand, commands: [Command]) {
  for command in commands { @press(hand, command) }
}

test "keys that are pressed early wait, and the strike lands when the stick arrives" {
  var run = run_of([(:c_sharp5, 300)])
  run.press_all(:left, [:step(:up), :step(:up), :strike])
  run.advance_to(299)
  expect run.card.hit_count() == 0
  run.advance_to(5000)
  expect run.card.hits == [Strike { hand: :left, spot: :c_sharp5, at: 300, steps: 2 }]
  expect run.feedback(:left) == Feedback { outcome: :hit(:perfect), at: 300 }
}

test "a blocked stick forgets the keys that were waiting" {
  var run = run_of([(:g5, 300)])
  run.press_all(:left, [:step(:right), :step(:right), :step(:up), :strike])
  run.advance_to(5000)
  expect run.sticks.left.spot == :c5 and run.card.strays == 0
  expect run.feedback(:left) == Feedback { outcome: :blocked, at: 150 }
}

test "the sticks can start anywhere, and strike and block from there at once" {
  var run = Run.new([Cue { spot: :a4, at: 0 }], Start { left: :a4, right: :e4 })
  run.press(:right, :step(:down))
  run.press(:left, :strike)
  expect run.card.hits == [Strike { hand: :left, spot: :a4, at: 0, steps: 0 }]
  expect run.sticks.right.spot == :e4 and run.feedback(:right)?.outcome == :blocked
}

test "a step into the rim costs nothing" {
  var run = run_of([(:f4, 150)])
  run.press_all(:left, [:step(:down), :step(:down), :strike])
  run.advance_to(150)
  expect run.card.hits == [Strike { hand: :left, spot: :f4, at: 150, steps: 1 }]
}

test "if both sticks are waiting to set off for one spot, the left gets it" {
  (first, second) = each((Hand.left, Hand.right), (Hand.right, Hand.left))
  var run = run_of([(:c4, 5000)])
  run.press(first, :strike)
  run.press(second, :strike)
  for hand in [first, second] {
    run.press(hand, :step(if hand is :left { :right } else { :left }))
  }

  run.advance_to(1000)
  expect run.sticks.left.spot == :c5 and run.sticks.right.spot == :g5
  expect run.feedback(:right) == Feedback { outcome: :blocked, at: 100 }
}

test "the steps before a stray count toward the next hit, and those before a hit don't" {
  var run = run_of([(:c_sharp5, 400), (:c_sharp4, 650)])
  run.press_all(:left, [:step(:up), :strike, :step(:up), :strike, :step(:up), :strike])
  run.advance_to(1000)
  expect run.card.strays == 1 and run.card.hits.map(hit => hit?.steps else -1) == [2, 1]
}

test "a key that's held down doesn't pile up" {
  var run = run_of([(:c4, 1000)])
  run.press_all(:right, List.filled(100, Command.strike))
  run.advance_to(60_000)
  expect run.card.strays == 8
}

test "the run ends a moment after its last note" {
  var run = run_of([(:c4, 1000)])
  run.advance_to(2499)
  expect not run.is_over()
  run.advance_to(2500)
  expect run.is_over()
}

// The notes are close together and near the sticks, so that random keys often hit them.
fn crowded_run() -> Run {
  spots: List<Spot> = [:f5, :f5, :c5, :g5, :g5]
  Run.new(List.filled_by(100, i => Cue { spot: spots[i % spots.size], at: i * 40 }))
}

test "both hands at once: the frame rate makes no difference" (keys: List<(u8, Hand, Command)>) {
  var smooth = crowded_run(), presses = List<Press>()
  for (wait, hand, command) in keys {
    for _ in 0..=wait { smooth.advance_to(smooth.now() + 1) }
    smooth.press(hand, command)
    presses.push(Press { at: smooth.now(), hand, command })
  }

  var jerky = crowded_run()
  jerky.follow(presses, smooth.now())
  expect jerky == smooth
}

test "both hands at once: no jumps, no shared spots and no free hits" (
  keys: List<(u8, Hand, Command)>,
) {
  var run = crowded_run(), strikes = 0
  for (wait, hand, command) in keys {
    run.press(hand, command)
    if command is :strike { strikes += 1 }
    for _ in 0..wait by 10 {
      before = run.sticks
      run.advance_to(run.now() + 10)
      (left, right) = (run.sticks.left, run.sticks.right)
      expect left.spot.distance(before.left.spot) <= 1
        and right.spot.distance(before.right.spot) <= 1
      expect not Spot.all.any(
        spot => left.occupies(spot, run.now()) and right.occupies(spot, run.now())
      )
    }

    expect run.card.hit_count() + run.card.strays <= strikes
  }
}

// Most gaps are multiples of 50 ms, so that the sticks often come free at the same instant. Those
// of 0 fill up the waiting keys.
const gaps = [0, 0, 0, 0, 1, 49, 50, 50, 100, 100, 150, 300]

fn any_command() -> Command {
  if Sim.below(3) == 0 { :strike } else { :step(sim.one_of(Direction.all)) }
}

test "both hands at once: a run agrees with a plain model of the rules" (length: u8) {
  var run = crowded_run(), model = Model.new(run.card.cues)
  for _ in 0..40 + length % 40 {
    (gap, hand, command) = (sim.one_of(gaps), sim.one_of(Hand.all), any_command())
    run.advance_to(run.now() + gap)
    model.wait(gap)
    run.press(hand, command)
    model.press(hand, command)

    expect run.card.hits == model.hits and run.card.strays == model.strays
    for side in Hand.all {
      expected = model.hands[Int(side)]
      expect run.sticks.of(side).spot == expected.spot and run.feedback(side) == expected.feedback
      expect run.sticks.is_free(side) == (expected.busy_ms == 0)
    }
  }
}
