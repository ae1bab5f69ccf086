import ./pan { Spot }

fn run_of(notes: [(Spot, Int)]) -> Run { Run.new(notes.map(((spot, at)) => Cue { spot, at })) }

fn Run.press_all(edit self, hand: Hand, commands: [Command]) {
  for command in commands { @press(hand, command) }
}

test "keys that are pressed early wait, and the strike lands when the stick arrives" {
  var run = run_of([(:c_sharp5, 300)])
  run.press_all(:left, [:step(:up), :step(:up), :strike])
  run.advance_to(299)
  expect run.card.hit_count() == 0
  run.advance_to(5000)
  expect run.card.hits == [Strike { hand: :left, spot: :c_sharp5, at: 300, steps: 2 }]
  expect run.feedback(:left) == Feedback { outcome: :hit(:perfect), at: 300 }
}

test "a blocked stick forgets the keys that were waiting" {
  var run = run_of([(:g5, 300)])
  run.press_all(:left, [:step(:right), :step(:right), :step(:up), :strike])
  run.advance_to(5000)
  expect run.sticks.left.spot == :c5 and run.card.strays == 0
  expect run.feedback(:left) == Feedback { outcome: :blocked, at: 150 }
}

test "a step into the rim costs nothing" {
  var run = run_of([(:f4, 150)])
  run.press_all(:left, [:step(:down), :step(:down), :strike])
  run.advance_to(150)
  expect run.card.hits == [Strike { hand: :left, spot: :f4, at: 150, steps: 1 }]
}

test "a key that's held down doesn't pile up" {
  var run = run_of([(:c4, 1000)])
  run.press_all(:right, List.filled(100, Command.strike))
  run.advance_to(60_000)
  expect run.card.strays == 8
}

test "the run ends a moment after its last note" {
  var run = run_of([(:c4, 1000)])
  run.advance_to(2499)
  expect not run.is_over()
  run.advance_to(2500)
  expect run.is_over()
}

// The notes are close together and near the sticks, so that random keys often hit them.
fn crowded_run() -> Run {
  spots: List<Spot> = [:f5, :f5, :c5, :g5, :g5]
  Run.new(List.filled_by(100, i => Cue { spot: spots[i % spots.size], at: i * 40 }))
}

test "both hands at once: the frame rate makes no difference" (keys: List<(u8, Hand, Command)>) {
  var smooth = crowded_run(), presses = List<Press>()
  for (wait, hand, command) in keys {
    for _ in 0..=wait { smooth.advance_to(smooth.now() + 1) }
    smooth.press(hand, command)
    presses.push(Press { at: smooth.now(), hand, command })
  }

  var jerky = crowded_run()
  jerky.follow(presses, smooth.now())
  expect jerky == smooth
}

test "both hands at once: no jumps, no shared spots and no free hits" (
  keys: List<(u8, Hand, Command)>,
) {
  var run = crowded_run(), strikes = 0
  for (wait, hand, command) in keys {
    run.press(hand, command)
    if command is :strike { strikes += 1 }
    for _ in 0..wait by 10 {
      before = run.sticks
      run.advance_to(run.now() + 10)
      (left, right) = (run.sticks.left, run.sticks.right)
      expect left.spot.distance(before.left.spot) <= 1
        and right.spot.distance(before.right.spot) <= 1
      expect not Spot.all.any(
        spot => left.occupies(spot, run.now()) and right.occupies(spot, run.now())
      )
    }

    expect run.card.hit_count() + run.card.strays <= strikes
  }
}
