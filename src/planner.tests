import ./comparison { Way }
import ./run { Run }
import ./sticks { usual_start }

fn evenly(spots: [Spot], gap: Int) -> List<Cue> {
  List.filled_by(spots.size, i => Cue { spot: spots[i], at: 4000 + i * gap })
}

fn played(cues: [Cue], presses: [Press]) -> Run {
  var replay = Run.new(copy cues)
  replay.follow(presses, cues[cues.size - 1].at)
  replay
}

// Returns each note's hand and its number of steps, as in "L2 R0".
fn hands_for(cues: [Cue], given: [Hand]? = none) -> Text? {
  hits = played(cues, try find_plan(cues, given)).card.hits
  hits
    .map(hit => if hit is some(strike) { "{strike.hand.letter}{strike.steps}" } else { "miss" })
    .join(" ")
}

test "a trill between far notes takes a hand for each" {
  expect hands_for(evenly([:e4, :d_sharp4, :e4, :d_sharp4], 200)) == "R3 L2 R0 L0"
}

test "a hand is kept for a later note, though it's the nearer one now" {
  expect hands_for(evenly([:g4, :d4, :g4, :d4], 200)) == "L3 R1 L0 R0"
}

test "of two hands that are as near, it takes the one that needn't rush" {
  // Both are two steps from E4, but the left has only just played B4.
  expect hands_for(evenly([:d4, :d4, :b4, :e4], 400)) == "R1 R0 L5 R2"
}

test "a stick goes around the other, if there's time" {
  expect hands_for(evenly([:a_sharp4], 0)) == "L1"
  draft = Draft { rests: [Rest { spot: :f5 }, Rest { spot: :c5 }] }
  expect draft.find_route(:left, Cue { spot: :g5, at: 700 })?.size == 4
  expect draft.find_route(:left, Cue { spot: :g5, at: 699 }) is none
}

test "three far notes in a row can be too quick for two hands" {
  // One hand has to rebound from F#4 and take five steps to F4, which is 850 ms.
  expect find_plan(evenly([:f_sharp4, :d4, :f4], 424)) is none
  expect find_plan(evenly([:f_sharp4, :d4, :f4], 425)) is not none
}

test "a note can't be repeated before the stick has rebounded" {
  expect find_plan(evenly([:c4, :c4], 99)) is none
  expect hands_for(evenly([:f5, :f5], 100)) == "L0 L0"
}

test "every plan hits every note on the dot" (first: Spot, rest: List<(u8, Spot)>) {
  var cues = evenly([first], 0), at = 4000
  for (gap, spot) in rest {
    at += 200 + Int(gap) * 2
    cues.push(Cue { spot, at })
    plan = find_plan(cues) else return
    card = played(cues, plan).card
    expect card.hits.map(hit => hit?.at else -1) == cues.map(cue => cue.at) and card.strays == 0
    if cues.size == 20 { return }
  }
}

// Counts steps by flooding the pan, with no thought for time.
fn steps_around(from: Spot, to: Spot, obstacle: Spot) -> Int {
  var reached: List<Spot> = [from], steps = 0
  while not reached.has(to) {
    reached =
      Spot.all.filter(spot => spot != obstacle and reached.any(near => near.distance(spot) <= 1))
    steps += 1
  }

  steps
}

// Tries every choice of hands.
fn fewest_steps(left: Spot, right: Spot, spots: [Spot]) -> Int {
  next = spots.first() else return 0
  if next == left or next == right { return fewest_steps(left, right, spots[1..]) }
  min(
    steps_around(left, next, right) + fewest_steps(next, right, spots[1..]),
    steps_around(right, next, left) + fewest_steps(left, next, spots[1..]),
  )
}

test "with time to spare, no choice of hands takes fewer steps" (spots: [Spot; 6]) {
  plan = find_plan(evenly(spots, 5000)) else panic("a slow tune can always be played")
  expect plan.count(press => press.command is :step(_)) == fewest_steps(:f5, :g5, spots)
}

// Tries every choice of hands. `last` has each hand's last note.
fn least_effort(last: [Cue; 2], cues: [Cue]) -> Int {
  cue = cues.first() else return 0
  var efforts = List<Int>()
  for hand in 0..2 {
    obstacle = last[1 - hand].spot
    if obstacle == cue.spot { continue }
    steps = steps_around(last[hand].spot, cue.spot, obstacle)
    penalty = if steps * 300 > cue.at - last[hand].at { 2 } else { 0 }
    var next = last
    next[hand] = cue
    efforts.push(steps + penalty + least_effort(next, cues[1..]))
  }

  efforts.min() else panic("the sticks aren't both on the note")
}

// Any trip fits in a second, and the longest is rushed in under 1.8.
test "with time for any trip, no choice of hands is easier, counting rushes" (
  notes: [(Spot, u8); 7],
) {
  var cues = List<Cue>(), at = 3000
  for (spot, extra) in notes {
    at += 1000 + Int(extra) * 4
    cues.push(Cue { spot, at })
  }

  plan = find_plan(cues) else panic("a slow tune can always be played")
  homes = [Cue { spot: :f5, at: 0 }, Cue { spot: :g5, at: 0 }]
  expect Way.of(played(cues, plan).card, usual_start).effort.total() == least_effort(homes, cues)
}

test "given hands are kept, though others would be easier" {
  cues = evenly([:e4, :d_sharp4], 200)
  expect hands_for(cues) == "R3 L2" and hands_for(cues, [Hand.left, Hand.right]) == "L5 R4"
}

test "given hands have no plan if they can't be in time, or if the other stick is on a note" {
  // The left has to rebound from F5 and take a step, which is 250 ms.
  both_left = [Hand.left, Hand.left]
  expect hands_for(evenly([:f5, :c5], 250), both_left) == "L0 L1"
  expect hands_for(evenly([:f5, :c5], 249), both_left) is none
  expect hands_for(evenly([:f5, :g5], 5000), both_left) is none
}

test "with time to spare, given hands take the fewest steps around each other" (
  notes: [(Spot, Hand); 6],
) {
  var spots = [Spot.f5, Spot.g5], hands = List<Hand>(), expected = List<Text>()
  for (spot, wanted) in notes {
    hand = if spots[Int(wanted.other())] == spot { wanted.other() } else { wanted }
    steps = steps_around(spots[Int(hand)], spot, spots[Int(hand.other())])
    spots[Int(hand)] = spot
    hands.push(hand)
    expected.push("{hand.letter}{steps}")
  }

  expect hands_for(evenly(notes.map(((spot, _)) => spot), 5000), hands) == expected.join(" ")
}
