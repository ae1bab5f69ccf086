import sim
import ./model
import ./scorecard { cues_at }
import ./timing_model { Move }

table direction_of(letter: u8) -> Direction {
  'u'  => :up
  'd'  => :down
  'l'  => :left
  else => :right
}

// Each trip is a hand and its route, such as "Luur" for the left going up, up and right.
fn untimed(trips: Str) -> List<Press> {
  var plan = List<Press>()
  for trip in trips.words() {
    hand: Hand = if trip[0] == 'L' { :left } else { :right }
    for letter in trip.bytes[1..] {
      plan.push(Press { at: 0, hand, command: :step(direction_of(letter)) })
    }

    plan.push(Press { at: 0, hand, command: :strike })
  }

  plan
}

// Returns a plan's trips, written as `untimed` reads them.
fn trips_in(plan: [Press]) -> Text {
  var routes: [Text; 2] = ["", ""], trips = List<Text>()
  for press in plan {
    match press.command {
      :step(direction) => routes[Int(press.hand)].add(direction.name[..1])
      :strike => trips.push(press.hand.letter + replace(edit routes[Int(press.hand)], ""))
    }
  }

  trips.join(" ")
}

test "a stick crosses a spot before the other does, though its note comes later" {
  // The left leaves F5 for the second time at 4400, which is too late for the right to follow it.
  cues = cues_at([(:f4, 4000), (:d_sharp5, 4400), (:a_sharp4, 4500)])
  plan = retime_tune(untimed("Ld Luu Rlll"), cues) else panic("the right can go first")
  _ = model.play_plan(plan, usual_start, cues)
  expect trips_in(plan) == "Ld Luu Rlll"
}

test "routes have no timing if a stick can't rebound and take its steps" {
  expect retime_tune(untimed("Ld Luu"), cues_at([(:f4, 4000), (:d_sharp5, 4399)])) is none
}

test "a passage keeps its routes if it can, and otherwise its numbers of steps" {
  // The left is off C5 at 4250, and the right needs 450 ms more to go through it.
  (due, trips) = each((4700, "L Ld Rllu"), (4699, "L Ld Rull"))
  start = Start { left: :c5, right: :g5 }
  cues = cues_at([(:c5, 4000), (:c4, 4250), (:d_sharp5, due)])
  plan = retime_passage(untimed("L Ld Rllu"), start, cues) else panic("the right can go above")
  _ = model.play_plan(plan, start, cues)
  expect trips_in(plan) == trips
}

test "a tune has no timing if one of its passages would need more steps" {
  // The right can cross C5 before the left gets there. But from the third note, the left starts on
  // C5 and isn't off it until 6250, and every other way to F5 is longer.
  (due, is_timed) = each((6550, true), (6549, false))
  plan = untimed("Lu Lrd L Ld Rll")
  cues = cues_at([(:d_sharp5, 4000), (:c5, 5000), (:c5, 6000), (:c4, 6250), (:f5, due)])
  expect find_presses(turns_of(plan, usual_start, cues), :same_route) is not none
  expect (retime_tune(plan, cues) is not none) == is_timed
}

// The routes wander, so that the sticks often meet. As in any plan, they avoid the other's last
// note.
test "routes are timed just if the plain model can time them, and are kept" (size: u8) {
  set_time_limit(120s)
  var spots = [Spot.f5, Spot.g5], moves = [List<Move>(), List<Move>()]
  var trips = List<Text>(), cues = List<Cue>(), at = 4000
  for _ in 0..2 + size % 7 {
    hand = sim.one_of(Hand.all)
    side = Int(hand)
    var trip = "{hand.letter}"
    for _ in 0..Sim.below(6) {
      direction = sim.one_of(Direction.all)
      next = spots[side].neighbor(direction) else continue
      if next == spots[1 - side] { continue }
      spots[side] = next
      moves[side].push(:step([next]))
      trip.add(direction.name[..1])
    }

    moves[side].push(:strike(at))
    trips.push(trip)
    cues.push(Cue { spot: spots[side], at })
    at += sim.one_of([50, 100, 249, 250, 300, 400, 550, 700, 850])
  }

  found = find_presses(turns_of(untimed(trips.join(" ")), usual_start, cues), :same_route)
  expect (found is not none) == timing_model.can_be_timed(:f5, :g5, moves)
  if found is some(plan) {
    _ = model.play_plan(plan, usual_start, cues)
    expect trips_in(plan) == trips.join(" ")
  }
}
