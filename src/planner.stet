// Searches for an easy way to play a tune: a hand for each note, and the keys that get it there on
// time without running into the other stick. Times are in milliseconds.
//
// It goes note by note, and keeps the easiest draft for each way that the hands might be left. It
// never moves a stick just to clear a path, so it may miss a plan that a player could find.
import ./effort { Effort }
import ./leg { Leg, presses_of }
import ./pan { Direction, Spot }
import ./run { Press }
import ./scorecard { Cue }
import ./sticks { Hand, rebound_ms, step_ms }

const spot_count = Spot.all.size

// Where a hand played its last note, and when. Both hands start as if they'd just played.
type Rest { spot: Spot, since: Int = 0 }

// A plan for the notes so far. It's free of collisions even if neither stick ever moves again.
type Draft {
  rests: [Rest; 2],
  // When the last stick to pass through each spot has left it.
  clear_at: [Int; spot_count] = [0; spot_count],
  effort: Effort = Effort {},
  crossings: Int = 0,
}

// Returns the presses in order of time, or none if it finds no way to reach every note on time.
// If `hands` is given, each note has to be played by its hand there.
pub fn find_plan(cues: [Cue], hands: [Hand]? = none) -> List<Press>? {
  var drafts: List<Draft> = [
    Draft { rests: [Rest { spot: Hand.left.home }, Rest { spot: Hand.right.home }] },
  ]
  var legs_by_note = List<List<Leg>>()
  for note, cue in cues {
    extended =
      extend_all(drafts, cue, if hands is some(given) { given[note..=note] } else { Hand.all })
    if extended.is_empty() { return none }
    drafts = extended.map(((draft, _)) => draft)
    legs_by_note.push(extended.map(((_, leg)) => leg))
  }

  easiest = drafts.find_min_by(draft => draft.rank()) else panic("a draft is always left")
  presses_of(legs_by_note, easiest)
}

// Of two drafts that are equally easy, the one that crosses the arms less is better.
fn Draft.rank(self) -> (Int, Int) { (@effort.total(), @crossings) }

// Tries the note with each of `hands` after each draft. Two results are alike if the idle hand is
// on the same spot, and then only the easier is kept. That hand has rested as long in both, since
// it must have played the latest note on its spot.
fn extend_all(drafts: [Draft], cue: Cue, hands: [Hand]) -> List<(Draft, Leg)> {
  var best = Map<(Hand, Spot), (Draft, Leg)>()
  for previous, draft in drafts {
    for hand in hands {
      route = draft.find_route(hand, cue) else continue
      next = draft.after(hand, route, cue)
      kind = (hand, next.rests[Int(hand.other())].spot)
      if best.get(kind) is some((rival, _)) and rival.rank() <= next.rank() { continue }

      var presses =
        route.map(step => Press { at: step.start, hand, command: :step(step.direction) })
      presses.push(Press { at: cue.at, hand, command: :strike })
      best[kind] = (next, Leg { previous, presses })
    }
  }

  best.values()
}

type Step { from: Spot, direction: Direction, start: Int }

fn Draft.after(self, hand: Hand, route: [Step], cue: Cue) -> Draft {
  var next = self
  for step in route { next.clear_at[Int(step.from)] = step.start + step_ms }
  next.effort = @effort.with_trip(route.size, cue.at - @rests[Int(hand)].since)
  next.rests[Int(hand)] = Rest { spot: cue.spot, since: cue.at }
  [left, right] = next.rests
  if left.spot.column > right.spot.column { next.crossings += 1 }
  next
}

// A spot that the search has reached, with the step that led there and the visit before that.
type Visit { spot: Spot, ready_at: Int, came_by: (Step, Size)? = none }

// Returns the shortest route that gets this hand to the note on time. It goes around the other
// stick's resting place, and waits for that stick to be done with any other spot.
fn Draft.find_route(self, hand: Hand, cue: Cue) -> List<Step>? {
  rest = @rests[Int(hand)]
  obstacle = @rests[Int(hand.other())].spot
  var visits: List<Visit> = [Visit { spot: rest.spot, ready_at: rest.since + rebound_ms }]
  var earliest = [Int.max_value(); spot_count], current: Size = 0
  while visits.get(current) is some(visit) {
    if visit.spot == cue.spot and visit.ready_at <= cue.at { return route_to(visits, current) }

    for direction in Direction.all {
      spot = visit.spot.neighbor(direction) else continue
      start = max(visit.ready_at, @clear_at[Int(spot)])
      ready_at = start + step_ms
      if spot == obstacle or ready_at > cue.at or ready_at >= earliest[Int(spot)] { continue }
      earliest[Int(spot)] = ready_at
      visits.push(Visit {
        spot,
        ready_at,
        came_by: (Step { from: visit.spot, direction, start }, current),
      })
    }

    current += 1
  }

  none
}

fn route_to(visits: [Visit], last: Size) -> List<Step> {
  var route = List<Step>(), current = last
  while visits[current].came_by is some((step, before)) {
    route.push(step)
    current = before
  }

  route.reversed()
}
