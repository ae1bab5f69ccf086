// Finds new times for a plan's steps, so that it can be played at another tempo or from another
// note. Each note keeps its hand and its number of steps. Times are in milliseconds.
//
// The planner only lets a stick cross a spot after any trip to an earlier note has. This tries
// every order of the two sticks' steps, so it finds a timing whenever there is one. It goes note by
// note, and keeps each position that the sticks could be in when the note is struck.
import ./leg { Leg, presses_of }
import ./pan { Direction, Spot }
import ./run { Press, lead_in_ms }
import ./scorecard { Cue }
import ./sticks { Hand, Start, Sticks, rebound_ms, usual_start }

// Whether a trip has to keep its route, or can take any other that has as many steps.
type Leeway = same_route | same_steps

// Returns the whole tune's plan with the same routes, timed for `cues`. Returns none if they can't
// be in time, or if that would leave a passage that `retime_passage` has no plan for.
pub fn retime_tune(plan: [Press], cues: [Cue]) -> List<Press>? {
  turns = turns_of(plan, usual_start, cues)
  presses = try find_presses(turns, :same_route)
  if Leeway.all.any(leeway => can_start_anywhere(turns, leeway)) { presses } else { none }
}

// Returns a plan for a passage, from the keys that its notes have in the whole tune. There, a stick
// may have crossed a spot before the other got to it. If the other now starts on that spot, the
// first has to wait, or go another way.
pub fn retime_passage(plan: [Press], start: Start, cues: [Cue]) -> List<Press>? {
  turns = turns_of(plan, start, cues)
  find_presses(turns, :same_route) else find_presses(turns, :same_steps)
}

type Trip { route: List<Direction> = [], end: Spot }

// The time from one strike to the next, which `hand` makes at `due_at`. `last_played` has the spot
// of each hand's last note, and `trips` has each hand's way to its next.
type Turn { hand: Hand, due_at: Int, last_played: [Spot; 2], trips: [Trip; 2] }

fn turns_of(plan: [Press], start: Start, cues: [Cue]) -> List<Turn> {
  var turns = List<Turn>(), spots = [start.left, start.right]
  var routes = [List<Direction>(), List<Direction>()]
  for press in plan {
    side = Int(press.hand)
    match press.command {
      :step(direction) => routes[side].push(direction)
      :strike => {
        cue = cues[turns.size]
        var trips = [Trip { end: spots[0] }, Trip { end: spots[1] }]
        trips[side] = Trip { route: replace(edit routes[side], []), end: cue.spot }
        turns.push(Turn { hand: press.hand, due_at: cue.at, last_played: spots, trips })
        spots[side] = cue.spot
      }
    }
  }

  // The idle hand can set off for its next note, however far ahead that is.
  for note in reverse 1..turns.size {
    idle = Int(turns[note - 1].hand.other())
    turns[note - 1].trips[idle] = turns[note].trips[idle]
  }

  turns
}

fn find_presses(turns: [Turn], leeway: Leeway) -> List<Press>? {
  var positions: List<Position> = [turns[0].opening()], legs_by_note = List<List<Leg>>()
  for turn in turns {
    played = turn.play(positions, leeway)
    if played.is_empty() { return none }
    positions = played.map(((position, _)) => position)
    legs_by_note.push(played.map(((_, leg)) => leg))
  }

  presses_of(legs_by_note, 0)
}

// Whether a passage can be played from each note to the end. A shorter one then can be too, since
// no turn relies on a later note to move a stick out of the way.
fn can_start_anywhere(turns: [Turn], leeway: Leeway) -> Bool {
  // Each passage that has begun is the list of positions that it could be in.
  var passages = List<List<Position>>()
  for turn in turns {
    passages.push([turn.opening()])
    for positions in replace(edit passages, []) {
      next = turn.play(positions, leeway).map(((position, _)) => position)
      if next.is_empty() { return false }

      // One that's as well placed as another needn't be followed, so only a few ever are.
      if not passages.any(other => other.all(position => has_as_good(next, position))) {
        passages.push(next)
      }
    }
  }

  true
}

// `taken` is the number of steps that each hand has taken on its trip.
type Position { sticks: Sticks, taken: [Size; 2] = [0, 0] }

// How a run begins if this is its first note. As in the planner, it's as if both had just played.
fn Turn.opening(self) -> Position {
  [left, right] = @last_played
  var sticks = Sticks.new(Start { left, right })
  sticks.wait_until(@due_at - lead_in_ms + rebound_ms)
  Position { sticks }
}

// Returns the positions that the sticks could be in after this turn's strike, with the keys to
// each.
fn Turn.play(self, positions: [Position], leeway: Leeway) -> List<(Position, Leg)> {
  var untried =
    Deque.of(List.filled_by(positions.size, i => (positions[i], Leg { previous: i, presses: [] })))
  var tried = Map<Place, List<Position>>(), played = List<(Position, Leg)>()
  while untried.pop_front() is some((position, leg)) {
    edit rivals = tried.get_or_insert(position.place(), [])
    if has_as_good(rivals, position) { continue }
    rivals.push(position)

    if @strike(position) is some(next) and not played.any(((rival, _)) => rival.is_as_good(next)) {
      played.push((next, leg.with_press(Press { at: @due_at, hand: @hand, command: :strike })))
    }

    for hand in Hand.all {
      for direction in Direction.all {
        next = @step(position, hand, direction, leeway) else continue
        untried.push_back(
          (next, leg.with_press(Press { at: next.sticks.now, hand, command: :step(direction) }))
        )
      }
    }
  }

  played
}

// Takes the step as soon as it can be taken, if it's on the hand's way and starts within this turn.
fn Turn.step(
  self,
  position: Position,
  hand: Hand,
  direction: Direction,
  leeway: Leeway,
) -> Position? {
  (trip, taken) = (@trips[Int(hand)], position.taken[Int(hand)])
  planned = try trip.route.get(taken)
  if leeway is :same_route and direction != planned { return none }
  (stick, other) = (position.sticks.of(hand), position.sticks.of(hand.other()))
  spot = try stick.spot.neighbor(direction)
  if spot.distance(trip.end) >= trip.route.size - taken { return none }

  // In a passage that ends with this note, the idle hand stays on its last one.
  if hand == @hand and spot == @last_played[Int(hand.other())] { return none }

  start =
    max(max(position.sticks.now, stick.free_at), if spot == other.from { other.free_at } else { 0 })
  if start >= @due_at { return none }
  var next = position
  next.sticks.wait_until(start)
  next.taken[Int(hand)] += 1
  if next.sticks.step(hand, direction) is :moved { next } else { none }
}

fn Turn.strike(self, position: Position) -> Position? {
  has_arrived = position.taken[Int(@hand)] == @trips[Int(@hand)].route.size
  if not has_arrived or position.sticks.of(@hand).free_at > @due_at { return none }
  var next = position
  next.sticks.wait_until(@due_at)
  _ = next.sticks.strike(@hand)
  next.taken[Int(@hand)] = 0
  next
}

// All of a position but its times.
data Place { left: Spot, right: Spot, taken: [Size; 2] }

fn Position.place(self) -> Place {
  Place { left: @sticks.left.spot, right: @sticks.right.spot, taken: @taken }
}

// Whether the sticks could do anything from here that they could from `other`.
fn Position.is_as_good(self, other: Position) -> Bool {
  @place() == other.place() and @sticks.now <= other.sticks.now and Hand.all.all(hand => {
    (mine, theirs) = (@sticks.of(hand), other.sticks.of(hand))
    mine.free_at <= other.sticks.now
      or (mine.free_at <= theirs.free_at and mine.from == theirs.from)
  })
}

fn has_as_good(rivals: [Position], position: Position) -> Bool {
  rivals.any(rival => rival.is_as_good(position))
}
