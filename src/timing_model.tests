// A plain model of whether two sticks' moves can be timed at all, to check the retimer and locks
// against. It shares no logic or constant with the game, so that one slip can't change both.
import ./pan { Spot }

// A step to any of these spots that's next to the stick, or a strike at exactly this time.
pub type Move = step(List<Spot>) | strike(Int)

data Walker { spot: Spot, free_at: Int = 0, done: Size = 0 }

// `left_at` is when a stick last finished leaving each spot.
data Walk { walkers: [Walker; 2], left_at: [Int; 21] = [0; 21] }

// Whether any timing of the keys lets both sticks make their moves. It tries every order of them,
// and takes each step as soon as that order allows.
pub fn can_be_timed(left: Spot, right: Spot, moves: [List<Move>]) -> Bool {
  var untried: List<Walk> = [Walk { walkers: [Walker { spot: left }, Walker { spot: right }] }]
  var tried = Set<Walk>()
  while untried.pop() is some(walk) {
    if [0, 1].all(hand => walk.walkers[hand].done == moves[hand].size) { return true }
    if tried.has(walk) { continue }
    tried.add(walk)
    for hand, walker in walk.walkers {
      move = moves[hand].get(walker.done) else continue
      untried.extend(walk.after(hand, move))
    }
  }

  false
}

fn Walk.after(self, hand: Size, move: Move) -> List<Walk> {
  Walker { spot, free_at, done } = @walkers[hand]
  var walks = List<Walk>()
  match move {
    :strike(at) => if free_at <= at {
      var walk = self
      walk.walkers[hand] = Walker { spot, free_at: at + 100, done: done + 1 }
      walks.push(walk)
    }
    :step(choices) => for next in choices {
      is_near = (next.column - spot.column).abs() + (next.row - spot.row).abs() == 1
      if not is_near or next == @walkers[1 - hand].spot { continue }
      arrival = max(free_at, @left_at[Int(next)]) + 150
      var walk = self
      walk.walkers[hand] = Walker { spot: next, free_at: arrival, done: done + 1 }
      walk.left_at[Int(spot)] = arrival
      walks.push(walk)
    }
  }

  walks
}
