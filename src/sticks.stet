// The two sticks, which take time to travel and can block each other. Times are in milliseconds.
import ./pan { Direction, Spot, lies_toward }

pub const step_ms = 150
pub const rebound_ms = 100

pub table Hand | letter: Str | home: Spot {
  left         | "L"         | :f5
  right        | "R"         | :g5
}

pub fn Hand.other(self) -> Hand {
  claim result != self

  if self is :left { :right } else { :left }
}

// The spots that the sticks are on when a run begins.
pub data Start { left: Spot, right: Spot } where left != right

pub const usual_start = Start { left: Hand.left.home, right: Hand.right.home }

pub fn Start.of(self, hand: Hand) -> Spot {
  claim match hand {
    :left => result == @left
    :right => result == @right
  }

  if hand is :left { @left } else { @right }
}

// Until `free_at`, the stick is traveling from `from` to `spot`, or rebounding from a strike if
// those are the same. After that it's resting on `spot`.
pub data Stick { spot: Spot, from: Spot, free_at: Int = 0 }

// A traveling stick occupies both ends of its step.
pub fn Stick.occupies(self, spot: Spot, now: Int) -> Bool {
  claim result == if now < @free_at { spot == @from or spot == @spot } else { spot == @spot }

  spot == @spot or (spot == @from and now < @free_at)
}

pub type Sticks { pub readonly now: Int = 0, pub readonly left: Stick, pub readonly right: Stick }
  // The sticks are never on the same spot, or on their way to it, or still leaving it.
  claim @left.spot != @right.spot
  claim if @now < @left.free_at { @left.from != @right.spot }
  claim if @now < @right.free_at { @right.from != @left.spot }
  claim if @now < @left.free_at and @now < @right.free_at { @left.from != @right.from }
  // Time only goes forward, and no method, even one that's added later, can make a stick jump.
  claim every method {
    @now >= old @now
      and is_fair_move(old @left, @left, @now)
      and is_fair_move(old @right, @right, @now)
  }

// A stick only acts once it's free. It starts from where it was, and then either takes 150 ms to
// reach the next spot, or 100 ms to rebound on this one.
spec fn is_fair_move(was: Stick, stick: Stick, now: Int) -> Bool {
  is_step = stick.spot.distance(was.spot) == 1 and stick.free_at == now + 150
  is_rebound = stick.spot == was.spot and stick.free_at == now + 100
  stick == was or (was.free_at <= now and stick.from == was.spot and (is_step or is_rebound))
}

pub type StepResult = moved | at_the_rim | blocked

pub fn Sticks.new(start: Start = usual_start) -> Sticks {
  Sticks {
    left: Stick { spot: start.left, from: start.left },
    right: Stick { spot: start.right, from: start.right },
  }
}

pub fn Sticks.of(self, hand: Hand) -> Stick {
  claim match hand {
    :left => result == @left
    :right => result == @right
  }

  if hand is :left { @left } else { @right }
}

pub fn Sticks.is_free(self, hand: Hand) -> Bool {
  claim result == (@now >= @of(hand).free_at)

  @of(hand).free_at <= @now
}

pub fn Sticks.wait_until(edit self, time: Int) {
  require time >= @now
  claim @now == time and @left == old @left and @right == old @right

  @now = time
}

pub fn Sticks.step(edit self, hand: Hand, direction: Direction) -> StepResult {
  require @is_free(hand)

  // A stick goes one spot, and is busy for as long as that takes. Nothing else moves.
  claim if result is :moved {
    @of(hand).spot.distance((old self).of(hand).spot) == 1 and @of(hand).free_at == @now + step_ms
  } else {
    self == old self
  }

  claim @of(hand.other()) == (old self).of(hand.other()) and @now == old @now

  // It goes the way that was asked, and holds the spot that it left until it arrives.
  claim if result is :moved {
    left_behind = (old self).of(hand).spot
    @of(hand).from == left_behind and lies_toward(left_behind, direction, @of(hand).spot)
  }

  // Only the rim and the other stick can stop it.
  claim (result is :moved)
    == ((old self).of(hand).spot.neighbor(direction) is some(next)
      and not (old self).of(hand.other()).occupies(next, @now))

  from = @of(hand).spot
  spot = from.neighbor(direction) else return :at_the_rim
  if @of(hand.other()).occupies(spot, @now) { return :blocked }
  moving = Stick { spot, from, free_at: @now + step_ms }
  if hand is :left { @left = moving } else { @right = moving }
  :moved
}

// Returns the spot that was struck.
pub fn Sticks.strike(edit self, hand: Hand) -> Spot {
  require @is_free(hand)
  claim result == @of(hand).spot and @of(hand).free_at == @now + rebound_ms
  claim @left.spot == old @left.spot and @right.spot == old @right.spot
  claim @of(hand.other()) == (old self).of(hand.other()) and @now == old @now

  spot = @of(hand).spot
  rebounding = Stick { spot, from: spot, free_at: @now + rebound_ms }
  if hand is :left { @left = rebounding } else { @right = rebounding }
  spot
}
