// Playing a tune, and watching it being played. A passage's run is in practice.tests.
import /src/pan { Spot }
import ./player { Player, all_keys, down, escape, on_stage, repeated_notes, right, typed_tune }

// What the stage says of the left stick's last strike is the first word on its line.
fn Player.left_hand_is_told(edit self, word: Str) -> Bool {
  @screen().lines().any(line => line.words().first() == word)
}

// ## Playing

test "each hand has its own keys, in either case" {
  (keys, left_spot, right_spot) = each(
    ("wi", Spot.d_sharp5, Spot.d5),
    ("aL", Spot.a_sharp4, Spot.d4),
    ("Sj", Spot.f4, Spot.c5),
    ("dk", Spot.c5, Spot.g4),
  )
  var player = on_stage()
  player.press(keys)
  expect player.run().sticks.left.spot == left_spot and player.run().sticks.right.spot == right_spot
}

test "the next three notes are numbered on the pan" {
  var player = Player.new()
  player.press("tC E C G\r\r")
  expect player.sees("╭ 1,3 ╮") and player.sees("╭─ 2 ─╮") and not player.sees("╭─ 4 ─╮")
}

test "the stage tells of hits, strays and blocks" {
  var player = on_stage()
  player.press("dddd")
  player.wait(300)
  expect player.sees("Blocked")
  player.press("iil")
  player.press_at(4000, "hf")
  expect player.sees("Perfect") and player.sees("Stray") and player.sees("1 of 17 hit")
  player.press(escape)
  expect player.sees("Fastest")
}

test "a strike's timing is shown on its own hand's side, for a moment" {
  (at, word) = each((3850, "Early"), (4000, "Perfect"), (4150, "Late"))
  var player = typed_tune("F5", 30, :stage)
  player.press_at(at, "fh")
  expect player.screen()
    .lines()
    .any(line => line.words().first() == word and line.contains("Stray"))
  player.wait(750)
  expect not player.sees(word) and not player.sees("Stray")
}

test "every song can be played from the keyboard at its fastest tempo" {
  set_time_limit(120s)
  var player = Player.new()
  player.press(down.repeat(each(0..player.app.pieces.size)) + right.repeat(30))
  player.press("\r")
  player.follow_the_plan()
  count = player.app.piece().offer().cues.size
  expect player.sees("You   {count} of {count} hit, {count} perfect") and player.sees("0 strays")
  expect player.sees("as easily as the game's own way")
}

// ## Repeated notes

test "a player who drags or hurries through repeated notes hits them all, and is told which" {
  (off, word) = each((130, "Late"), (-130, "Early"))
  var player = typed_tune(repeated_notes, 120, :stage)
  for due in [4000, 4250, 4500, 4750] {
    player.press_at(due + off, "f")
    expect player.left_hand_is_told(word)
  }

  player.finish()
  expect player.sees("You   4 of 4 hit, 0 perfect, 0 steps, 0 rushed, 0 strays")
}

test "skipping a repeated note doesn't spoil those that are then played in time" {
  var player = typed_tune(repeated_notes, 120, :stage)
  for time in [4200, 4500, 4750] {
    player.press_at(time, "f")
    expect player.left_hand_is_told("Perfect")
  }

  player.finish()
  expect player.sees("You   3 of 4 hit, 3 perfect, 0 steps, 0 rushed, 0 strays")
  expect player.sees("You   miss L0   L0   L0")
}

test "a strike between two repeated notes is late for the first, until it's perfect for the second" {
  (time, note, word) = each((4159, 0, "Late"), (4160, 1, "Perfect"))
  var player = typed_tune(repeated_notes, 120, :stage)
  player.press_at(time, "f")
  expect player.left_hand_is_told(word)
  expect player.run().card.hits.find_where(hit => hit is not none) == note
}

test "a strike that's perfect for two notes claims the nearer, or the earlier in a tie" {
  (time, note) = each((4075, 0), (4076, 1))
  var player = typed_tune("F5:1/2 F5:1/2", 200, :stage)  // These are due at 4000 and 4150.
  player.press_at(time, "f")
  expect player.left_hand_is_told("Perfect")
  expect player.run().card.hits.find_where(hit => hit is not none) == note
}

test "being 70 ms late throughout some quick repeated notes costs a miss and a stray" {
  var player = typed_tune("F5:1/4 F5:1/4 F5:1/4 F5:1/4", 120, :stage)
  player.perform([(4070, "F"), (4195, "F"), (4320, "F"), (4445, "F")])
  expect player.sees("You   miss L0   L0   L0\n")
  expect player.sees("You   3 of 4 hit, 3 perfect, 0 steps, 0 rushed, 1 stray\n")
}

// ## Pausing

test "nothing moves during a pause" {
  var player = on_stage()
  player.wait(500)
  player.press(" w")
  player.wait(2000)
  expect player.sees("Paused") and player.run().sticks.left.spot == :f5
  player.press(" ")
  player.wait(250)
  expect player.run().now() == 750
}

test "the game pauses if it was suspended" {
  var player = on_stage()
  player.session.advance(1m)
  expect player.sees("Paused") and player.run().now() == 0
}

test "Ctrl-Z leaves any game paused where it was" (keys: List<u8>) {
  set_time_limit(120s)
  var player = Player.new()
  player.press(each("\r", "v") + each("", " "))
  stage_keys = all_keys.filter(key => key != escape)
  for choice in keys.first_items(5) {
    player.press(stage_keys[choice % stage_keys.size])
    player.wait(Int(choice))
  }

  player.press("\x1a")
  left_at = player.run()
  player.wait(500)
  expect player.sees("Paused") and player.run() == left_at
}

test "the game pauses in a terminal that's too small" {
  var player = on_stage()
  player.session.resize(each((79, 24), (80, 23)))
  expect player.sees("needs a terminal of 80 by 24")
  player.wait(16)  // The next frame pauses it.
  player.wait(2000)
  expect player.run().now() == 16
}

test "Space doesn't restart a game that can't be seen" {
  var player = on_stage()
  player.session.resize((79, 24))
  for _ in 0..2 { player.wait(16) }
  player.press(" w")
  player.wait(16)
  expect player.sees("Paused") and player.run().sticks.left.spot == :f5
  expect player.run().now() == 32
}

test "no keys or waits change a run that can't be seen" (turns: List<(Bool, u8, u8)>) {
  set_time_limit(120s)
  var player = on_stage()
  player.session.resize(each((79, 24), (80, 23)))
  for _ in 0..2 { player.wait(16) }
  hidden = player.run()
  keys = all_keys.filter(key => key != escape)
  for (presses_space, choice, ms) in turns.first_items(10) {
    if presses_space { player.press(" ") }
    player.press(keys[choice % keys.size])
    player.wait(Int(ms))
    expect player.run() == hidden
  }
}

// ## Demonstrations

test "a demonstration hits every note whatever is pressed, and then goes back" {
  var player = Player.new()
  player.press("tC E G\rv")
  player.press("wwfjjh")
  player.wait(6000)
  expect player.sees("The game is playing") and player.sees("3 of 3 hit")
  player.wait(2000)
  expect player.sees("Fastest")
}
