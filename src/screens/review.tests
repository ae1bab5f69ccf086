// The review of a whole tune. A passage's review is in practice.tests.
import ./player { Player, down, escape, in_review, on_stage, right, typed_tune }

// ## What it shows

test "the review shows both hands for each note, and offers a retry" {
  var player = on_stage()
  player.perform([(0, "wwddd"), (4000, "f")])
  expect player.sees("Note  E4≠  D4")
    and player.sees("You   L5   miss")
    and player.sees("Easy  R3   R2")
  expect player.sees("You used the easy hand for 0 of the 1 that you hit.")
  player.press("wasdfijklh r")
  expect player.sees("0 of 17 hit") and player.run().now() == 0
}

test "the review totals the player's hits, steps and strays" {
  var player = typed_tune("D#5 G5 F5", 30, :stage)  // The notes are due at 4, 6 and 8 seconds.
  player.perform([(0, "hfwad"), (3850, "f"), (6000, "hh")])
  expect player.sees("You   2 of 3 hit, 1 perfect, 3 steps, 0 rushed, 3 strays")
  expect player.sees("Easy  3 of 3 hit, 3 perfect, 2 steps, 0 rushed")
  expect player.sees("You   L3   R0   miss") and player.sees("Some notes got away")
}

test "each note in the review has its own hands and rushes, past the first line too" {
  var player = Player.new()
  player.press("t{"F5 ".repeat(13)}F#4 D4 F4\r{right.repeat(30)}")
  player.press("\r")
  player.follow_the_plan()
  expect player.sees("Note  F#4  D4   F4")
  expect player.sees("You   R4   L3!  R5!") and player.sees("Easy  R4   L3!  R5!")
  expect player.sees("12 steps, 2 rushed")
}

test "a detour isn't blamed on a hand that was as near as the other" {
  var player = Player.new()
  player.press("tC5\r\r")  // C5 lies between the sticks, and the easy way uses the left.
  player.perform([(0, "ijk"), (4000, "h")])
  expect player.sees("You   R3") and player.sees("Easy  L1")
  expect player.sees("Every note") and not player.sees("easier choice of hands")
}

test "the far hand is blamed, though it went straight to its note" {
  var player = typed_tune("E", 60, :stage)
  player.perform([(500, "WWDDD"), (4000, "F")])
  expect player.sees("You   L5\n") and player.easy_row(1, 1) == "R3"
  expect player.sees("Every note, but there's an easier choice of hands.")
}

test "of two ways that are equally easy, the one that crosses the arms less is shown" {
  (notes, row) = each(("E G", "R3 L3"), ("G# F", "L3 R3"))
  var player = typed_tune(notes, 30, :stage)
  player.finish()
  expect player.easy_row(1, 2) == row
}

test "the review of a long tune scrolls" {
  var player = Player.new()
  player.press("t{"C:1/2 ".repeat(60)}G#5\r{right.repeat(30)}\r")
  player.finish()
  expect player.sees("0 of 61 hit") and not player.sees("G#5")
  player.press(down.repeat(20))
  expect player.sees("G#5")
}

// ## Repeated notes that are claimed out of order

test "late strikes on repeated notes leave the steps with the first, though it's claimed second" {
  var player = typed_tune("E:1/4 E:1/4", 120, :stage)
  player.perform([(500, "IIL"), (4080, "H"), (4205, "H")])
  expect player.sees("You   R3   R0\n")
  expect player.sees("You   2 of 2 hit, 1 perfect, 3 steps, 0 rushed, 0 strays")
  expect player.sees("Every note, and as easily as the game's own way.")
}

test "a trip to repeated notes is still rushed if the first of them left too little time" {
  var player = typed_tune("G5 E:1/4 E:1/4", 120, :stage)
  player.perform([(4000, "H"), (4010, "IIL"), (4580, "H"), (4705, "H")])
  expect player.sees("You   R0   R3!  R0\n")
  expect player.sees("You   3 of 3 hit, 2 perfect, 3 steps, 1 rushed")
}

test "a repeated note that's missed gets none of the steps" {
  var player = typed_tune("E:1/4 E:1/4 E:1/4", 120, :stage)
  player.perform([(500, "IIL"), (4080, "H"), (4205, "H")])
  expect player.sees("You   miss R3   R0\n")
}

// ## Its keys

test "a review keeps its own tempo when another is picked, and R and V use the picked one" {
  (keys, picked) = each(("+", 40), ("==", 50), ("++-", 40), ("-", 30))
  var player = in_review()
  as_played = player.screen()
  expect player.sees("+ = faster   - slower   Picked tempo: 30")
  player.press(keys)
  expect player.screen() == as_played.replace("Picked tempo: 30", "Picked tempo: {picked}")
  expect player.sees("Your tune 1 at 30 beats a minute")
  player.press(each("r", "v"))
  expect player.sees("Your tune 1  {picked} beats a minute")
}

test "a demonstration goes back to the review that it was started from" {
  var player = Player.new()
  player.press("tC\r\r")
  player.finish()
  review_screen = player.screen()
  player.press("v")
  expect player.sees("The game is playing")
  player.press(escape)
  expect player.screen() == review_screen and player.sees("You   0 of 1 hit")
}

test "P in a review opens the choosing screen, at the picked tempo" {
  var player = in_review()
  expect player.sees("p practise")
  player.press("+p")
  expect player.sees("Note 1 of 1 at 40 beats a minute")
}
