// Practising a passage, through each screen that it passes.
import /src/piece { Piece }
import /src/scorecard { Strike }
import ./player {
  Player, choosing_13_to_18, choosing_greensleeves, down, escape, in_chooser, left, repeated_notes,
  right, typed_tune,
}

// Plays Hot Cross Buns from the menu to its review, with notes 3 to 5 chosen for practice.
fn reviewing_buns(missing: [Int]) -> Player {
  var player = in_chooser()
  player.choose(3, 5)
  player.press(escape)
  player.press("\r")
  player.follow_the_plan(missing)
  expect player.sees("You   {17 - missing.size} of 17 hit")
  player
}

// ## Playing and reviewing a passage

test "a passage is played as it lies in the tune, reviewed, and then played faster" {
  var player = choosing_13_to_18()
  player.press("\r")
  expect player.sees("Notes 13 to 18 of 37") and player.sees("0 of 6 hit")
  expect player.spots() == (:a4, :c5)
  expect player.due_times() == [4000, 5200, 7000, 7600, 8800, 11_200]

  player.perform([
    (500, "JJII"),
    (4000, "F"),
    (5200, "F"),
    (7000, "H"),
    (7600, "F"),
    (7800, "WAW"),
    (8800, "F"),
    (11_200, "H"),
  ])
  expect player.sees("Greensleeves at 50 beats a minute   Notes 13 to 18 of 37")
  expect player.sees("You   6 of 6 hit, 6 perfect, 7 steps, 0 rushed, 0 strays")
  expect player.sees("Note  A4   A4   G#4  A4   B4   G#4\n")
  expect player.sees("You   L0   L0   R4   L0   L3   R0\n")
  expect player.sees("Easy  L0   L0   R4   L0   L3   R0\n")

  as_played = player.screen()
  player.press("+")
  expect player.screen() == as_played.replace("Picked tempo: 50", "Picked tempo: 60")
  expect player.sees("Picked tempo: 60")
  player.press("R")
  expect player.spots() == (:c5, :b4)
  expect player.due_times() == [4000, 5000, 6500, 7000, 8000, 10_000]
  player.finish()
  expect player.sees("Easy  R3   R0   L4   R0   R3   L0\n") and player.sees("Esc choose notes")

  player.press(escape)
  expect player.sees("Notes 13 to 18 of 37 at 60") and player.sees("The cursor is on note 13.")
  player.press(escape)
  expect player.sees("‹  60 ›")
  player.press("\r")
  expect player.sees("0 of 37 hit") and player.spots() == (:f5, :g5) and not player.sees("Notes")
}

test "a hand's first trip in a passage is timed from the start of the run" {
  var player = choosing_greensleeves()
  player.press("+".repeat(7))
  player.press(escape)
  player.press("\r")
  player.finish()
  expect player.easy_row(10, 12) == "L3! R0 L3!"

  player.press("p")
  player.choose(10, 12)
  player.press("+")
  expect player.sees("Notes 10 to 12 of 37 at 120 beats a minute")
  player.press("\r")
  expect player.spots() == (:g4, :b4)
  player.finish()
  expect player.sees("Easy  L3   R0   L3!\n")
}

test "the notes on either side of a passage can't be claimed" {
  var player = typed_tune(repeated_notes, 120, :chooser)
  player.choose(2, 3)
  player.press("\r")
  expect player.due_times() == [4000, 4250]
  player.perform([(3750, "f"), (4000, "f"), (4250, "f"), (4500, "f")])
  expect player.sees("You   2 of 2 hit, 2 perfect, 0 steps, 0 rushed, 2 strays")
}

test "a passage of each song can be played from the keyboard at its fastest tempo" {
  set_time_limit(120s)
  var player = Player.new()
  player.press(down.repeat(each(0..player.app.pieces.size)) + right.repeat(30) + "p")
  player.choose(9, 16)
  player.press("\r")
  player.follow_the_plan()
  expect player.sees("You   8 of 8 hit, 8 perfect") and player.sees("0 strays")
  expect player.sees("as easily as the game's own way")
}

test "a detour in a passage is measured from where the stick started" {
  var player = typed_tune("E E", 60, :chooser)
  player.choose(2, 2)
  player.press("\rki")  // The right stick starts on E4, which is three steps from its usual spot.
  player.perform([(4000, "h")])
  expect player.sees("You   R2") and player.sees("the sticks went a long way around")
}

test "the beat's marks stay on the tune's beats when a passage starts between two" {
  var player = typed_tune("C:1/2 E:1/2 G", 60, :chooser)
  player.choose(2, 3)
  player.press("\r")
  lines = player.screen().lines().map(line => line.char_list())
  (off_beat, on_beat) = (lines[2].find('E') else -1, lines[5].find('G') else -1)
  expect lines[1][on_beat] == '·' and lines[1][off_beat] == ' '
}

test "a long title hides neither the tempo nor the passage" {
  var player = Player.new()
  player.app.add(Piece.new("音".repeat(100), "C E"))
  player.press("p{"-".repeat(30)}")
  for key in ["", "\r"] {
    player.press(key)
    expect player.sees("30 beats a minute") and player.sees("Notes 1 to 2 of 2")
  }

  player.finish()
  expect player.sees("… at 30 beats a minute   Notes 1 to 2 of 2")
}

// ## Hints

test "a passage has a hint for each numbered note, which moves on after a hit or a miss" {
  var player = choosing_13_to_18()
  player.press("\r")
  expect player.hints() == "1L 2L 3R" and player.sees("L, R: the easy hand")
  player.press_at(4000, "f")
  expect player.hints() == "1L 2R 3L"
  player.wait_until(5500)
  expect player.hints() == "1R 2L 3L"
  player.wait_until(9500)
  expect player.hints() == "1R"
}

test "the hints are those of the tempo being played" {
  var player = choosing_13_to_18()
  player.press("+" + each("\r", "v"))
  expect player.hints() == "1R 2R 3L"
}

test "a run from the menu has no hints, though a passage of the whole tune has" {
  var player = in_chooser()
  player.press("\r")
  expect player.hints() == "1R 2R 3L"
  for _ in 0..2 { player.press(escape) }
  player.press(each("\r", "v"))
  expect player.sees("╭─ 1 ─╮") and player.hints() == "" and not player.sees("the easy hand")
}

// ## Where each screen leads

test "a passage's demonstration starts from its own spots, and returns to the choosing screen" {
  var player = typed_tune("C:64 E", 60, :chooser)
  player.choose(2, 2)
  player.press(left)
  chooser_screen = player.screen()
  player.press(each("v", "V"))
  expect player.sees("Note 2 of 2") and player.spots() == (:c4, :g5)
  player.wait(4000)
  expect player.run().card.hits == [Strike { hand: :right, spot: :e4, at: 4000, steps: 3 }]
  if each(true, false) { player.finish() } else { player.press(escape) }
  expect player.screen() == chooser_screen
}

test "V in a passage's review shows the passage at the picked tempo, and returns to the review" {
  var player = choosing_13_to_18()
  player.press("\r")
  player.finish()
  player.press("+")
  review_screen = player.screen()
  player.press("v")
  expect player.sees("The game is playing") and player.sees("Notes 13 to 18 of 37")
  expect player.sees("60 beats a minute") and player.spots() == (:c5, :b4)
  if each(true, false) { player.finish() } else { player.press(escape) }
  expect player.screen() == review_screen
}

test "Esc in a passage's run goes to the choosing screen, even if it's the whole tune" {
  var player = in_chooser()
  player.press("\r" + each("", " "))
  player.press(escape)
  expect player.sees("Notes 1 to 17 of 17") and player.sees("Enter play   v view easy way")
}

test "the menu and a whole tune's review play the whole tune, whatever passage is chosen" {
  var player = in_chooser()
  player.choose(6, 10)
  player.press(escape)
  if each(true, false) {
    player.press("\r")
    player.finish()
  }

  player.press(if player.sees("r retry") { each("r", "v") } else { each("\r", "v") })
  expect player.sees("0 of 17 hit") and player.spots() == (:f5, :g5)
}

// ## Setting the passage around a miss

test "P in a whole tune's review sets the passage around the earliest miss, if there is one" {
  cases: List<(List<Int>, Int, Int)> = [
    ([1, 9], 1, 3),
    ([8, 9, 17], 6, 10),
    ([16], 14, 17),
    ([], 3, 5),
  ]
  (missing, first, last) = each(cases)
  var player = reviewing_buns(missing)
  player.press(each("p", "P"))
  expect player.sees("Notes {first} to {last} of 17") and player.sees("is on note {first}.")
}

test "it's the retry's miss that counts, even after a demonstration and a change of tempo" {
  var player = reviewing_buns([1])
  player.press("r")
  player.follow_the_plan(missing: [8])
  player.press("v")
  player.press(escape)
  player.press("+p")
  expect player.sees("Notes 6 to 10 of 17 at 60 beats a minute")
}

test "leaving a whole tune's review by Esc keeps the passage" {
  var player = reviewing_buns([8])
  player.press(escape)
  player.press("p")
  expect player.sees("Notes 3 to 5 of 17")
}

test "misses in a passage don't move it, even if it's the whole tune" {
  (first, last) = each((6, 10), (1, 17))
  var player = in_chooser()
  player.choose(first, last)
  player.press("\r")
  player.finish()
  player.press(each("p", escape))
  expect player.sees("Notes {first} to {last} of 17 at 50") and player.sees("The cursor")
}
