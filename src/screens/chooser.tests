// Choosing a passage. Playing one is in practice.tests, and the M key is in locking.tests.
import ./player {
  Player, choosing_greensleeves, down, end, escape, home, in_chooser, left, right, up,
}

fn choosing_long_tune() -> Player {
  var player = Player.new()
  player.app.add(Piece.new("Long", "C G#5 E ".repeat(40)))
  player.press("p")
  player
}

// ## The passage and its tempo

test "the choosing screen shows the notes with their easy hands, and marks the passage" {
  var player = choosing_greensleeves()
  expect player.sees("Notes 1 to 37 of 37 at 50 beats a minute") and player.sees("›A4‹  C5")
  player.press(right.repeat(12) + "[" + right.repeat(5) + "]")
  expect player.sees("Notes 13 to 18 of 37") and player.sees("The cursor is on note 18.")
  expect player.screen().lines()[5..11] == [
    "   A4   C5   D5   E5   F5   E5   D5   B4   G4   A4   B4   C5   A4   A4   G#4",
    "   R    L    R    R    L    R    L    R    L    L    R    R    L    L    R",
    "                                                              ━━━━━━━━━━━━━━━",
    "   A4   B4  ›G#4‹ E4   A4   C5   D5   E5   F5   E5   D5   B4   G4   A4   B4",
    "   L    L    R    L    L    R    L    L    R    L    R    L    R    R    L",
    "  ━━━━━━━━━━━━━━━",
  ]
  expect player.sees("[ first note   ] last note") and player.sees("Esc menu")
}

test "the choosing screen shares the menu's tempo, and shows that tempo's hands" {
  var player = choosing_greensleeves()
  player.press(each("+", "=", "++-"))
  expect player.sees("at 60 beats a minute") and player.screen().lines()[6].ends_with("R    R    L")
  player.press("+".repeat(7))
  expect player.sees("at 120 beats a minute")
  player.press(escape)
  expect player.sees("‹ 120 ›")
}

test "ends that would be out of order leave one note, and each tune remembers its passage" {
  var player = in_chooser()
  player.choose(6, 10)
  expect player.sees("Notes 6 to 10 of 17")
  player.press(right.repeat(2) + "[")
  expect player.sees("Note 12 of 17")
  player.press(left.repeat(9) + "]")
  expect player.sees("Note 3 of 17")
  player.press(end + right)
  expect player.sees("The cursor is on note 17.")
  player.press(escape)
  player.press(down + down + "p")
  expect player.sees("Ode to Joy") and player.sees("Notes 1 to 30 of 30")
  player.press(escape)
  player.press(up + up + "p")
  expect player.sees("Note 3 of 17") and player.sees("The cursor is on note 3.")
}

test "rests aren't counted" {
  var player = Player.new()
  player.press("t- C - - E -\rp{end}[")
  expect player.sees("Note 2 of 2") and player.sees("›E4‹")
}

// ## The cursor

test "the cursor moves by a note, by a line or to an end, and never leaves the tune" {
  (keys, note) = each(
    (left, 1),
    (right + up, 2),
    (down + left, 15),
    (down + down + right + up, 17),
    (down + left + down + down, 37),
    (down.repeat(3), 31),
    (end + right, 37),
    (end + home, 1),
  )
  var player = choosing_greensleeves()
  player.press(keys)
  expect player.sees("The cursor is on note {note}.")
}

test "the cursor of a long tune is in view when the screen opens, or is resized" {
  var player = choosing_long_tune()
  player.choose(100, 110)
  player.press(escape)
  player.press("p")
  expect player.sees("The cursor is on note 100.")
  for size in [(80, 24), (150, 40), (80, 24), (40, 16)] {
    player.session.resize(size)
    player.expect_cursor()
  }
}

test "a long tune scrolls by whole lines, so that each hand is below its note" {
  var player = choosing_long_tune()
  player.press(each(end, down.repeat(5)))
  expect player.screen().lines()[5].starts_with("   C4   G#5  E4")
}

test "the cursor and its number stay in view" (choices: List<u8>) {
  set_time_limit(120s)
  keys = [up, down, down, down.repeat(4), left, right, home, end, "[", "]", "+", "-", "m"]
  var player = choosing_long_tune()
  for choice in choices.first_items(12) {
    player.press(keys[choice % keys.size])
    player.expect_cursor()
  }
}
