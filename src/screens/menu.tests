// Picking a tune and a tempo. What the menu says of a lock is in locking.tests.
import ./player { Player, down, left, right }

test "the menu's help fits the screen" {
  var player = Player.new()
  expect player.sees("q quit")
}

test "each built-in tune has its own opening tempo, and its own fastest" {
  var player = Player.new(), tempos = List<Text>()
  for _ in 0..8 {
    tempos.extend(player.rows_with("‹").filter_map(row => row.cut_text("‹ ").1))
    player.press(down)
  }

  expect player.app.pieces.size == 8
  expect tempos == [
    "50 › 140", "70 › 210", "60 › 150", "40 › 80", "60 › 150", "50 › 120", "60 › 170", "60 › 150",
  ]
}

test "the menu's tempo stays among those on offer" {
  var player = Player.new()
  player.press(down + right.repeat(30))
  expect player.app.piece().title == "Twinkle, Twinkle"
  expect player.sees("‹ {player.app.piece().fastest().tempo} ›")
  player.press(left.repeat(30))
  expect player.sees("‹  30 ›")
}

test "the menu shows the fastest tempo, and the chosen one is played" {
  var player = Player.new()
  player.press("tF#4 D4 F4\r")
  expect player.screen().lines().any(line => line.contains("‹  50 ›") and line.contains("140"))
  player.press(right + each("\r", "v"))
  expect player.sees("Your tune 1  60 beats a minute")
}

test "in the menu, + or = picks the next faster tempo and - the next slower, up to either end" {
  faster = each("+", "=")
  var player = Player.new()
  expect player.sees("‹  50 ›") and player.sees("+ = faster   - slower")
  player.press(faster)
  expect player.sees("‹  60 ›")
  player.press("--")
  expect player.sees("‹  40 ›")
  player.press("---")
  expect player.sees("‹  30 ›")
  player.press(faster.repeat(30))
  expect player.sees("‹ 140 ›")
}
